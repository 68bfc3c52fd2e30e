import tasks
import test_tabs { css }
import server/scenarios { TestClient, checkpoint, wait }
import ../share/schedule { Plan }
import ./bookings
import ./dog_page
import ./helpers {
  add_dog, archive_dog, ask_for, book_in, booking_of, days_ahead, mail_to, move_to, plan_for,
  request_for, request_of, send_plan, stops_in, summary_of, tight_in, visit,
}
import ./main { play }
import ./samples { ThreeDogs, three_dogs, with_biscuit }
import ./terms
import ./visits

with scenarios

test "an owner asks for a day from tomorrow to 182 days ahead, which books and mails nothing" {
  play(() => {
    (gail, ann, id) = with_biscuit([])
    book_in(gail, id, 10)
    for days in [-1, 0, 183] {
      expect ask_for(ann, id, days) fails e
        and e.message == "Choose a day from tomorrow to 182 days ahead."
    }

    for days in [1, 182] {
      expect mail_to("ann", () => ask_for(ann, id, days, note: "é".repeat(200))).is_empty()
      expect request_of(gail, id)?.date == days_ahead(days) and stops_in(gail, days).is_empty()
    }

    withdrawal = Server.requests.withdraw(id, Seen.of(request_of(ann, id)))
    expect mail_to("ann", () => ann.send(withdrawal)).is_empty()
    expect request_of(gail, id) is none and Plan(booking_of(ann, id)) == plan_for(10)
    expect schedule.RequestNote.of("a".repeat(201)) is none
  })
}

test "only its owner asks for a dog, and anyone else's gets the answer for no dog at all" {
  play(() => {
    ThreeDogs { gail, ann, bo, biscuit, .. } = three_dogs()
    ask_for(ann, biscuit, 11)
    expect ask_for(gail, biscuit, 12) fails e and e.message == "Only Biscuit's owner can do that."
    expect gail.send(Server.requests.withdraw(biscuit, Seen.of(request_for(11)))) fails e
      and e.kind is :forbidden
    for id in [copy biscuit, "no-such-dog"] {
      expect bo.send(Server.requests.ask(id, Edit.of(none, request_for(12)))) fails e
        and e.message == "We couldn't find that dog."
      expect bo.send(Server.requests.withdraw(id, Seen.of(request_for(11)))) fails e
        and e.message == "We couldn't find that dog."
    }

    expect request_of(ann, biscuit) == request_for(11)
  })
}

test "asking gets the same reply whether the day is empty or full" {
  play(() => {
    ThreeDogs { gail, ann, bo, biscuit, nell, waffle } = three_dogs()
    asking = Server.requests.ask(biscuit, Edit.of(none, request_for(37)))
    (reply, page) = (ann.send(asking), ann.send(Server.dog_page.get(biscuit)))
    ann.send(Server.requests.withdraw(biscuit, Seen.of(reply)))
    for (id, at) in [(nell, "0:00"), (waffle, "8:00"), (add_dog(bo, "Pip"), "16:00")] {
      book_in(gail, id, 37, at: at, minutes: 480)
    }

    expect ann.send(asking) == reply and ann.send(Server.dog_page.get(biscuit)) == page
  })
}

test "a moved dog's booking keeps its time, and its request is dropped, with no mail" {
  play(() => {
    ThreeDogs { gail, ann, bo, biscuit, nell, .. } = three_dogs()
    book_in(gail, biscuit, 10)
    book_in(gail, nell, 10, at: "10:30")
    ask_for(ann, nell, 12, note: "The key is under the pot.")
    expect tight_in(gail, 10).is_empty()

    expect mail_to("ann", () => move_to(gail, nell, "bo")).is_empty()
    expect Plan(booking_of(ann, biscuit)) == plan_for(10)
    expect Plan(booking_of(bo, nell)) == plan_for(10, at: "10:30")
    expect tight_in(gail, 10) == ["Nell"] and request_of(gail, nell) is none
    expect not bo.post_call(Server.dog_page.get(nell)).contains("under the pot")
  })
}

test "archiving frees a dog's time and drops its request, and restoring brings back neither" {
  play(() => {
    ThreeDogs { gail, ann, biscuit, waffle, .. } = three_dogs()
    book_in(gail, biscuit, 10)
    ask_for(ann, biscuit, 12)
    expect mail_to("ann", () => archive_dog(gail, biscuit))
      == ["Biscuit's visit is canceled. It was for Thursday, March 11, 2027, at 9:00."]
    expect ask_for(ann, biscuit, 12) fails e
      and e.message == "Biscuit is archived, and has to be restored first."

    book_in(gail, waffle, 10)
    gail.send(Server.terms.restore(biscuit))
    expect booking_of(ann, biscuit) is none and request_of(ann, biscuit) is none
  })
}

// ## The owner's screen

// His limit is in 23 days, and in 37 he'll have gone as long as once left him matted.
fn with_biscuit_who_matted() -> (TestClient, TestClient, Text) {
  with_biscuit([
    visit(117, :tangle_free, :teddy), visit(75, :tangle_free, :teddy), visit(19, :matted, :teddy),
  ])
}

test "the owner's form warns of a late day as it's picked, and the request keeps that warning"
    with test_tabs {
  play(() => {
    (gail, ann, id) = with_biscuit_who_matted()
    home = ann.open_tab("/dogs/{id}")
    home.click("Ask for a visit")
    for days in [0, 183] {
      home.type("Day", "{days_ahead(days)}")
      home.click("Send request")
      expect home.is_visible("Choose a day from tomorrow to 182 days ahead.")
    }

    warnings: [(Int, List<Text>)] = [
      (23, []),
      (24, ["After the limit"]),
      (36, ["After the limit"]),
      (37, ["Has matted by then"]),
    ]
    for (days, expected) in warnings {
      home.type("Day", "{days_ahead(days)}")
      expect home.texts(css("dialog .danger")) == expected
    }

    home.click("Send request")
    for tab in [home, gail.open_tab("/dogs/{id}")] {
      expect tab.texts(css(".asked > *"))
        == ["Asked for Wednesday, April 7, 2027 (any time)", "Has matted by then"]
      expect tab.is_visible("No visit is booked.")
    }

    van = gail.open_tab("/")
    expect van.texts(css(".asked")) == ["Asked for Apr 7, 2027", "Has matted by then"]
    expect van.is_visible("Not booked")
  })
}

test "an owner asks for another day, and changes and withdraws that request" with test_tabs {
  play(() => {
    (gail, ann, id) = with_biscuit([])
    book_in(gail, id, 10)
    home = ann.open_tab("/dogs/{id}")
    home.click("Ask for another day")
    home.type("Day", "2027-03-12")
    home.type("Note for the groomer (optional)", "We're away.")
    for step in ["Send request", "Change request", "Morning", "Send request"] { home.click(step) }
    expect home.texts(css(".booking strong, .asked > *, .request .note")) == [
      "Thursday, March 11, 2027, at 9:00",
      "Asked for Friday, March 12, 2027 (morning)",
      "We're away.",
    ]
    expect not gail.open_tab("/dogs/{id}").is_visible("Change request")

    home.click("Withdraw request")
    expect home.count(css(".request")) == 0 and Plan(booking_of(ann, id)) == plan_for(10)
  })
}

test "a request's warning follows the dog's history" {
  play(() => {
    (gail, ann, id) = with_biscuit_who_matted()
    ask_for(ann, id, 37)
    gail.send(Server.visits.record(id, visit(0, :tangle_free, :teddy)))
    expect summary_of(ann, id).waiting == Waiting { request: request_for(37), lateness: none }
  })
}

// ## The groomer's answer

test "booking a request closes it and mails its owner once, and a new duration mails nothing"
    with test_tabs {
  play(() => {
    (gail, ann, id) = with_biscuit_who_matted()
    ask_for(ann, id, 37)
    van = gail.open_tab("/dogs/{id}")
    van.click("Book Biscuit")
    expect van.value("Date of next visit") == "2027-04-07"
    expect van.texts(css("dialog .danger")) == ["Has matted by then", "Has matted by then"]
    van.type("Start", "09:00")
    expect mail_to("ann", () => van.click("Save booking"))
      == ["Biscuit is booked for Wednesday, April 7, 2027, at 9:00. That day is late for the coat."]
    expect request_of(ann, id) is none and van.count(css(".request")) == 0
    expect mail_to("ann", () => book_in(gail, id, 37, minutes: 60)).is_empty()
  })
}

test "answering a request says which booking that replaces, with its warning" with test_tabs {
  play(() => {
    (gail, ann, id) = with_biscuit_who_matted()
    book_in(gail, id, 24)
    ask_for(ann, id, 20)
    van = gail.open_tab("/diary")
    van.click("Book Biscuit")
    expect van.texts(css(".replaced")) == [
      "This replaces the visit that's booked for Thursday, March 25, 2027, at 9:00. After the limit",
    ]
    van.click("Save booking")
    expect Plan(booking_of(ann, id)) == plan_for(20) and request_of(ann, id) is none
  })
}

test "any new day or start closes a request, and otherwise it waits" {
  (deed, is_closed) = each(
    ("day", true),
    ("start", true),
    ("duration", false),
    ("cancel", false),
    ("overlap", false),
    ("visit", false),
    ("pass", false),
  )

  play(() => {
    ThreeDogs { gail, ann, biscuit, waffle, .. } = three_dogs()
    book_in(gail, biscuit, 10)
    book_in(gail, waffle, 2)
    ask_for(ann, biscuit, 2)
    match deed {
      "day" => book_in(gail, biscuit, 30)
      "start" => book_in(gail, biscuit, 10, at: "9:15")
      "duration" => book_in(gail, biscuit, 10, minutes: 60)
      "cancel" => send_plan(gail, biscuit, Plan {})
      "overlap" => { expect book_in(gail, biscuit, 2) fails _ }
      "visit" => gail.send(Server.visits.record(biscuit, visit(0, :tangled, :teddy)))
      else => wait(72h)
    }

    expect request_of(ann, biscuit) == if is_closed { none } else { some(request_for(2)) }
  })
}

test "an answer is refused unless it's to the request that's waiting" {
  // The days that her screen showed, and that Ann has now asked for.
  (shown, asked) = each<(Int?, Int?)>((11, 12), (none, 12), (11, none))
  play(() => {
    (gail, ann, id) = with_biscuit([])
    book_in(gail, id, 10)
    if asked is some(days) { ask_for(ann, id, days) }
    (was, seen) =
      (gail.send(Server.dog_page.get(id)), Seen.of(shown.map(days => request_for(days))))
    sent = mail_to("ann", () => {
      expect gail.send(Server.bookings.book(id, seen, Edit.of(plan_for(10), plan_for(11)))) fails e
        and e.message == "Biscuit's request has changed. Please look at it again."
      expect gail.send(Server.requests.decline(id, seen)) fails e and e.code == "changed_elsewhere"
    })

    expect sent.is_empty() and gail.send(Server.dog_page.get(id)) == was
    expect ann.send(Server.requests.decline(id, Seen.of(request_of(ann, id)))) fails e
      and e.message == "Only a groomer can decline a request."
  })
}

test "a request that changes while she's answering has to be seen first" with test_tabs {
  (is_booking, has_arrived) = (each(true, false), each(true, false))
  play(() => {
    (gail, ann, id) = with_biscuit([])
    book_in(gail, id, 10)
    ask_for(ann, id, 11)
    van = gail.open_tab("/dogs/{id}")
    van.click(if is_booking { "Book Biscuit" } else { "Decline Biscuit's request" })
    sent = mail_to("ann", () => {
      if has_arrived {
        ask_for(ann, id, 12)
        wait(20s)
      } else {
        van.set_network(:late_request(1s))
      }

      van.click(if is_booking { "Save booking" } else { "Decline it" })
      if not has_arrived { ask_for(ann, id, 12) }
    })

    expect sent.is_empty() and Plan(booking_of(ann, id)) == plan_for(10)
    if is_booking { van.click("Cancel") }
    expect van.texts(css(".asked")) == ["Asked for Saturday, March 13, 2027 (any time)"]
    van.click("Decline Biscuit's request")
    expect mail_to("ann", () => van.click("Decline it")) == [
      "The groomer has declined your request for Saturday, March 13, 2027. That changes no booking.",
    ]
    expect request_of(ann, id) is none and Plan(booking_of(ann, id)) == plan_for(10)
  })
}

test "of a booking, a decline and a change that race for one request, just one is accepted" {
  play(() => {
    (gail, ann, id) = with_biscuit([])
    ask_for(ann, id, 11)
    seen = Seen.of(request_of(gail, id))
    racing = [
      gail.new_call(Server.bookings.book(id, seen, Edit.of(Plan {}, plan_for(11)))),
      gail.new_call(Server.requests.decline(id, seen)),
      ann.new_call(Server.requests.ask(id, Edit.of(seen.value, request_for(12)))),
    ]

    simulate(only: [], () => {
      since = checkpoint()
      won = tasks.map_index(3, i => racing[i].send().status() == 200)
      wait(20s)
      expect won.count(it => it) == 1 and (booking_of(ann, id) is not none) == won[0]
      expect request_of(ann, id) == if won[2] { some(request_for(12)) } else { none }
      expect since.outgoing_calls("MAIL").size == Int(not won[2])
    })
  })
}

test "the groomer sees the number waiting from every screen, and the diary lists the earliest first"
    with test_tabs {
  play(() => {
    (gail, ann, biscuit) = with_biscuit_who_matted()
    ask_for(ann, biscuit, 37)
    (office, home) = (gail.open_tab("/"), ann.open_tab("/"))
    for step in ["Biscuit", "People", "Settings", "Account", "Dogs"] {
      office.click(step)
      expect office.texts(css(".to-answer")) == ["1 request waiting"]
    }

    expect home.count(css(".diary-link, .to-answer")) == 0
    home.visit("/diary")
    expect home.is_visible("Only a groomer can open the diary.")
    for tab in [office, home] { tab.close() }  // They'd poll all through the two days.

    ask_for(ann, add_dog(ann, "Nell"), 1, note: "Any time will do.")
    wait(48h)
    van = gail.open_tab("/diary")
    expect van.texts(css(".request :is(h3 a, .asked > *, .note, p)")) == [
      "Nell",
      "Asked for Tuesday, March 2, 2027 (any time)",
      "Any time will do.",
      "That day has passed.",
      "Biscuit",
      "Asked for Wednesday, April 7, 2027 (any time)",
      "Has matted by then",
    ]
    expect van.texts(css(".to-answer")) == ["2 requests waiting"] and van.count(css(".stop")) == 0

    for step in ["Decline Nell's request", "Decline it", "See that day's stops", "Book Biscuit"] {
      van.click(step)
    }

    van.type("Start", "09:00")
    van.click("Save booking")
    expect van.texts(css(".stop :is(.times, .badge)")) == ["9:00 to 10:30", "Has matted by then"]
    expect van.is_visible("None is waiting.") and van.count(css(".to-answer, #notices *")) == 0
  })
}
