import tasks
import test_tabs { BrowserTab, css }
import server/scenarios { TestClient, checkpoint, kill, start, wait }
import ../share/schedule { Lateness }
import ./business { Business }
import ./diary
import ./helpers {
  add_dog, archive_dog, ask_for, book_in, booking_of, days_ago, days_ahead, id_named, invited,
  mail_to, move_to, new_owner, plan_for, record_biscuits_visit, send_plan, set_business, signed_in,
  start_at, stops_in, visit, visit_after, visits_of,
}
import ./main { play }
import ./round
import ./samples {
  ThreeDogs, biscuits_year, play_on_old_data, three_dogs, with_biscuit, with_two_safe_lengths,
}
import ./visits

with scenarios

test "a booking that's too late is pointed out to the owner and on the board" with test_tabs {
  play(() => {
    (gail, ann, id) = biscuits_year()
    expect ann.open_tab("/dogs/{id}").is_visible("Call 555-0142 to book")
    van = gail.open_tab("/dogs/{id}")
    van.click("Book a visit")
    van.type("Date of next visit", "2027-03-08")
    van.type("Start", "14:15")
    van.click("Save booking")
    van.click("Dogs")
    expect van.texts(css(".booked")) == ["Mar 8, 2027", "After the limit"]
    expect van.texts(css(".start")) == ["14:15"]
    expect Plan(booking_of(gail, id)) == plan_for(7, at: "14:15", minutes: 90)
    expect ann.open_tab("/dogs/{id}").texts(css(".booking > *"))
      == ["Next visit: Monday, March 8, 2027, at 14:15", "After the limit"]

    for step in ["Biscuit", "Change", "Clear the date", "Save booking"] { van.click(step) }
    expect van.is_visible("No visit is booked.")
  })
}

test "a booking after a wait that once matted is pointed out, even if the dog has no limit"
    with test_tabs {
  play(() => {
    (gail, ann, id) = with_biscuit([visit(42, :tangled, :teddy), visit(0, :matted, :teddy)])
    book_in(gail, id, 41)
    expect gail.open_tab("/").texts(css(".booked")) == ["Apr 11, 2027"]

    book_in(gail, id, 42)
    expect gail.open_tab("/").texts(css(".booked")) == ["Apr 12, 2027", "Has matted by then"]
    for reader in [gail, ann] {
      expect reader.open_tab("/dogs/{id}").texts(css(".booking .danger")) == ["Has matted by then"]
    }
  })
}

test "a booking in the wrong year doesn't look on the board like one for next week" with test_tabs {
  play(() => {
    (gail, _, id) = with_biscuit([visit(35, :tangled, :teddy)])
    book_in(gail, id, 365)
    expect gail.open_tab("/").texts(css(".booked")) == ["Feb 29, 2028"]
  })
}

// Biscuit's limit is in 5 days, and in 15 he'll have gone as long as once left him matted.
test "a booking on the day of the limit is in time" {
  play(() => {
    (gail, _, id) = biscuits_year()
    cases: [(Int, Lateness?)] = [
      (0, none), (5, none), (6, :after_limit), (14, :after_limit), (15, :has_matted_by_then),
    ]
    slot = Slot { start: start_at("9:00"), minutes: 90 }
    for (days, expected) in cases {
      book_in(gail, id, days)
      expect booking_of(gail, id) == Booking { date: days_ahead(days), slot, lateness: expected }
    }
  })
}

test "the days of warning change a dog's status, and not a booking's warning" with test_tabs {
  (warning_days, status) = each((60, "Nearing the limit"), (1, "Within the limit"))
  play(() => {
    (gail, _, id) = with_two_safe_lengths()
    set_business(gail, Business { warning_days })
    book_in(gail, id, 42)
    expect gail.open_tab("/").texts(css(".board .badge, .booked")) == [status, "Apr 12, 2027"]
    book_in(gail, id, 43)
    expect gail.open_tab("/").texts(css(".booked")) == ["Apr 13, 2027", "After the limit"]
  })
}

test "the booking form and the question before archiving have the warning too" with test_tabs {
  play(() => {
    (gail, _, id) = biscuits_year()
    book_in(gail, id, 6)
    van = gail.open_tab("/dogs/{id}")
    van.click("Change")
    expect van.texts(css("dialog .danger")) == ["After the limit"]
    van.type("Date of next visit", "2027-03-16")
    expect van.texts(css("dialog .danger")) == ["Has matted by then"]
    van.type("Date of next visit", "2027-03-06")
    expect van.texts(css(".limit-note > *")) == ["The limit is Saturday, March 6, 2027."]

    for step in ["Cancel", "More", "Archive"] { van.click(step) }
    expect van.screen().contains("Sunday, March 7, 2027, at 9:00. It's marked “After the limit”.")
  })
}

test "a booking ends when it's kept, canceled or missed" {
  play(() => {
    (gail, _, id) = with_biscuit([])
    book_in(gail, id, 0)
    match each("kept", "canceled", "missed") {
      "kept" => gail.send(Server.visits.record(id, visit(0, :tangled, :teddy)))
      "canceled" => send_plan(gail, id, Plan {})
      else => wait(24h)
    }

    expect booking_of(gail, id) is none
  })
}

test "an owner can't book, and nobody can book a day that's over" {
  play(() => {
    (gail, ann, id) = with_biscuit([visit(0, :tangled, :teddy)])
    expect book_in(ann, id, 7) fails e and e.message == "Only a groomer can book a visit."
    expect book_in(gail, id, -1) fails e and e.message == "That day has already passed."
    expect book_in(gail, id, 0) fails e and e.message == "Biscuit has already had a visit today."
  })
}

// ## Times

test "a booking is in steps of 15 minutes, ends by midnight and is at most 365 days ahead"
    with test_tabs {
  play(() => {
    (gail, _, id) = with_biscuit([])
    van = gail.open_tab("/dogs/{id}")
    van.click("Book a visit")
    refusals: [(Str, Str, Str, Str)] = [
      ("2027-03-11", "", "1h", "Enter a start time."),
      ("2027-03-11", "13:10", "1h", "Start on the hour, or at 15, 30 or 45 minutes past."),
      ("2027-03-11", "23:00", "1h 15m", "A visit has to end by midnight."),
      ("2028-03-01", "23:00", "1h", "A visit can be booked up to 365 days ahead."),
    ]

    for (date, clock, duration, message) in refusals {
      van.type("Date of next visit", date)
      van.type("Start", clock)
      van.type("Duration", duration)
      van.click("Save booking")
      expect van.screen().contains(message) and booking_of(gail, id) is none
    }

    van.type("Date of next visit", "2027-03-11")
    van.click("Save booking")
    expect booking_of(gail, id)?.slot?.span_text() == "23:00 to 24:00"
  })
}

test "a duration is from 15 minutes to 8 hours, and a start has no odd minutes or seconds" {
  expect [0, 10, 15, 100, 480, 495].filter(n => schedule.Minutes.of(n) is not none) == [15, 480]
  odd = time.TimeOfDay.parse(each("13:10", "13:15:30", "13:15:00.001")) else never
  expect schedule.Start.of(odd) is none
}

test "changing the time zone keeps the clock times" {
  play(() => {
    (gail, ann, id) = with_biscuit([])
    book_in(gail, id, 10, at: "23:00", minutes: 60)
    set_business(gail, Business { time_zone: each("Pacific/Auckland", "America/Los_Angeles") })
    expect Plan(booking_of(ann, id)) == plan_for(10, at: "23:00", minutes: 60)
  })
}

test "a booking from before there were times stays, and needs a time to change but not to cancel"
    with test_tabs {
  play_on_old_data(() => {
    gail = signed_in("admin")
    (van, waffle, pip) = (gail.open_tab("/"), id_named(gail, "Waffle"), id_named(gail, "Pip"))
    expect van.texts(css(".booked, .start"))
      == ["Mar 11, 2027", "No time set", "Nov 25, 2029", "No time set"]
    expect signed_in("bo").open_tab("/dogs/{waffle}").texts(css(".booking strong"))
      == ["Thursday, March 11, 2027 (No time set)"]

    book_in(gail, add_dog(new_owner("ann"), "Biscuit"), 10, at: "0:00", minutes: 480)
    expect send_plan(gail, waffle, Plan { date: days_ahead(11) }) fails e
      and e.message == "Enter a start time."
    book_in(gail, waffle, 11)
    send_plan(gail, pip, Plan {})
    expect Plan(booking_of(gail, waffle)) == plan_for(11) and booking_of(gail, pip) is none
  })
}

// ## One van

const biscuit_is_there = "That overlaps Biscuit's visit from 9:00 to 10:30."

test "a booking that overlaps another is refused, but one may start as another ends" {
  play(() => {
    ThreeDogs { gail, biscuit, nell, waffle, .. } = three_dogs()
    book_in(gail, biscuit, 10)
    for (at, minutes) in [("10:15", 60), ("8:00", 240), ("9:15", 15), ("8:45", 30)] {
      expect book_in(gail, waffle, 10, at: at, minutes: minutes) fails e
        and e.message == biscuit_is_there
    }

    book_in(gail, waffle, 10, at: "10:30")
    book_in(gail, nell, 11)
    expect book_in(gail, nell, 10, at: "8:00", minutes: 240) fails e
      and e.message == biscuit_is_there
    expect book_in(gail, biscuit, 10, minutes: 105) fails e
      and e.message == "That overlaps Waffle's visit from 10:30 to 12:00."
    book_in(gail, biscuit, 10, at: "8:45")
  })
}

test "a refusal that names a late booking has its warning" {
  play(() => {
    (gail, ann, id) = biscuits_year()
    book_in(gail, id, 6)
    expect book_in(gail, add_dog(ann, "Nell"), 6) fails e
      and e.message
        == "That overlaps Biscuit's visit from 9:00 to 10:30, which is marked “After the limit”."
  })
}

test "a lapsed booking keeps its time until the dog is booked again or archived" {
  play(() => {
    ThreeDogs { gail, biscuit, waffle, .. } = three_dogs()
    groomed = visit(0, :tangle_free, :teddy)
    book_in(gail, biscuit, 0)
    gail.send(Server.visits.record(biscuit, groomed))
    send_plan(gail, biscuit, Plan {})
    expect book_in(gail, waffle, 0) fails e and e.message == biscuit_is_there

    gail.send(Server.visits.delete(biscuit, Seen.of(groomed)))
    expect Plan(booking_of(gail, biscuit)) == plan_for(0)
    gail.send(Server.visits.record(biscuit, groomed))
    if each(true, false) { book_in(gail, biscuit, 10) } else { archive_dog(gail, biscuit) }
    book_in(gail, waffle, 0)
  })
}

test "of two groomers who book the same time at once, just one is accepted" {
  play(() => {
    ThreeDogs { gail, biscuit, waffle, .. } = three_dogs()
    racing = [(copy gail, copy biscuit), (invited("gus", :groomer).0, copy waffle)].map(
      ((groomer, id)) => {
        groomer.new_call(Server.bookings.book(id, Seen.of(none), Edit.of(Plan {}, plan_for(10))))
      }
    )

    simulate(only: [], () => {
      since = checkpoint()
      statuses = tasks.map_index(2, i => racing[i].send().status())
      expect statuses.sorted() == [200, 400]
      wait(20s)
      expect ["ann", "bo"].map(name => since.outgoing_calls("MAIL {name}@example.com").size)
        == statuses.map(status => Int(status == 200))
      kill()
      start([])
      expect [biscuit, waffle].map(id => booking_of(gail, id) is not none)
        == statuses.map(status => status == 200)
      expect stops_in(gail, 10).map(stop => stop.0)
        == [if statuses[0] == 200 { "Biscuit" } else { "Waffle" }]
    })
  })
}

// ## A stop with no visit recorded

// Biscuit's safe gap at Teddy is 6 weeks, and he's booked for March 1, when that's up.
fn with_biscuit_due() -> (TestClient, TestClient, Text) {
  (gail, ann, id) = with_biscuit([visit(84, :tangle_free, :teddy), visit(42, :tangle_free, :teddy)])
  book_in(gail, id, 0)
  (gail, ann, id)
}

const first_stop = "/diary?day=2027-03-01"
const didnt_happen = "That visit didn't happen"
const question = "Biscuit's stop on Monday, March 1, 2027 has no visit recorded. If that visit happened, record it first."

const refusal =
  "Record Biscuit's visit on Monday, March 1, 2027 first, or say that it didn't happen."

fn save_booking(van: BrowserTab, date: Str) {
  van.type("Date of next visit", date)
  van.type("Start", "09:00")
  van.click("Save booking")
}

test "wherever she books from, she's told of a stop with no visit recorded, and can back out"
    with test_tabs {
  play(() => {
    (gail, ann, id) = with_biscuit_due()
    wait(24h)
    ask_for(ann, id, 42)
    since = checkpoint()
    (address, button) = each(
      (Text(first_stop), "Book again for Biscuit"),
      (Text(first_stop), "Book Biscuit"),
      ("/dogs/{id}", "Book a visit"),
      ("/dogs/{id}", "Book Biscuit"),
    )

    van = gail.open_tab(address)
    van.click(button)
    save_booking(van, "2027-04-12")
    expect stops_in(gail, 0) == [("Biscuit", :no_visit_recorded)]
    expect van.is_visible(question) and van.is_visible(refusal)

    for step in [didnt_happen, "Cancel", button] { van.click(step) }
    expect not van.is_checked(didnt_happen)
    van.click("Cancel")
    wait(1m)
    expect stops_in(gail, 0) == [("Biscuit", :no_visit_recorded)] and booking_of(gail, id) is none
    expect gail.send(Server.diary.request_count()) == 1
    expect since.outgoing_calls("MAIL ann@example.com").is_empty()
  })
}

test "once the visit is recorded she isn't asked, and the safe gap stays as it was" with test_tabs {
  play(() => {
    (gail, _, id) = with_biscuit_due()
    wait(24h)
    van = gail.open_tab(first_stop)
    record_biscuits_visit(van)
    van.click("Book again for Biscuit")
    expect not van.is_visible(question)
    save_booking(van, "2027-04-12")
    expect stops_in(gail, 42) == [("Biscuit", :stands(none))]

    van.close()
    scenarios.move_clock(24h * 41)
    later = signed_in("admin")
    later.send(Server.visits.record(id, visit_after(42, :tangle_free, :teddy)))
    expect later.open_tab("/dogs/{id}").screen().contains("Teddy, 19 mm Last cut 6 weeks")
  })
}

test "once she says that the visit didn't happen, the new booking replaces its stop"
    with test_tabs {
  play(() => {
    (gail, _, id) = with_biscuit_due()
    wait(24h)
    van = gail.open_tab(first_stop)
    for step in ["Book again for Biscuit", didnt_happen] { van.click(step) }
    expect mail_to("ann", () => save_booking(van, "2027-03-03")).size == 1
    expect stops_in(gail, 2) == [("Biscuit", :stands(:after_limit))]
    expect van.is_visible("No stops on this day.") and visits_of(gail, id).size == 2
  })
}

test "a form that was opened while the booking stood needs that answer the next day"
    with test_tabs {
  play(() => {
    (gail, _, id) = with_biscuit_due()
    (address, button) =
      each((Text(first_stop), "Change Biscuit's booking"), ("/dogs/{id}", "Change"))
    van = gail.open_tab(address)
    van.click(button)
    van.type("Date of next visit", "2027-03-03")
    expect not van.is_visible(question)

    // Either the page has heard of the new day by the time that she saves, or it hasn't.
    if each(true, false) { wait(24h) } else { scenarios.move_clock(24h) }
    for step in ["Save booking", "Keep mine"] { van.click(step) }
    save_booking(van, "2027-03-03")
    expect van.is_visible(question) and van.is_visible(refusal)
    expect stops_in(gail, 0) == [("Biscuit", :no_visit_recorded)]

    for step in [didnt_happen, "Save booking"] { van.click(step) }
    expect Plan(booking_of(gail, id)) == plan_for(2)
  })
}

test "a later visit, a move or an answer about another day doesn't settle such a stop" {
  play(() => {
    (gail, _, id) = with_biscuit_due()
    wait(48h)
    gail.send(Server.visits.record(id, visit_after(1, :tangle_free, :teddy)))
    _ = new_owner("bo")
    move_to(gail, id, "bo")
    send_plan(gail, id, Plan {}, missed: days_ago(0))
    for missed in [none, some(days_ago(1)), some(days_ahead(1))] {
      expect send_plan(gail, id, plan_for(9), missed: missed) fails e and e.message == refusal
    }

    // An answer goes with the booking that it came with, if that's refused.
    expect send_plan(gail, id, plan_for(1), missed: days_ago(0)) fails _
    expect book_in(gail, id, 9) fails e and e.message == refusal
    expect stops_in(gail, 0) == [("Biscuit", :no_visit_recorded)]
  })
}

test "she's told of such a stop first, then of an overlap, and then of a request that's new" {
  play(() => {
    ThreeDogs { gail, ann, biscuit, waffle, .. } = three_dogs()
    book_in(gail, biscuit, 0)
    book_in(gail, waffle, 3)
    wait(24h)
    ask_for(ann, biscuit, 3)
    before = gail.send(Server.round.list())
    attempts: [(Str, time.Date?, Str)] = [
      ("9:00", none, refusal),
      ("9:00", days_ago(0), "That overlaps Waffle's visit from 9:00 to 10:30."),
      ("11:00", days_ago(0), "Biscuit's request has changed. Please look at it again."),
    ]

    for (at, missed, message) in attempts {
      change = Edit.of(Plan {}, plan_for(3, at: at))
      booking = Server.bookings.book(biscuit, Seen.of(none), change, missed: missed)
      sent = mail_to("ann", () => { expect gail.send(booking) fails e and e.message == message })
      expect sent.is_empty() and gail.send(Server.round.list()) == before
    }
  })
}
