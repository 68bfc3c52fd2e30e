import calls { Edit, Seen }
import server/scenarios { checkpoint, kill, set_peer, start, wait }
import ../share/schedule { Plan }
import ./bookings
import ./dogs
import ./helpers {
  archive_dog, book_in, id_named, id_of, mail_to, move_to, new_owner, plan_for, send_plan,
  signed_in, visit,
}
import ./main { play }
import ./people
import ./samples { biscuits_year, play_on_old_data, with_biscuit }
import ./terms
import ./visits

with scenarios

test "an owner is mailed when a booking is made, gets a new day or start, or is canceled" {
  play(() => {
    (gail, _, id) = with_biscuit([])
    steps: [(Plan, List<Text>)] = [
      (plan_for(10), ["Biscuit is booked for Thursday, March 11, 2027, at 9:00."]),
      (plan_for(10), []),
      (plan_for(10, minutes: 60), []),
      (plan_for(11), ["Biscuit's visit has changed to Friday, March 12, 2027, at 9:00."]),
      (
        plan_for(11, at: "14:15"),
        ["Biscuit's visit has changed to Friday, March 12, 2027, at 14:15."],
      ),
      (Plan {}, ["Biscuit's visit is canceled. It was for Friday, March 12, 2027, at 14:15."]),
      (Plan {}, []),
    ]

    for (plan, expected) in steps {
      expect mail_to("ann", () => send_plan(gail, id, plan)) == expected
    }
  })
}

test "a late booking's mail says so, with a link and no findings" {
  (days, is_late) = each((5, false), (6, true), (15, true))
  play(() => {
    (gail, _, id) = biscuits_year()
    since = checkpoint()
    sent =
      mail_to("ann", () => book_in(gail, id, days)) + mail_to("ann", () => archive_dog(gail, id))
    expect sent.map(line => line.ends_with("That day is late for the coat.")) == [is_late, is_late]
    for mail in since.outgoing_calls("MAIL") {
      whole = "{mail.text}\n{mail.body}".lower_ascii()
      expect whole.contains("https://app.example/dogs/{id}")
      expect not ["matted", "tangle", "teddy", "limit"].any(word => whole.contains(word))
    }
  })
}

test "archiving mails a booking that stands, but not one that has lapsed" {
  play(() => {
    ((gail, _, id), has_lapsed) = (with_biscuit([]), each(false, true))
    book_in(gail, id, 0)
    if has_lapsed {
      gail.send(Server.visits.record(id, visit(0, :tangled, :teddy)))
    }

    expect mail_to("ann", () => archive_dog(gail, id)).count(line => line.contains("is canceled"))
      == if has_lapsed { 0 } else { 1 }
    expect mail_to("ann", () => gail.send(Server.terms.restore(id))).is_empty()
  })
}

test "a booking with no time is mailed when it gets one, or is canceled" {
  play_on_old_data(() => {
    gail = signed_in("admin")
    expect mail_to("bo", () => book_in(gail, id_named(gail, "Waffle"), 10))
      == ["Waffle's visit has changed to Thursday, March 11, 2027, at 9:00."]
    expect mail_to("bo", () => send_plan(gail, id_named(gail, "Pip"), Plan {}))
      == ["Pip's visit is canceled. It was for Sunday, November 25, 2029."]
  })
}

test "a booking isn't mailed to a disabled account or a former owner, or twice if it's sent twice" {
  play(() => {
    ((gail, _, id), _) = (with_biscuit([]), new_owner("bo"))
    (since, meanwhile) = (checkpoint(), each("nothing", "disabled", "moved", "removed"))
    set_peer("smtp", :down)
    same_call = gail.with_header("idempotency-key", "first")
    for _ in 0..2 {
      _ = same_call.send(Server.bookings.book(id, Seen.of(none), Edit.of(Plan {}, plan_for(10))))
    }

    wait(20s)
    match meanwhile {
      "disabled" => gail.send(Server.people.set_disabled(id_of(gail, "ann"), true))
      "moved" => move_to(gail, id, "bo")
      "removed" => {
        send_plan(gail, id, Plan {})
        gail.send(Server.dogs.remove(id))
      }
      else => {}
    }

    set_peer("smtp", :ok)
    wait(30m)
    expect since.outgoing_calls("MAIL").map(mail => mail.body.contains("is canceled"))
      == match meanwhile {
        "nothing" => [false]
        "removed" => [true]
        else => []
      }
  })
}

// The queue keeps no order among mails that it has to try again.
test "each of several quick changes is mailed, and in order unless the relay was down" {
  play(() => {
    (gail, _, id) = with_biscuit([])
    (since, was_down) = (checkpoint(), each(false, true))
    if was_down { set_peer("smtp", :down) }
    for days in 10..=13 { book_in(gail, id, days) }
    if was_down { set_peer("smtp", :ok) }
    wait(30m)
    sent = since.outgoing_calls("MAIL")
    places =
      [11, 12, 13, 14].filter_map(day => sent.find_where(it => it.body.contains("March {day}")))
    expect sent.size == 4 and places.sorted() == [0, 1, 2, 3]
    expect was_down or places == [0, 1, 2, 3]
  })
}

// She's told to cancel first, so she may well remove the dog before the relay has taken that mail.
test "a cancellation still reaches a removed dog's last owner, with no link, and no earlier owner" {
  play(() => {
    ((gail, _, id), _, was_moved) = (with_biscuit([]), new_owner("bo"), each(false, true))
    expect mail_to("ann", () => book_in(gail, id, 10)).size == 1
    since = checkpoint()
    set_peer("smtp", :down)
    send_plan(gail, id, Plan {})
    if was_moved { move_to(gail, id, "bo") }
    gail.send(Server.dogs.remove(id))
    kill()
    start([])
    set_peer("smtp", :ok)
    wait(30m)

    sent = since.outgoing_calls("MAIL ann@example.com").map(mail => copy mail.body.trim())
    expect since.outgoing_calls("MAIL").size == sent.size
    if was_moved {
      expect sent.is_empty()
    } else {
      expect sent == ["Biscuit's visit is canceled. It was for Thursday, March 11, 2027, at 9:00."]
    }
  })
}
