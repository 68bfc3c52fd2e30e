import calls { Edit, Seen }
import server/scenarios { TestClient, checkpoint, last_as_reply, set_peer, wait }
import ./coat { Visit }
import ./helpers { add_dog, days_ago, id_of, mail_sent, mail_to, move_to, new_owner, visit }
import ./main { play }
import ./people
import ./samples { with_biscuit }
import ./visits

test "an owner is mailed a link to a new report, but not to visits from the past" with scenarios {
  play(() => {
    (gail, _, id) = with_biscuit([])
    since = checkpoint()

    // The first is too old to be news, and the last is behind the one before it.
    for (age, total_sent) in [(8, 0), (7, 1), (0, 2), (3, 2)] {
      gail.send(Server.visits.record(id, visit(age, :matted, :shaved)))
      wait(20s)
      expect since.outgoing_calls("MAIL ann@example.com").size == total_sent
    }

    sent = last_as_reply(since.outgoing_calls("MAIL ann@example.com"))
    expect sent.contains("https://app.example/dogs/{id}") and not sent.contains("corrected")
  })
}

test "a report is mailed to its dog's owner alone, unless they're disabled" with scenarios {
  play(() => {
    ((gail, _, anns_dog), bo) = (with_biscuit([]), new_owner("bo"))
    (bos_dog, since) = (add_dog(bo, "Waffle"), checkpoint())
    gail.send(Server.people.set_disabled(id_of(gail, "ann"), true))
    for id in [anns_dog, bos_dog] {
      gail.send(Server.visits.record(id, visit(0, :matted, :shaved)))
    }

    wait(20s)
    expect ["bo", "ann", "admin"].map(name => since.outgoing_calls("MAIL {name}@example.com").size)
      == [1, 0, 0]
    expect last_as_reply(since.outgoing_calls("MAIL bo@example.com")).contains(bos_dog)
  })
}

test "a dog's name can't add a recipient to its mail" with scenarios {
  play(() => {
    (gail, ann, _) = with_biscuit([])
    (id, since) = (add_dog(ann, "Zoë\r\nBcc: mal@example.com"), checkpoint())
    gail.send(Server.visits.record(id, visit(0, :matted, :shaved)))
    wait(20s)
    expect since.outgoing_calls("MAIL ann@example.com").size == 1
    expect since.outgoing_calls("MAIL mal@example.com").is_empty()
  })
}

test "a move sends nothing, and later reports go to the new owner alone" with scenarios {
  play(() => {
    ((gail, _, id), _) = (with_biscuit([visit(1, :tangled, :teddy)]), new_owner("bo"))
    expect mail_to("ann", () => move_to(gail, id, "bo")).is_empty()
    recording = Server.visits.record(id, visit(0, :matted, :shaved))
    expect mail_to("bo", () => gail.send(recording)).size == 1
  })
}

test "mail that's held up isn't sent once its dog has been moved" with scenarios {
  play(() => {
    ((gail, _, id), _) = (with_biscuit([]), new_owner("bo"))
    (since, is_moved) = (checkpoint(), each(false, true))
    set_peer("smtp", :down)
    gail.send(Server.visits.record(id, visit(0, :matted, :shaved)))
    wait(20s)
    if is_moved { move_to(gail, id, "bo") }
    set_peer("smtp", :ok)
    wait(30m)
    expect since.outgoing_calls("MAIL").size == if is_moved { 0 } else { 1 }
  })
}

// ## Corrections

fn correct(groomer: TestClient, id: Str, was: Visit, now: Visit) {
  _ = groomer.send(Server.visits.correct(id, was.date, Edit.of(was, now)))
}

test "an owner is mailed a link when the latest report is corrected, but not its findings"
    with scenarios {
  play(() => {
    was = visit(7, :tangle_free, :teddy)
    (gail, _, id) = with_biscuit([visit(49, :tangle_free, :teddy), was])
    now = Visit { ..was, arrival: :matted, note: "Ears." }
    sent = mail_sent(["ann"], () => correct(gail, id, was, now)).map(mail => copy mail.whole)
    expect sent.size == 1
    expect sent[0].contains("corrected") and sent[0].contains("https://app.example/dogs/{id}")
    expect not sent[0].lower_ascii().contains(each("matted", "tangle", "teddy", "ears"))
  })
}

test "a correction is mailed just if it's to more than the note of what's then a recent, latest visit"
    with scenarios {
  (earlier, latest) = (visit(7, :tangle_free, :teddy), visit(5, :tangle_free, :teddy))
  cases: [(Visit, Visit, Int)] = [
    (latest, Visit { ..latest, length: :short }, 1),
    (latest, Visit { ..latest, was_cut_elsewhere: true }, 1),
    (latest, Visit { ..latest, date: days_ago(6) }, 1),
    (earlier, Visit { ..earlier, date: days_ago(4) }, 1),
    (latest, latest, 0),
    (latest, Visit { ..latest, note: "Ears." }, 0),
    (latest, Visit { ..latest, date: days_ago(8) }, 0),
    (earlier, Visit { ..earlier, arrival: :matted }, 0),
  ]

  (was, now, expected) = cases[each(0..8)]
  play(() => {
    (gail, _, id) = with_biscuit([earlier, latest])
    expect mail_to("ann", () => correct(gail, id, was, now)).size == expected
  })
}

test "a corrected visit's age goes by its corrected date" with scenarios {
  (age, corrected_age, expected) = each((8, 8, 0), (7, 8, 0), (8, 7, 1))
  play(() => {
    was = visit(age, :tangle_free, :teddy)
    (gail, _, id) = with_biscuit([was])
    now = visit(corrected_age, :matted, :teddy)
    expect mail_to("ann", () => correct(gail, id, was, now)).size == expected
  })
}

test "a correction is mailed once even if it's sent twice, and not to a disabled owner"
    with scenarios {
  play(() => {
    (was, is_disabled) = (visit(0, :tangle_free, :teddy), each(false, true))
    (gail, _, id) = with_biscuit([was])
    if is_disabled {
      gail.send(Server.people.set_disabled(id_of(gail, "ann"), true))
    }

    same_call = gail.with_header("idempotency-key", "first")
    sent = mail_to("ann", () => {
      for _ in 0..2 { correct(same_call, id, was, visit(0, :matted, :teddy)) }
    })

    expect sent.size == if is_disabled { 0 } else { 1 }
  })
}

test "deleting a visit sends no mail" with scenarios {
  play(() => {
    latest = visit(0, :tangle_free, :teddy)
    (gail, _, id) = with_biscuit([visit(3, :matted, :teddy), latest])
    expect mail_to("ann", () => gail.send(Server.visits.delete(id, Seen.of(latest)))).is_empty()
  })
}
