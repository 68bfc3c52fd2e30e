import server/scenarios { checkpoint, last_as_reply, set_peer, wait }
import ./account { joined }
import ./dogs { add_dog }
import ./main { play }
import ./moves { move_to }
import ./people { id_of }
import ./visits { visit, with_biscuit }

test "an owner is mailed a link to a new report, but not to visits from the past" with scenarios {
  play(() => {
    (gail, _, id) = with_biscuit([])
    since = checkpoint()

    // The first is too old to be news, and the last is behind the one before it.
    for (age, total_sent) in [(8, 0), (7, 1), (0, 2), (3, 2)] {
      gail.send(Server.visits.record(id, visit(age, :matted, :shaved)))
      wait(20s)
      expect since.outgoing_calls("MAIL ann@example.com").size == total_sent
    }

    sent = last_as_reply(since.outgoing_calls("MAIL ann@example.com"))
    expect sent.contains("https://app.example/dogs/{id}")
  })
}

test "a report is mailed to its dog's owner alone, unless they're disabled" with scenarios {
  play(() => {
    ((gail, _, anns_dog), bo) = (with_biscuit([]), joined("bo"))
    (bos_dog, since) = (add_dog(bo, "Waffle"), checkpoint())
    gail.send(Server.people.set_disabled(id_of(gail, "ann"), true))
    for id in [anns_dog, bos_dog] {
      gail.send(Server.visits.record(id, visit(0, :matted, :shaved)))
    }

    wait(20s)
    expect ["bo", "ann", "admin"].map(name => since.outgoing_calls("MAIL {name}@example.com").size)
      == [1, 0, 0]
    expect last_as_reply(since.outgoing_calls("MAIL bo@example.com")).contains(bos_dog)
  })
}

test "a dog's name can't add a recipient to its mail" with scenarios {
  play(() => {
    (gail, ann, _) = with_biscuit([])
    (id, since) = (add_dog(ann, "Zoë\r\nBcc: mal@example.com"), checkpoint())
    gail.send(Server.visits.record(id, visit(0, :matted, :shaved)))
    wait(20s)
    expect since.outgoing_calls("MAIL ann@example.com").size == 1
    expect since.outgoing_calls("MAIL mal@example.com").is_empty()
  })
}

test "a move sends nothing, and later reports go to the new owner alone" with scenarios {
  play(() => {
    ((gail, _, id), _) = (with_biscuit([visit(1, :tangled, :teddy)]), joined("bo"))
    wait(20s)
    since = checkpoint()
    move_to(gail, id, "bo")
    wait(20s)
    expect since.outgoing_calls("MAIL").is_empty()

    gail.send(Server.visits.record(id, visit(0, :matted, :shaved)))
    wait(20s)
    expect ["ann", "bo"].map(name => since.outgoing_calls("MAIL {name}@example.com").size) == [0, 1]
  })
}

test "mail that's held up isn't sent once its dog has been moved" with scenarios {
  play(() => {
    ((gail, _, id), _) = (with_biscuit([]), joined("bo"))
    (since, is_moved) = (checkpoint(), each(false, true))
    set_peer("smtp", :down)
    gail.send(Server.visits.record(id, visit(0, :matted, :shaved)))
    wait(20s)
    if is_moved { move_to(gail, id, "bo") }
    set_peer("smtp", :ok)
    wait(30m)
    expect since.outgoing_calls("MAIL").size == if is_moved { 0 } else { 1 }
  })
}
