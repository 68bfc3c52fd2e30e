import tasks
import server/scenarios { kill, start }
import ../share/grooming { Arrival }
import ./business { Business }
import ./helpers { add_dog, days_ago, days_ahead, set_business, visit, visit_after, visits_of }
import ./main { play }
import ./samples { with_biscuit }

with scenarios

test "visits are kept in order of date, however they were entered or moved" {
  play(() => {
    (first, second, third) =
      (visit(400, :matted, :shaved), visit(70, :tangled, :teddy), visit(0, :tangle_free, :puppy))
    (gail, ann, id) = with_biscuit([second, third, first])
    expect visits_of(ann, id) == [first, second, third]

    moved = Visit { ..third, date: days_ago(100) }
    _ = gail.send(Server.visits.correct(id, third.date, Edit.of(third, moved)))
    expect visits_of(ann, id) == [first, moved, second]
    expect visits_of(ann, add_dog(ann, "Waffle")).is_empty()
  })
}

test "an owner can't record, correct or delete a visit, even their own dog's" {
  play(() => {
    found = visit(7, :matted, :shaved)
    (_, ann, id) = with_biscuit([found])
    kinder = Edit.of(found, visit(7, :tangle_free, :shaved))
    expect ann.send(Server.visits.record(id, visit(0, :tangle_free, :teddy))) fails e
      and e.message == "Only a groomer can record a visit."
    expect ann.send(Server.visits.correct(id, found.date, kinder)) fails e
      and e.message == "Only a groomer can correct a visit."
    expect ann.send(Server.visits.delete(id, Seen.of(found))) fails e
      and e.message == "Only a groomer can delete a visit."
    expect visits_of(ann, id) == [found]
  })
}

test "a visit can't be put in the future, in the distant past, or on a day that has one" {
  play(() => {
    latest = visit(0, :tangled, :teddy)
    (gail, _, id) = with_biscuit([visit(7, :matted, :shaved), latest])
    refusals: [(time.Date, Str)] = [
      (days_ahead(1), "That day hasn't come yet."),
      (days_ago(9_000), "That's over 20 years ago. Check the year."),
      (days_ago(7), "Biscuit already has a visit on that day."),
    ]

    for (date, message) in refusals {
      wrong = Visit { ..latest, date }
      expect gail.send(Server.visits.record(id, wrong)) fails e and e.message == message
      expect gail.send(Server.visits.correct(id, latest.date, Edit.of(latest, wrong))) fails e
        and e.message == message
    }
  })
}

test "a groomer in Auckland can record today's visit while it's still yesterday in UTC" {
  play(() => {
    (gail, _, id) = with_biscuit([])
    set_business(gail, Business { time_zone: "Pacific/Auckland" })
    scenarios.wait(11h)
    gail.send(Server.visits.record(id, visit_after(1, :tangled, :teddy)))
  })
}

test "a screen that's behind can't overwrite or delete a visit that has been corrected" {
  play(() => {
    (was, now) = (visit(7, :tangled, :teddy), visit(7, :matted, :teddy))
    (gail, _, id) = with_biscuit([was])
    _ = gail.send(Server.visits.correct(id, was.date, Edit.of(was, now)))
    stale = Server.visits.correct(id, was.date, Edit.of(was, visit(7, :tangle_free, :teddy)))
    expect gail.send(stale) fails e and e.code == "changed_elsewhere"
    expect gail.send(Server.visits.delete(id, Seen.of(was))) fails e
      and e.code == "changed_elsewhere"

    gail.send(Server.visits.delete(id, Seen.of(now)))
    expect gail.send(stale) fails e and e.message.contains("has been deleted")
  })
}

test "of three records of one day that are sent at once, exactly one is saved" {
  play(() => {
    (gail, ann, id) = with_biscuit([])
    simulate(only: [], () => {
      replies = tasks.map_index(
        3,
        i => gail.post_call(Server.visits.record(id, visit(0, Arrival.all[i], :teddy))),
      )
      expect replies.count(reply => reply.status() == 200) == 1
      winner = replies.find_where(reply => reply.status() == 200) else never
      expect visits_of(ann, id) == [visit(0, Arrival.all[winner], :teddy)]
    })
  })
}

test "a visit is saved once, through a crash, a failing disk and a restart" {
  play(() => {
    (gail, ann, id) = with_biscuit([])
    (same_call, found) = (gail.with_header("idempotency-key", "first"), visit(0, :matted, :shaved))
    _ = simulate(() => same_call.post_call(Server.visits.record(id, found)))
    same_call.send(Server.visits.record(id, found))
    kill()
    start([])
    expect visits_of(ann, id) == [found]
  })
}
