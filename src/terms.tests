import test_tabs { css }
import server/scenarios
import ./bookings { book_in }
import ./business { Business, Extras, set_business }
import ./choices { seen_offer }
import ./dog_page { DogPage }
import ./main { play }
import ./sample_round { full_round, with_biscuit_at_80 }
import ./visits { visit, visits_of, with_biscuit }

with scenarios

test "only the groomer sets a dog's price, and its owner is quoted that with each extra" {
  play(() => {
    (gail, ann, id) = with_biscuit([])
    expect ann.send(Server.terms.set_price(id, Edit.of(none, 1))) fails e
      and e.message == "Only a groomer can set a price."

    set_business(gail, Business { extras: Extras { fluffy: 20 } })
    _ = gail.send(Server.terms.set_price(id, Edit.of(none, 60)))
    expect ann.send(Server.dog_page.get(id)).offers.filter_map(it => it.price)
      == [60, 60, 60, 60, 80]
  })
}

test "an archived dog leaves the board until it's restored" with test_tabs {
  play(() => {
    van = full_round().0.open_tab("/")
    for step in ["Waffle", "More", "Archive", "Dogs"] { van.click(step) }
    expect van.texts(css(".counts dd")) == ["0", "1", "2", "2", "1"]
      and not van.is_visible("Waffle")
    for step in ["1 archived dog", "Waffle", "Restore", "Dogs"] { van.click(step) }
    expect van.texts(css(".counts dd")) == ["1", "1", "2", "2", "1"]
  })
}

test "only a groomer archives a dog, and nothing new is then planned or recorded for it" {
  play(() => {
    (gail, ann, id) = with_biscuit([])
    expect ann.send(Server.terms.set_archived(id, true)) fails e and e.kind is :forbidden
    gail.send(Server.terms.set_archived(id, true))

    refusal = "Biscuit is archived, and has to be restored first."
    expect book_in(gail, id, 7) fails e and e.message == refusal
    expect gail.send(Server.visits.record(id, visit(0, :tangled, :teddy))) fails e
      and e.message == refusal
    expect ann.send(Server.choices.choose(id, seen_offer(ann, id, :teddy))) fails e
      and e.message == refusal
  })
}

test "an archived dog's report can still be corrected, even to another day" {
  play(() => {
    (was, now) = (visit(7, :tangled, :teddy), visit(8, :matted, :teddy))
    (gail, ann, id) = with_biscuit([was])
    gail.send(Server.terms.set_archived(id, true))
    _ = gail.send(Server.visits.correct(id, was.date, Edit.of(was, now)))
    expect visits_of(ann, id) == [now]
  })
}

test "an archived dog's owner can still read its reports, and is offered no choice" with test_tabs {
  play(() => {
    (gail, ann, id) = with_biscuit([visit(7, :matted, :shaved)])
    gail.send(Server.terms.set_archived(id, true))
    home = ann.open_tab("/dogs/{id}")
    expect home.texts(css(".history .badge")) == ["Matted"] and home.count(css(".offer")) == 0
  })
}

test "archiving asks before it cancels a booking, and restoring doesn't bring that back"
    with test_tabs {
  play(() => {
    (gail, _, id) = with_biscuit_at_80([visit(10, :tangled, :teddy)])
    book_in(gail, id, 20)
    (was, van) = (gail.send(Server.dog_page.get(id)), gail.open_tab("/dogs/{id}"))
    for step in ["More", "Archive"] { van.click(step) }
    expect van.is_visible("This cancels the visit that's booked for Sunday, March 21, 2027.")
    van.click("Keep the booking")
    expect gail.send(Server.dog_page.get(id)) == was

    for step in ["More", "Archive", "Archive and cancel it", "Restore"] { van.click(step) }
    expect van.is_visible("No visit is booked.")
    expect gail.send(Server.dog_page.get(id)) == DogPage { ..was, booking: none }
  })
}

test "an archived dog has no booking, and nor has a restored one" {
  play(() => {
    (gail, ann, id) = with_biscuit([])
    book_in(gail, id, 20)
    gail.send(Server.terms.set_archived(id, true))
    if each(true, false) { gail.send(Server.terms.set_archived(id, false)) }
    expect ann.send(Server.dog_page.get(id)).booking is none
  })
}
