import format { Flat }
import test_tabs { css }
import server/scenarios { wait }
import ./business { Business, Extras }
import ./choices
import ./diary
import ./dog_page { DogPage }
import ./dog_summary { DogSummary }
import ./dogs
import ./helpers {
  archive_dog, book_in, booking_of, days_ahead, id_named, mail_to, seen_offer, set_business,
  signed_in, summary_of, visit, visits_of,
}
import ./main { play }
import ./round
import ./samples { full_round, play_on_archived_bookings, with_biscuit, with_biscuit_at_80 }
import ./visits

with scenarios

test "only the groomer sets a dog's price, and its owner is quoted that with each extra" {
  play(() => {
    (gail, ann, id) = with_biscuit([])
    expect ann.send(Server.terms.set_price(id, Edit.of(none, 1))) fails e
      and e.message == "Only a groomer can set a price."

    set_business(gail, Business { extras: Extras { fluffy: 20 } })
    _ = gail.send(Server.terms.set_price(id, Edit.of(none, 60)))
    expect ann.send(Server.dog_page.get(id)).offers.filter_map(it => it.price)
      == [60, 60, 60, 60, 80]
  })
}

test "an archived dog leaves the board until it's restored" with test_tabs {
  play(() => {
    van = full_round().0.open_tab("/")
    for step in ["Waffle", "More", "Archive", "Dogs"] { van.click(step) }
    expect van.texts(css(".counts dd")) == ["0", "1", "2", "2", "1"]
      and not van.is_visible("Waffle")
    for step in ["1 archived dog", "Waffle", "Restore", "Dogs"] { van.click(step) }
    expect van.texts(css(".counts dd")) == ["1", "1", "2", "2", "1"]
  })
}

test "only a groomer archives a dog, and nothing new is then planned or recorded for it" {
  play(() => {
    (gail, ann, id) = with_biscuit([])
    expect archive_dog(ann, id) fails e and e.kind is :forbidden
    archive_dog(gail, id)
    expect ann.send(Server.terms.restore(id)) fails e and e.kind is :forbidden

    refusal = "Biscuit is archived, and has to be restored first."
    expect book_in(gail, id, 7) fails e and e.message == refusal
    expect gail.send(Server.visits.record(id, visit(0, :tangled, :teddy))) fails e
      and e.message == refusal
    expect ann.send(Server.choices.choose(id, seen_offer(ann, id, :teddy))) fails e
      and e.message == refusal
  })
}

test "an archived dog's report can still be corrected, even to another day" {
  play(() => {
    (was, now) = (visit(7, :tangled, :teddy), visit(8, :matted, :teddy))
    (gail, ann, id) = with_biscuit([was])
    archive_dog(gail, id)
    _ = gail.send(Server.visits.correct(id, was.date, Edit.of(was, now)))
    expect visits_of(ann, id) == [now]
  })
}

test "an archived dog's owner can still read its reports, and is offered no choice" with test_tabs {
  play(() => {
    (gail, ann, id) = with_biscuit([visit(7, :matted, :shaved)])
    archive_dog(gail, id)
    home = ann.open_tab("/dogs/{id}")
    expect home.texts(css(".history .badge")) == ["Matted"] and home.count(css(".offer")) == 0
  })
}

test "archiving asks before it cancels a booking, and restoring doesn't bring that back"
    with test_tabs {
  play(() => {
    (gail, _, id) = with_biscuit_at_80([visit(10, :tangled, :teddy)])
    book_in(gail, id, 20)
    (was, van) = (gail.send(Server.dog_page.get(id)), gail.open_tab("/dogs/{id}"))
    for step in ["More", "Archive"] { van.click(step) }
    expect van.is_visible(
      "This cancels the visit that's booked for Sunday, March 21, 2027, at 9:00."
    )
    van.click("Keep the booking")
    expect gail.send(Server.dog_page.get(id)) == was

    for step in ["More", "Archive", "Archive and cancel it", "Restore"] { van.click(step) }
    expect van.is_visible("No visit is booked.")
    dog = Flat(DogSummary { ..was.dog.value, booking: none })
    expect gail.send(Server.dog_page.get(id)) == DogPage { ..was, dog }
  })
}

test "an archived dog has no booking, and nor has a restored one" {
  play(() => {
    (gail, ann, id) = with_biscuit([])
    book_in(gail, id, 20)
    archive_dog(gail, id)
    if each(true, false) { gail.send(Server.terms.restore(id)) }
    expect summary_of(ann, id).booking is none
  })
}

test "a screen that's behind can't cancel a booking that it hasn't named" with test_tabs {
  play(() => {
    ((gail, _, id), was_booked) = (with_biscuit([]), each(false, true))
    if was_booked { book_in(gail, id, 7) }
    van = gail.open_tab("/dogs/{id}")
    van.click("More")
    if was_booked { van.click("Archive") }
    van.set_network(:late_request(5s))
    van.click(if was_booked { "Archive and cancel it" } else { "Archive" })
    book_in(gail, id, 20)
    wait(20s)
    dog = summary_of(gail, id)
    expect not dog.is_archived and dog.booking?.date == days_ahead(20)
  })
}

test "a booking that changes while she's being asked isn't canceled" with test_tabs {
  play(() => {
    (gail, _, id) = with_biscuit([])
    book_in(gail, id, 7)
    van = gail.open_tab("/dogs/{id}")
    for step in ["More", "Archive"] { van.click(step) }
    book_in(gail, id, 20)
    wait(20s)
    van.click("Archive and cancel it")
    expect summary_of(gail, id).booking?.date == days_ahead(20)

    for step in ["More", "Archive"] { van.click(step) }
    expect van.is_visible(
      "This cancels the visit that's booked for Sunday, March 21, 2027, at 9:00."
    )
    van.click("Archive and cancel it")
    expect van.is_visible("Restore")
  })
}

test "restoring a dog twice leaves the booking that was made in between" {
  play(() => {
    (gail, _, id) = with_biscuit([])
    archive_dog(gail, id)
    gail.send(Server.terms.restore(id))
    book_in(gail, id, 20)
    gail.send(Server.terms.restore(id))
    expect summary_of(gail, id).booking?.date == days_ahead(20)
  })
}

// ## A booking that an earlier release left on an archived dog

test "such a booking is no stop, and goes with no mail when its dog is removed or restored" {
  play_on_archived_bookings(() => {
    gail = signed_in("admin")
    (abe, nell) = (id_named(gail, "Abe"), id_named(gail, "Nell"))
    if each(false, true) { wait(24h * 11) }
    shown = gail.send(Server.diary.open(days_ahead(10)))
    expect shown.stops.is_empty() and shown.week.all(day => day.stops == 0)
    expect summary_of(gail, nell).unrecorded_day is none

    sent = mail_to("ann", () => {
      gail.send(Server.dogs.remove(abe))
      gail.send(Server.terms.restore(nell))
    })

    expect sent.is_empty()
    expect gail.send(Server.round.list()).map(dog => (copy dog.id, dog.booking)) == [(nell, none)]
  })
}

test "such a booking is still sent with its dog, and archiving that again cancels it" {
  play_on_archived_bookings(() => {
    gail = signed_in("admin")
    (abe, nell) = (id_named(gail, "Abe"), id_named(gail, "Nell"))
    expect booking_of(gail, abe) == Booking { date: days_ahead(10), slot: none, lateness: none }
    expect mail_to("ann", () => archive_dog(gail, abe))
      == ["Abe's visit is canceled. It was for Thursday, March 11, 2027."]
    wait(24h * 11)
    expect booking_of(gail, nell) is none
  })
}
