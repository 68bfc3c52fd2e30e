import calls { Edit, Seen }
import test_tabs { css }
import server/scenarios { wait }
import ./business { Business, Extras }
import ./choices
import ./helpers {
  add_dog, archive_dog, book_in, days_ago, days_ahead, diary_in, new_owner, plan_for,
  record_biscuits_visit, seen_offer, send_plan, set_business, signed_in, stops_in, tight_in, visit,
  visit_after, visits_of,
}
import ./main { play }
import ./samples {
  ThreeDogs, biscuits_year, play_on_old_data, three_dogs, with_biscuit_at_80, with_two_stops,
}
import ./terms
import ./visits

with scenarios

test "stops go by their start, then those with no time, and then other dogs that had a visit" {
  play_on_old_data(() => {
    (gail, ann) = (signed_in("admin"), new_owner("ann"))
    (abe, biscuit, nell) = (add_dog(ann, "Abe"), add_dog(ann, "Biscuit"), add_dog(ann, "Nell"))
    book_in(gail, biscuit, 10, at: "14:00")
    book_in(gail, nell, 10, at: "9:45")
    wait(24h * 10)
    for id in [abe, biscuit] {
      gail.send(Server.visits.record(id, visit_after(10, :tangled, :teddy)))
    }

    expect stops_in(gail, 10) == [
      ("Nell", :stands(none)), ("Biscuit", :done), ("Waffle", :stands(none)),
      ("Abe", :done_unbooked),
    ]

    wait(24h)
    archive_dog(gail, biscuit)
    expect stops_in(gail, 10) == [
      ("Nell", :no_visit_recorded), ("Waffle", :no_visit_recorded), ("Abe", :done_unbooked),
      ("Biscuit", :done_unbooked),
    ]

    send_plan(gail, nell, plan_for(13), missed: days_ahead(10))
    expect diary_in(gail, 13).week.map(day => (day.date.day, day.stops))
      == [(8, 0), (9, 0), (10, 0), (11, 3), (12, 0), (13, 0), (14, 1)]
  })
}

test "a stop is tight if it starts within the travel time of another owner's" {
  play(() => {
    ThreeDogs { gail, biscuit, nell, waffle, .. } = three_dogs()
    book_in(gail, biscuit, 10)
    book_in(gail, waffle, 10, at: "10:30")
    expect tight_in(gail, 10) == ["Waffle"]
    book_in(gail, biscuit, 10, at: "8:45")
    expect tight_in(gail, 10).is_empty()
    set_business(gail, Business { travel_minutes: 16 })
    expect tight_in(gail, 10) == ["Waffle"]

    // Only the stop just before counts, and Biscuit's is at the same house as Nell's.
    set_business(gail, Business { travel_minutes: 120 })
    book_in(gail, nell, 10, at: "12:00", minutes: 15)
    book_in(gail, biscuit, 10, at: "12:15")
    expect tight_in(gail, 10) == ["Nell"]
    set_business(gail, Business { travel_minutes: 0 })
    expect tight_in(gail, 10).is_empty()
  })
}

test "a stop at midnight is tight after one that ends then" {
  play(() => {
    ThreeDogs { gail, nell, waffle, .. } = three_dogs()
    book_in(gail, nell, 10, at: "23:00", minutes: 60)
    book_in(gail, waffle, 11, at: "0:00")
    expect tight_in(gail, 10).is_empty() and tight_in(gail, 11) == ["Waffle"]
  })
}

test "the diary opens on the business's today, goes to any day, and is closed to owners" {
  play(() => {
    (gail, ann, _) = biscuits_year()
    set_business(gail, Business { time_zone: "Pacific/Honolulu" })
    expect gail.send(Server.diary.open(none)).date == days_ago(1)
    for text in ["0000-01-01", "9999-12-31"] {
      date = time.Date.parse(text) else never
      expect gail.send(Server.diary.open(date)).week.any(day => day.date == date)
    }

    expect ann.send(Server.diary.open(none)) fails e
      and e.message == "Only a groomer can open the diary."
  })
}

// ## The screen

const stop_words = ".stop :is(.times, .badge, h3 > *, p)"

test "the diary shows each stop, and counts the week's" with test_tabs {
  play_on_old_data(() => {
    van = with_two_stops().open_tab("/")
    van.click("Diary")
    expect van.is_visible("Monday, March 1, 2027") and van.is_visible("No stops on this day.")
    van.click("Week after")
    expect van.texts(css(".week .count")) == ["0", "0", "0", "2", "0", "0", "0"]
    van.click("Thursday, March 11, 2027: 2 stops")
    expect van.texts(css(stop_words)) == [
      "14:00 to 15:30", "Biscuit", "Ann", "1 Elm St", "555-0101", "Teddy · $92.50",
      "No time set", "Waffle", "bo", "Not chosen",
    ]
    expect van.texts(css(".stop button")) == ["Change", "Change"]

    van.type("Go to a day", "2029-11-25")
    expect van.texts(css(".stop h3 a")) == ["Pip"]
    van.click("Today")
    expect van.is_visible("Monday, March 1, 2027")
  })
}

test "a stop has its warnings, and is changed from the diary" with test_tabs {
  play(() => {
    (gail, _, biscuit) = biscuits_year()
    book_in(gail, biscuit, 10)
    book_in(gail, add_dog(new_owner("bo"), "Waffle"), 10, at: "10:30")
    van = gail.open_tab("/diary?day=2027-03-11")
    expect van.texts(css(".stop :is(.times, .badge)"))
      == ["9:00 to 10:30", "After the limit", "10:30 to 12:00", "Tight"]

    van.click("Change Biscuit's booking")
    van.type("Start", "09:15")
    van.click("Save booking")
    expect van.is_visible("That overlaps Waffle's visit from 10:30 to 12:00.")
    van.type("Start", "08:45")
    van.click("Save booking")
    expect van.texts(css(".stop :is(.times, .badge)"))
      == ["8:45 to 10:15", "After the limit", "10:30 to 12:00"]
  })
}

test "a visit is recorded from its stop, which is then done" with test_tabs {
  play(() => {
    ThreeDogs { gail, biscuit, waffle, .. } = three_dogs()
    book_in(gail, biscuit, 0)
    van = gail.open_tab("/diary")
    record_biscuits_visit(van)
    expect van.texts(css(".stop :is(.times, .badge)")) == ["9:00 to 10:30", "Done"]
    expect book_in(gail, waffle, 0) fails _

    gail.send(Server.visits.delete(biscuit, Seen.of(visit(0, :tangle_free, :teddy))))
    van.reload()
    expect van.texts(css(".stop :is(.times, .badge)")) == ["9:00 to 10:30"]
    record_biscuits_visit(van)
    van.click("Book again for Biscuit")
    van.type("Date of next visit", "2027-03-11")
    van.type("Start", "09:00")
    van.click("Save booking")
    book_in(gail, waffle, 0)
    van.reload()
    expect van.texts(css(".stop :is(.times, .badge, h3 a)"))
      == ["9:00 to 10:30", "Waffle", "Done", "Biscuit"]
  })
}

test "a stop that was missed says so, and its visit is recorded for its own day" with test_tabs {
  play(() => {
    ThreeDogs { gail, biscuit, .. } = three_dogs()
    book_in(gail, biscuit, 0)
    wait(48h)
    van = gail.open_tab("/diary?day=2027-03-01")
    expect van.texts(css(".stop .badge")) == ["No visit recorded"]
    record_biscuits_visit(van)
    expect van.texts(css(".stop .badge")) == ["Done"]
    expect visits_of(gail, biscuit) == [visit(0, :tangle_free, :teddy)]
  })
}

test "a stop that's done shows the length that was left, with a price only if it's today's"
    with test_tabs {
  play(() => {
    (gail, ann) = (signed_in("admin"), new_owner("ann"))
    otis = add_dog(ann, "Otis")
    _ = gail.send(Server.terms.set_price(otis, Edit.of(none, 60)))
    set_business(gail, Business { extras: Extras { fluffy: 20 } })
    gail.send(Server.visits.record(otis, visit(3, :matted, :shaved)))
    ann.send(Server.choices.choose(otis, seen_offer(ann, otis, :fluffy)))
    van = gail.open_tab("/diary?day=2027-02-26")
    facts = css(".stop :is(.badge, p)")
    expect van.texts(facts) == ["Done", "Left at Shaved"]

    book_in(gail, otis, 0)
    van.click("Today")
    expect van.texts(facts) == ["Fluffy · $80"]
    for step in ["Record visit for Otis", "Tangled", "Short, 6 mm", "Save visit"] {
      van.click(step)
    }

    expect van.texts(facts) == ["Done", "Left at Short · $60"]

    was = visit(0, :tangled, :short)
    _ = gail.send(Server.visits.correct(otis, was.date, Edit.of(was, visit(0, :tangled, :fluffy))))
    van.reload()
    expect van.texts(facts) == ["Done", "Left at Fluffy · $80"]
    _ = gail.send(Server.terms.set_price(otis, Edit.of(60, none)))
    van.reload()
    expect van.texts(facts) == ["Done", "Left at Fluffy · No price set yet"]

    wait(24h)
    van.visit("/diary?day=2027-03-01")
    expect van.texts(facts) == ["Done", "Left at Fluffy"]
  })
}

test "a stop and the form for its visit say when the choice is from before the latest report"
    with test_tabs {
  play(() => {
    (gail, ann, id) = with_biscuit_at_80([visit(45, :tangle_free, :teddy)])
    ann.send(Server.choices.choose(id, seen_offer(ann, id, :puppy)))
    gail.send(Server.visits.record(id, visit(3, :tangle_free, :teddy)))
    book_in(gail, id, 0)
    van = gail.open_tab("/diary")
    expect van.texts(css(".stop p")) == ["Puppy · $80 · An earlier choice"]
    van.click("Record visit for Biscuit")
    expect van.is_visible("ann last asked for Puppy, 13 mm.")
  })
}

test "yesterday's stop that's done follows when its visit is deleted or its dog is archived"
    with test_tabs {
  play(() => {
    ((gail, _, id), groomed) = (with_biscuit_at_80([]), visit(0, :tangle_free, :teddy))
    book_in(gail, id, 0)
    gail.send(Server.visits.record(id, groomed))
    wait(24h)
    (van, facts) =
      (gail.open_tab("/diary?day=2027-03-01"), css(".stop :is(.times, .badge, p, button)"))
    expect van.texts(facts) == ["9:00 to 10:30", "Done", "Left at Teddy", "Book again"]

    if each(true, false) {
      gail.send(Server.visits.delete(id, Seen.of(groomed)))
      van.reload()
      expect van.texts(facts)
        == ["9:00 to 10:30", "No visit recorded", "Not chosen", "Record visit", "Book again"]
      van.click("Book again for Biscuit")
      expect van.screen().contains("Biscuit's stop on Monday, March 1, 2027 has no visit recorded.")
    } else {
      archive_dog(gail, id)
      van.reload()
      expect van.texts(facts) == ["Done", "Left at Teddy"]
    }
  })
}
