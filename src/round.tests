// These read back the first screen. Each answer was worked out by hand from samples.tests.
import test_tabs { css }
import server/scenarios { becomes_true }
import ./business { Business }
import ./helpers { set_business, signed_in, visit }
import ./main { play }
import ./samples { full_round }
import ./visits

with scenarios, test_tabs

test "the board lists the most pressing dogs first, and counts each status" {
  play(() => {
    van = full_round().0.open_tab("/")
    expect van.texts(css(".board a"))
      == ["Waffle", "Moss", "Juno", "Biscuit", "Otis", "Pip", "Nell"]
    expect van.texts(css(".time-left")) == [
      "1 week 3 days over",
      "Has matted after 7 weeks",
      "2 days left",
      "5 days left",
      "No estimate",
      "No estimate",
      "6 weeks left",
    ]
    expect van.texts(css(".board .badge")) == [
      "Past the limit", "May mat", "Nearing the limit", "Nearing the limit", "No limit known",
      "No limit known", "Within the limit",
    ]
    expect van.texts(css(".limit")) == ["Feb 19", "Mar 3", "Mar 6", "Apr 12"]
    expect van.texts(css(".counts dd")) == ["1", "1", "2", "2", "1"]
    expect van.texts(css(".board tr:first-child td:nth-child(n+4) :is(span, small)"))
      == ["Teddy", "7 weeks 3 days ago", "Not booked", "Puppy", "Priya Nair", "555-0117"]

    van.type(css("input[type=search]"), "priya")
    expect becomes_true(2s, () => van.texts(css(".board a")) == ["Waffle", "Pip"])
  })
}

test "a dog that's past its limit or may mat is in red, for the groomer and for its owner" {
  play(() => {
    van = full_round().0.open_tab("/")
    expect van.texts(css(".board .badge.danger")) == ["Past the limit", "May mat"]
    expect van.texts(css(".board .badge.warning")) == ["Nearing the limit", "Nearing the limit"]
    expect van.texts(css(".board .badge.success")) == ["Within the limit"]

    (toms, priyas) = (signed_in("tom").open_tab("/"), signed_in("priya").open_tab("/"))
    expect toms.texts(css(".headline.danger")) == ["Has matted after 7 weeks"]
    expect priyas.texts(css(".headline.danger")) == ["1 week 3 days over"]
  })
}

test "a dog leaves the top of the board when it's groomed, or when the warning is shortened" {
  play(() => {
    (gail, _, biscuit) = full_round()
    van = gail.open_tab("/")
    if each(true, false) {
      gail.send(Server.visits.record(biscuit, visit(0, :tangle_free, :teddy)))
    } else {
      set_business(gail, Business { warning_days: 4 })
    }

    expect becomes_true(15s, () => van.texts(css(".counts dd")) == ["1", "1", "1", "2", "2"])
  })
}

test "a board that's left open moves on with the date" {
  play(() => {
    van = full_round().0.open_tab("/")
    van.hide()
    scenarios.wait(24h)
    van.show()
    expect becomes_true(15s, () => van.is_visible("1 week 4 days over"))
  })
}

test "an owner's first screen has only their own dogs" {
  play(() => {
    home = full_round().1.open_tab("/")
    expect home.texts(css(".dog-card :is(h2, .headline)"))
      == ["Biscuit", "5 days left", "Nell", "6 weeks left"]
    expect not home.is_visible("Settings") and not home.is_visible("People")
  })
}
