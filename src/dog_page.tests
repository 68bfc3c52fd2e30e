// These read back what a dog's page shows. Each answer was worked out by hand.
import calls { Seen }
import json
import test_tabs { BrowserTab, css }
import server/scenarios { becomes_true, wait }
import ../share/grooming { Arrival }
import ./business { Business }
import ./choices
import ./helpers { ask_for, book_in, seen_offer, set_business, visit, visits_of }
import ./main { play }
import ./samples { biscuits_year, with_biscuit, with_biscuit_at_80, with_two_safe_lengths }
import ./visits

with scenarios, test_tabs

test "the groomer records a visit, and the report appears on the owner's open page" {
  play(() => {
    (gail, ann, id) = with_biscuit([visit(44, :tangled, :fluffy)])
    (van, home) = (gail.open_tab("/dogs/{id}"), ann.open_tab("/dogs/{id}"))
    van.click("Record a visit")
    van.click("Save visit")
    expect visits_of(ann, id).size == 1  // Nothing is saved until she has given her findings.

    van.click("Matted")
    van.click("Short, 6 mm")
    van.type("Note for the owner", "Mats behind both ears.")
    van.click("Save visit")
    expect becomes_true(15s, () => home.is_visible("Arrived matted"))
    expect home.texts(css(".report h2")) == ["Latest report · Mar 1, 2027"]
    expect home.texts(css(".report dd")) == ["6 weeks 2 days at Fluffy", "Short, 6 mm"]
    expect home.texts(css(".report .note")) == ["Mats behind both ears."]
    expect not home.is_visible("Record a visit") and home.count(css(".history td button")) == 0
  })
}

test "the groomer corrects one visit and deletes another, and the history follows" {
  play(() => {
    (gail, _, id) = with_biscuit([
      visit(70, :matted, :shaved), visit(28, :tangled, :teddy), visit(0, :tangled, :puppy),
    ])
    van = gail.open_tab("/dogs/{id}")
    expect van.texts(css(".history td:nth-child(1)"))
      == ["Mar 1, 2027", "Feb 1, 2027", "Dec 21, 2026"]
    expect van.texts(css(".history td:nth-child(2)"))
      == ["4 weeks at Teddy", "6 weeks at Shaved", "First visit"]

    van.click("Correct the visit on Mar 1, 2027")
    van.click("Tangle-free")
    van.click("Cut by someone else since the last visit")
    van.click("Save visit")
    van.click("Delete the visit on Feb 1, 2027")
    van.click("Delete")
    expect van.texts(css(".history td:nth-child(2)"))
      == ["10 weeks at Shaved, with a cut elsewhere", "First visit"]
    expect van.texts(css(".history td:nth-child(3)")) == ["Tangle-free", "Matted"]
    expect van.texts(css(".history td:nth-child(4)")) == ["Puppy, 13 mm", "Shaved, 3 mm"]
  })
}

test "a correction's form closes when its visit is moved or deleted, and stays closed" {
  play(() => {
    found = visit(28, :tangled, :teddy)
    (gail, _, id) = with_biscuit([visit(70, :matted, :shaved), found])
    van = gail.open_tab("/dogs/{id}")
    van.click("Correct the visit on Feb 1, 2027")
    if each(true, false) {
      van.type("Date of visit", "2027-02-02")
      van.click("Save visit")
    } else {
      gail.send(Server.visits.delete(id, Seen.of(found)))
    }

    wait(10s)
    expect not van.is_visible("Correct a visit")
    gail.send(Server.visits.record(id, found))
    wait(10s)
    expect van.is_visible("Feb 1, 2027") and not van.is_visible("Correct a visit")
  })
}

test "a wrong date is explained, and a visit is saved once over a bad connection" {
  play(() => {
    (gail, _, id) = with_biscuit([])
    van = gail.open_tab("/dogs/{id}")
    van.click("Record a visit")
    van.type("Date of visit", "2027-03-02")
    van.click("Tangled")
    van.click("Teddy, 19 mm")
    van.click("Save visit")
    expect van.is_visible("That day hasn't come yet.")

    van.type("Date of visit", "2027-03-01")
    van.set_network(each(:lost_request(1), :lost_reply(1), :repeat(5s)))
    van.click("Save visit")
    wait(45s)
    expect visits_of(gail, id) == [visit(0, :tangled, :teddy)] and not van.is_visible("Save visit")
  })
}

// ## The lengths

fn card(tab: BrowserTab, length: Length) -> List<Text> {
  tab.texts(css(".offer-{length.name} :is(strong, small, .difference, .caution)"))
}

test "each length shows its safe gap and yearly cost, or why it has none" {
  play(() => {
    (_, ann, id) = biscuits_year()
    home = ann.open_tab("/dogs/{id}")
    expect card(home, :shaved) == [
      "12 weeks",
      "between visits",
      "$300 a year",
      "5 visits at $60",
      "$497.50 less than the last cut",
    ]
    expect card(home, :short) == ["No estimate", "Not tried yet", "$60 a visit"]
    expect card(home, :puppy) == [
      "7 weeks 2 days",
      "between visits",
      "$520 a year",
      "8 visits at $65",
      "$277.50 less than the last cut",
      "Has also tangled after 7 weeks",
    ]
    expect card(home, :teddy)
      == ["5 weeks", "between visits", "$797.50 a year", "11 visits at $72.50"]
    expect card(home, :fluffy) == ["No safe gap yet", "Matted after 6 weeks", "$80 a visit"]
    expect home.texts(css(".offer-teddy .badge")) == ["Last cut"]
      and not home.is_visible("Set price")
  })
}

test "a dearer length says how much more it costs, in the business's currency" {
  play(() => {
    (gail, ann, id) = biscuits_year()
    set_business(gail, Business { currency: :gbp })
    gail.send(Server.visits.record(id, visit(0, :tangle_free, :shaved)))
    expect card(ann.open_tab("/dogs/{id}"), :teddy) == [
      "5 weeks",
      "between visits",
      "£660 a year",
      "11 visits at £60",
      "£360 more than the last cut",
    ]
  })
}

test "a length that costs as much as the last cut says so, and the last cut itself doesn't" {
  play(() => {
    (_, ann, id) = with_two_safe_lengths()
    home = ann.open_tab("/dogs/{id}")
    figures: List<Text> = ["6 weeks", "between visits", "$720 a year", "9 visits at $80"]
    expect card(home, :short) == figures + ["The same as the last cut"]
    expect card(home, :teddy) == figures
    for length in [Length.shaved, :puppy, :fluffy] {
      expect card(home, length) == ["No estimate", "Not tried yet", "$80 a visit"]
    }

    expect home.texts(css(".today dd")) == ["Today", "Apr 12, 2027"]
  })
}

test "a tangle at the safe gap itself is pointed out" {
  play(() => {
    (_, ann, id) = with_biscuit([
      visit(84, :matted, :teddy), visit(42, :tangle_free, :teddy), visit(0, :tangled, :teddy),
    ])
    expect ann.open_tab("/dogs/{id}").texts(css(".caution")) == ["Has also tangled after 6 weeks"]
  })
}

test "a tangle is pointed out even if the coat was cut elsewhere on the way to it" {
  play(() => {
    (_, ann, id) = with_biscuit([
      visit(77, :matted, :teddy),
      visit(35, :tangle_free, :teddy),
      Visit { ..visit(0, :tangled, :teddy), was_cut_elsewhere: true },
    ])
    expect ann.open_tab("/dogs/{id}").texts(css(".caution")) == ["Has also tangled after 5 weeks"]
  })
}

test "a tangle beyond the safe gap isn't held against it" {
  play(() => {
    (_, ann, id) = with_biscuit([
      visit(85, :matted, :teddy), visit(43, :tangle_free, :teddy), visit(0, :tangled, :teddy),
    ])
    expect ann.open_tab("/dogs/{id}").count(css(".caution")) == 0
  })
}

test "a length with no safe gap shows its shortest mat, or else its shortest tangle" {
  play(() => {
    (_, ann, id) = with_biscuit([
      visit(224, :matted, :teddy),
      visit(168, :matted, :teddy),   // 56 days at Teddy
      visit(140, :tangled, :teddy),  // 28 at Teddy
      visit(91, :matted, :puppy),    // 49 at Teddy
      visit(42, :tangled, :puppy),   // 49 at Puppy
      visit(0, :tangled, :puppy),    // 42 at Puppy
    ])
    home = ann.open_tab("/dogs/{id}")
    expect card(home, :teddy) == ["No safe gap yet", "Matted after 7 weeks"]
    expect card(home, :puppy) == ["No safe gap yet", "Tangled after 6 weeks"]
  })
}

test "a dog has no yearly cost until the groomer gives it a price" {
  play(() => {
    (gail, _, id) = with_biscuit([visit(56, :tangled, :short), visit(0, :tangle_free, :teddy)])
    van = gail.open_tab("/dogs/{id}")
    expect card(van, :short) == ["8 weeks", "between visits", "7 visits a year", "No price set yet"]
    expect card(van, :teddy) == ["No estimate", "The next visit will tell"]

    van.click("Set price")
    van.type("Price of a visit, in USD", "55")
    van.click("Save price")
    expect card(van, :short) == ["8 weeks", "between visits", "$385 a year", "7 visits at $55"]
  })
}

test "the chart puts each gap on its length's line, to scale" {
  play(() => {
    (_, ann, id) = biscuits_year()
    home = ann.open_tab("/dogs/{id}")
    expect home.texts(css(".tick")) == ["0", "2", "4", "6", "8", "10", "12", "14"]
    expect Length.all.map(it => home.count(css(".lane-{it.name} .spot"))) == [2, 0, 2, 3, 1]
    expect Length.all.map(it => home.count(css(".lane-{it.name} .safe"))) == [1, 0, 1, 1, 0]

    // These are 35 and 45 days of the axis's 98.
    mat = css(".lane-teddy .matted")
    expect home.attribute(css(".lane-teddy .safe"), "style")?.contains("35.7%") == true
    expect home.attribute(mat, "style")?.contains("45.9%") == true
    expect home.name_of(mat) == "Matted after 6 weeks 3 days, on Nov 10, 2026"
  })
}

// ## The limit

test "the page counts down to the dog's limit, and on past it" {
  play(() => {
    (_, ann, id) = biscuits_year()
    home = ann.open_tab("/dogs/{id}")
    expect home.texts(css(".today :is(.headline, dd)"))
      == ["5 days left", "4 weeks 2 days ago", "Mar 6, 2027"]
    expect home.attribute(css(".meter"), "value") == "30"
      and home.attribute(css(".meter"), "max") == "35"
    home.close()

    for (time_away, headline) in [(120h, "At the limit today"), (24h, "1 day over")] {
      wait(time_away)
      later = ann.open_tab("/dogs/{id}")
      expect later.texts(css(".today .headline")) == [headline]
      later.close()
    }
  })
}

// ## Long gaps

test "a year away isn't called safe, and the history says why" {
  play(() => {
    (_, ann, id) = with_biscuit_at_80([407, 365, 0].map(age => visit(age, :tangle_free, :teddy)))
    home = ann.open_tab("/dogs/{id}")
    expect card(home, :teddy) == ["6 weeks", "between visits", "$720 a year", "9 visits at $80"]
    expect home.texts(css(".today :is(.headline, dd)")) == ["6 weeks left", "Today", "Apr 12, 2027"]
    expect home.texts(css(".history td:nth-child(2)"))
      == ["52 weeks 1 day at Teddy, too long to count", "6 weeks at Teddy", "First visit"]
  })
}

test "26 weeks can prove safe and a day more can't, though a mat or a tangle still counts" {
  cases: [(Int, Arrival, List<Text>, Text)] = [
    (
      182,
      :tangle_free,
      ["26 weeks", "between visits", "$160 a year", "2 visits at $80"],
      "26 weeks at Teddy",
    ),
    (
      183,
      :tangle_free,
      ["No estimate", "The next visit will tell", "$80 a visit"],
      "26 weeks 1 day at Teddy, too long to count",
    ),
    (
      183,
      :tangled,
      ["No safe gap yet", "Tangled after 26 weeks 1 day", "$80 a visit"],
      "26 weeks 1 day at Teddy",
    ),
    (
      183,
      :matted,
      ["No safe gap yet", "Matted after 26 weeks 1 day", "$80 a visit"],
      "26 weeks 1 day at Teddy",
    ),
  ]

  (days, arrival, figures, gap) = cases[each(0..4)]
  play(() => {
    (_, ann, id) =
      with_biscuit_at_80([visit(days, :tangle_free, :teddy), visit(0, arrival, :teddy)])
    home = ann.open_tab("/dogs/{id}")
    expect card(home, :teddy) == figures
    expect home.texts(css(".history td:nth-child(2)")) == [gap, "First visit"]
  })
}

// ## The reply

// A page that was opened before a deploy still reads the reply by these names.
test "a dog's page is sent as one flat object, with the coat's status under `standing`" {
  play(() => {
    (gail, ann, id) = with_two_safe_lengths()
    book_in(gail, id, 10)
    ask_for(ann, id, 12)
    ann.send(Server.choices.choose(id, seen_offer(ann, id, :teddy)))
    reply = ann.post_call(Server.dog_page.get(id))
    var names = List<Text>()
    for member in json.parse(reply.body).root().entries() { names.push(member.name) }
    expect names.sorted() == [
      "booking", "currency", "details", "gaps", "id", "is_archived", "is_for_groomer",
      "is_for_owner", "offers", "outlook", "owner", "owner_id", "price", "today", "visits",
      "waiting", "wanted",
    ]
    expect reply.text_at("outlook.standing") == "within_limit"
  })
}

// Stet made this from the names in the call, in the last release whose DogPage had no DogSummary.
const earlier_names = "095145.09ca4f.0a3bec.0dacd5.1b128e.2459d8.2e661c.412acf.43c610.526d16.5a227d.5dc8d4.62d7bc.669323.6b2483.7962ed.7b3c11.875371.92cd4c.95164e.a3cb0d.abf58a.bc2b11.c5343f.d24b91.db97e1.dbdf4b"

test "a tab from an earlier release isn't told that it's out of date" {
  play(() => {
    (_, ann, id) = with_biscuit([])
    call = ann.new_call(Server.dog_page.get(id))
    expect ann.post("{call.path}?stet-names={earlier_names}", call.body).status() == 200
  })
}
