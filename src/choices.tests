import calls { Edit }
import test_tabs { css }
import server/scenarios { TestClient, becomes_true, wait }
import ../share/grooming { Arrival }
import ../share/money { Price }
import ./business { Business, Extras }
import ./dog_page { DogPage }
import ./helpers { book_in, new_owner, seen_offer, set_business, summary_of, visit }
import ./main { play }
import ./samples { biscuits_year, with_biscuit }
import ./terms
import ./visits

with scenarios

test "the groomer sees the owner's choice, and a new report asks for it again" with test_tabs {
  play(() => {
    (gail, ann, id) = biscuits_year()
    home = ann.open_tab("/dogs/{id}")
    home.click("Choose Short")
    home.click("Choose Puppy")
    expect home.texts(css(".chosen :is(h3, .choice)")) == ["Puppy, 13 mm", "Your choice"]
    van = gail.open_tab("/dogs/{id}")
    expect van.texts(css(".chosen :is(h3, .choice)")) == ["Puppy, 13 mm", "Owner's choice"]
    expect van.count(css(".offer button")) == 0

    // Filling in an old visit isn't a new report.
    gail.send(Server.visits.record(id, visit(500, :tangled, :short)))
    expect summary_of(ann, id).wanted == Wanted { length: :puppy, is_fresh: true }

    van.click("Record a visit")
    expect van.is_visible("ann asked for Puppy, 13 mm.")
    van.click("Tangle-free")
    van.click(test_tabs.role(:radio, "Puppy, 13 mm"))
    van.click("Save visit")
    expect van.texts(css(".choice")) == ["Owner's earlier choice"]
    expect becomes_true(15s, () => home.is_visible("Keep Puppy"))
    home.click("Keep Puppy")
    expect home.texts(css(".choice")) == ["Your choice"]
  })
}

test "an owner's first screen asks for a choice only while there's a report to answer"
    with test_tabs {
  play(() => {
    (gail, ann, id) = with_biscuit([])
    (home, link) = (ann.open_tab("/"), css(".dog-card a"))
    expect home.texts(link) == ["Choose a first length"]
    ann.send(Server.choices.choose(id, seen_offer(ann, id, :teddy)))
    expect becomes_true(15s, () => home.texts(link) == ["Next time: Teddy, 19 mm"])
    gail.send(Server.visits.record(id, visit(0, :tangled, :teddy)))
    expect becomes_true(15s, () => home.texts(link) == ["Read the report and choose a length"])
  })
}

test "a report that takes the place of the one that was answered asks for the choice again"
    with test_tabs {
  play(() => {
    (gail, ann, id) = biscuits_year()
    (mistaken, real) = (visit(0, :tangle_free, :teddy), visit(each(0, 1), :matted, :shaved))
    gail.send(Server.visits.record(id, mistaken))
    ann.send(Server.choices.choose(id, seen_offer(ann, id, :teddy)))
    if each(true, false) {
      gail.send(Server.visits.delete(id, Seen.of(mistaken)))
      gail.send(Server.visits.record(id, real))
    } else {
      _ = gail.send(Server.visits.correct(id, mistaken.date, Edit.of(mistaken, real)))
    }

    expect ann.open_tab("/").texts(css(".dog-card a")) == ["Read the report and choose a length"]
    expect gail.open_tab("/").is_visible("An earlier choice")
  })
}

test "rewording a report's note doesn't ask for the choice again" {
  play(() => {
    was = visit(0, :tangled, :teddy)
    (gail, ann, id) = with_biscuit([was])
    ann.send(Server.choices.choose(id, seen_offer(ann, id, :puppy)))
    _ = gail.send(Server.visits.correct(id, was.date, Edit.of(was, Visit { ..was, note: "Ears." })))
    expect summary_of(ann, id).wanted == Wanted { length: :puppy, is_fresh: true }
  })
}

test "only the owner chooses, and not the groomer or a stranger" {
  play(() => {
    (gail, ann, id) = with_biscuit([])
    choosing = Server.choices.choose(id, seen_offer(ann, id, :shaved))
    expect gail.send(choosing) fails e and e.message == "Only Biscuit's owner can do that."
    expect new_owner("mal").send(choosing) fails e and e.kind is :not_found
    expect summary_of(ann, id).wanted is none
  })
}

test "a length isn't chosen on a gap or a price that has since changed" {
  play(() => {
    (gail, ann, id) = biscuits_year()
    choosing = Server.choices.choose(id, seen_offer(ann, id, :teddy))
    if each(true, false) {
      gail.send(Server.visits.record(id, visit(0, :matted, :shaved)))
    } else {
      _ = gail.send(Server.terms.set_price(id, Edit.of(some(60), 90)))
    }

    expect ann.send(choosing) fails e and e.code == "changed_elsewhere"
  })
}

// Fluffy's own figures are the same after both changes.
test "a length isn't chosen on a report or a currency that has since changed" {
  play(() => {
    (gail, ann, id) = biscuits_year()
    choosing = Server.choices.choose(id, seen_offer(ann, id, :fluffy))
    if each(true, false) {
      gail.send(Server.visits.record(id, visit(0, :matted, :shaved)))
    } else {
      set_business(gail, Business { ..gail.send(Server.business.settings()), currency: :gbp })
    }

    expect ann.send(choosing) fails e and e.code == "changed_elsewhere"
  })
}

// What the groomer might do between an owner's screen being drawn and their choice arriving.
type Meanwhile =
  | record(days_ago: Age, Arrival, Length)
  | correct_latest(Arrival, Length, was_cut_elsewhere: Bool)
  | delete_latest
  | set_price(Price?)
  | set_extras(Extras)
  | set_currency(Currency)
  | book

// Each of Biscuit's visits is on another day.
type Age = Int where 0 <= it <= 29 or 31 <= it <= 64

fn Meanwhile.happen(self, gail: TestClient, page: DogPage) {
  (id, latest) = (page.dog.value.id, page.visits.last() else never)
  settings = gail.send(Server.business.settings())
  match self {
    :record(age, arrival, length) =>
      gail.send(Server.visits.record(id, visit(age, arrival, length)))
    :correct_latest(arrival, length, was_cut_elsewhere) => {
      corrected = Visit { ..latest, arrival, length, was_cut_elsewhere }
      _ = gail.send(Server.visits.correct(id, latest.date, Edit.of(latest, corrected)))
    }
    :delete_latest => gail.send(Server.visits.delete(id, Seen.of(latest)))
    :set_price(price) => _ = gail.send(Server.terms.set_price(id, Edit.of(page.price, price)))
    :set_extras(extras) => set_business(gail, Business { ..settings, extras })
    :set_currency(currency) => set_business(gail, Business { ..settings, currency })
    :book => book_in(gail, id, 3)
  }
}

test "a late choice is saved just if the report and that length's figures are still the same" (
  meanwhile: Meanwhile,
  length: Length,
) with test_tabs {
  set_time_limit(5m)
  play(() => {
    (gail, ann, id) = biscuits_year()
    (home, shown) = (ann.open_tab("/dogs/{id}"), ann.send(Server.dog_page.get(id)))
    home.set_network(:late_request(5s))
    home.click("Choose {length.label}")
    meanwhile.happen(gail, shown)
    wait(10s)

    now = ann.send(Server.dog_page.get(id))
    is_same = now.visits.last() == shown.visits.last()
      and now.offers[Int(length)] == shown.offers[Int(length)]
      and now.currency == shown.currency
    expect now.dog.value.wanted
      == if is_same { some(Wanted { length, is_fresh: true }) } else { none }
  })
}
