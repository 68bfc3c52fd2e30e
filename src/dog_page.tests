// These read back what a dog's page shows. Each answer was worked out by hand.
import test_tabs { css }
import server/scenarios { becomes_true, wait }
import ./main { play }
import ./visits { visit, visits_of, with_biscuit }

with scenarios, test_tabs

test "the groomer records a visit, and the report appears on the owner's open page" {
  play(() => {
    (gail, ann, id) = with_biscuit([visit(44, :tangled, :fluffy)])
    (van, home) = (gail.open_tab("/dogs/{id}"), ann.open_tab("/dogs/{id}"))
    van.click("Record a visit")
    van.click("Save visit")
    expect visits_of(ann, id).size == 1  // Nothing is saved until she has given her findings.

    van.click("Matted")
    van.click("Short, 6 mm")
    van.type("Note for the owner", "Mats behind both ears.")
    van.click("Save visit")
    expect becomes_true(15s, () => home.is_visible("Arrived matted"))
    expect home.texts(css(".report h2")) == ["Latest report · Mar 1, 2027"]
    expect home.texts(css(".report dd")) == ["6 weeks 2 days at Fluffy", "Short, 6 mm"]
    expect home.texts(css(".report .note")) == ["Mats behind both ears."]
    expect not home.is_visible("Record a visit") and home.count(css(".history td button")) == 0
  })
}

test "the groomer corrects one visit and deletes another, and the history follows" {
  play(() => {
    (gail, _, id) = with_biscuit([
      visit(70, :matted, :shaved), visit(28, :tangled, :teddy), visit(0, :tangled, :puppy),
    ])
    van = gail.open_tab("/dogs/{id}")
    expect van.texts(css(".history td:nth-child(1)"))
      == ["Mar 1, 2027", "Feb 1, 2027", "Dec 21, 2026"]
    expect van.texts(css(".history td:nth-child(2)"))
      == ["4 weeks at Teddy", "6 weeks at Shaved", "First visit"]

    van.click("Correct the visit on Mar 1, 2027")
    van.click("Tangle-free")
    van.click("Cut by someone else since the last visit")
    van.click("Save visit")
    van.click("Delete the visit on Feb 1, 2027")
    van.click("Delete")
    expect van.texts(css(".history td:nth-child(2)"))
      == ["10 weeks at Shaved, with a cut elsewhere", "First visit"]
    expect van.texts(css(".history td:nth-child(3)")) == ["Tangle-free", "Matted"]
    expect van.texts(css(".history td:nth-child(4)")) == ["Puppy, 13 mm", "Shaved, 3 mm"]
  })
}

test "a wrong date is explained, and a visit is saved once over a bad connection" {
  play(() => {
    (gail, _, id) = with_biscuit([])
    van = gail.open_tab("/dogs/{id}")
    van.click("Record a visit")
    van.type("Date of visit", "2027-03-02")
    van.click("Tangled")
    van.click("Teddy, 19 mm")
    van.click("Save visit")
    expect van.is_visible("That day hasn't come yet.")

    van.type("Date of visit", "2027-03-01")
    van.set_network(each(:lost_request(1), :lost_reply(1), :repeat(5s)))
    van.click("Save visit")
    wait(45s)
    expect visits_of(gail, id) == [visit(0, :tangled, :teddy)] and not van.is_visible("Save visit")
  })
}
