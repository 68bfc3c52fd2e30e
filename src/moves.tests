import tasks
import test_tabs { css, role }
import server/scenarios { TestClient, becomes_true, kill, start, wait }
import ../share/grooming { Length }
import ./choices
import ./coat { Visit }
import ./dog_page
import ./dogs { Details }
import ./helpers {
  add_dog, archive_dog, book_in, days_ahead, id_of, move_to, new_owner, seen_offer, summary_of,
  visit, visits_of,
}
import ./main { play }
import ./people
import ./round
import ./samples { with_biscuit_at_80 }
import ./visits

with scenarios

const at_anns = Details { name: "Biscuit", breed: "Cockapoo", address: "1 Elm St", phone: "555-01" }
const anns_contact = Contact { address: "1 Elm St", phone: "555-01" }
const bos_contact = Contact { address: "9 Oak Rd", phone: "555-09" }

// Biscuit has two reports, a price, a booking and Ann's choice.
fn with_anns_biscuit() -> (TestClient, TestClient, Text) {
  (gail, ann, id) = with_biscuit_at_80([
    Visit { ..visit(52, :tangle_free, :teddy), was_cut_elsewhere: true },
    Visit { ..visit(10, :tangle_free, :teddy), note: "A good boy." },
  ])

  _ = ann.send(Server.dogs.update(id, Edit.of(Details { name: "Biscuit" }, at_anns)))
  book_in(gail, id, 20)
  ann.send(Server.choices.choose(id, seen_offer(ann, id, :puppy)))
  (gail, ann, id)
}

test "a moved dog takes all but its choice along, and is gone for its former owner" {
  play(() => {
    ((gail, ann, id), bo) = (with_anns_biscuit(), new_owner("bo"))
    reports = visits_of(ann, id)
    late_choice = Server.choices.choose(id, seen_offer(ann, id, :teddy))
    late_edit = Server.dogs.update(id, Edit.of(at_anns, Details { name: "Mine" }))
    _ = gail.send(Server.moves.move_dog(id, id_of(gail, "bo"), Edit.of(anns_contact, bos_contact)))
    if each(false, true) {
      kill()
      start([])
    }

    not_found = "We couldn't find that dog."
    expect ann.send(Server.round.list()).is_empty()
    expect ann.send(Server.dog_page.get(id)) fails e and e.message == not_found
    expect ann.send(late_choice) fails e and e.message == not_found
    expect ann.send(late_edit) fails e and e.message == not_found

    page = bo.send(Server.dog_page.get(id))
    estimate = page.offers[Int(Length.teddy)].estimate
    expect page.visits == reports and page.dog.value.wanted is none
    expect estimate?.days == 42 and estimate?.yearly_cost == 720
    expect page.dog.value.booking?.date == days_ahead(20)
    expect page.dog.value.details == Details { ..at_anns, address: "9 Oak Rd", phone: "555-09" }
    bo.send(Server.choices.choose(id, seen_offer(bo, id, :short)))
    expect summary_of(gail, id).wanted?.length == :short
  })
}

test "the groomer moves a dog and changes its address in one form" with test_tabs {
  play(() => {
    ((gail, ann, id), bo) = (with_anns_biscuit(), new_owner("bo"))
    (van, anns, bos) = (gail.open_tab("/dogs/{id}"), ann.open_tab("/dogs/{id}"), bo.open_tab("/"))
    expect not anns.is_visible("More")
    for step in ["More", "Move to another owner"] { van.click(step) }
    expect van.value("Address for visits") == "1 Elm St" and van.value("Phone") == "555-01"
    van.type("New owner", "example.com")
    expect van.texts(role(:option)).sorted() == ["Admin (admin@example.com)", "bo (bo@example.com)"]
    van.click("bo (bo@example.com)")
    van.type("Address for visits", "9 Oak Rd")
    van.click("Move dog")
    expect van.texts(css("main > header p")) == ["Cockapoo · bo · 9 Oak Rd · 555-01"]

    expect becomes_true(15s, () => anns.is_visible("We couldn't find that dog."))
    expect becomes_true(15s, () => bos.is_visible("Read the report and choose a length"))
    bos.click("Read the report and choose a length")
    expect bos.texts(css(".history td:nth-child(1)")) == ["Feb 19, 2027", "Jan 8, 2027"]
    expect bos.texts(css(".offer-teddy strong")) == ["6 weeks", "$720 a year"]
    expect bos.texts(css(".booking strong")) == ["Sunday, March 21, 2027, at 9:00"]
    expect bos.count(css(".chosen")) == 0 and not bos.received_text().contains("1 Elm St")
    bos.click("Choose Short")
    expect bos.texts(css(".chosen h3")) == ["Short, 6 mm"]
  })
}

test "an edit or a choice from the former owner's open screen is refused" with test_tabs {
  play(() => {
    ((gail, ann, id), _) = (with_anns_biscuit(), new_owner("bo"))
    home = ann.open_tab("/dogs/{id}")
    home.set_network(:late_request(5s))
    if each(true, false) {
      home.click("Edit details")
      home.type("Dog's name", "Mine")
      home.click("Save")
    } else {
      home.click("Choose Teddy")
    }

    move_to(gail, id, "bo")
    wait(20s)
    dog = summary_of(gail, id)
    expect home.screen().contains("We couldn't find that dog.")
    expect dog.details == at_anns and dog.wanted is none
  })
}

test "an archived dog can be moved, and stays archived" with test_tabs {
  play(() => {
    ((gail, _, id), bo) = (with_anns_biscuit(), new_owner("bo"))
    archive_dog(gail, id)
    van = gail.open_tab("/dogs/{id}")
    for step in ["More", "Move to another owner"] { van.click(step) }
    van.type("New owner", "bo (bo@example.com)")
    van.click("Move dog")
    page = bo.send(Server.dog_page.get(id))
    expect page.dog.value.is_archived
      and page.visits.size == 2
      and page.dog.value.details == at_anns
  })
}

test "no owner can move a dog, or learn by trying whether it exists" {
  play(() => {
    ((gail, ann, id), bo) = (with_anns_biscuit(), new_owner("bo"))
    (was, bo_id) = (gail.send(Server.dog_page.get(id)), id_of(gail, "bo"))
    for (owner, dog_id) in [(ann, id), (copy bo, id), (bo, "no-such-dog")] {
      expect owner.send(
        Server.moves.move_dog(dog_id, bo_id, Edit.of(anns_contact, bos_contact))
      ) fails e
        and e.kind is :forbidden
        and e.message == "Only a groomer can move a dog."
    }

    expect gail.send(Server.dog_page.get(id)) == was
  })
}

test "a dog isn't moved to its own owner, to nobody, or to someone who has 20" {
  play(() => {
    ((gail, _, id), cy) = (with_anns_biscuit(), new_owner("cy"))
    for number in 1..=20 { _ = add_dog(cy, "Dog {number}") }
    was = gail.send(Server.dog_page.get(id))
    refusals: [(Text, Str)] = [
      (id_of(gail, "ann"), "Biscuit is already theirs."),
      ("nobody", "That owner no longer has an account."),
      (id_of(gail, "cy"), "An owner can have up to 20 dogs."),
    ]

    for (owner_id, message) in refusals {
      expect gail.send(
        Server.moves.move_dog(id, owner_id, Edit.of(anns_contact, bos_contact))
      ) fails e and e.message == message
    }

    expect gail.send(Server.dog_page.get(id)) == was
  })
}

test "a dog can be moved to someone who's only invited, and a wrong invitation then deleted" {
  play(() => {
    (gail, _, id) = with_anns_biscuit()
    for name in ["bp", "bo"] {
      gail.send(Server.people.invite("Bo", "{name}@example.com", :owner))
      move_to(gail, id, name)
    }

    gail.send(Server.people.withdraw(id_of(gail, "bp")))
    expect visits_of(gail, id).size == 2
  })
}

test "of two moves and a new dog that race for an owner's last place, just one gets it" {
  play(() => {
    ((gail, ann, id), cy) = (with_anns_biscuit(), new_owner("cy"))
    for number in 1..=19 { _ = add_dog(cy, "Dog {number}") }
    (cy_id, blank) = (id_of(gail, "cy"), Contact { address: "", phone: "" })
    racing = [
      gail.new_call(Server.moves.move_dog(id, cy_id, Edit.of(anns_contact, blank))),
      gail.new_call(Server.moves.move_dog(add_dog(ann, "Nell"), cy_id, Edit.of(blank, blank))),
      cy.new_call(Server.dogs.add(Details { name: "Otis" })),
    ]

    simulate(only: [], () => {
      expect tasks.map_index(3, i => racing[i].send()).count(reply => reply.status() == 200) == 1
      expect cy.send(Server.round.list()).size == 20
    })
  })
}

test "a visit and a choice that race with a move leave every report and no choice" {
  play(() => {
    ((gail, ann, id), bo) = (with_anns_biscuit(), new_owner("bo"))
    racing = [
      gail.new_call(
        Server.moves.move_dog(id, id_of(gail, "bo"), Edit.of(anns_contact, bos_contact))
      ),
      gail.new_call(Server.visits.record(id, visit(90, :matted, :short))),
      ann.new_call(Server.choices.choose(id, seen_offer(ann, id, :teddy))),
    ]

    simulate(only: [], () => {
      _ = tasks.map_index(3, i => racing[i].send())
      page = bo.send(Server.dog_page.get(id))
      expect page.visits.size == 3 and page.dog.value.wanted is none
    })
  })
}
