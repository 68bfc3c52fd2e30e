import test_tabs { css, open_tab }
import server/scenarios { anonymous, wait }
import ../share/schedule { Plan }
import ./dog_page
import ./helpers {
  add_dog, book_in, booking_of, id_named, id_of, mail_to, new_owner, plan_for, send_plan,
  sign_in_by_form, signed_in, visit,
}
import ./main { play }
import ./people
import ./round
import ./samples { play_on_old_data, with_biscuit }

with scenarios

test "an invited owner sets a password, signs in and adds a dog, which another owner doesn't see"
    with test_tabs {
  play(() => {
    (_, tab) = (new_owner("ann"), open_tab("/"))
    sign_in_by_form(tab, "ann", "a-password")
    expect tab.is_visible("No dogs yet")
    tab.click("Add a dog")
    tab.type("Dog's name", " ")
    tab.click("Add dog")
    expect tab.is_visible("Enter a name of up to 40 characters.")
    tab.type("Dog's name", "Biscuit")
    tab.click("Add dog")
    tab.visit("/")
    expect tab.texts(css(".dog-card h2")) == ["Biscuit"]

    expect new_owner("bo").send(Server.round.list()).is_empty()
    expect signed_in("admin").send(Server.round.list()).size == 1
  })
}

test "a groomer adds a dog for an owner, who can then edit it" with test_tabs {
  play(() => {
    (ann, van) = (new_owner("ann"), signed_in("admin").open_tab("/"))
    van.click("Add a dog")
    van.type("Owner", "ann (ann@example.com)")
    van.type("Dog's name", "Biscuit")
    van.type("Breed", "Cockapoo")
    van.click("Add dog")

    home = ann.open_tab(van.address())
    home.click("Edit details")
    home.type("Address for visits", "4 Elm Road")
    home.click("Save")
    expect home.is_visible("Cockapoo · ann · 4 Elm Road")
  })
}

test "a stranger can't open or edit someone's dog, or give them one" {
  play(() => {
    (id, mal) = (add_dog(new_owner("ann"), "Biscuit"), new_owner("mal"))
    (was, renamed) = (Details { name: "Biscuit" }, Details { name: "Mine" })
    expect anonymous().send(Server.dog_page.get(id)) fails e and e.kind is :signed_out
    expect mal.send(Server.dog_page.get(id)) fails e and e.message == "We couldn't find that dog."
    expect mal.send(Server.dogs.update(id, Edit.of(was, renamed))) fails e and e.kind is :not_found
    expect mal.send(Server.dogs.add(renamed, owner_id: id_of(signed_in("admin"), "ann"))) fails e
      and e.message == "Only a groomer can add a dog for someone else."
  })
}

test "an owner can have 20 dogs, and no more" {
  play(() => {
    ann = new_owner("ann")
    for number in 1..=20 { _ = add_dog(ann, "Dog {number}") }
    expect add_dog(ann, "Dog 21") fails e and e.message == "An owner can have up to 20 dogs."
  })
}

test "no dog is left with an owner whose invitation was deleted" {
  play(() => {
    gail = signed_in("admin")
    for name in ["ann", "bo"] {
      gail.send(Server.people.invite(name, "{name}@example.com", :owner))
    }

    (ann_id, bo_id, rex) = (id_of(gail, "ann"), id_of(gail, "bo"), Details { name: "Rex" })
    _ = gail.send(Server.dogs.add(rex, owner_id: ann_id))
    expect gail.send(Server.people.withdraw(ann_id)) fails e
      and e.message == "Remove their dogs before you delete them."

    gail.send(Server.people.withdraw(bo_id))
    expect gail.send(Server.dogs.add(rex, owner_id: bo_id)) fails e
      and e.message == "That owner no longer has an account."
  })
}

test "a groomer can remove a dog that was added by mistake, but not one that has visits"
    with test_tabs {
  play(() => {
    (gail, ann, biscuit) = with_biscuit([visit(0, :tangled, :teddy)])
    twin = add_dog(ann, "Biscit")
    expect ann.send(Server.dogs.remove(twin)) fails e
      and e.message == "Only a groomer can remove a dog."
    expect gail.send(Server.dogs.remove(biscuit)) fails e
      and e.message == "Biscuit has had visits, so can only be archived."

    van = gail.open_tab("/dogs/{twin}")
    for step in ["More", "Remove dog", "Remove"] { van.click(step) }
    expect van.address() == "/" and van.texts(css(".board a")) == ["Biscuit"]
  })
}

test "a dog can't be removed until its booking is canceled, and removing it sends no mail"
    with test_tabs {
  play(() => {
    (gail, otis) = (signed_in("admin"), add_dog(new_owner("cy"), "Otis"))
    book_in(gail, otis, 0, at: "12:00", minutes: 45)
    van = gail.open_tab("/dogs/{otis}")
    for step in ["More", "Remove dog", "Remove"] { van.click(step) }
    expect van.is_visible("Otis is booked for a visit. Cancel the booking first.")
    expect Plan(booking_of(gail, otis)) == plan_for(0, at: "12:00", minutes: 45)

    expect mail_to("cy", () => send_plan(gail, otis, Plan {}))
      == ["Otis's visit is canceled. It was for Monday, March 1, 2027, at 12:00."]
    sent = mail_to("cy", () => {
      for step in ["More", "Remove dog", "Remove"] { van.click(step) }
    })

    expect sent.is_empty() and gail.send(Server.round.list()).is_empty()
  })
}

test "a booking with no time stops a removal too, until it has lapsed" {
  play_on_old_data(() => {
    gail = signed_in("admin")
    waffle = id_named(gail, "Waffle")
    wait(24h * 10)
    expect gail.send(Server.dogs.remove(waffle)) fails e
      and e.message == "Waffle is booked for a visit. Cancel the booking first."
    wait(24h)
    expect mail_to("bo", () => gail.send(Server.dogs.remove(waffle))).is_empty()
  })
}
