import calls { Edit, Seen }
import server/access_test { Customer }
import server/scenarios { TestClient, anonymous }
import server/two_worlds
import ../share/schedule { Booking, Plan, Request, Slot }
import ./bookings
import ./business { Business }
import ./choices
import ./delays { ShownStop }
import ./dogs { Details }
import ./helpers {
  add_dog, ask_for, days_ago, days_ahead, id_of, invited, move_to, new_owner, plan_for, seen_offer,
  signed_in, start_at, stops_in, visit,
}
import ./main { play }
import ./people
import ./requests
import ./reset
import ./terms
import ./visits

// This fails if a user can see or change what's another's, or use what's only for staff. It finds
// each export by itself.
test "each route keeps users apart" with scenarios {
  set_time_limit(5m)
  access_test.run(play, set_up_users, [
    :shared("/_calls/account/join"),
    :shared("/_calls/reset/*"),
    :shared("/_calls/business/settings"),
  ])
}

// The test above lets a `:shared` route send anything. This one plays a scene twice, changing only
// a secret, and fails if any route then sends an outsider something different.
test "only staff can tell what a member's email address is" with scenarios {
  set_time_limit(5m)
  two_worlds.run(play, worlds => {
    (admin, (bo, _)) = (signed_in("admin"), invited("bo"))
    _ = worlds.secretly_either(
      owner: admin,
      outsiders: [bo, anonymous()],
      () => admin.post_call(Server.people.invite("Ann", "ann@example.com", :owner)),
      () => admin.post_call(Server.people.invite("Ann", "amy@example.com", :owner)),
    )

    // The test can't make up a valid time.
    for outsider in [bo, anonymous()] {
      expect outsider.send(
        Server.bookings.book("a-guess", Seen.of(none), Edit.of(Plan {}, plan_for(7)))
      ) fails _
      expect outsider.send(Server.delays.push_back([], 15)) fails _
    }
  })
}

test "another owner can't tell that Ann has a dog, or anything about it" with scenarios {
  set_time_limit(5m)
  two_worlds.run(play, worlds => {
    (gail, ann, bo) = (signed_in("admin"), new_owner("ann"), new_owner("bo"))
    bos_dog = set_up_dog("bo", bo, gail)
    _ = worlds.secretly(owner: ann, outsiders: [bo, anonymous()], () => {
      _ = set_up_dog("ann", ann, gail)
      ann.post_call(Server.dogs.add(Details { name: "Biscuit", address: "4 Elm Road" }))
    })

    _ = invited("cy")  // This gives the test a code that works, to set a password with.

    // The test makes up every other call by itself.
    for outsider in [bo, anonymous()] {
      expect outsider.send(Server.business.update(Edit.of(Business {}, Business {}))) fails _
      expect outsider.send(
        Server.bookings.book(bos_dog, Seen.of(none), Edit.of(Plan {}, plan_for(7)))
      ) fails _
      expect outsider.send(Server.reset.set_password("a-guess", "a-password")) fails _
    }
  })
}

// What a groomer may use comes after `except`, so that a route that's added later is refused too.
const only_for_admins = """
  /_calls/people/* except /_calls/people/list /_calls/people/invite /_calls/people/withdraw
  /_calls/people/set_disabled
  """

// This is called for each of two users, on one server. If the test can't make an export work, it
// prints a line to add here, and a release waits for that.
fn set_up_users(name: Str) -> Customer {
  (user, signed_out, admin) = (new_owner(name), new_owner("old-{name}"), signed_in("admin"))
  expect signed_out.post("/_calls/sign_out", "").status() == 204
  ((clerk, _), (leaver, leaver_id)) =
    (invited("clerk-{name}", :groomer), invited("left-{name}", :groomer))
  _ = set_up_dog(name, user, admin)
  Customer {
    people: [user],
    staff: [copy admin, copy clerk],  // They may see every user's data.
    staff_only: [
      "/_calls/people/*",
      "/_calls/bookings/*",
      "/_calls/delays/*",
      "/_calls/diary/*",
      "/_calls/dogs/remove",
      "/_calls/moves/*",
      "/_calls/requests/decline",
      "/_calls/terms/*",
      "/_calls/visits/*",
      "/_calls/business/* except /_calls/business/settings",
    ],
    refused: [(signed_out, "/_calls/account/my_name"), (clerk, only_for_admins)],
    leavers: [(leaver, admin.new_call(Server.people.set_disabled(leaver_id, true)))],
  }
}

// Makes the calls whose arguments have to agree, which the test can't guess. Returns the dog's id.
fn set_up_dog(name: Str, owner: TestClient, groomer: TestClient) -> Text {
  id = owner.send(Server.dogs.add(Details { name: "{name}'s dog" }, owner_id: id_of(groomer, name)))
  for next_owner in ["admin", name] { move_to(groomer, id, next_owner) }
  (mistaken, was) = (visit(9, :matted, :short), visit(7, :tangled, :teddy))
  _ = groomer.send(Server.terms.set_price(id, Edit.of(none, 60)))
  for found in [mistaken, was] { groomer.send(Server.visits.record(id, found)) }
  groomer.send(Server.visits.delete(id, Seen.of(mistaken)))
  owner.send(Server.choices.choose(id, seen_offer(owner, id, :teddy)))
  asked = Request { date: days_ahead(6), part: :afternoon }
  _ = owner.send(Server.requests.ask(id, Edit.of(none, asked)))
  ask_for(owner, id, 6, note: "{name}'s note")
  other_id = add_dog(owner, "{name}'s other dog")
  at: Text = "{stops_in(groomer, 0).size}:00"  // Each of today's stops gets its own hour.
  slot = Slot { start: start_at(at), minutes: 30 }
  booking = Booking { date: days_ago(0), slot, lateness: none }

  // Each of these works just once. The test only has the others try such calls if they end the
  // set-up, with no other request among them or after them, not even a read.
  _ = groomer.send(Server.visits.correct(id, was.date, Edit.of(was, visit(7, :matted, :teddy))))
  _ = groomer.send(Server.bookings.book(other_id, Seen.of(none), Edit.of(Plan {}, Plan(booking))))
  groomer.send(Server.delays.push_back([ShownStop { id: other_id, name: "Pip", booking }], 15))
  id
}
