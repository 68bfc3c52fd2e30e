// The dogs and the saved data that scenes start from. helpers.tests has the steps that they share.
import calls { Edit }
import server/scenarios { TestClient }
import ./business { Business, Extras }
import ./choices
import ./coat { Visit }
import ./dogs { Details }
import ./helpers { add_dog, book_in, new_owner, seen_offer, set_business, signed_in, visit }
import ./main { scene_settings }
import ./terms
import ./visits

// Returns the groomer, Ann, and the id of Ann's dog Biscuit, who has had these visits.
pub fn with_biscuit(history: [Visit]) -> (TestClient, TestClient, Text) {
  (gail, ann) = (signed_in("admin"), new_owner("ann"))
  id = add_dog(ann, "Biscuit")
  for past in history { gail.send(Server.visits.record(id, past)) }
  (gail, ann, id)
}

// Biscuit costs $80 at every length, and has had these visits.
pub fn with_biscuit_at_80(history: [Visit]) -> (TestClient, TestClient, Text) {
  (gail, ann, id) = with_biscuit(history)
  _ = gail.send(Server.terms.set_price(id, Edit.of(none, 80)))
  (gail, ann, id)
}

// Biscuit costs $80, and has lasted 6 weeks at both Short and Teddy. He was left at Teddy today.
pub fn with_two_safe_lengths() -> (TestClient, TestClient, Text) {
  with_biscuit_at_80([
    visit(84, :tangle_free, :short), visit(42, :tangle_free, :teddy),
    visit(0, :tangle_free, :teddy),
  ])
}

// Biscuit and Nell are Ann's, and Waffle is Bo's. None has had a visit.
pub data ThreeDogs {
  gail: TestClient,
  ann: TestClient,
  bo: TestClient,
  biscuit: Text,
  nell: Text,
  waffle: Text,
}

pub fn three_dogs() -> ThreeDogs {
  ((gail, ann, biscuit), bo) = (with_biscuit([]), new_owner("bo"))
  (nell, waffle) = (add_dog(ann, "Nell"), add_dog(bo, "Waffle"))
  ThreeDogs { gail, ann, bo, biscuit, nell, waffle }
}

// Adds Cy's Otis to the three dogs, and books all four for today.
pub fn a_full_day() -> ThreeDogs {
  cast = three_dogs()
  book_in(cast.gail, cast.biscuit, 0, at: "9:00", minutes: 90)
  book_in(cast.gail, cast.waffle, 0, at: "10:45", minutes: 60)
  book_in(cast.gail, add_dog(new_owner("cy"), "Otis"), 0, at: "12:00", minutes: 45)
  book_in(cast.gail, cast.nell, 0, at: "15:00", minutes: 90)
  cast
}

// Biscuit costs $60, and has worn every length but Short. Each comment has the gap that ends there.
pub fn biscuits_year() -> (TestClient, TestClient, Text) {
  note = "A lovely coat today. Keep combing behind the ears and under the harness."
  (gail, ann, id) = with_biscuit([
    visit(427, :tangled, :fluffy),
    visit(385, :matted, :shaved),  // 42 days at Fluffy
    visit(301, :tangle_free, :puppy),  // 84 at Shaved
    visit(250, :tangle_free, :puppy),  // 51 at Puppy
    visit(201, :tangled, :teddy),  // 49 at Puppy
    visit(156, :tangle_free, :teddy),  // 45 at Teddy, which the next visit rules out
    visit(111, :matted, :shaved),  // 45 at Teddy
    visit(65, :tangle_free, :teddy),  // 46 at Shaved
    Visit { ..visit(30, :tangle_free, :teddy), note },  // 35 at Teddy
  ])

  extras = Extras { puppy: 5, teddy: 12.50, fluffy: 20 }
  set_business(gail, Business {
    name: "Suds on Wheels",
    phone: "555-0142",
    time_zone: "Europe/London",
    extras,
  })

  _ = gail.send(Server.terms.set_price(id, Edit.of(none, 60)))
  (gail, ann, id)
}

// Biscuit and six more dogs, who between them have every status.
pub fn full_round() -> (TestClient, TestClient, Text) {
  (gail, ann, biscuit) = biscuits_year()
  (priya, tom) = (new_owner("priya", "Priya Nair"), new_owner("tom", "Tom Okafor"))

  waffle = add(
    gail,
    priya,
    Details { name: "Waffle", breed: "Goldendoodle", address: "18 Mill Lane", phone: "555-0117" },
    [visit(94, :tangled, :teddy), visit(52, :tangle_free, :teddy)],
  )
  priya.send(Server.choices.choose(waffle, seen_offer(priya, waffle, :puppy)))

  _ = add(gail, priya, Details { name: "Pip", breed: "Maltipoo" }, [])
  _ = add(gail, ann, Details { name: "Nell", breed: "Schnauzer" }, [
    visit(70, :tangled, :short), visit(14, :tangle_free, :short),
  ])
  _ = add(gail, tom, Details { name: "Otis", breed: "Shih Tzu" }, [visit(20, :tangled, :puppy)])
  _ = add(gail, tom, Details { name: "Moss", breed: "Poodle" }, [
    visit(94, :tangled, :puppy), visit(45, :matted, :puppy),
  ])
  _ = add(gail, tom, Details { name: "Juno", breed: "Bichon Frise" }, [
    visit(54, :tangled, :fluffy), visit(26, :tangle_free, :fluffy),
  ])
  (gail, ann, biscuit)
}

fn add(groomer: TestClient, owner: TestClient, details: Details, history: [Visit]) -> Text {
  id = owner.send(Server.dogs.add(details))
  for past in history { groomer.send(Server.visits.record(id, past)) }
  id
}

// ## What earlier releases saved

// From the last release without times. Bo has two dogs there. Waffle is booked for 10 days after a
// scene starts, and Pip for 1,000.
const before_times = embed "../test/before_times/"

// From the last release that archived a dog without canceling its booking. Ann's Abe and Nell are
// archived there. Neither has had a visit, and each is booked for 10 days after a scene starts.
const archived_while_booked = embed "../test/archived_while_booked/"

pub fn play_on_old_data(scene: fn()) { play_on(before_times, scene) }
pub fn play_on_archived_bookings(scene: fn()) { play_on(archived_while_booked, scene) }

fn play_on(saved: [(Str, [u8])], scene: fn()) {
  paths: List<Text> = saved.map(((name, _)) => "data/{name}")
  scenarios.run(
    main.main,
    settings: scene_settings(),
    files: List.filled_by(paths.size, i => (paths[i][..], saved[i].1[..])),
    scene,
  )
}

// On the old data, this adds Ann's Biscuit at 14:00 on the day that Waffle is booked.
pub fn with_two_stops() -> TestClient {
  (gail, ann) = (signed_in("admin"), new_owner("ann", "Ann"))
  id = ann.send(Server.dogs.add(Details {
    name: "Biscuit",
    address: "1 Elm St",
    phone: "555-0101",
  }))

  _ = gail.send(Server.terms.set_price(id, Edit.of(none, 80)))
  set_business(gail, Business { extras: Extras { teddy: 12.50 } })
  ann.send(Server.choices.choose(id, seen_offer(ann, id, :teddy)))
  book_in(gail, id, 10, at: "14:00")
  gail
}
