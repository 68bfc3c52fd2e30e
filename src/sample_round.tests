// A groomer's round with some history in it, for the tests that read screens back.
import calls { Edit }
import server/scenarios { TestClient }
import ./account { new_owner }
import ./business { Business, Extras, set_business }
import ./choices { seen_offer }
import ./coat { Visit }
import ./dogs { Details, add_dog }
import ./terms
import ./visits { visit, with_biscuit }

// Biscuit costs $80 at every length, and has had these visits.
pub fn with_biscuit_at_80(history: [Visit]) -> (TestClient, TestClient, Text) {
  (gail, ann, id) = with_biscuit(history)
  _ = gail.send(Server.terms.set_price(id, Edit.of(none, 80)))
  (gail, ann, id)
}

// Biscuit costs $80, and has lasted 6 weeks at both Short and Teddy. He was left at Teddy today.
pub fn with_two_safe_lengths() -> (TestClient, TestClient, Text) {
  with_biscuit_at_80([
    visit(84, :tangle_free, :short), visit(42, :tangle_free, :teddy),
    visit(0, :tangle_free, :teddy),
  ])
}

// Biscuit and Nell are Ann's, and Waffle is Bo's. None has had a visit.
pub data ThreeDogs {
  gail: TestClient,
  ann: TestClient,
  bo: TestClient,
  biscuit: Text,
  nell: Text,
  waffle: Text,
}

pub fn three_dogs() -> ThreeDogs {
  ((gail, ann, biscuit), bo) = (with_biscuit([]), new_owner("bo"))
  (nell, waffle) = (add_dog(ann, "Nell"), add_dog(bo, "Waffle"))
  ThreeDogs { gail, ann, bo, biscuit, nell, waffle }
}

// Biscuit costs $60, and has worn every length but Short. Each comment has the gap that ends there.
pub fn biscuits_year() -> (TestClient, TestClient, Text) {
  note = "A lovely coat today. Keep combing behind the ears and under the harness."
  (gail, ann, id) = with_biscuit([
    visit(427, :tangled, :fluffy),
    visit(385, :matted, :shaved),  // 42 days at Fluffy
    visit(301, :tangle_free, :puppy),  // 84 at Shaved
    visit(250, :tangle_free, :puppy),  // 51 at Puppy
    visit(201, :tangled, :teddy),  // 49 at Puppy
    visit(156, :tangle_free, :teddy),  // 45 at Teddy, which the next visit rules out
    visit(111, :matted, :shaved),  // 45 at Teddy
    visit(65, :tangle_free, :teddy),  // 46 at Shaved
    Visit { ..visit(30, :tangle_free, :teddy), note },  // 35 at Teddy
  ])

  extras = Extras { puppy: 5, teddy: 12.50, fluffy: 20 }
  set_business(gail, Business {
    name: "Suds on Wheels",
    phone: "555-0142",
    time_zone: "Europe/London",
    extras,
  })

  _ = gail.send(Server.terms.set_price(id, Edit.of(none, 60)))
  (gail, ann, id)
}

// Biscuit and six more dogs, who between them have every status.
pub fn full_round() -> (TestClient, TestClient, Text) {
  (gail, ann, biscuit) = biscuits_year()
  (priya, tom) = (new_owner("priya", "Priya Nair"), new_owner("tom", "Tom Okafor"))

  waffle = add(
    gail,
    priya,
    Details { name: "Waffle", breed: "Goldendoodle", address: "18 Mill Lane", phone: "555-0117" },
    [visit(94, :tangled, :teddy), visit(52, :tangle_free, :teddy)],
  )
  priya.send(Server.choices.choose(waffle, seen_offer(priya, waffle, :puppy)))

  _ = add(gail, priya, Details { name: "Pip", breed: "Maltipoo" }, [])
  _ = add(gail, ann, Details { name: "Nell", breed: "Schnauzer" }, [
    visit(70, :tangled, :short), visit(14, :tangle_free, :short),
  ])
  _ = add(gail, tom, Details { name: "Otis", breed: "Shih Tzu" }, [visit(20, :tangled, :puppy)])
  _ = add(gail, tom, Details { name: "Moss", breed: "Poodle" }, [
    visit(94, :tangled, :puppy), visit(45, :matted, :puppy),
  ])
  _ = add(gail, tom, Details { name: "Juno", breed: "Bichon Frise" }, [
    visit(54, :tangled, :fluffy), visit(26, :tangle_free, :fluffy),
  ])
  (gail, ann, biscuit)
}

fn add(groomer: TestClient, owner: TestClient, details: Details, history: [Visit]) -> Text {
  id = owner.send(Server.dogs.add(details))
  for past in history { groomer.send(Server.visits.record(id, past)) }
  id
}
