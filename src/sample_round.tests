// A groomer's round with some history in it, for the tests that read screens back.
import calls { Edit }
import server/scenarios { TestClient }
import ./business { Business, Extras, set_business }
import ./coat { Visit }
import ./terms
import ./visits { visit, with_biscuit }

// Biscuit costs $60, and has worn every length but Short. Each comment has the gap that ends there.
pub fn biscuits_year() -> (TestClient, TestClient, Text) {
  note = "A lovely coat today. Keep combing behind the ears and under the harness."
  (gail, ann, id) = with_biscuit([
    visit(427, :tangled, :fluffy),
    visit(385, :matted, :shaved),  // 42 days at Fluffy
    visit(301, :tangle_free, :puppy),  // 84 at Shaved
    visit(250, :tangle_free, :puppy),  // 51 at Puppy
    visit(201, :tangled, :teddy),  // 49 at Puppy
    visit(156, :tangle_free, :teddy),  // 45 at Teddy, which the next visit rules out
    visit(111, :matted, :shaved),  // 45 at Teddy
    visit(65, :tangle_free, :teddy),  // 46 at Shaved
    Visit { ..visit(30, :tangle_free, :teddy), note },  // 35 at Teddy
  ])

  extras = Extras { puppy: 5, teddy: 12.50, fluffy: 20 }
  set_business(gail, Business {
    name: "Suds on Wheels",
    phone: "555-0142",
    time_zone: "Europe/London",
    extras,
  })

  _ = gail.send(Server.terms.set_price(id, Edit.of(none, 60)))
  (gail, ann, id)
}
