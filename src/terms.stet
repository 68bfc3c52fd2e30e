// What the groomer has settled about a dog.
import calls { Edit }
import server/backend { User }
import server/private_rows { Private }
import ../share/money { Price }
import ./access { Dog }
import ./rows { Terms }
import ./state { State }

export mutation set_price(user: User, edit db: State, id: Text, change: Edit<Price?>) -> Price? {
  dog = access.dog_for_groomer(db, user, id, "set a price")
  price = change.over(dog.terms.price)
  save(edit db, dog, Terms { ..dog.terms, price })
  price
}

pub fn save(edit db: State, dog: Dog, terms: Terms) {
  db.terms.put(dog.id, Private(dog.owner_id, terms))
}
