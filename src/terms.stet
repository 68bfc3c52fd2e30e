// What the groomer has settled about a dog.
import calls { Edit }
import server/backend { User }
import server/private_rows { Private }
import ../share/money { Price }
import ./access { Dog }
import ./as_saved
import ./rows { Terms }
import ./state { State }

export mutation set_price(user: User, edit db: State, id: Text, change: Edit<Price?>) -> Price? {
  spec was = as_saved.terms(old db, id)
  claim succeeds == (access.may_groom(old db, user, id) and change.over(was.price) succeeds)
  claim if succeeds {
    as_saved.terms(db, id) == Terms { ..was, price: change.over(was.price) }
      and db.terms.differs_only_at(old db.terms, id)
  }

  dog = access.dog_for_groomer(db, user, id, "set a price")
  price = change.over(dog.terms.price)
  save(edit db, dog, Terms { ..dog.terms, price })
  price
}

// For a dog that's no longer groomed. It leaves the board, and its history stays.
export mutation set_archived(user: User, edit db: State, id: Text, is_archived: Bool) {
  claim succeeds == access.may_groom(old db, user, id)
  claim if succeeds {
    as_saved.terms(db, id) == Terms { ..as_saved.terms(old db, id), is_archived }
      and db.terms.differs_only_at(old db.terms, id)
  }

  dog = access.dog_for_groomer(db, user, id, "archive or restore a dog")
  save(edit db, dog, Terms { ..dog.terms, is_archived })
}

pub fn check_not_archived(dog: Dog) {
  if dog.terms.is_archived {
    fail calls.invalid("{dog.profile.name} is archived, and has to be restored first.")
  }
}

pub fn save(edit db: State, dog: Dog, terms: Terms) {
  db.terms.put(dog.id, Private(dog.owner_id, terms))
}
