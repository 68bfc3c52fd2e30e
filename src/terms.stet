// What the groomer has settled about a dog.
import calls { Edit, Seen }
import server/backend { Tx, User }
import server/jobs
import server/private_rows { Private }
import ../share/money { Price }
import ../share/schedule { Booking }
import ./access { Dog }
import ./as_saved
import ./booking_mail
import ./bookings
import ./rows { Terms }
import ./state { State }

export mutation set_price(user: User, edit db: State, id: Text, change: Edit<Price?>) -> Price? {
  spec was = as_saved.terms(old db, id)
  claim succeeds == (access.may_groom(old db, user, id) and change.over(was.price) succeeds)
  claim if succeeds {
    as_saved.terms(db, id) == Terms { ..was, price: change.over(was.price) }
      and db.terms.differs_only_at(old db.terms, id)
  }

  dog = access.dog_for_groomer(db, user, id, "set a price")
  price = change.over(dog.terms.price)
  save(edit db, dog, Terms { ..dog.terms, price })
  price
}

// For a dog that's no longer groomed. It leaves the board, its booking and its request go, and its
// history stays. `seen` is the booking that the groomer was told of, so she can't cancel another
// unawares.
export mutation archive(user: User, edit db: State, edit tx: Tx, id: Text, seen: Seen<Booking?>) {
  claim if succeeds {
    as_saved.terms(db, id)
        == Terms { ..as_saved.terms(old db, id), booked: none, slot: none, is_archived: true }
      and db.terms.differs_only_at(old db.terms, id)
  }

  claim if succeeds { access.may_groom(old db, user, id) }
  claim if access.may_groom(old db, user, id) {
    any saved: Dog {
      saved.id == id
        and as_saved.is_dog(old db, saved)
        and succeeds
          == (bookings.standing_booking(saved, db.business.today(old tx.now)) == seen.value)
    }
  }

  claim if succeeds {
    jobs.Queue.add.calls.size == if seen.value is none { 0 } else { 1 }
  }

  dog = access.dog_for_groomer(db, user, id, "archive or restore a dog")
  standing = bookings.standing_booking(dog, db.business.today(tx.now))
  seen.check_unchanged(standing)
  set_archived(edit db, dog, true)
  db.requests.remove(id)
  if standing is some(canceled) {
    booking_mail.announce(edit tx, db.business, dog, :canceled, canceled)
  }
}

export mutation restore(user: User, edit db: State, id: Text) {
  spec was = as_saved.terms(old db, id)
  claim succeeds == access.may_groom(old db, user, id)
  claim if succeeds {
    as_saved.terms(db, id) == (if was.is_archived { Terms { price: was.price } } else { was })
      and db.terms.differs_only_at(old db.terms, id)
  }

  dog = access.dog_for_groomer(db, user, id, "archive or restore a dog")

  // A screen that's behind mustn't cancel a booking that was made since the dog was restored.
  if not dog.terms.is_archived { return }
  set_archived(edit db, dog, false)
}

// Restoring drops the booking too, since an earlier release may have left one.
fn set_archived(edit db: State, dog: Dog, is_archived: Bool) {
  save(edit db, dog, Terms { ..dog.terms.without_booking(), is_archived })
}

pub fn check_not_archived(dog: Dog) {
  if dog.terms.is_archived {
    fail calls.invalid("{dog.profile.name} is archived, and has to be restored first.")
  }
}

pub fn save(edit db: State, dog: Dog, terms: Terms) {
  db.terms.put(dog.id, Private(dog.owner_id, terms))
}
