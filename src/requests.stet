// The day that an owner has asked for. Nothing that an owner calls here looks at any other dog, so
// asking can't tell them which times are taken.
import calls { Edit, Seen }
import time
import server/backend { Now, User }
import server/private_rows { Private }
import ../share/schedule { Request, Waiting }
import ./access { Dog }
import ./as_saved
import ./bookings
import ./business { Business }
import ./outlook
import ./state { State }
import ./terms

// A request waits until it's answered, even after its day has passed.
pub fn waiting(dog: Dog, business: Business) -> Waiting? {
  claim result?.request == dog.request
  claim if result is some(found) {
    found.lateness == outlook.due_warning(dog.visits, found.request.date)
  }

  request = try dog.request
  Waiting { request, lateness: bookings.lateness(dog, business, request.date) }
}

const max_days_ahead = 182

// Makes the dog's request, or changes it.
// allow(mass-assignment): An owner may set every field of a request.
export mutation ask(
  user: User,
  now: Now,
  edit db: State,
  id: Text,
  change: Edit<Request?>,
) -> Request? {
  claim succeeds
    == ((old db).dogs.row(id)?.owner == user.id
      and not as_saved.terms(old db, id).is_archived
      and change.over(as_saved.request(old db, id)) returns some(typed)
      and 1 <= typed.date.day_number() - (old db).business.today(now).day_number() <= 182)
  claim if succeeds {
    as_saved.request(db, id) == change.over(as_saved.request(old db, id))
      and db.requests.differs_only_at(old db.requests, id)
  }

  // The harm that must never happen: asking makes, moves or cancels a booking.
  claim identical(db.terms, old db.terms)

  dog = access.own_dog(db, user, id)
  terms.check_not_archived(dog)
  request = change.over(dog.request) else fail calls.invalid("Choose a day.", field: "date")
  if not (1 <= time.days_between(db.business.today(now), request.date) <= max_days_ahead) {
    fail calls.invalid("Choose a day from tomorrow to {max_days_ahead} days ahead.", field: "date")
  }

  db.requests.put(id, Private(dog.owner_id, request))
  request
}

// allow(mass-assignment): `seen` is only compared.
export mutation withdraw(user: User, edit db: State, id: Text, seen: Seen<Request?>) {
  claim succeeds
    == ((old db).dogs.row(id)?.owner == user.id and as_saved.request(old db, id) == seen.value)
  claim if succeeds {
    db.requests.row(id) is none and db.requests.differs_only_at(old db.requests, id)
  }

  seen.check_unchanged(access.own_dog(db, user, id).request)
  db.requests.remove(id)
}
