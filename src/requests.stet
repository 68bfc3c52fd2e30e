// The day that an owner has asked for. Neither `ask` nor `withdraw` looks at any other dog, so
// asking can't tell them which times are taken.
import calls { Edit, Seen }
import time
import server/backend { Now, Tx, User }
import server/jobs
import server/private_rows { Private }
import ../share/schedule { Request, Waiting }
import ./access { Dog }
import ./as_saved
import ./booking_mail
import ./outlook
import ./state { State }
import ./terms

// A request waits until it's answered, even after its day has passed.
pub fn waiting(dog: Dog) -> Waiting? {
  claim result?.request == dog.request
  claim if result is some(found) {
    found.lateness == outlook.due_warning(dog.visits, found.request.date)
  }

  request = try dog.request
  Waiting { request, lateness: outlook.lateness(dog.visits, request.date) }
}

const max_days_ahead = 182

// Makes the dog's request, or changes it.
// allow(mass-assignment): An owner may set every field of a request.
export mutation ask(
  user: User,
  now: Now,
  edit db: State,
  id: Text,
  change: Edit<Request?>,
) -> Request? {
  claim succeeds
    == ((old db).dogs.row(id)?.owner == user.id
      and not as_saved.terms(old db, id).is_archived
      and change.over(as_saved.request(old db, id)) returns some(typed)
      and 1 <= typed.date.day_number() - (old db).business.today(now).day_number() <= 182)
  claim if succeeds {
    as_saved.request(db, id) == change.over(as_saved.request(old db, id))
      and db.requests.differs_only_at(old db.requests, id)
  }

  // The harm that must never happen: asking makes, moves or cancels a booking.
  claim identical(db.terms, old db.terms)

  dog = access.own_dog(db, user, id)
  terms.check_not_archived(dog)
  request = change.over(dog.request) else fail calls.invalid("Choose a day.", field: "date")
  if not (1 <= time.days_between(db.business.today(now), request.date) <= max_days_ahead) {
    fail calls.invalid("Choose a day from tomorrow to {max_days_ahead} days ahead.", field: "date")
  }

  db.requests.put(id, Private(dog.owner_id, request))
  request
}

// allow(mass-assignment): `seen` is only compared.
export mutation withdraw(user: User, edit db: State, id: Text, seen: Seen<Request?>) {
  claim succeeds
    == ((old db).dogs.row(id)?.owner == user.id and as_saved.request(old db, id) == seen.value)
  claim if succeeds {
    db.requests.row(id) is none and db.requests.differs_only_at(old db.requests, id)
  }

  close(edit db, access.own_dog(db, user, id), seen)
}

// allow(mass-assignment): `seen` is only compared.
export mutation decline(user: User, edit db: State, edit tx: Tx, id: Text, seen: Seen<Request?>) {
  claim succeeds
    == (access.may_groom(old db, user, id)
      and seen.value is not none
      and as_saved.request(old db, id) == seen.value)
  claim if succeeds {
    db.requests.row(id) is none and db.requests.differs_only_at(old db.requests, id)
  }

  claim if succeeds { jobs.Queue.add.calls.size == 1 }
  claim identical(db.terms, old db.terms)

  dog = access.dog_for_groomer(db, user, id, "decline a request")
  close(edit db, dog, seen)
  declined = dog.request else fail calls.invalid("{dog.profile.name} has no request.")
  booking_mail.announce_declined(edit tx, db.business, dog, declined.date)
}

pub fn close(edit db: State, dog: Dog, seen: Seen<Request?>) {
  seen.check_unchanged(
    dog.request,
    message: "{dog.profile.name}'s request has changed. Please look at it again.",
  )
  db.requests.remove(dog.id)
}
