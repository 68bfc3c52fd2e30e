// Adding dogs, and editing their profiles.
import calls { Edit }
import server/backend { Tx, User }
import server/jobs
import server/private_rows { Private }
import ./access
import ./as_saved
import ./bookings
import ./rows { Line, Name, Profile }
import ./state { State }

// A dog's profile, as its form has it.
pub data Details { name: Name, breed: Line = "", address: Line = "", phone: Line = "" }

pub fn Details.new(profile: Profile) -> Details {
  Profile { name, breed, address, phone } = profile
  Details { name, breed, address, phone }
}

fn Details.profile(self) -> Profile {
  Profile { name: @name, breed: @breed, address: @address, phone: @phone }
}

// Owners add their own dogs, so this keeps one account from flooding the groomer's list.
const max_dogs_per_owner = 20

pub fn check_can_have_another(db: State, owner_id: Str) {
  if not db.names.has(owner_id) {
    fail calls.invalid("That owner no longer has an account.", field: "owner_id")
  }

  if db.dog_count(owner_id) >= max_dogs_per_owner {
    fail calls.invalid("An owner can have up to {max_dogs_per_owner} dogs.")
  }
}

// Returns the new dog's id. It's the user's own, unless a groomer names its owner.
export mutation add(
  user: User,
  edit db: State,
  edit tx: Tx,
  details: Details,
  owner_id: Text? = none,
) -> Text {
  claim if succeeds {
    db.dogs.row(result)?.owner == (owner_id else user.id)
      and as_saved.profile(db, result) == details.profile()
      and db.dogs.differs_only_at(old db.dogs, result)
  }

  owner = access.new_dogs_owner(user, owner_id)
  check_can_have_another(db, owner)
  id = tx.new_id()
  db.dogs.insert(id, Private(owner, details.profile()))
  id
}

export mutation update(user: User, edit db: State, id: Text, change: Edit<Details>) -> Details {
  dog = access.dog(db, user, id)
  details = change.over(Details(dog.profile))
  db.dogs.put(id, Private(dog.owner_id, details.profile()))
  details
}

// For a dog that was added by mistake.
export mutation remove(user: User, edit db: State, edit tx: Tx, id: Text) {
  spec was = as_saved.terms(old db, id)
  spec is_booked =
    was.booked is some(date) and (old db).business.today(old tx.now) <= date and not was.is_archived
  claim succeeds
    == (access.may_groom(old db, user, id)
      and (old db).visits.count_under(id) == 0
      and not is_booked)
  claim jobs.Queue.add never called

  dog = access.dog_for_groomer(db, user, id, "remove a dog")
  if db.visits.count_under(id) > 0 {
    fail calls.invalid("{dog.profile.name} has had visits, so can only be archived.")
  }

  // With no visits, whether its booking stands depends only on the day, as the claim has it.
  prove dog.visits.is_empty()
  if bookings.fate(dog, db.business.today(tx.now)) is :stands {
    fail calls.invalid("{dog.profile.name} is booked for a visit. Cancel the booking first.")
  }

  db.dogs.remove(id)
  db.terms.remove(id)
  db.choices.remove(id)
  db.requests.remove(id)
  db.last_owners.put(id, dog.owner_id)
}
