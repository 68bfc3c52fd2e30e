// Who may see and do what. Queries and mutations get their rows from these functions, and don't
// test the user themselves.
import calls
import time
import server/backend { User }
import server/private_rows { Private }
import ../share/schedule { Request }
import ./as_saved
import ./coat { Visit }
import ./roles { Role }
import ./rows { Choice, Findings, Profile, Terms }
import ./state { State }

pub fn is_groomer(user: User) -> Bool { user.role >= Role.groomer.rank() }

// `deed` finishes the sentence that anyone else is refused with.
pub fn check_groomer(user: User, deed: Str) {
  if not is_groomer(user) { fail calls.forbidden("Only a groomer can {deed}.") }
}

// This is the only way to look inside a private row, as main.stet claims.
pub fn open<T>(user: User, stored: Private<T>) -> read T? {
  from stored

  // An owner can read their own rows and nobody else's, and a groomer can read them all.
  claim (result is not none) == (stored.owner == user.id or user.role > Role.owner.rank())

  reading_for = if is_groomer(user) { stored.owner } else { user.id }
  stored.read(private_rows.read_as(reading_for))
}

// All that's saved about one dog.
pub data Dog {
  id: Text,
  owner_id: Text,
  profile: Profile,
  terms: Terms,
  choice: Choice?,
  request: Request?,
  visits: List<Visit>,
}

pub fn Dog.has_visit_on(self, date: time.Date) -> Bool { @visits.any(visit => visit.date == date) }

// Whether there's such a dog, and the user is its owner or a groomer.
pub spec fn may_see(db: State, user: User, id: Str) -> Bool {
  db.dogs.row(id) is some(stored) and (stored.owner == user.id or user.role > Role.owner.rank())
}

pub spec fn may_groom(db: State, user: User, id: Str) -> Bool {
  db.dogs.row(id) is not none and user.role > Role.owner.rank()
}

pub fn find_dog(db: State, user: User, id: Str) -> Dog? {
  claim (result is not none) == may_see(db, user, id)
  claim if result is some(found) { found.id == id and as_saved.is_dog(db, found) }

  stored = try db.dogs.get(id)
  profile = try open(user, stored)
  Dog {
    id,
    owner_id: stored.owner,
    profile,
    terms: db.terms.get(id).map(row => open_part(user, row)) else Terms {},
    choice: db.choices.get(id).map(row => open_part(user, row)),
    request: db.requests.get(id).map(row => open_part(user, row)),
    visits: read_visits(db, user, id),
  }
}

// Opens a row about a dog that the user may see.
pub fn open_part<T: Copy + Owned>(user: User, stored: Private<T>) -> T {
  open(user, stored) else panic("all that's saved about a dog is its owner's")
}

// The table's order puts the oldest first.
fn read_visits(db: State, user: User, id: Str) -> List<Visit> {
  claim as_saved.is_history(db, id, result)

  rows = db.visits.all().under(id).to_list()
  rows.map(((key, stored)) => {
    Findings { arrival, length, was_cut_elsewhere, note } = open_part(user, stored)
    Visit { date: key.1, arrival, length, was_cut_elsewhere, note }
  })
}

// Someone else's dog gets the same answer as one that doesn't exist.
pub fn dog(db: State, user: User, id: Str) -> Dog {
  claim succeeds == may_see(db, user, id)
  claim if succeeds { result.id == id and as_saved.is_dog(db, result) }

  find_dog(db, user, id) else fail calls.not_found("We couldn't find that dog.")
}

pub fn dog_for_groomer(db: State, user: User, id: Str, deed: Str) -> Dog {
  check_groomer(user, deed)
  dog(db, user, id)
}

pub fn is_owner(user: User, found: Dog) -> Bool { found.owner_id == user.id }

pub fn own_dog(db: State, user: User, id: Str) -> Dog {
  found = dog(db, user, id)
  if not is_owner(user, found) {
    fail calls.forbidden("Only {found.profile.name}'s owner can do that.")
  }

  found
}

// Returns whose a new dog will be, if the user may add one for them.
pub fn new_dogs_owner(user: User, asked_for: Text?) -> Text {
  owner_id: Text = asked_for else user.id
  if owner_id != user.id { check_groomer(user, "add a dog for someone else") }
  owner_id
}

// A groomer gets every dog, and an owner gets their own.
pub fn dogs(db: State, user: User) -> List<Dog> {
  claim are_dogs_for(db, user, result)

  ids = if is_groomer(user) {
    db.dogs.all().keys()
  } else {
    db.dogs.all_with_key(it => it.owner, user.id).keys()
  }

  ids.map(id => find_dog(db, user, id) else panic("the user may see each of these"))
}

// The dogs that have a request. Only a groomer may know of them all.
pub fn asking_dogs(db: State, user: User) -> List<Dog> {
  claim succeeds == is_groomer(user)
  claim if succeeds {
    every found in result { as_saved.is_dog(db, found) and found.request is not none }
  }

  claim every id: Text {
    if succeeds and db.requests.row(id) is not none {
      any found in result { found.id == id }
    }
  }

  check_groomer(user, "open the diary")
  db.requests.all().keys().map(id => find_dog(db, user, id) else panic("a request's dog exists"))
}

// Whether these are all of the dogs that the user may see and no others, in order of id.
pub spec fn are_dogs_for(db: State, user: User, listed: [Dog]) -> Bool {
  are_theirs = every found in listed { may_see(db, user, found.id) and as_saved.is_dog(db, found) }
  has_them_all = every id: Text {
    if may_see(db, user, id) {
      any found in listed { found.id == id }
    }
  }

  is_in_order = every i in 1..listed.size { listed[i - 1].id < listed[i].id }
  are_theirs and has_them_all and is_in_order
}
