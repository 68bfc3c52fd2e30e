// Moving a dog to another owner, as when its invitation went to the wrong address.
import calls { Edit }
import time
import server/backend { User }
import server/private_rows { Private }
import server/store
import ./access
import ./as_saved
import ./dogs
import ./roles { Role }
import ./rows { Findings, Line, Profile }
import ./state { State }

// These change with the owner, so that the new one needn't ever see the former one's.
pub data Contact { address: Line, phone: Line }

export mutation move_dog(
  user: User,
  edit db: State,
  id: Text,
  owner_id: Text,
  change: Edit<Contact>,
) -> Contact {
  claim succeeds
    == (access.may_groom(old db, user, id)
      and (old db).dogs.row(id)?.owner != owner_id
      and (old db).names.row(owner_id) is not none
      and (old db).dog_count(owner_id) < 20
      and as_saved.profile(old db, id) is some(was)
      and change.over(Contact { address: was.address, phone: was.phone }) succeeds)

  claim if succeeds {
    as_saved.profile(old db, id) is some(was)
      and change.over(Contact { address: was.address, phone: was.phone }) == result
      and as_saved.profile(db, id)
        == Profile { ..was, address: result.address, phone: result.phone }
      and as_saved.terms(db, id) == as_saved.terms(old db, id)
      and as_saved.choice(db, id) is none
      and as_saved.request(db, id) is none
  }

  claim if succeeds {
    db.dogs.differs_only_at(old db.dogs, id)
      and db.terms.differs_only_at(old db.terms, id)
      and db.choices.differs_only_at(old db.choices, id)
      and db.requests.differs_only_at(old db.requests, id)
  }

  claim every key: (Text, time.Date) {
    if succeeds and key.0 == id and db.visits.row(key) is some(row) { row.owner == owner_id }
  }

  // The harms that must never happen: some other owner can still see the dog, or any dog's visit
  // is lost or changed.
  claim every reader: User {
    if succeeds and reader.role == Role.owner.rank() {
      access.may_see(db, reader, id) == (reader.id == owner_id)
    }
  }

  claim every key: (Text, time.Date) {
    if succeeds {
      as_saved.visit(db, key.0, key.1) == as_saved.visit(old db, key.0, key.1)
    }
  }

  dog = access.dog_for_groomer(db, user, id, "move a dog")
  if dog.owner_id == owner_id {
    fail calls.invalid("{dog.profile.name} is already theirs.", field: "owner_id")
  }

  dogs.check_can_have_another(db, owner_id)
  contact = change.over(Contact { address: dog.profile.address, phone: dog.profile.phone })
  profile = Profile { ..dog.profile, address: contact.address, phone: contact.phone }
  db.give_dog(id, Private(owner_id, profile))
  db.terms.put(id, Private(owner_id, dog.terms))
  db.choices.remove(id)
  db.requests.remove(id)
  give_visits(edit db.visits, user, id, owner_id)
  contact
}

type Visits = store.Table<(Text, time.Date), Private<Findings>>

// Each row is private to its owner, so a move saves each visit again, with the same findings.
fn give_visits(edit visits: Visits, user: User, id: Str, owner_id: Str) {
  claim visits.count_in(:under(id)) == (old visits).count_in(:under(id))
  claim every key: (Text, time.Date) {
    if key.0 == id and (old visits).row(key) is some(was) {
      is_given(visits.row(key), was, owner_id)
    } else {
      identical(visits.row(key), (old visits).row(key))
    }
  }

  rows = visits.all().under(id).to_list()
  for done, (key, stored) in rows {
    invariant visits.count_in(:under(id)) == (old visits).count_in(:under(id))
    invariant every i in 0..done { is_given(visits.row(rows[i].0), rows[i].1, owner_id) }
    invariant every other: (Text, time.Date) {
      if other.0 == id and (old visits).row(other) is not none {
        visits.row(other) is not none
      } else {
        identical(visits.row(other), (old visits).row(other))
      }
    }

    visits.put(key, Private(owner_id, access.open_part(user, stored)))
  }
}

spec fn is_given(now: Private<Findings>?, was: Private<Findings>, owner_id: Str) -> Bool {
  now?.owner == owner_id and as_saved.inside(now) == as_saved.inside(some(was))
}
