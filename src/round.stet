// The list of dogs: the groomer's whole round, or an owner's own.
import server/backend { Now, User }
import ./access { Dog }
import ./as_saved
import ./dog_summary { DogSummary }
import ./outlook { CoatStatus, Outlook }
import ./state { State }

// The most pressing comes first.
export query list(user: User, now: Now, db: State) -> List<DogSummary> {
  // It has just the dogs that the user may see, and each one's figures come from what's saved.
  claim succeeds and every id: Text {
    (any row in result { row.id == id }) == access.may_see(db, user, id)
  }

  claim succeeds and every row in result {
    any saved: Dog {
      as_saved.is_dog(db, saved)
        and dog_summary.shows(row, saved, db.business, db.business.today(now))
    }
  }

  claim succeeds
    and every i in 1..result.size { rank(result[i - 1].outlook) <= rank(result[i].outlook) }

  today = db.business.today(now)
  listed = access.dogs(db, user).map(dog => DogSummary(db, dog, today))
  in_order = listed.sorted_by(dog => urgency(dog.outlook))
  prove every i in 1..in_order.size {
    urgency(in_order[i - 1].outlook).0 <= urgency(in_order[i].outlook).0
  }

  in_order
}

// The claim has the order for itself, so that it would notice if CoatStatus's cases were moved.
spec fn rank(found: Outlook?) -> Int {
  opaque

  match found?.status {
    some(:past_limit) => 0
    some(:may_mat) => 1
    some(:nearing_limit) => 2
    some(:no_estimate) | none => 3
    some(:within_limit) => 4
  }
}

// Within a status, dogs go by the time that's left, or else by how long they've waited.
fn urgency(found: Outlook?) -> (Int, Int) {
  claim result.0 == rank(found)

  coat = found else return (Int(CoatStatus.no_estimate), 1)
  (Int(coat.status), coat.days_left else -coat.days_since)
}
