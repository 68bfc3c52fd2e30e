// The list of dogs: the groomer's whole round, or an owner's own.
import time
import server/backend { Now, User }
import ../share/schedule { Booking, Waiting }
import ./access { Dog }
import ./account
import ./as_saved
import ./bookings
import ./business { Business }
import ./choices { Wanted }
import ./dogs { Details }
import ./outlook { Outlook, CoatStatus }
import ./requests
import ./state { State }

pub data ListedDog {
  key id: Text,
  details: Details,
  owner: Text,
  is_archived: Bool,
  outlook: Outlook?,
  booking: Booking?,
  unrecorded_day: time.Date?,
  waiting: Waiting?,
  wanted: Wanted?,
}

pub fn ListedDog.new(db: State, dog: Dog, today: time.Date) -> ListedDog {
  ListedDog {
    id: dog.id,
    details: Details(dog.profile),
    owner: account.name_of(db, dog.owner_id),
    is_archived: dog.terms.is_archived,
    outlook: outlook.on_day(dog.visits, today, db.business.warning_days),
    booking: bookings.standing_booking(dog, today),
    unrecorded_day: bookings.unrecorded_day(dog, today),
    waiting: requests.waiting(dog),
    wanted: choices.wanted(dog),
  }
}

// The most pressing comes first.
export query list(user: User, now: Now, db: State) -> List<ListedDog> {
  // It has just the dogs that the user may see, and each one's figures come from what's saved.
  claim succeeds and every id: Text {
    (any row in result { row.id == id }) == access.may_see(db, user, id)
  }

  claim succeeds and every row in result {
    any saved: Dog {
      as_saved.is_dog(db, saved) and shows(row, saved, db.business, db.business.today(now))
    }
  }

  claim succeeds
    and every i in 1..result.size { rank(result[i - 1].outlook) <= rank(result[i].outlook) }

  today = db.business.today(now)
  listed = access.dogs(db, user).map(dog => ListedDog(db, dog, today))
  in_order = listed.sorted_by(dog => urgency(dog.outlook))
  prove every i in 1..in_order.size {
    urgency(in_order[i - 1].outlook).0 <= urgency(in_order[i].outlook).0
  }

  in_order
}

pub spec fn shows(row: ListedDog, dog: Dog, business: Business, today: time.Date) -> Bool {
  row.id == dog.id
    and row.is_archived == dog.terms.is_archived
    and row.outlook == outlook.on_day(dog.visits, today, business.warning_days)
    and row.booking == bookings.standing_booking(dog, today)
    and row.unrecorded_day == bookings.unrecorded_day(dog, today)
    and row.waiting == requests.waiting(dog)
    and row.wanted == choices.wanted(dog)
}

// The claim has the order for itself, so that it would notice if CoatStatus's cases were moved.
spec fn rank(found: Outlook?) -> Int {
  opaque

  match found?.status {
    some(:past_limit) => 0
    some(:may_mat) => 1
    some(:nearing_limit) => 2
    some(:no_estimate) | none => 3
    some(:within_limit) => 4
  }
}

// Within a status, dogs go by the time that's left, or else by how long they've waited.
fn urgency(found: Outlook?) -> (Int, Int) {
  claim result.0 == rank(found)

  coat = found else return (Int(CoatStatus.no_estimate), 1)
  (Int(coat.status), coat.days_left else -coat.days_since)
}
