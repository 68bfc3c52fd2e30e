// The list of dogs: the groomer's whole round, or an owner's own.
import server/backend { Now, User }
import ./access
import ./account
import ./bookings { Booking }
import ./choices { Wanted }
import ./dogs { Details }
import ./outlook { Outlook, Standing }
import ./state { State }

pub data ListedDog {
  key id: Text,
  details: Details,
  owner: Text,
  is_archived: Bool,
  outlook: Outlook?,
  booking: Booking?,
  wanted: Wanted?,
}

// The most pressing comes first.
export query list(user: User, now: Now, db: State) -> List<ListedDog> {
  today = db.business.today(now)
  listed = access.dogs(db, user).map(dog => ListedDog {
    id: dog.id,
    details: Details(dog.profile),
    owner: account.name_of(db, dog.owner_id),
    is_archived: dog.terms.is_archived,
    outlook: outlook.on_day(dog.visits, today, db.business.warning_days),
    booking: bookings.upcoming(dog, db.business, today),
    wanted: choices.wanted(dog),
  })

  listed.sorted_by(dog => urgency(dog.outlook))
}

// Within a standing, dogs go by the time that's left, or else by how long they've waited.
fn urgency(found: Outlook?) -> (Int, Int) {
  coat = found else return (Int(Standing.no_estimate), 1)
  (Int(coat.standing), coat.days_left else -coat.days_since)
}
