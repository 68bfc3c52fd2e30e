// What every screen is sent about a dog, whether it's in a list, on a stop or on its own page.
import time
import ../share/schedule { Booking, Waiting }
import ./access { Dog }
import ./account
import ./bookings
import ./business { Business }
import ./choices { Wanted }
import ./dogs { Details }
import ./outlook { Outlook }
import ./requests
import ./state { State }

pub data DogSummary {
  key id: Text,
  details: Details,
  owner: Text,
  is_archived: Bool,
  outlook: Outlook?,
  booking: Booking?,
  unrecorded_day: time.Date?,
  waiting: Waiting?,
  wanted: Wanted?,
}

pub fn DogSummary.new(db: State, dog: Dog, today: time.Date) -> DogSummary {
  DogSummary {
    id: dog.id,
    details: Details(dog.profile),
    owner: account.name_of(db, dog.owner_id),
    is_archived: dog.terms.is_archived,
    outlook: outlook.on_day(dog.visits, today, db.business.warning_days),
    booking: bookings.standing_booking(dog, today),
    unrecorded_day: bookings.unrecorded_day(dog, today),
    waiting: requests.waiting(dog),
    wanted: choices.wanted(dog),
  }
}

// Whether each of the summary's figures comes from this dog.
pub spec fn shows(summary: DogSummary, dog: Dog, business: Business, today: time.Date) -> Bool {
  summary.id == dog.id
    and summary.is_archived == dog.terms.is_archived
    and summary.outlook == outlook.on_day(dog.visits, today, business.warning_days)
    and summary.booking == bookings.standing_booking(dog, today)
    and summary.unrecorded_day == bookings.unrecorded_day(dog, today)
    and summary.waiting == requests.waiting(dog)
    and summary.wanted == choices.wanted(dog)
}
