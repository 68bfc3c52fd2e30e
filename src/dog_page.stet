// All that's shown on one dog's page.
import time
import server/backend { Now, User }
import ../share/grooming { Length }
import ../share/money { Currency, Price }
import ../share/schedule { Booking, Waiting }
import ./access { Dog }
import ./account
import ./as_saved
import ./bookings
import ./business { Business }
import ./choices { Wanted }
import ./coat { Gap, Visit }
import ./dogs { Details }
import ./offers { Offer }
import ./outlook { Outlook }
import ./requests
import ./state { State }

pub data DogPage {
  id: Text,
  details: Details,
  owner: Text,
  owner_id: Text,
  is_archived: Bool,
  is_for_owner: Bool,
  is_for_groomer: Bool,
  today: time.Date,
  outlook: Outlook?,
  booking: Booking?,
  unrecorded_day: time.Date?,
  waiting: Waiting?,
  visits: List<Visit>,
  gaps: List<Gap>,
  price: Price?,
  currency: Currency,
  offers: List<Offer>,
  wanted: Wanted?,
}

export query get(user: User, now: Now, db: State, id: Text) -> DogPage {
  claim succeeds == access.may_see(db, user, id)

  // Every figure comes from all of this dog's saved visits, and from its own price, booking,
  // request and choice.
  claim if succeeds {
    any saved: Dog {
      saved.id == id
        and as_saved.is_dog(db, saved)
        and shows(result, saved, db.business, db.business.today(now))
    }
  }

  dog = access.dog(db, user, id)
  today = db.business.today(now)
  DogPage {
    id,
    details: Details(dog.profile),
    owner: account.name_of(db, dog.owner_id),
    owner_id: dog.owner_id,
    is_archived: dog.terms.is_archived,
    is_for_owner: access.is_owner(user, dog),
    is_for_groomer: access.is_groomer(user),
    today,
    outlook: outlook.on_day(dog.visits, today, db.business.warning_days),
    booking: bookings.standing_booking(dog, today),
    unrecorded_day: bookings.unrecorded_day(dog, today),
    waiting: requests.waiting(dog),
    visits: dog.visits,
    gaps: coat.gaps(dog.visits),
    price: dog.terms.price,
    currency: db.business.currency,
    wanted: choices.wanted(dog),
    offers: Length.all.map(
      length => offers.offer(dog.visits, length, dog.terms.price, db.business.extras)
    ),
  }
}

spec fn shows(page: DogPage, dog: Dog, business: Business, today: time.Date) -> Bool {
  has_each_offer = page.offers.size == Length.all.size and every i, shown in page.offers {
    shown == offers.offer(dog.visits, Length.all[i], dog.terms.price, business.extras)
  }

  page.visits == dog.visits
    and page.gaps == coat.gaps(dog.visits)
    and page.outlook == outlook.on_day(dog.visits, today, business.warning_days)
    and page.booking == bookings.standing_booking(dog, today)
    and page.unrecorded_day == bookings.unrecorded_day(dog, today)
    and page.waiting == requests.waiting(dog)
    and page.wanted == choices.wanted(dog)
    and page.currency == business.currency
    and has_each_offer
}
