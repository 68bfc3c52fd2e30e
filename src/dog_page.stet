// All that's shown on one dog's page.
import format { Flat }
import json { Json }
import time
import server/backend { Now, User }
import ../share/grooming { Length }
import ../share/money { Currency, Price }
import ./access { Dog }
import ./as_saved
import ./business { Business }
import ./coat { Gap, Visit }
import ./dog_summary { DogSummary }
import ./offers { Offer }
import ./state { State }

pub data DogPage {
  dog: Flat<DogSummary>,  // In the reply, its fields are among the page's own.
  owner_id: Text,
  is_for_owner: Bool,
  is_for_groomer: Bool,
  today: time.Date,
  visits: List<Visit>,
  gaps: List<Gap>,
  price: Price?,
  currency: Currency,
  offers: List<Offer>,
}

// Stet compares a page's names for a reply with the server's, and counts a flattened field's name
// too. With one, a tab from before the summary was flattened would be refused as out of date.
pub DogPage is Json { dog as "" }

export query get(user: User, now: Now, db: State, id: Text) -> DogPage {
  claim succeeds == access.may_see(db, user, id)

  // Every figure comes from all of this dog's saved visits, and from its own price, booking,
  // request and choice.
  claim if succeeds {
    any saved: Dog {
      saved.id == id
        and as_saved.is_dog(db, saved)
        and shows(result, saved, db.business, db.business.today(now))
    }
  }

  dog = access.dog(db, user, id)
  today = db.business.today(now)
  DogPage {
    dog: Flat(DogSummary(db, dog, today)),
    owner_id: dog.owner_id,
    is_for_owner: access.is_owner(user, dog),
    is_for_groomer: access.is_groomer(user),
    today,
    visits: dog.visits,
    gaps: coat.gaps(dog.visits),
    price: dog.terms.price,
    currency: db.business.currency,
    offers: Length.all.map(
      length => offers.offer(dog.visits, length, dog.terms.price, db.business.extras)
    ),
  }
}

spec fn shows(page: DogPage, dog: Dog, business: Business, today: time.Date) -> Bool {
  has_each_offer = page.offers.size == Length.all.size and every i, shown in page.offers {
    shown == offers.offer(dog.visits, Length.all[i], dog.terms.price, business.extras)
  }

  dog_summary.shows(page.dog.value, dog, business, today)
    and page.visits == dog.visits
    and page.gaps == coat.gaps(dog.visits)
    and page.currency == business.currency
    and has_each_offer
}
