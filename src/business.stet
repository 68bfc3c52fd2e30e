// The groomer's settings, which everyone who is signed in may read.
import calls { Edit }
import json { Json }
import time
import tzdata
import server/backend { User }
import ../share/grooming { Length }
import ../share/money { Currency, Price }
import ./access
import ./rows { Line, Name }
import ./state { State }

pub type WarningDays = Int where 1 <= it <= 60, "Choose from 1 to 60 days."
pub type TravelMinutes = Int where 0 <= it <= 120, "Choose from 0 to 120 minutes."

pub data Business {
  name: Name = "Before the Coat Mats",
  phone: Line = "",
  time_zone: Text? = none,
  warning_days: WarningDays = 7,  // A dog is nearing its limit from this long before it.
  currency: Currency = :usd,
  extras: Extras = Extras {},
  travel_minutes: TravelMinutes = 15,  // between two owners' stops
}

// What each length adds to a dog's own price.
pub data Extras {
  shaved: Price = 0,
  short: Price = 0,
  puppy: Price = 0,
  teddy: Price = 0,
  fluffy: Price = 0,
}

pub Business is Json
pub Extras is Json

pub fn Extras.at(self, length: Length) -> Price {
  match length {
    :shaved => @shaved
    :short => @short
    :puppy => @puppy
    :teddy => @teddy
    :fluffy => @fluffy
  }
}

pub fn Business.today(self, now: Moment) -> time.Date {
  tzdata.load(@time_zone else "UTC")?.to_local(now).date else time.date(now)
}

export query settings(_user: User, db: State) -> Business { db.business }

export query time_zones(user: User) -> List<Text> {
  access.check_groomer(user, "change the settings")
  tzdata.names()
}

// allow(mass-assignment): A groomer may set every one of these fields.
export mutation update(user: User, edit db: State, change: Edit<Business>) -> Business {
  access.check_groomer(user, "change the settings")
  business = change.over(db.business)
  if business.time_zone is some(zone) and tzdata.load(zone) is none {
    fail calls.invalid("Choose a time zone from the list.", field: "time_zone")
  }

  db.business = business
  business
}
