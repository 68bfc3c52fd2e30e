// The groomer's diary: where the van goes on one day, and how busy that week is.
import time
import server/backend { Now, User }
import ../share/grooming { Length }
import ../share/money { Currency, Money }
import ../share/schedule { Lateness, Slot }
import ./access { Dog }
import ./as_saved
import ./bookings { Fate }
import ./business { Extras }
import ./choices { Wanted }
import ./dog_summary { DogSummary }
import ./offers
import ./outlook
import ./state { State }

pub type Status =
  | stands(Lateness?)
  | done
  | no_visit_recorded
  | done_unbooked  // The dog had a visit that day, and its booking is for another, if it has one.

// The length that a stop shows. There's no price until the dog has one.
pub type Cut =
  | not_chosen
  | chosen(Wanted, price: Money?)
  | left_today(Length, price: Money?)
  | left_that_day(Length)  // What was charged then isn't kept.

pub data Stop { dog: DogSummary, status: Status, slot: Slot?, is_tight: Bool, cut: Cut }

pub data DayCount { key date: time.Date, stops: Int }

pub data Diary {
  date: time.Date,
  today: time.Date,
  stops: List<Stop>,
  week: List<DayCount>,
  currency: Currency,
}

// With no date, it opens on today.
export query open(user: User, now: Now, db: State, date: time.Date?) -> Diary {
  spec day = date else db.business.today(now)
  claim succeeds == access.is_groomer(user)

  // The harm that must never happen: a dog is booked for a day, and isn't among its stops.
  claim every id: Text {
    spec saved = as_saved.terms(db, id)
    if succeeds and db.dogs.row(id) is not none {
      (any stop in result.stops { stop.dog.id == id })
        == ((saved.booked == day and not saved.is_archived) or db.visits.row((id, day)) is not none)
    }
  }

  claim if succeeds {
    every stop in result.stops {
      any saved: Dog {
        as_saved.is_dog(db, saved)
          and shows(stop, saved, day, db.business.today(now))
          and is_its_cut(stop.cut, saved, day, db.business.today(now), db.business.extras)
      }
    }
  }

  access.check_groomer(user, "open the diary")
  (dogs, today) = (access.dogs(db, user), db.business.today(now))
  shown = date else today
  prove every dog in dogs {
    dog.has_visit_on(shown) == (db.visits.row((dog.id, shown)) is not none)
  }

  week = [0, 1, 2, 3, 4, 5, 6].filter_map(days => shown.monday().plus_days(days))
  Diary {
    date: shown,
    today,
    stops: stops_on(db, dogs, shown, today),
    week: week.map(on => DayCount { date: on, stops: dogs.count(dog => has_stop(dog, on, today)) }),
    currency: db.business.currency,
  }
}

// The dogs that have a request, earliest day first.
export query requests(user: User, now: Now, db: State) -> List<DogSummary> {
  claim succeeds == access.is_groomer(user)
  claim every id: Text {
    if succeeds and db.dogs.row(id) is not none {
      (any row in result { row.id == id }) == (db.requests.row(id) is not none)
    }
  }

  claim if succeeds {
    every row in result {
      any saved: Dog {
        as_saved.is_dog(db, saved)
          and dog_summary.shows(row, saved, db.business, db.business.today(now))
      }
    }
  }

  access.asking_dogs(db, user)
    .map(dog => DogSummary(db, dog, db.business.today(now)))
    .sorted_by(
      dog => ((dog.waiting else panic("each has a request")).request.date, dog.details.name[..])
    )
}

export query request_count(user: User, db: State) -> Int {
  access.check_groomer(user, "open the diary")
  db.requests.size()
}

// A stop has its own dog's times, and a booking that stands has the warning that it's due. A new
// booking asks about just the stops that say "No visit recorded".
spec fn shows(stop: Stop, dog: Dog, date: time.Date, today: time.Date) -> Bool {
  is_its_day = dog.terms.booked == date and not dog.terms.is_archived
  stop.dog.id == dog.id
    and (stop.status is :no_visit_recorded) == (stop.dog.unrecorded_day == date)
    and stop.slot == (if is_its_day { dog.terms.slot } else { none })
    and if is_its_day and today <= date and (every visit in dog.visits { visit.date < date }) {
      stop.status == :stands(outlook.due_warning(dog.visits, date))
    } else {
      stop.status is not :stands(_)
        and (stop.status is :no_visit_recorded)
          == (every visit in dog.visits { visit.date != date })
    }
}

// The harm that must never happen: a stop that's done shows a length that wasn't left that day, or
// a price that may not have been charged. Any other has the owner's choice.
spec fn is_its_cut(cut: Cut, dog: Dog, date: time.Date, today: time.Date, extras: Extras) -> Bool {
  is_to_do = every visit in dog.visits { visit.date != date }
  match cut {
    :not_chosen => is_to_do and dog.choice is none
    :chosen(wanted, price) => is_to_do
      and wanted == choices.wanted(dog)
      and price == offers.offer(dog.visits, wanted.length, dog.terms.price, extras).price
    :left_today(length, price) => date == today
      and was_left_at(dog, date, length)
      and price == offers.offer(dog.visits, length, dog.terms.price, extras).price
    :left_that_day(length) => date != today and was_left_at(dog, date, length)
  }
}

spec fn was_left_at(dog: Dog, date: time.Date, length: Length) -> Bool {
  any visit in dog.visits { visit.date == date and visit.length == length }
}

// What has become of the dog's booking for this day.
fn fate_on(dog: Dog, date: time.Date, today: time.Date) -> Fate {
  if dog.terms.booked == date { bookings.fate(dog, today) } else { :not_booked }
}

fn has_stop(dog: Dog, date: time.Date, today: time.Date) -> Bool {
  fate_on(dog, date, today) is :stands | :done | :no_visit_recorded or dog.has_visit_on(date)
}

fn stops_on(db: State, dogs: [Dog], date: time.Date, today: time.Date) -> List<Stop> {
  claim every dog in dogs {
    if has_stop(dog, date, today) {
      any stop in result { stop.dog.id == dog.id }
    }
  }

  claim every stop in result {
    any dog in dogs {
      has_stop(dog, date, today)
        and shows(stop, dog, date, today)
        and is_its_cut(stop.cut, dog, date, today, db.business.extras)
    }
  }

  dogs
    .filter(dog => has_stop(dog, date, today))
    .map(dog => Stop(db, dogs, dog, date, today))
    .sorted_by(stop => (stop.place(), stop.dog.details.name[..]))
}

fn Stop.new(db: State, dogs: [Dog], dog: Dog, date: time.Date, today: time.Date) -> Stop {
  claim shows(result, dog, date, today) or not has_stop(dog, date, today)
  claim is_its_cut(result.cut, dog, date, today, db.business.extras)

  listed = DogSummary(db, dog, today)
  cut = cut_on(dog, date, today, db.business.extras)
  status: Status = match fate_on(dog, date, today) {
    :stands => :stands(listed.booking?.lateness)
    :done => :done
    :no_visit_recorded => :no_visit_recorded
    :not_booked | :left_on_archived(_) => return Stop {
      dog: listed,
      status: :done_unbooked,
      slot: none,
      is_tight: false,
      cut,
    }
  }

  is_tight = follows_too_soon(dog, dogs, db.business.travel_minutes)
  Stop { dog: listed, status, slot: dog.terms.slot, is_tight, cut }
}

fn cut_on(dog: Dog, date: time.Date, today: time.Date, extras: Extras) -> Cut {
  if dog.visits.first_where(visit => visit.date == date)?.length is some(length) {
    if date != today { return :left_that_day(length) }
    return :left_today(length, offers.offer(dog.visits, length, dog.terms.price, extras).price)
  }

  wanted = choices.wanted(dog) else return :not_chosen
  :chosen(wanted, offers.offer(dog.visits, wanted.length, dog.terms.price, extras).price)
}

// Stops go by their start. Then come those with no time, and last those that weren't booked.
fn Stop.place(self) -> Int {
  @slot?.first_minute() else (schedule.minutes_a_day + Int(@status is :done_unbooked))
}

// The stop before this dog's may be the last of the day before.
fn follows_too_soon(dog: Dog, dogs: [Dog], travel_minutes: Int) -> Bool {
  (start, _) = span(dog) else return false
  earlier = dogs.filter_map(other => {
    if span(other) is some((_, end)) and end <= start {
      some((start - end, other.owner_id == dog.owner_id))
    } else {
      none
    }
  })

  (gap, is_same_owner) = earlier.min() else return false
  gap < travel_minutes and not is_same_owner
}

// When a dog's booking starts and ends, in minutes since 1970 by the business's clock.
fn span(dog: Dog) -> (Int, Int)? {
  (date, slot) = (try dog.terms.booked, try dog.terms.slot)
  midnight = date.day_number() * schedule.minutes_a_day
  (midnight + slot.first_minute(), midnight + slot.end_minute())
}
