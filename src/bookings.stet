// The date that the groomer has agreed for a dog's next visit, and whether that's soon enough.
import calls { Edit }
import time
import server/backend { Now, User }
import ./access { Dog }
import ./as_saved
import ./business { Business }
import ./outlook
import ./rows { Terms }
import ./state { State }
import ./terms

pub type Lateness = after_limit | has_matted_by_then
pub data Booking { date: time.Date, lateness: Lateness? }

// A booking lapses once its day has passed, so that a missed one can't hide a dog that's waiting.
pub fn upcoming(dog: Dog, business: Business, today: time.Date) -> Booking? {
  claim every date: time.Date {
    spec is_ahead = today <= date and every visit in dog.visits { visit.date < date }
    (result?.date == date) == (dog.terms.booked == date and is_ahead)
  }

  // The harm that must never happen: a booking that's on or after a wait which once left the dog
  // matted at its present length is shown without that warning.
  claim if result is some(booking) {
    (booking.lateness is some(:has_matted_by_then))
      == outlook.has_matted_by(dog.visits, booking.date.day_number())
  }

  // Any other booking is late just if it's after the day of the limit.
  claim if result is some(booking) and booking.lateness is not some(:has_matted_by_then) {
    (booking.lateness is some(:after_limit))
      == (outlook.limit_day(dog.visits) is some(limit) and limit < booking.date.day_number())
  }

  date = try dog.terms.booked
  if date < today or dog.visits.any(visit => visit.date >= date) { return none }
  Booking { date, lateness: lateness(dog, business, date) }
}

fn lateness(dog: Dog, business: Business, date: time.Date) -> Lateness? {
  by_then = try outlook.on_day(dog.visits, date, business.warning_days)
  if by_then.matted_after is some(days) and by_then.days_since >= days {
    return :has_matted_by_then
  }

  if by_then.standing is :past_limit { :after_limit } else { none }
}

// Clearing the date cancels the booking.
export mutation book(
  user: User,
  now: Now,
  edit db: State,
  id: Text,
  change: Edit<time.Date?>,
) -> time.Date? {
  claim if succeeds {
    as_saved.terms(db, id) == Terms { ..as_saved.terms(old db, id), booked: result }
      and db.terms.differs_only_at(old db.terms, id)
  }

  // What she typed takes the place of the booking that stood.
  claim if succeeds {
    any saved: Dog {
      saved.id == id
        and as_saved.is_dog(old db, saved)
        and change.over(upcoming(saved, db.business, db.business.today(now))?.date) == result
    }
  }

  claim if succeeds and result is some(date) { db.business.today(now) <= date }

  dog = access.dog_for_groomer(db, user, id, "book a visit")
  terms.check_not_archived(dog)
  today = db.business.today(now)
  booked = change.over(upcoming(dog, db.business, today)?.date)
  if booked is some(date) {
    if date < today { fail calls.invalid("That day has already passed.") }
    if dog.visits.any(visit => visit.date >= date) {
      fail calls.invalid("{dog.profile.name} has already had a visit today.")
    }
  }

  terms.save(edit db, dog, Terms { ..dog.terms, booked })
  booked
}
