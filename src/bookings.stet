// The day and time that the groomer has agreed for a dog's next visit, and whether that's soon
// enough.
import calls { Edit, Seen }
import time
import zone
import server/backend { Tx, User }
import server/jobs
import ../share/schedule { Booking, Plan, Request, Slot }
import ./access { Dog }
import ./as_saved
import ./booking_mail { Event }
import ./outlook
import ./requests
import ./rows { Terms }
import ./state { State }
import ./terms
import ./van

// What has become of the booking that's saved for a dog.
pub type Fate =
  | not_booked
  | stands
  | done
  | no_visit_recorded
  // An earlier release archived dogs without canceling their bookings. Such a booking is no stop in
  // the diary, and doesn't keep its dog from being removed.
  | left_on_archived(would_stand: Bool)

// A booking lapses once its day has passed, so that a missed one can't hide a dog that's waiting.
pub fn fate(dog: Dog, today: time.Date) -> Fate {
  date = dog.terms.booked else return :not_booked
  is_ahead = today <= date and dog.visits.all(visit => visit.date < date)
  if dog.terms.is_archived { return :left_on_archived(is_ahead) }
  if is_ahead { return :stands }
  if dog.has_visit_on(date) { :done } else { :no_visit_recorded }
}

// The booking that's sent with a dog, with its warning. That includes one that was left on an
// archived dog, which archiving it again cancels.
pub fn standing_booking(dog: Dog, today: time.Date) -> Booking? {
  claim every date: time.Date {
    spec is_ahead = today <= date and every visit in dog.visits { visit.date < date }
    (result?.date == date) == (dog.terms.booked == date and is_ahead)
  }

  claim if result is some(booking) { booking.slot == dog.terms.slot }

  // The harm that must never happen: a booking that's on or after a wait which once left the dog
  // matted at its present length is shown without that warning.
  claim if result is some(booking) {
    (booking.lateness is some(:has_matted_by_then))
      == outlook.has_matted_by(dog.visits, booking.date.day_number())
  }

  // Any other booking is late just if it's after the day of the limit.
  claim if result is some(booking) and booking.lateness is not some(:has_matted_by_then) {
    (booking.lateness is some(:after_limit))
      == (outlook.limit_day(dog.visits) is some(limit) and limit < booking.date.day_number())
  }

  date = try dog.terms.booked
  if fate(dog, today) is not :stands | :left_on_archived(true) { return none }
  booking_on(dog, date, dog.terms.slot)
}

// A booking for this dog on this day, with the warning that it's due.
pub fn booking_on(dog: Dog, date: time.Date, slot: Slot?) -> Booking {
  Booking { date, slot, lateness: outlook.lateness(dog.visits, date) }
}

// The day of the dog's stop that's marked "No visit recorded", if it has one.
pub fn unrecorded_day(dog: Dog, today: time.Date) -> time.Date? {
  // She's never asked about a stop that's done, a booking that stands or a day with no stop.
  claim if result is some(day) {
    dog.terms.booked == day
      and not dog.terms.is_archived
      and (every visit in dog.visits { visit.date != day })
      and standing_booking(dog, today) is none
  }

  if fate(dog, today) is :no_visit_recorded { dog.terms.booked } else { none }
}

const max_days_ahead = 365

// Clearing the date cancels the booking. `seen` is the request that her screen showed, if any, and
// a new day or start answers it. `missed` is the day whose visit she has said didn't happen, if
// any.
// allow(mass-assignment): `seen` is only compared.
export mutation book(
  user: User,
  edit db: State,
  edit tx: Tx,
  id: Text,
  seen: Seen<Request?>,
  change: Edit<Plan>,
  missed: time.Date? = none,
) -> Plan {
  spec was = as_saved.terms(old db, id)
  claim if succeeds {
    spec saved = as_saved.terms(db, id)
    saved == Terms { ..was, booked: saved.booked, slot: saved.slot }
      and db.terms.differs_only_at(old db.terms, id)
  }

  // What she typed takes the place of the booking that stood. A lapsed one can't be canceled.
  claim if succeeds {
    spec stood = standing_plan(old db, id, (old db).business.today(old tx.now))
    change.over(stood) returns typed
      and if typed.date is none {
        result == Plan {}
          and as_saved.terms(db, id)
            == if stood.date is none { was } else { Terms { price: was.price } }
      } else {
        result == typed
      }
  }

  claim if succeeds and result.date is some(date) {
    as_saved.terms(db, id).booked == date
      and as_saved.terms(db, id).slot is some(slot)
      and slot.start == result.start
      and slot.minutes == result.minutes
      and 0 <= date.day_number() - (old db).business.today(old tx.now).day_number() <= 365
  }

  // The harm that must never happen: the van's day or start changes, and no mail is queued for the
  // owner. Nor is there ever a second one, or one for anything else.
  claim if succeeds {
    spec saved = as_saved.terms(db, id)
    jobs.Queue.add.calls.size
      == if saved.booked == was.booked and saved.slot?.start == was.slot?.start { 0 } else { 1 }
  }

  // Nor is a request ever closed unseen, or by anything but a new day or start.
  claim if succeeds {
    spec saved = as_saved.terms(db, id)
    db.requests.differs_only_at(old db.requests, id)
      and if saved.booked is none
          or (saved.booked == was.booked and saved.slot?.start == was.slot?.start) {
            as_saved.request(db, id) == as_saved.request(old db, id)
          } else {
            as_saved.request(db, id) is none and as_saved.request(old db, id) == seen.value
          }
  }

  // Nor does a stop with no visit recorded go, unless she has said that its visit didn't happen.
  claim if succeeds and was.booked is some(day) and as_saved.terms(db, id).booked != day {
    standing_plan(old db, id, (old db).business.today(old tx.now)).date == day
      or db.visits.row((id, day)) is not none
      or missed == day
  }

  dog = access.dog_for_groomer(db, user, id, "book a visit")
  terms.check_not_archived(dog)
  today = db.business.today(tx.now)
  standing = standing_booking(dog, today)

  // This ties what her form is compared with to the tables, which the claims are about.
  prove Plan(standing) == standing_plan(db, id, today)
  plan = change.over(Plan(standing))
  date = plan.date else {
    if standing is some(booking) { cancel(edit db, edit tx, dog, booking) }
    return Plan {}
  }

  // The last claim and the store's rule both need this: the booking that's about to go either
  // stood, or was done, or is the one that she's asked about.
  prove if dog.terms.booked is some(day) {
    (standing?.date == day and today <= day)
      or db.visits.row((id, day)) is not none
      or unrecorded_day(dog, today) == day
  }

  settle_unrecorded_stop(edit db, dog, today, missed)
  slot = free_slot(db, user, dog, today, date, plan)
  terms.save(edit db, dog, Terms { ..dog.terms, booked: date, slot })
  if is_new_day_or_start(dog.terms, date, slot) {
    requests.close(edit db, dog, seen)
    booking = booking_on(dog, date, slot)
    booking_mail.announce(edit tx, db.business, dog, Event.replacing(standing), booking)
  }

  // Each claim reads the saved terms back, so this works them out once for all of them.
  prove as_saved.terms(db, id) == Terms { ..was, booked: date, slot }
    and db.terms.differs_only_at(old db.terms, id)
  plan
}

fn cancel(edit db: State, edit tx: Tx, dog: Dog, booking: Booking) {
  terms.save(edit db, dog, dog.terms.without_booking())
  booking_mail.announce(edit tx, db.business, dog, :canceled, booking)
}

// A new booking replaces a stop with no visit recorded, so this fails unless she has said that
// the visit on that day didn't happen.
fn settle_unrecorded_stop(edit db: State, dog: Dog, today: time.Date, missed: time.Date?) {
  date = unrecorded_day(dog, today) else return
  if missed != date {
    day = zone.format("%A, %B %-d, %Y", date.start_of_day())
    name = dog.profile.name
    fail calls.invalid("Record {name}'s visit on {day} first, or say that it didn't happen.")
  }

  db.mark_missed(dog.id, date)
}

// A new duration alone answers no request, and isn't mailed.
fn is_new_day_or_start(was: Terms, date: time.Date, slot: Slot) -> Bool {
  was.booked != date or was.slot?.start != slot.start
}

// The booking that stands, as the tables have it.
spec fn standing_plan(db: State, id: Str, today: time.Date) -> Plan {
  saved = as_saved.terms(db, id)
  date = saved.booked else return Plan {}
  is_ahead = today <= date and every day: time.Date {
    if db.visits.row((id, day)) is not none { day < date }
  }

  if is_ahead {
    Plan { date, start: saved.slot?.start, minutes: saved.slot?.minutes else 90 }
  } else {
    Plan {}
  }
}

// Returns the slot that's planned, or says why the dog can't have it.
fn free_slot(
  db: State,
  user: User,
  dog: Dog,
  today: time.Date,
  date: time.Date,
  plan: Plan,
) -> Slot {
  claim if succeeds {
    result.start == plan.start
      and result.minutes == plan.minutes
      and 0 <= date.day_number() - today.day_number() <= 365
      and (every visit in dog.visits { visit.date < date })
      and van.is_free(db, dog.id, date, result)
  }

  check_day(dog, date, today)
  start = plan.start else fail calls.invalid("Enter a start time.", field: "start")
  if schedule.minute_of_day(start) + plan.minutes > schedule.minutes_a_day {
    fail calls.invalid("A visit has to end by midnight.")
  }

  slot = Slot { start, minutes: plan.minutes }
  if van.obstacle(db, user, dog.id, date, slot) is some(other) {
    fail calls.invalid("That overlaps {other.describe(today)}.")
  }

  slot
}

fn check_day(dog: Dog, date: time.Date, today: time.Date) {
  if date < today { fail calls.invalid("That day has already passed.") }
  if time.days_between(today, date) > max_days_ahead {
    fail calls.invalid("A visit can be booked up to {max_days_ahead} days ahead.")
  }

  if dog.visits.any(visit => visit.date >= date) {
    fail calls.invalid("{dog.profile.name} has already had a visit today.")
  }
}
