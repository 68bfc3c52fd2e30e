// The day and time that the groomer has agreed for a dog's next visit, and whether that's soon
// enough.
import calls { Edit, Seen }
import time
import server/backend { Tx, User }
import server/jobs
import ../share/schedule { Booking, Lateness, Plan, Request, Slot }
import ./access { Dog }
import ./as_saved
import ./booking_mail
import ./business { Business }
import ./outlook
import ./requests
import ./rows { Terms }
import ./state { State }
import ./terms

// A booking lapses once its day has passed, so that a missed one can't hide a dog that's waiting.
pub fn upcoming(dog: Dog, business: Business, today: time.Date) -> Booking? {
  claim every date: time.Date {
    spec is_ahead = today <= date and every visit in dog.visits { visit.date < date }
    (result?.date == date) == (dog.terms.booked == date and is_ahead)
  }

  claim if result is some(booking) { booking.slot == dog.terms.slot }

  // The harm that must never happen: a booking that's on or after a wait which once left the dog
  // matted at its present length is shown without that warning.
  claim if result is some(booking) {
    (booking.lateness is some(:has_matted_by_then))
      == outlook.has_matted_by(dog.visits, booking.date.day_number())
  }

  // Any other booking is late just if it's after the day of the limit.
  claim if result is some(booking) and booking.lateness is not some(:has_matted_by_then) {
    (booking.lateness is some(:after_limit))
      == (outlook.limit_day(dog.visits) is some(limit) and limit < booking.date.day_number())
  }

  date = try dog.terms.booked
  if date < today or dog.visits.any(visit => visit.date >= date) { return none }
  Booking { date, slot: dog.terms.slot, lateness: lateness(dog, business, date) }
}

pub fn lateness(dog: Dog, business: Business, date: time.Date) -> Lateness? {
  claim result == outlook.due_warning(dog.visits, date)

  (try outlook.on_day(dog.visits, date, business.warning_days)).deadlines.lateness(date)
}

const max_days_ahead = 365

// Clearing the date cancels the booking. `seen` is the request that her screen showed, if any, and
// a new day or start answers it.
// allow(mass-assignment): `seen` is only compared.
export mutation book(
  user: User,
  edit db: State,
  edit tx: Tx,
  id: Text,
  seen: Seen<Request?>,
  change: Edit<Plan>,
) -> Plan {
  spec was = as_saved.terms(old db, id)
  claim if succeeds {
    spec saved = as_saved.terms(db, id)
    saved == Terms { ..was, booked: saved.booked, slot: saved.slot }
      and db.terms.differs_only_at(old db.terms, id)
  }

  // What she typed takes the place of the booking that stood. A lapsed one can't be canceled.
  claim if succeeds {
    any before: Dog {
      spec stood = upcoming(before, db.business, db.business.today(old tx.now))
      before.id == id
        and as_saved.is_dog(old db, before)
        and change.over(Plan(stood)) returns typed
        and if typed.date is none {
          result == Plan {}
            and as_saved.terms(db, id)
              == if stood is none { was } else { Terms { price: was.price } }
        } else {
          result == typed
        }
    }
  }

  claim if succeeds and result.date is some(date) {
    as_saved.terms(db, id).booked == date
      and as_saved.terms(db, id).slot is some(slot)
      and slot.start == result.start
      and slot.minutes == result.minutes
      and 0 <= date.day_number() - db.business.today(old tx.now).day_number() <= 365
  }

  // The harm that must never happen: the van's day or start changes, and no mail is queued for the
  // owner. Nor is there ever a second one, or one for anything else.
  claim if succeeds {
    spec saved = as_saved.terms(db, id)
    jobs.Queue.add.calls.size
      == if saved.booked == was.booked and saved.slot?.start == was.slot?.start { 0 } else { 1 }
  }

  // Nor is a request ever closed unseen, or by anything but a new day or start.
  claim if succeeds {
    spec saved = as_saved.terms(db, id)
    db.requests.differs_only_at(old db.requests, id)
      and if saved.booked is none
          or (saved.booked == was.booked and saved.slot?.start == was.slot?.start) {
            as_saved.request(db, id) == as_saved.request(old db, id)
          } else {
            as_saved.request(db, id) is none and as_saved.request(old db, id) == seen.value
          }
  }

  dog = access.dog_for_groomer(db, user, id, "book a visit")
  terms.check_not_archived(dog)
  today = db.business.today(tx.now)
  standing = upcoming(dog, db.business, today)
  plan = change.over(Plan(standing))
  date = plan.date else {
    if standing is some(canceled) {
      terms.save(edit db, dog, Terms { ..dog.terms, booked: none, slot: none })
      booking_mail.announce(edit tx, db.business, dog, :canceled, canceled)
    }

    return Plan {}
  }

  check_day(dog, date, today)
  slot = slot_for(plan)
  is_new = standing?.date != date or standing?.slot?.start != slot.start
  if is_new { requests.close(edit db, dog, seen) }
  check_van_is_free(db, user, today, id, date, slot)
  terms.save(edit db, dog, Terms { ..dog.terms, booked: date, slot })
  if is_new {
    booking = Booking { date, slot, lateness: lateness(dog, db.business, date) }
    event: booking_mail.Event = if standing is none { :booked } else { :changed }
    booking_mail.announce(edit tx, db.business, dog, event, booking)
  }

  plan
}

fn check_day(dog: Dog, date: time.Date, today: time.Date) {
  if date < today { fail calls.invalid("That day has already passed.") }
  if time.days_between(today, date) > max_days_ahead {
    fail calls.invalid("A visit can be booked up to {max_days_ahead} days ahead.")
  }

  if dog.visits.any(visit => visit.date >= date) {
    fail calls.invalid("{dog.profile.name} has already had a visit today.")
  }
}

fn slot_for(plan: Plan) -> Slot {
  start = plan.start else fail calls.invalid("Enter a start time.", field: "start")
  if schedule.minute_of_day(start) + plan.minutes > schedule.minutes_a_day {
    fail calls.invalid("A visit has to end by midnight.")
  }

  Slot { start, minutes: plan.minutes }
}

// A lapsed booking keeps its time, since it stands again if that day's visit is deleted.
fn check_van_is_free(
  db: State,
  user: User,
  today: time.Date,
  id: Str,
  date: time.Date,
  slot: Slot,
) {
  in_the_way = db.terms.all().to_list().filter_map(((other_id, stored)) => {
    other = access.open_part(user, stored)
    if other_id != id
        and other.booked == date
        and other.slot is some(taken)
        and taken.overlaps(slot) {
      some((copy other_id, taken))
    } else {
      none
    }
  })

  (first_id, times) = in_the_way.min_by(((_, taken)) => taken.first_minute()) else return
  dog = access.dog(db, user, first_id)
  var message: Text = "That overlaps {dog.profile.name}'s visit from {times.span_text()}"
  if upcoming(dog, db.business, today)?.lateness is some(late) {
    message.add(", which is marked “{late.label}”")
  }

  fail calls.invalid("{message}.")
}
