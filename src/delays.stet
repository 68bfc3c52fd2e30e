// Pushing back today's stops when the van is running late.
import calls
import time
import server/backend { Tx, User }
import ../share/schedule { Booking, Delay, Slot }
import ./access { Dog }
import ./booking_mail
import ./bookings
import ./rows { Terms }
import ./state { State }
import ./terms

// A stop, as her form showed it. It has the name so that a dog that's been removed can be named.
pub data ShownStop { key id: Text, name: Text, booking: Booking }

// A dog as it was before the delay, and its new times.
data Move { dog: Dog, slot: Slot }

// Starts each of these stops later. Unlike any other new start, this answers no request.
export mutation push_back(
  user: User,
  edit db: State,
  edit tx: Tx,
  ticked: List<ShownStop>,
  delay: Delay,
) {
  access.check_groomer(user, "delay a stop")
  if ticked.is_empty() { fail calls.invalid("Tick at least one stop.") }
  today = db.business.today(tx.now)
  moves = plan_moves(db, user, today, ticked, delay)
  for move in moves {
    terms.save(edit db, move.dog, Terms { ..move.dog.terms, slot: move.slot })
  }

  // A stop may take time that the next one leaves, so this waits until they've all moved. If it
  // refuses, the store saves none of them.
  for Move { dog, slot } in moves {
    bookings.check_free(db, user, dog.id, today, slot, today, "{dog.profile.name}'s new time")
  }

  for Move { dog, slot } in moves {
    booking = Booking { date: today, slot, lateness: bookings.lateness(dog, db.business, today) }
    booking_mail.announce(edit tx, db.business, dog, :changed, booking)
  }
}

fn plan_moves(
  db: State,
  user: User,
  today: time.Date,
  ticked: [ShownStop],
  delay: Delay,
) -> List<Move> {
  var moves = List<Move>()
  for stop in ticked {
    if moves.any(move => move.dog.id == stop.id) {
      fail calls.invalid("{stop.name} is listed twice.")
    }

    moves.push(plan_move(db, user, today, stop, delay))
  }

  moves
}

fn plan_move(db: State, user: User, today: time.Date, stop: ShownStop, delay: Delay) -> Move {
  changed = calls.invalid("{stop.name}'s stop has changed, so nothing was moved.")
  dog = access.find_dog(db, user, stop.id) else fail changed
  if bookings.upcoming(dog, db.business, today) != stop.booking { fail changed }

  terms.check_not_archived(dog)
  if stop.booking.date != today { fail calls.invalid("{stop.name}'s stop isn't today.") }
  slot = stop.booking.slot else fail calls.invalid("{stop.name}'s stop has no time set.")
  later = slot.delayed(delay) else fail calls.invalid("{stop.name} would end after midnight.")
  Move { dog, slot: later }
}
