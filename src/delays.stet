// Pushing back today's stops when the van is running late.
import calls
import time
import server/backend { Tx, User }
import server/jobs
import server/private_rows { Private }
import server/store
import ../share/schedule { Booking, Delay, Slot }
import ./access { Dog }
import ./as_saved
import ./booking_mail
import ./bookings
import ./roles { Role }
import ./rows { Terms }
import ./state { State }
import ./terms
import ./van

// A stop, as her form showed it. It has the name so that a dog that's been removed can be named.
pub data ShownStop { key id: Text, name: Text, booking: Booking }

// A dog as it was before the delay, and its new times.
data Move { dog: Dog, slot: Slot }

// Starts each of these stops later. Unlike any other new start, this answers no request.
export mutation push_back(
  user: User,
  edit db: State,
  edit tx: Tx,
  ticked: List<ShownStop>,
  delay: Delay,
) {
  spec day = (old db).business.today(old tx.now)
  claim if succeeds { user.role > Role.owner.rank() and ticked.size > 0 }

  // Each ticked stop stood as her form showed it, and now starts just that much later.
  claim if succeeds {
    every stop in ticked {
      stands_as_shown(old db, stop, day)
        and is_later(as_saved.terms(old db, stop.id), as_saved.terms(db, stop.id), delay)
    }
  }

  // The harm that must never happen: some other booking changes, or a request is closed.
  claim every id: Text {
    if every stop in ticked { stop.id != id } {
      identical(db.terms.row(id), (old db).terms.row(id))
    }
  }

  claim identical(db.requests, old db.requests)
    and identical(db.dogs, old db.dogs)
    and identical(db.visits, old db.visits)
    and identical(db.choices, old db.choices)

  // There's one mail for each dog, since none is listed twice.
  claim if succeeds {
    jobs.Queue.add.calls.size == ticked.size and are_distinct(ticked)
  }

  access.check_groomer(user, "delay a stop")
  if ticked.is_empty() { fail calls.invalid("Tick at least one stop.") }
  today = db.business.today(tx.now)
  moves = plan_moves(db, user, today, ticked, delay)
  save_moves(edit db.terms, moves)
  prove every i, move in moves {
    as_saved.terms(db, ticked[i].id) == Terms { ..move.dog.terms, slot: move.slot }
  }

  prove every i in 0..ticked.size {
    is_later(as_saved.terms(old db, ticked[i].id), as_saved.terms(db, ticked[i].id), delay)
  }

  // A stop may take time that the next one leaves, so this waits until they've all moved. If it
  // refuses, the store saves none of them.
  for done, Move { dog, slot } in moves {
    invariant every i in 0..done { van.is_free(db, moves[i].dog.id, today, moves[i].slot) }

    if van.obstacle(db, user, dog.id, today, slot) is some(other) {
      fail calls.invalid("{dog.profile.name}'s new time overlaps {other.describe(today)}.")
    }
  }

  for done, Move { dog, slot } in moves {
    invariant jobs.Queue.add.calls.size == done

    booking = bookings.booking_on(dog, today, slot)
    booking_mail.announce(edit tx, db.business, dog, :changed, booking)
  }
}

// Whether this dog has a booking that stands on this day, with the times that the form showed.
spec fn stands_as_shown(db: State, stop: ShownStop, day: time.Date) -> Bool {
  saved = as_saved.terms(db, stop.id)
  db.dogs.row(stop.id) is not none
    and not saved.is_archived
    and saved.booked == day
    and stop.booking.date == day
    and saved.slot == stop.booking.slot
    and every date: time.Date {
      if db.visits.row((stop.id, date)) is not none { date < day }
    }
}

// Whether only the start has changed, and by this many minutes.
spec fn is_later(was: Terms, now: Terms, minutes: Int) -> Bool {
  now == Terms { ..was, slot: now.slot }
    and was.slot is some(before)
    and now.slot is some(after)
    and after.minutes == before.minutes
    and after.start.hour * 60 + after.start.minute
      == before.start.hour * 60 + before.start.minute + minutes
}

spec fn are_distinct(stops: [ShownStop]) -> Bool {
  every i in 0..stops.size {
    every j in 0..i { stops[i].id != stops[j].id }
  }
}

spec fn is_move_for(db: State, stop: ShownStop, move: Move, day: time.Date, delay: Int) -> Bool {
  move.dog.id == stop.id
    and db.dogs.row(stop.id)?.owner == move.dog.owner_id
    and move.dog.terms == as_saved.terms(db, stop.id)
    and stands_as_shown(db, stop, day)
    and is_later(move.dog.terms, Terms { ..move.dog.terms, slot: move.slot }, delay)
}

fn plan_moves(
  db: State,
  user: User,
  today: time.Date,
  ticked: [ShownStop],
  delay: Delay,
) -> List<Move> {
  claim if succeeds {
    result.size == ticked.size
      and are_distinct(ticked)
      and every i, move in result { is_move_for(db, ticked[i], move, today, delay) }
  }

  var moves = List<Move>()
  for done, stop in ticked {
    invariant moves.size == done and are_distinct(ticked[..done])
    invariant every i, move in moves { is_move_for(db, ticked[i], move, today, delay) }

    if moves.any(move => move.dog.id == stop.id) {
      fail calls.invalid("{stop.name} is listed twice.")
    }

    moves.push(plan_move(db, user, today, stop, delay))
  }

  moves
}

fn plan_move(db: State, user: User, today: time.Date, stop: ShownStop, delay: Delay) -> Move {
  claim if succeeds { is_move_for(db, stop, result, today, delay) }

  changed = calls.invalid("{stop.name}'s stop has changed, so nothing was moved.")
  dog = access.find_dog(db, user, stop.id) else fail changed
  if bookings.standing_booking(dog, today) != stop.booking { fail changed }

  terms.check_not_archived(dog)
  if stop.booking.date != today { fail calls.invalid("{stop.name}'s stop isn't today.") }
  slot = stop.booking.slot else fail calls.invalid("{stop.name}'s stop has no time set.")
  later = slot.delayed(delay) else fail calls.invalid("{stop.name} would end after midnight.")
  Move { dog, slot: later }
}

fn Move.row(self) -> Private<Terms> { Private(@dog.owner_id, Terms { ..@dog.terms, slot: @slot }) }

fn save_moves(edit table: store.Table<Text, Private<Terms>>, moves: [Move]) {
  proved require every i in 0..moves.size {
    every j in 0..i { moves[i].dog.id != moves[j].dog.id }
  }

  claim every move in moves { identical(table.row(move.dog.id), some(move.row())) }
  claim every id: Text {
    if every move in moves { move.dog.id != id } { identical(table.row(id), (old table).row(id)) }
  }

  for done, move in moves {
    invariant every i in 0..done { identical(table.row(moves[i].dog.id), some(moves[i].row())) }
    invariant every id: Text {
      if every i in 0..done { moves[i].dog.id != id } {
        identical(table.row(id), (old table).row(id))
      }
    }

    table.put(move.dog.id, move.row())
  }
}
