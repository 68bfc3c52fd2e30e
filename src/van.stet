// There's one van, however many groomers, so no two bookings may overlap.
import time
import server/backend { User }
import ../share/schedule { Slot }
import ./access { Dog }
import ./as_saved
import ./bookings
import ./rows { Terms }
import ./state { State }

// Another dog that has the van, and its times.
pub data Obstacle { dog: Dog, slot: Slot }

// As in "Waffle's visit from 9:00 to 10:30", with any warning that its booking has.
pub fn Obstacle.describe(self, today: time.Date) -> Text {
  visit: Text = "{@dog.profile.name}'s visit from {@slot.span_text()}"
  late = bookings.standing_booking(@dog, today)?.lateness else return visit
  "{visit}, which is marked “{late.label}”"
}

// Returns what keeps this dog from having this slot, if anything does.
pub fn obstacle(db: State, user: User, id: Str, date: time.Date, slot: Slot) -> Obstacle? {
  claim if succeeds and result is none { is_free(db, id, date, slot) }

  (other_id, taken) = try first_in_the_way(db, user, id, date, slot)
  Obstacle { dog: access.dog(db, user, other_id), slot: taken }
}

pub spec fn is_free(db: State, id: Str, date: time.Date, slot: Slot) -> Bool {
  every other: Text {
    other == id or not clashes(as_saved.terms(db, other), date, slot)
  }
}

// Returns the id of the earliest other dog whose booking overlaps this slot, and its times.
fn first_in_the_way(db: State, user: User, id: Str, date: time.Date, slot: Slot) -> (Text, Slot)? {
  claim if result is none { is_free(db, id, date, slot) }

  db.terms.all()
    .to_list()
    .filter(((other, row)) => other != id and clashes(access.open_part(user, row), date, slot))
    .map(((other, row)) => (copy other, access.open_part(user, row).slot else panic("it clashes")))
    .min_by(((_, taken)) => taken.first_minute())
}

// A lapsed booking keeps its time, since it stands again if that day's visit is deleted.
fn clashes(other: Terms, date: time.Date, slot: Slot) -> Bool {
  other.booked == date and other.slot is some(taken) and taken.overlaps(slot)
}
