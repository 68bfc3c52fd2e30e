// What the tables hold about a dog, for claims to compare the code's answers with. None of this is
// built, and it shares nothing with the code in access.stet that reads the tables.
import time
import server/private_rows { Private }
import ../share/schedule { Request }
import ./access { Dog }
import ./coat { Visit }
import ./rows { Choice, Findings, Profile, Terms }
import ./state { State }

pub spec fn inside<T: Copy + Owned>(stored: Private<T>?) -> T? {
  row = try stored
  row.read(private_rows.read_as(row.owner))
}

pub spec fn profile(db: State, id: Str) -> Profile? { inside(db.dogs.row(id)) }
pub spec fn terms(db: State, id: Str) -> Terms { inside(db.terms.row(id)) else Terms {} }
pub spec fn choice(db: State, id: Str) -> Choice? { inside(db.choices.row(id)) }
pub spec fn request(db: State, id: Str) -> Request? { inside(db.requests.row(id)) }

// The visit that's saved for this dog on this day.
pub spec fn visit(db: State, id: Str, date: time.Date) -> Visit? {
  Findings { arrival, length, was_cut_elsewhere, note } = try inside(db.visits.row((id, date)))
  Visit { date, arrival, length, was_cut_elsewhere, note }
}

// Whether these are all of this dog's visits and no others, in order of date.
pub spec fn is_history(db: State, id: Str, visits: [Visit]) -> Bool {
  are_its_own = every found in visits { visit(db, id, found.date) == found }
  has_them_all = every date: time.Date {
    if db.visits.row((id, date)) is not none {
      any found in visits { found.date == date }
    }
  }

  is_in_order = every i in 1..visits.size { visits[i - 1].date < visits[i].date }
  are_its_own and has_them_all and is_in_order
}

// So a safe gap is at least a day, and a year can be divided by it.
pub proof fn gaps_go_forward(db: State, id: Str, visits: [Visit]) {
  require is_history(db, id, visits)

  claim every gap in coat.gaps(visits) { gap.days >= 1 }
}

// Whether `dog` is just what's saved under its id.
pub spec fn is_dog(db: State, dog: Dog) -> Bool {
  db.dogs.row(dog.id)?.owner == dog.owner_id
    and dog.profile == profile(db, dog.id)
    and dog.terms == terms(db, dog.id)
    and dog.choice == choice(db, dog.id)
    and dog.request == request(db, dog.id)
    and is_history(db, dog.id, dog.visits)
}

// Whether this dog's booking, standing or lapsed, has the van for this minute of this day.
pub spec fn has_the_van(db: State, id: Str, date: time.Date, minute: Int) -> Bool {
  terms(db, id).booked == date
    and terms(db, id).slot is some(slot)
    and 0 <= minute - (slot.start.hour * 60 + slot.start.minute) < slot.minutes
}

pub spec fn is_never_double_booked(db: State) -> Bool {
  every one: Text {
    every other: Text {
      every date: time.Date {
        every minute: Int {
          if has_the_van(db, one, date, minute) and has_the_van(db, other, date, minute) {
            one == other
          }
        }
      }
    }
  }
}
