// The rows that the server saves. A form shows the message that follows each `where`.
import time
import server/store
import ../share/grooming { Arrival, Length }
import ../share/money { Price }
import ../share/schedule { Slot }
import ./coat { Note }

pub type Name = Text
  where not it.is_blank() and it.char_count() <= 40, "Enter a name of up to 40 characters."

pub type Line = Text where it.char_count() <= 120, "Keep this to 120 characters."

// What a dog's owner and its groomer may both edit.
pub data Profile { name: Name, breed: Line = "", address: Line = "", phone: Line = "" }

// What the groomer recorded at one visit.
pub data Findings {
  arrival: Arrival,
  length: Length,
  was_cut_elsewhere: Bool = false,
  note: Note = "",
}

// What the groomer has settled about a dog. `price` is for one visit, before the length's extra.
// A booking is its day and its slot, and stays here after it lapses. One that was made before there
// were times has no slot.
pub data Terms {
  price: Price? = none,
  booked: time.Date? = none,
  slot: Slot? = none,
  is_archived: Bool = false,
} where slot is none or booked is not none

pub fn Terms.without_booking(self) -> Terms { Terms { ..self, booked: none, slot: none } }

// What a visit's report says, apart from its note.
pub data Report { date: time.Date, arrival: Arrival, length: Length, was_cut_elsewhere: Bool }

// The length that the owner wants next, and the dog's latest report when they chose it.
pub data Choice { length: Length, answers: Report? = none }

pub Choice is store.Row { removed = ["after_visit"] }
