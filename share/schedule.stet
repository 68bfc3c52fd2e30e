// When a visit is booked for. Every time is by the business's clock, and is saved with no zone.
import json { Json }
import time

pub const step_minutes = 15
pub const max_minutes = 8 * 60
pub const max_delay = 3 * 60
pub const minutes_a_day = 24 * 60

pub type Start = time.TimeOfDay
  where it.minute % step_minutes == 0 and it.second == 0 and it.ms == 0,
    "Start on the hour, or at 15, 30 or 45 minutes past."

pub type Minutes = Int
  where step_minutes <= it <= max_minutes and it % step_minutes == 0,
    "Choose up to 8 hours, in steps of 15 minutes."

pub type Delay = Int
  where step_minutes <= it <= max_delay and it % step_minutes == 0,
    "Choose from 15 minutes to 3 hours, in steps of 15 minutes."

pub fn minute_of_day(at: time.TimeOfDay) -> Int { at.hour * 60 + at.minute }

// The part of a day that a booking takes.
pub data Slot { start: Start, minutes: Minutes }
  where minute_of_day(start) + minutes <= minutes_a_day

pub fn Slot.first_minute(self) -> Int { minute_of_day(@start) }
pub fn Slot.end_minute(self) -> Int { @first_minute() + @minutes }

// One may start as another ends.
pub fn Slot.overlaps(self, other: Slot) -> Bool {
  @first_minute() < other.end_minute() and other.first_minute() < @end_minute()
}

// Returns none if it would then end after midnight.
pub fn Slot.delayed(self, delay: Delay) -> Slot? {
  claim (result is none) == (@end_minute() + delay > minutes_a_day)
  claim if result is some(later) {
    later.first_minute() == @first_minute() + delay and later.minutes == @minutes
  }

  if @end_minute() + delay > minutes_a_day { return none }
  first = @first_minute() + delay
  start = time.TimeOfDay { hour: first / 60, minute: first % 60, second: 0, ms: 0 }
  Slot { start, minutes: @minutes }
}

pub fn Slot.start_text(self) -> Text { clock(@first_minute()) }
pub fn Slot.span_text(self) -> Text { "{@start_text()} to {clock(@end_minute())}" }

fn clock(minute: Int) -> Text { "{minute / 60}:{(minute % 60).zero_pad(2)}" }

expect [0, 540, 855, 1_440].map(clock) == ["0:00", "9:00", "14:15", "24:00"]

pub table Lateness   | label: Str {
  after_limit        | "After the limit"
  has_matted_by_then | "Has matted by then"
}

// The day numbers of a dog's limit, and of the first day by which it has ever matted at its present
// length. A form warns from these as a day is picked, with no call to wait for.
pub data Deadlines { limit_day: Int?, matted_day: Int? }

pub fn Deadlines.lateness(self, date: time.Date) -> Lateness? {
  day = date.day_number()
  if @matted_day is some(matted) and matted <= day { return :has_matted_by_then }
  if @limit_day is some(limit) and limit < day { :after_limit } else { none }
}

// A booking that stands. It has no slot if it was made before there were times.
pub data Booking { date: time.Date, slot: Slot?, lateness: Lateness? }

// A booking, as its form has it. With no date, there's no booking.
pub data Plan { date: time.Date? = none, start: Start? = none, minutes: Minutes = 90 }

pub fn Plan.new(booking: Booking?) -> Plan {
  slot = booking?.slot else return Plan { date: booking?.date }
  Plan { date: booking?.date, start: slot.start, minutes: slot.minutes }
}

pub table PartOfDay | label: Str {
  morning           | "Morning"
  afternoon         | "Afternoon"
  any_time          | "Any time"
}

pub type RequestNote = Text where it.char_count() <= 200, "Keep the note to 200 characters."

// The day that an owner has asked for. It holds no time, and they may see and set all of it.
pub data Request { date: time.Date, part: PartOfDay = :any_time, note: RequestNote = "" }

pub Request is Json

// A request, with the warning that a booking on its day would have.
pub data Waiting { request: Request, lateness: Lateness? }
