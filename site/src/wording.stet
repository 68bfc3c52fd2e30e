// How figures are put into words.
import locale
import ../../share/money { Currency, Money }
import ../../share/schedule { Booking, Lateness }

// A gap is never rounded, since a rounded one may never have been tried.
pub fn weeks(days: Int) -> Text {
  (whole, rest) = ((days / 7).with_noun("week", "weeks"), (days % 7).with_noun("day", "days"))
  if days < 7 { rest } else if days % 7 == 0 { whole } else { "{whole} {rest}" }
}

expect [1, 6, 7, 8, 42, 44].map(weeks)
  == ["1 day", "6 days", "1 week", "1 week 1 day", "6 weeks", "6 weeks 2 days"]

pub fn amount(value: Money, currency: Currency) -> Text {
  locale.money(value, currency.code, decimals: if value.units % 100 == 0 { 0 } else { 2 })
}

pub fn start_of(booking: Booking) -> Text { booking.slot?.start_text() else "No time set" }

// As in "Monday, March 8, 2027, at 9:00".
pub fn day_and_start(booking: Booking) -> Text {
  day = locale.date(booking.date, :full)
  if booking.slot is some(slot) { "{day}, at {slot.start_text()}" } else { "{day} (No time set)" }
}

// Follows a sentence that names a booking or a request, where there can be no badge.
pub fn warning_sentence(lateness: Lateness?) -> Text {
  if lateness is some(late) { " It's marked “{late.label}”." } else { "" }
}
