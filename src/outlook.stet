// How near a dog is to its limit, which is its last visit plus the safe gap for the length it was
// left at.
import time
import ../share/grooming { Length }
import ./business { WarningDays }
import ./coat { Visit }

// The most pressing comes first.
pub type Standing =
  | past_limit
  | may_mat  // No gap is safe at this length, and the dog is near or past one that left it matted.
  | nearing_limit
  | no_estimate
  | within_limit

pub fn Standing.needs_visit(self) -> Bool { self is :past_limit | :may_mat | :nearing_limit }

pub data Outlook {
  standing: Standing,
  length: Length,
  days_since: Int,
  days_left: Int?,  // This is 0 on the day of the limit, and negative after it.
  limit: time.Date?,
  matted_after: Int?,
}

// Returns none for a dog that hasn't had a visit.
pub fn on_day(visits: [Visit], today: time.Date, warning_days: WarningDays) -> Outlook? {
  claim (result is none) == visits.is_empty()

  // A dog that has a limit is flagged from `warning_days` before it, and no sooner.
  claim if visits.last() is some(visit)
      and coat.longest_safe(coat.gaps(visits), visit.length) is some(days) {
    spec left = visit.date.day_number() + days - today.day_number()
    result?.days_left == left and result?.standing.needs_visit() == (left <= warning_days)
  }

  last = try visits.last()
  history = coat.gaps(visits)
  safe_days = coat.longest_safe(history, last.length)
  matted_after = coat.shortest(history, last.length, :matted)
  days_since = today.day_number() - last.date.day_number()
  days_left = safe_days.map(days => days - days_since)

  standing: Standing = match days_left {
    some(left) if left < 0 => :past_limit
    some(left) if left <= warning_days => :nearing_limit
    some(_) => :within_limit
    none if matted_after is some(days) and days - days_since <= warning_days => :may_mat
    none => :no_estimate
  }

  limit = if safe_days is some(days) { last.date.plus_days(days) } else { none }
  Outlook { standing, length: last.length, days_since, days_left, limit, matted_after }
}

// The harm that must never happen: a dog waits as long as once left it matted at this length, and
// isn't flagged.
pub proof fn flags_a_wait_that_matted(
  visits: [Visit],
  i: Int,
  today: time.Date,
  warning_days: WarningDays,
) {
  require 0 <= i < visits.size - 1 and visits[i + 1].arrival == :matted

  spec last = visits[visits.size - 1]
  spec wait = visits[i + 1].date.day_number() - visits[i].date.day_number()
  claim if last.length == visits[i].length and today.day_number() - last.date.day_number() >= wait {
    on_day(visits, today, warning_days)?.standing.needs_visit() == true
  }
}
