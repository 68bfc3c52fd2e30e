// How near a dog is to its limit, which is its last visit plus the safe gap for the length it was
// left at.
import json { Json }
import time
import ../share/grooming { Length }
import ../share/schedule { Deadlines, Lateness }
import ./business { WarningDays }
import ./coat { Visit }

// The most pressing comes first.
pub type CoatStatus =
  | past_limit
  | may_mat  // No gap is safe at this length, and the dog is near or past one that left it matted.
  | nearing_limit
  | no_estimate
  | within_limit

pub data Outlook {
  status: CoatStatus,
  length: Length,
  days_since: Int,
  days_left: Int?,  // This is 0 on the day of the limit, and negative after it.
  limit: time.Date?,
  matted_after: Int?,
  deadlines: Deadlines,
}

// Pages that are already open read the status by this name.
pub Outlook is Json { status as "standing" }

// The day number of a dog's limit, if it has one.
pub spec fn limit_day(visits: [Visit]) -> Int? {
  last = try visits.last()
  last.date.day_number() + try coat.longest_safe(coat.gaps(visits), last.length)
}

// Whether, by this day number, a dog will have waited as long as once left it matted at its present
// length. This reads the visits themselves, so that it shares no mistake with coat.stet.
pub spec fn has_matted_by(visits: [Visit], day: Int) -> Bool {
  last = visits.last() else return false
  any i in 1..visits.size {
    visits[i - 1].length == last.length
      and visits[i].arrival == :matted
      and visits[i].date.day_number() - visits[i - 1].date.day_number()
        <= day - last.date.day_number()
  }
}

// The warning that a booking or a request for this day is due.
pub spec fn due_warning(visits: [Visit], date: time.Date) -> Lateness? {
  if has_matted_by(visits, date.day_number()) { return :has_matted_by_then }
  if limit_day(visits) is some(limit) and limit < date.day_number() { :after_limit } else { none }
}

// Returns none for a dog that hasn't had a visit.
pub fn on_day(visits: [Visit], today: time.Date, warning_days: WarningDays) -> Outlook? {
  claim (result is none) == visits.is_empty()

  claim if visits.last() is some(visit) and result is some(found) {
    found.length == visit.length
      and found.days_since == today.day_number() - visit.date.day_number()
      and found.matted_after == coat.shortest(coat.gaps(visits), visit.length, :matted)
  }

  // A dog is nearing its limit from `warning_days` before it, and is past it the day after.
  claim if limit_day(visits) is some(limit) and result is some(found) {
    spec day = today.day_number()
    found.days_left == limit - day
      and (found.status is :within_limit) == (day < limit - warning_days)
      and (found.status is :nearing_limit) == (limit - warning_days <= day <= limit)
      and (found.status is :past_limit) == (limit < day)
  }

  // The date that's shown is the limit's, if the calendar has such a day.
  claim every date: time.Date {
    (result?.limit == date) == (limit_day(visits) == date.day_number())
  }

  // A dog with no limit may mat from `warning_days` before a wait that once left it matted.
  claim if limit_day(visits) is none and result is some(found) {
    spec is_near_a_mat = has_matted_by(visits, today.day_number() + warning_days)
    found.days_left is none
      and (found.status is :may_mat) == is_near_a_mat
      and (found.status is :no_estimate) == (not is_near_a_mat)
  }

  // The harm that must never happen: a day that's on or after a wait which once left the dog matted
  // at its present length lacks that warning. Any other day is late just if it's after the limit.
  claim every date: time.Date {
    result?.deadlines.lateness(date) == due_warning(visits, date)
  }

  last = try visits.last()
  (safe_days, matted_after) = safe_and_matted_gaps(visits, last.length)
  days_since = today.day_number() - last.date.day_number()
  days_left = safe_days.map(days => days - days_since)

  status: CoatStatus = match days_left {
    some(left) if left < 0 => :past_limit
    some(left) if left <= warning_days => :nearing_limit
    some(_) => :within_limit
    none if matted_after is some(days) and days - days_since <= warning_days => :may_mat
    none => :no_estimate
  }

  limit = if safe_days is some(days) { last.date.plus_days(days) } else { none }
  deadlines = deadlines_after(last, safe_days, matted_after)
  Outlook { status, length: last.length, days_since, days_left, limit, matted_after, deadlines }
}

// The warning for a booking or a request on this day, if it's late.
pub fn lateness(visits: [Visit], date: time.Date) -> Lateness? {
  claim result == due_warning(visits, date)

  last = try visits.last()
  (safe_days, matted_after) = safe_and_matted_gaps(visits, last.length)
  deadlines_after(last, safe_days, matted_after).lateness(date)
}

// Returns the longest safe gap at this length, and the shortest that ended in a mat, in days.
fn safe_and_matted_gaps(visits: [Visit], length: Length) -> (Int?, Int?) {
  history = coat.gaps(visits)
  (coat.longest_safe(history, length), coat.shortest(history, length, :matted))
}

fn deadlines_after(last: Visit, safe_days: Int?, matted_after: Int?) -> Deadlines {
  Deadlines {
    limit_day: safe_days.map(days => last.date.day_number() + days),
    matted_day: matted_after.map(days => last.date.day_number() + days),
  }
}

// The harm that must never happen: a dog waits as long as once left it matted at this length, and
// isn't given one of the two statuses that the screens show in red.
pub proof fn flags_a_wait_that_matted(
  visits: [Visit],
  today: time.Date,
  warning_days: WarningDays,
) {
  claim if has_matted_by(visits, today.day_number()) {
    on_day(visits, today, warning_days)?.status is some(:past_limit | :may_mat)
  }
}
