// What one dog's visits prove about how long its coat lasts at each length.
import time
import ../share/grooming { Arrival, Length, is_too_long_to_count }

pub type Note = Text where it.char_count() <= 1_000, "Keep the note to 1,000 characters."

// `length` is what the groomer left. `was_cut_elsewhere` says that someone else cut the coat
// between the visit before and this one.
pub data Visit {
  date: time.Date,
  arrival: Arrival,
  length: Length,
  was_cut_elsewhere: Bool = false,
  note: Note = "",
}

// The time from one visit to the next: the length that it began with, and how it ended.
pub data Gap {
  length: Length,
  days: Int,
  arrival: Arrival,
  was_cut_elsewhere: Bool,
  end: time.Date,
}

// The visits are oldest first, here and throughout the server.
pub fn gaps(visits: [Visit]) -> List<Gap> {
  claim result.size == max(0, visits.size - 1)
  claim every i, gap in result {
    gap.length == visits[i].length
      and gap.days == visits[i + 1].date.day_number() - visits[i].date.day_number()
      and gap.arrival == visits[i + 1].arrival
      and gap.was_cut_elsewhere == visits[i + 1].was_cut_elsewhere
      and gap.end == visits[i + 1].date
  }

  List.filled_by(max(0, visits.size - 1), i => gap_between(visits[i], visits[i + 1]))
}

fn gap_between(first: Visit, next: Visit) -> Gap {
  Gap {
    length: first.length,
    days: next.date.day_number() - first.date.day_number(),
    arrival: next.arrival,
    was_cut_elsewhere: next.was_cut_elsewhere,
    end: next.date,
  }
}

// The brief's rule, except that a gap proves nothing if it had a cut elsewhere or was over 26
// weeks. Only the claims use this.
pub spec fn is_safe(history: [Gap], length: Length, days: Int) -> Bool {
  once_tangle_free = any gap in history {
    gap.length == length
      and gap.days == days
      and gap.arrival == :tangle_free
      and not gap.was_cut_elsewhere
  }

  ever_matted = any gap in history {
    gap.length == length and gap.days <= days and gap.arrival == :matted
  }

  once_tangle_free and days <= 182 and not ever_matted
}

// Returns the longest safe gap at this length, in days, or none if no gap is safe.
pub fn longest_safe(history: [Gap], length: Length) -> Int? {
  claim if result is some(days) { is_safe(history, length, days) }
  claim every days: Int {
    if is_safe(history, length, days) { result is some(longest) and days <= longest }
  }

  mats_after = shortest(history, length, :matted)
  history
    .filter(gap => gap.length == length and gap.arrival == :tangle_free and gap.counts())
    .map(gap => gap.days)
    .filter(days => mats_after is not some(limit) or days < limit)
    .max()
}

// Returns the shortest gap at this length that ended in this way, in days.
pub fn shortest(history: [Gap], length: Length, arrival: Arrival) -> Int? {
  claim if result is some(days) {
    any gap in history {
      gap.length == length and gap.arrival == arrival and gap.days == days
    }
  }

  claim every gap in history {
    if gap.length == length and gap.arrival == arrival and arrival is :tangled | :matted {
      result is some(days) and days <= gap.days
    }
  }

  history
    .filter(gap => gap.length == length and gap.arrival == arrival and gap.counts())
    .map(gap => gap.days)
    .min()
}

// A coat that was cut partway through a gap hasn't lasted that gap. But if it tangled or matted
// even so, that's still a warning.
pub fn Gap.counts(self) -> Bool {
  if is_too_long_to_count(@days, @arrival) { return false }
  not @was_cut_elsewhere or @arrival != :tangle_free
}

// The harm that must never happen: an owner is told to wait as long as once left their dog matted.
pub proof fn never_suggests_a_wait_that_matted(visits: [Visit], i: Int) {
  require 0 <= i < visits.size - 1 and visits[i + 1].arrival == :matted

  claim if longest_safe(gaps(visits), visits[i].length) is some(days) {
    visits[i].date.day_number() + days < visits[i + 1].date.day_number()
  }
}
