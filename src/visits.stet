// The groomer's record of each visit. A visit is known by its dog and its date.
import calls { Edit, Seen }
import time
import server/backend { Tx, User }
import server/jobs
import server/private_rows { Private }
import ./access { Dog }
import ./as_saved
import ./coat { Visit }
import ./report_mail
import ./rows { Findings }
import ./state { State }
import ./terms

// No dog's history is longer, so an older date has a mistyped year.
const max_years_back = 20

export mutation record(user: User, edit db: State, edit tx: Tx, id: Text, visit: Visit) {
  claim succeeds
    == (access.may_groom(old db, user, id)
      and not as_saved.terms(old db, id).is_archived
      and is_open(old db, id, visit.date, old tx.now))
  claim if succeeds {
    as_saved.visit(db, id, visit.date) == visit
      and db.visits.differs_only_at(old db.visits, (id, visit.date))
  }

  claim if succeeds {
    jobs.Queue.add.calls.size == if is_news(db, id, visit.date, old tx.now) { 1 } else { 0 }
  }

  dog = access.dog_for_groomer(db, user, id, "record a visit")
  terms.check_not_archived(dog)
  check_day_is_free(dog, visit.date)
  save(edit db, tx.now, dog, visit)
  report_mail.announce(edit tx, db.business, dog, visit.date)
}

export mutation correct(
  user: User,
  edit db: State,
  edit tx: Tx,
  id: Text,
  date: time.Date,
  change: Edit<Visit>,
) -> Visit {
  claim if access.may_groom(old db, user, id)
      and as_saved.visit(old db, id, date) is some(was)
      and change.over(was) returns typed {
    succeeds == (typed.date == date or is_open(old db, id, typed.date, old tx.now))
  }

  // What she typed takes the place of the old visit, and never of another.
  claim if succeeds {
    as_saved.visit(old db, id, date) is some(was)
      and change.over(was) == result
      and as_saved.visit(db, id, result.date) == result
  }

  claim if succeeds and result.date != date { db.visits.row((id, date)) is none }

  claim every key: (Text, time.Date) {
    if succeeds and key != (id, date) and key != (id, result.date) {
      identical(db.visits.row(key), (old db).visits.row(key))
    }
  }

  // The harm that must never happen: the latest report comes to say something else, and no mail
  // is queued for its owner. Nor is there ever a second one, or one for anything else.
  claim if succeeds and as_saved.visit(old db, id, date) is some(was) {
    spec is_changed = Visit { ..was, note: result.note } != result
    jobs.Queue.add.calls.size
      == if is_changed and is_news(db, id, result.date, old tx.now) { 1 } else { 0 }
  }

  dog = access.dog_for_groomer(db, user, id, "correct a visit")
  mistaken = visit_on(dog, date)
  visit = change.over(mistaken)
  if visit.date != date {
    check_day_is_free(dog, visit.date)

    // A move takes away a row as it adds one, so an archived dog gains no visit.
    prove db.visits.row((id, date)) is not none
    db.visits.remove((id, date))
  }

  save(edit db, tx.now, dog, visit)

  // The mail goes by the visits that were read before the change, and its claim goes by the table
  // after it. This shows that they agree on whether the visit is the latest.
  prove dog.visits.all(other => other.date < visit.date or other.date == date)
    == every later: time.Date {
      if visit.date < later { db.visits.row((id, later)) is none }
    }

  if Visit { ..mistaken, note: visit.note } != visit {
    report_mail.announce(edit tx, db.business, dog, visit.date, replaces: date)
  }

  visit
}

export mutation delete(user: User, edit db: State, id: Text, seen: Seen<Visit>) {
  spec date = seen.value.date
  claim succeeds
    == (access.may_groom(old db, user, id) and as_saved.visit(old db, id, date) == seen.value)
  claim if succeeds {
    db.visits.row((id, date)) is none and db.visits.differs_only_at(old db.visits, (id, date))
  }

  dog = access.dog_for_groomer(db, user, id, "delete a visit")
  seen.check_unchanged(visit_on(dog, seen.value.date))
  db.visits.remove((id, seen.value.date))
}

// Whether a visit may be put on this day.
spec fn is_open(db: State, id: Str, date: time.Date, now: Moment) -> Bool {
  today = db.business.today(now)
  db.visits.row((id, date)) is none and date <= today and today.year - date.year <= 20
}

// Whether the dog has no later visit than this day's, which is no more than a week old.
spec fn is_news(db: State, id: Str, date: time.Date, now: Moment) -> Bool {
  db.business.today(now).day_number() - date.day_number() <= 7 and every later: time.Date {
    if date < later { db.visits.row((id, later)) is none }
  }
}

fn visit_on(dog: Dog, date: time.Date) -> Visit {
  dog.visits.first_where(visit => visit.date == date)
    else fail calls.not_found("That visit has been deleted, or moved to another day.")
}

fn check_day_is_possible(date: time.Date, today: time.Date) {
  if date > today {
    fail calls.invalid("That day hasn't come yet.", field: "date")
  }

  if date.year < today.year - max_years_back {
    fail calls.invalid("That's over {max_years_back} years ago. Check the year.", field: "date")
  }
}

fn check_day_is_free(dog: Dog, date: time.Date) {
  if dog.has_visit_on(date) {
    fail calls.invalid("{dog.profile.name} already has a visit on that day.", field: "date")
  }
}

fn save(edit db: State, now: Moment, dog: Dog, visit: Visit) {
  Visit { date, arrival, length, was_cut_elsewhere, note } = visit
  if not db.visits.has((dog.id, date)) { check_day_is_possible(date, db.business.today(now)) }
  findings = Findings { arrival, length, was_cut_elsewhere, note }
  db.visits.put((dog.id, date), Private(dog.owner_id, findings))
}
