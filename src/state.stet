// What the server saves, and the rules that it follows. Rows are held in memory, and each change is
// synced to a log on disk before the reply is sent.
import time
import server/members
import server/private_rows { Private }
import server/saved_state
import server/store
import ../share/schedule { Request }
import ./as_saved
import ./business { Business }
import ./roles { Role }
import ./rows { Choice, Findings, Profile, Terms }

// A form shows the message that follows each `where`.
pub type UserName = Text
  where not it.is_blank() and it.char_count() <= 100, "Enter a name of up to 100 characters."

pub data DogIndexes { owner: store.Index<Text> }

pub DogIndexes is store.Indexes<Text, Private<Profile>> {
  fn add_keys(edit self, _id: Text, dog: Private<Profile>) { @owner.add(dog.owner) }
}

// Every row about a dog is private to that dog's owner.
pub type State {
  pub business: Business = Business {},

  // By user id. Show these to others, and not email addresses.
  pub names: store.Table<Text, UserName> = store.Table(),

  // By dog id.
  pub dogs: store.Table<Text, Private<Profile>, store.InMemory, DogIndexes> = store.Table(),
  pub terms: store.Table<Text, Private<Terms>> = store.Table(),
  pub choices: store.Table<Text, Private<Choice>> = store.Table(),
  pub requests: store.Table<Text, Private<Request>> = store.Table(),

  // By dog id and date, so a dog has at most one visit a day.
  pub visits: store.Table<(Text, time.Date), Private<Findings>> = store.Table(),

  // Whose each removed dog was, by its id, for a cancellation that's still waiting to be mailed.
  pub last_owners: store.Table<Text, Text> = store.Table(),

  // By dog id. Only `give_dog` adds to these, so the rules can tell a move from any other change.
  move_counts: store.Table<Text, Int, store.Unsaved> = store.Table(),

  // By dog id, the last day on which a groomer said that its visit didn't happen. Only
  // `mark_missed` sets these, so the rules can tell that she has answered.
  missed_days: store.Table<Text, time.Date, store.Unsaved> = store.Table(),
}

pub State is store.Tables

pub fn State.dog_count(self, owner_id: Str) -> Int {
  claim result == min(@dogs.rows_with(it => it.owner, owner_id).size(), 1 << 50)

  @dogs.count_by(it => it.owner, owner_id)
}

// The only way to change a dog's owner. main.stet claims that nothing but a move calls it.
pub fn State.give_dog(edit self, id: Str, dog: Private<Profile>) {
  @dogs.put(id, dog)
  @move_counts.put(id, (@move_counts.get(id) else 0) + 1)
}

// Lets a new booking replace this day's stop, though it has no visit recorded.
pub fn State.mark_missed(edit self, id: Str, date: time.Date) { @missed_days.put(id, date) }

pub const database = saved_state.Database<State>.new()

// Users sign in with an email address that they've shown is theirs. Their session is in a cookie.
pub const store_options: saved_state.Options = saved_state.Options {
  members: members.Options {
    token_transport: :cookie,
    names: :confirmed_emails,
    // So that an admin who leaves can be removed by another. Any admin can then demote or disable
    // the rest, so say that in your README.
    top_role: Role.admin.rank(),
  },
}

pub State is saved_state.Stored {
  keeps_members = true
  keeps_jobs = true
  staff_role = Role.groomer.rank()  // The lowest rank for an export that takes `Staff`.

  // This runs after every change, whichever mutation, job or sign-up made it. If a rule is broken,
  // nothing is saved. Each `proved require` says that no mutation can break that rule.
  fn rules(before: State, after: State, edit tx: saved_state.Tx) {
    State {
      business,
      names,
      dogs,
      terms,
      choices,
      requests,
      visits,
      move_counts,
      missed_days,
      last_owners: _,
    } = after

    is_groomer = tx.role >= Role.groomer.rank()

    only_own_name = names.all_changes(before.names, (member_id, _, _) => member_id == tx.user_id)
    tx.guard_rule("only a groomer can set someone else's name", only_own_name or is_groomer)

    kept_settings = tx.keeps_rule(
      "only a groomer can change the settings",
      is_groomer or business == before.business,
    )
    proved require kept_settings

    only_own_dogs = dogs.all_changes(before.dogs, (_, _, dog) => dog?.owner == tx.user_id)
    kept_dogs = tx.keeps_rule(
      "an owner can add and edit only their own dogs, and remove none",
      is_groomer or only_own_dogs,
    )
    proved require kept_dogs

    only_by_moves = dogs.all_changes(before.dogs, (id, _, _) => {
      not has_new_owner(before, after, id)
        or (is_groomer and move_counts.get(id) != before.move_counts.get(id))
    })

    kept_owners = tx.keeps_rule("only a groomer's move changes a dog's owner", only_by_moves)
    proved require kept_owners

    same_terms = terms.all_changes(before.terms, (_, _, _) => false)
    kept_terms = tx.keeps_rule("only a groomer can change a dog's terms", is_groomer or same_terms)
    proved require kept_terms

    // A choice is also dropped when a groomer removes or moves its dog.
    only_own_choices = choices.all_changes(before.choices, (id, _, choice) => {
      (choice is none and has_new_owner(before, after, id))
        or dogs.get(id) is not some(dog)
        or dog.owner == tx.user_id
    })

    kept_choices = tx.keeps_rule("only a dog's owner chooses its next length", only_own_choices)
    proved require kept_choices

    // A groomer can close a request, but can't make one or reword it.
    only_own_requests = requests.all_changes(before.requests, (id, _, request) => {
      (request is none and is_groomer) or dogs.get(id)?.owner == tx.user_id
    })

    kept_requests = tx.keeps_rule("only a dog's owner asks for a visit", only_own_requests)
    proved require kept_requests

    none_inherited = dogs.all_changes(before.dogs, (id, _, _) => {
      not has_new_owner(before, after, id) or not requests.has(id)
    })

    kept_unasked = tx.keeps_rule("a move drops a dog's request", none_inherited)
    proved require kept_unasked

    same_visits = visits.all_changes(before.visits, (_, _, _) => false)
    kept_findings =
      tx.keeps_rule("only a groomer can change her findings", is_groomer or same_visits)
    proved require kept_findings

    none_ahead = visits.all_changes(before.visits, (key, old_visit, _) => {
      old_visit is not none or key.1 <= before.business.today(tx.now)
    })

    kept_dates = tx.keeps_rule("no visit is recorded for a day that hasn't come", none_ahead)
    proved require kept_dates

    // Its reports can still be corrected, which may move a visit to another day.
    no_new_visit = visits.all_changes(before.visits, (key, _, _) => {
      not before.is_archived(key.0) or visits.count_under(key.0) <= before.visits.count_under(key.0)
    })

    kept_count = tx.keeps_rule("an archived dog gets no new visit", no_new_visit)
    proved require kept_count

    no_new_booking = terms.all_changes(before.terms, (id, old_terms, new_terms) => {
      not before.is_archived(id)
        or terms_in(new_terms).booked is none
        or have_same_booking(terms_in(old_terms), terms_in(new_terms))
    })

    kept_booking = tx.keeps_rule("an archived dog gets no new booking", no_new_booking)
    proved require kept_booking

    none_overlap = terms.all_changes(before.terms, (id, old_terms, new_terms) => {
      terms_in(new_terms).slot is none
        or have_same_booking(terms_in(old_terms), terms_in(new_terms))
        or after.overlaps_no_other(id)
    })

    kept_apart = tx.keeps_rule("no two bookings overlap", none_overlap)
    proved require kept_apart

    // The harm that must never happen: the van is promised to two dogs for the same minute.
    if not tx.skips_proof {
      proved require if as_saved.is_never_double_booked(before) {
        as_saved.is_never_double_booked(after)
      }
    }

    // An earlier release left an archived dog's booking in place, so this covers restoring too.
    none_carried = terms.all_changes(before.terms, (id, _, new_terms) => {
      before.is_archived(id) == after.is_archived(id) or terms_in(new_terms).booked is none
    })

    kept_canceled = tx.keeps_rule("no booking outlasts archiving or restoring", none_carried)
    proved require kept_canceled

    // The harm that must never happen: an owner waits for a van that no longer has their dog.
    none_stranded = dogs.all_changes(before.dogs, (id, _, dog) => {
      dog is not none
        or before.is_archived(id)
        or terms_in(before.terms.get(id)).booked is not some(date)
        or date < before.business.today(tx.now)
    })

    kept_booked = tx.keeps_rule("a dog whose booking stands isn't removed", none_stranded)
    proved require kept_booked

    // The harm that must never happen: the only sign of a forgotten visit goes, and the gaps on
    // each side of that visit are called safe as one.
    none_hidden = terms.all_changes(before.terms, (id, old_terms, new_terms) => {
      terms_in(old_terms).booked is not some(date)
        or terms_in(new_terms).booked == date
        or date >= before.business.today(tx.now)
        or visits.has((id, date))
        or missed_days.get(id) == date
        or before.is_archived(id)
        or after.is_archived(id)
        or not dogs.has(id)
    })

    kept_unrecorded = tx.keeps_rule("no booking hides a stop with no visit recorded", none_hidden)
    proved require kept_unrecorded

    no_new_choice = choices.all_changes(before.choices, (id, _, choice) => {
      not before.is_archived(id) or choice is none
    })

    kept_choice = tx.keeps_rule("an archived dog gets no new choice", no_new_choice)
    proved require kept_choice

    none_waiting = requests.all_changes(before.requests, (id, _, request) => {
      request is none or not after.is_archived(id)
    })
      and terms.all_changes(before.terms, (id, _, _) => {
        before.is_archived(id) or not after.is_archived(id) or not requests.has(id)
      })

    kept_dropped = tx.keeps_rule("an archived dog has no request", none_waiting)
    proved require kept_dropped
  }

  fn invariants(before: State, after: State, edit checks: saved_state.Checks) {
    State { dogs, terms, choices, requests, visits, .. } = after

    owned = visits.all_changes(before.visits, (key, _, row) => after.matches_dog(key.0, row))
      and terms.all_changes(before.terms, (id, _, row) => after.matches_dog(id, row))
      and choices.all_changes(before.choices, (id, _, row) => after.matches_dog(id, row))
      and requests.all_changes(before.requests, (id, _, row) => after.matches_dog(id, row))
      and dogs.all_changes(
        before.dogs,
        (id, _, _) => dogs.has(id) or not (terms.has(id) or choices.has(id) or requests.has(id)),
      )
    kept_owned = checks.keeps_rule("all that's saved about a dog is its owner's", owned)
    proved require kept_owned

    all_moved = dogs.all_changes(before.dogs, (id, _, _) => {
      not has_new_owner(before, after, id)
        or (after.matches_dog(id, terms.get(id))
          and after.matches_dog(id, choices.get(id))
          and after.matches_dog(id, requests.get(id))
          and after.visits_match_dog(id))
    })

    kept_together = checks.keeps_rule("a move leaves nothing with the former owner", all_moved)
    proved require kept_together

    none_left =
      dogs.all_changes(before.dogs, (id, _, _) => dogs.has(id) or visits.count_under(id) == 0)
    kept_history = checks.keeps_rule("a dog that has visits isn't removed", none_left)
    proved require kept_history
  }
}

// The rules let no overlap in, and there's none on a new server, or in data from before times.
pub proof fn begins_without_overlaps(db: State) {
  spec has_no_times = every id: Text { as_saved.terms(db, id).slot is none }
  claim as_saved.is_never_double_booked(State {})
  claim if has_no_times { as_saved.is_never_double_booked(db) }
}

fn has_new_owner(before: State, after: State, id: Str) -> Bool {
  before.dogs.get(id) is some(was) and after.dogs.get(id) is some(now) and was.owner != now.owner
}

fn have_same_booking(a: Terms, b: Terms) -> Bool { a.booked == b.booked and a.slot == b.slot }

fn State.overlaps_no_other(self, id: Str) -> Bool {
  claim result == every other: Text {
    other == id or not overlap(terms_in(@terms.row(id)), terms_in(@terms.row(other)))
  }

  own = terms_in(@terms.get(id))
  rows = @terms.all().to_list()
  prove every entry in rows { identical(@terms.row(entry.0), some(entry.1)) }
  rows.all(((other, row)) => other == id or not overlap(own, terms_in(some(row))))
}

fn overlap(a: Terms, b: Terms) -> Bool {
  a.booked == b.booked and a.slot is some(one) and b.slot is some(other) and one.overlaps(other)
}

fn State.matches_dog<T>(self, id: Str, row: Private<T>?) -> Bool {
  row is none or row?.owner == @dogs.get(id)?.owner
}

fn State.visits_match_dog(self, id: Str) -> Bool {
  claim result == every key: (Text, time.Date) {
    if key.0 == id { @matches_dog(id, @visits.row(key)) }
  }

  @visits.all().under(id).to_list().all(((_, row)) => @matches_dog(id, some(row)))
}

fn State.is_archived(self, id: Str) -> Bool { terms_in(@terms.get(id)).is_archived }

// The rules look inside a row whoever's it is. main.stet claims that nothing else calls this.
fn terms_in(stored: Private<Terms>?) -> Terms {
  row = stored else return Terms {}
  row.read(private_rows.read_as(row.owner)) else never
}
