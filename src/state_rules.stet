// The rules that every change to the State has to pass, by subject. If one is broken, nothing is
// saved, and each `proved require` says that no mutation can break it. They share nothing with the
// mutations that they check, even where they look alike.
part of state

pub State is saved_state.Stored {
  keeps_members = true
  keeps_jobs = true
  staff_role = Role.groomer.rank()  // The lowest rank for an export that takes `Staff`.

  // This runs after every change, whichever mutation or job made it.
  fn rules(before: State, after: State, edit tx: saved_state.Tx) {
    // A new table won't compile until it's listed here, as a reminder to give it rules.
    State {
      business: _,
      names: _,
      dogs: _,
      terms: _,
      choices: _,
      requests: _,
      visits: _,
      last_owners: _,
      move_counts: _,
      missed_days: _,
    } = after

    check_moves(before, after, edit tx)
    check_who_changes_what(before, after, edit tx)
    check_visits(before, after, edit tx)
    check_bookings(before, after, edit tx)
    check_archived_dogs(before, after, edit tx)

    // The harm that must never happen: the van is promised to two dogs for the same minute. This
    // follows from check_bookings. It's here because `rules` needs a `proved require` of its own to
    // pass its helpers' on to the mutations.
    if not tx.skips_proof {
      proved require if as_saved.is_never_double_booked(before) {
        as_saved.is_never_double_booked(after)
      }
    }
  }

  // Every row about a dog belongs to that dog's owner. These are also checked when the server
  // starts, on the rows that another release saved.
  fn invariants(before: State, after: State, edit checks: saved_state.Checks) {
    State { dogs, terms, choices, requests, visits, .. } = after

    rows_are_the_owners = checks.keeps_rule(
      "all that's saved about a dog is its owner's",
      visits.all_changes(before.visits, (key, _, row) => after.matches_dog(key.0, row))
        and terms.all_changes(before.terms, (id, _, row) => after.matches_dog(id, row))
        and choices.all_changes(before.choices, (id, _, row) => after.matches_dog(id, row))
        and requests.all_changes(before.requests, (id, _, row) => after.matches_dog(id, row))
        and dogs.all_changes(
          before.dogs,
          (id, _, _) => dogs.has(id) or not (terms.has(id) or choices.has(id) or requests.has(id)),
        ),
    )
    proved require rows_are_the_owners

    move_takes_every_row = checks.keeps_rule(
      "a move leaves nothing with the former owner",
      dogs.all_changes(before.dogs, (id, _, _) => {
        not has_new_owner(before, after, id)
          or (after.matches_dog(id, terms.get(id))
            and after.matches_dog(id, choices.get(id))
            and after.matches_dog(id, requests.get(id))
            and after.visits_match_dog(id))
      }),
    )
    proved require move_takes_every_row

    visited_dog_stays = checks.keeps_rule(
      "a dog that has visits isn't removed",
      dogs.all_changes(before.dogs, (id, _, _) => dogs.has(id) or visits.count_under(id) == 0),
    )
    proved require visited_dog_stays
  }
}

// ## Whose a dog is

fn check_moves(before: State, after: State, edit tx: saved_state.Tx) {
  State { dogs, requests, move_counts, .. } = after
  is_groomer = is_by_groomer(tx)

  only_move_changes_owner = tx.keeps_rule(
    "only a groomer's move changes a dog's owner",
    dogs.all_changes(before.dogs, (id, _, _) => {
      not has_new_owner(before, after, id)
        or (is_groomer and move_counts.get(id) != before.move_counts.get(id))
    }),
  )
  proved require only_move_changes_owner

  move_drops_request = tx.keeps_rule(
    "a move drops a dog's request",
    dogs.all_changes(before.dogs, (id, _, _) => {
      not has_new_owner(before, after, id) or not requests.has(id)
    }),
  )
  proved require move_drops_request
}

fn has_new_owner(before: State, after: State, id: Str) -> Bool {
  before.dogs.get(id) is some(was) and after.dogs.get(id) is some(now) and was.owner != now.owner
}

fn State.matches_dog<T>(self, id: Str, row: Private<T>?) -> Bool {
  row is none or row?.owner == @dogs.get(id)?.owner
}

fn State.visits_match_dog(self, id: Str) -> Bool {
  claim result == every key: (Text, time.Date) {
    if key.0 == id { @matches_dog(id, @visits.row(key)) }
  }

  @visits.all().under(id).to_list().all(((_, row)) => @matches_dog(id, some(row)))
}

// ## Who may change what

fn check_who_changes_what(before: State, after: State, edit tx: saved_state.Tx) {
  State { business, names, dogs, terms, choices, requests, visits, .. } = after
  is_groomer = is_by_groomer(tx)

  tx.guard_rule(
    "only a groomer can set someone else's name",
    is_groomer or names.all_changes(before.names, (member_id, _, _) => member_id == tx.user_id),
  )

  only_groomer_changes_settings = tx.keeps_rule(
    "only a groomer can change the settings",
    is_groomer or business == before.business,
  )
  proved require only_groomer_changes_settings

  only_groomer_changes_terms = tx.keeps_rule(
    "only a groomer can change a dog's terms",
    is_groomer or terms.all_changes(before.terms, (_, _, _) => false),
  )
  proved require only_groomer_changes_terms

  only_groomer_changes_findings = tx.keeps_rule(
    "only a groomer can change her findings",
    is_groomer or visits.all_changes(before.visits, (_, _, _) => false),
  )
  proved require only_groomer_changes_findings

  owner_edits_only_own_dogs = tx.keeps_rule(
    "an owner can add and edit only their own dogs, and remove none",
    is_groomer or dogs.all_changes(before.dogs, (_, _, dog) => dog?.owner == tx.user_id),
  )
  proved require owner_edits_only_own_dogs

  // A choice is also dropped when a groomer removes or moves its dog.
  only_owner_chooses = tx.keeps_rule(
    "only a dog's owner chooses its next length",
    choices.all_changes(before.choices, (id, _, choice) => {
      (choice is none and has_new_owner(before, after, id))
        or dogs.get(id) is not some(dog)
        or dog.owner == tx.user_id
    }),
  )
  proved require only_owner_chooses

  // A groomer can close a request, but can't make one or reword it.
  only_owner_asks = tx.keeps_rule(
    "only a dog's owner asks for a visit",
    requests.all_changes(before.requests, (id, _, request) => {
      (request is none and is_groomer) or dogs.get(id)?.owner == tx.user_id
    }),
  )
  proved require only_owner_asks
}

fn is_by_groomer(tx: saved_state.Tx) -> Bool { tx.role >= Role.groomer.rank() }

// ## Visits

fn check_visits(before: State, after: State, edit tx: saved_state.Tx) {
  no_visit_is_ahead = tx.keeps_rule(
    "no visit is recorded for a day that hasn't come",
    after.visits.all_changes(before.visits, (key, old_visit, _) => {
      old_visit is not none or key.1 <= before.business.today(tx.now)
    }),
  )
  proved require no_visit_is_ahead
}

// ## Bookings

fn check_bookings(before: State, after: State, edit tx: saved_state.Tx) {
  State { dogs, terms, visits, missed_days, .. } = after

  no_bookings_overlap = tx.keeps_rule(
    "no two bookings overlap",
    terms.all_changes(before.terms, (id, old_terms, new_terms) => {
      terms_in(new_terms).slot is none
        or have_same_booking(terms_in(old_terms), terms_in(new_terms))
        or after.overlaps_no_other(id)
    }),
  )
  proved require no_bookings_overlap

  // The harm that must never happen: an owner waits for a van that no longer has their dog.
  booked_dog_stays = tx.keeps_rule(
    "a dog whose booking stands isn't removed",
    dogs.all_changes(before.dogs, (id, _, dog) => {
      dog is not none
        or before.is_archived(id)
        or terms_in(before.terms.get(id)).booked is not some(date)
        or date < before.business.today(tx.now)
    }),
  )
  proved require booked_dog_stays

  // The harm that must never happen: the only sign of a forgotten visit goes, and the gaps on each
  // side of that visit are called safe as one.
  unrecorded_stop_stays = tx.keeps_rule(
    "no booking hides a stop with no visit recorded",
    terms.all_changes(before.terms, (id, old_terms, new_terms) => {
      terms_in(old_terms).booked is not some(date)
        or terms_in(new_terms).booked == date
        or date >= before.business.today(tx.now)
        or visits.has((id, date))
        or missed_days.get(id) == date
        or before.is_archived(id)
        or after.is_archived(id)
        or not dogs.has(id)
    }),
  )
  proved require unrecorded_stop_stays
}

// The rules let no overlap in, and there's none on a new server, or in data from before times.
pub proof fn begins_without_overlaps(db: State) {
  spec has_no_times = every id: Text { as_saved.terms(db, id).slot is none }
  claim as_saved.is_never_double_booked(State {})
  claim if has_no_times { as_saved.is_never_double_booked(db) }
}

fn have_same_booking(a: Terms, b: Terms) -> Bool { a.booked == b.booked and a.slot == b.slot }

fn State.overlaps_no_other(self, id: Str) -> Bool {
  claim result == every other: Text {
    other == id or not overlap(terms_in(@terms.row(id)), terms_in(@terms.row(other)))
  }

  own = terms_in(@terms.get(id))
  rows = @terms.all().to_list()
  prove every entry in rows { identical(@terms.row(entry.0), some(entry.1)) }
  rows.all(((other, row)) => other == id or not overlap(own, terms_in(some(row))))
}

fn overlap(a: Terms, b: Terms) -> Bool {
  a.booked == b.booked and a.slot is some(one) and b.slot is some(other) and one.overlaps(other)
}

// ## Archived dogs

fn check_archived_dogs(before: State, after: State, edit tx: saved_state.Tx) {
  State { terms, choices, requests, visits, .. } = after

  // Its reports can still be corrected, which may move a visit to another day.
  gets_no_new_visit = tx.keeps_rule(
    "an archived dog gets no new visit",
    visits.all_changes(before.visits, (key, _, _) => {
      not before.is_archived(key.0) or visits.count_under(key.0) <= before.visits.count_under(key.0)
    }),
  )
  proved require gets_no_new_visit

  gets_no_new_choice = tx.keeps_rule(
    "an archived dog gets no new choice",
    choices.all_changes(before.choices, (id, _, choice) => {
      not before.is_archived(id) or choice is none
    }),
  )
  proved require gets_no_new_choice

  gets_no_new_booking = tx.keeps_rule(
    "an archived dog gets no new booking",
    terms.all_changes(before.terms, (id, old_terms, new_terms) => {
      not before.is_archived(id)
        or terms_in(new_terms).booked is none
        or have_same_booking(terms_in(old_terms), terms_in(new_terms))
    }),
  )
  proved require gets_no_new_booking

  // An earlier release left an archived dog's booking in place, so this covers restoring too.
  loses_its_booking = tx.keeps_rule(
    "no booking outlasts archiving or restoring",
    terms.all_changes(before.terms, (id, _, new_terms) => {
      before.is_archived(id) == after.is_archived(id) or terms_in(new_terms).booked is none
    }),
  )
  proved require loses_its_booking

  has_no_request = tx.keeps_rule(
    "an archived dog has no request",
    requests.all_changes(before.requests, (id, _, request) => {
      request is none or not after.is_archived(id)
    })
      and terms.all_changes(before.terms, (id, _, _) => {
        before.is_archived(id) or not after.is_archived(id) or not requests.has(id)
      }),
  )
  proved require has_no_request
}

fn State.is_archived(self, id: Str) -> Bool { terms_in(@terms.get(id)).is_archived }

// The rules look inside a row whoever's it is. main.stet claims that nothing else calls this.
fn terms_in(stored: Private<Terms>?) -> Terms {
  row = stored else return Terms {}
  row.read(private_rows.read_as(row.owner)) else never
}
