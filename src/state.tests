// These tests break each rule on purpose. The mutations never do, so nothing else would notice if a
// rule were weakened or removed.
import ../share/schedule { Slot }
import ./helpers { start_at }

// Each change here is made on the first day of 1970.
const yesterday = time.Date { year: 1969, month: 12, day: 31 }
const today = time.Date { year: 1970, month: 1, day: 1 }
const tomorrow = time.Date { year: 1970, month: 1, day: 2 }

const matted = Findings { arrival: :matted, length: :shaved }
const teddy = Choice { length: :teddy }

const asked = Request { date: tomorrow }

const archived = Terms { booked: today, is_archived: true }

// Ann has five dogs. Rex arrived matted yesterday, and Pup hasn't been groomed. Gran came
// yesterday too, and was then archived. Stray has nothing but a name, and Kit has a request.
fn sample_state() -> State {
  var sample = State {}
  sample.dogs.insert("rex", dog_of("ann", "Rex"))
  sample.dogs.insert("pup", dog_of("ann", "Pup"))
  sample.terms.insert("pup", Private("ann", Terms {}))
  sample.visits.insert(("rex", yesterday), Private("ann", matted))
  sample.dogs.insert("gran", dog_of("ann", "Gran"))
  sample.terms.insert("gran", Private("ann", archived))
  sample.choices.insert("gran", Private("ann", teddy))
  sample.visits.insert(("gran", yesterday), Private("ann", matted))
  sample.dogs.insert("stray", dog_of("ann", "Stray"))
  sample.dogs.insert("kit", dog_of("ann", "Kit"))
  sample.requests.insert("kit", Private("ann", asked))
  sample
}

fn dog_of(owner_id: Str, name: Str) -> Private<Profile> { Private(owner_id, Profile { name }) }

fn slot_at(clock: Str, minutes: Int) -> Slot { Slot { start: start_at(clock), minutes } }

fn remove_pup(edit db: State) {
  db.dogs.remove("pup")
  db.terms.remove("pup")
}

// Gail is the groomer, and everyone else is an owner.
fn is_allowed(user_id: Str, make_edit: fn(edit State)) -> Bool {
  is_allowed_from(sample_state(), user_id, make_edit)
}

fn is_allowed_from(before: State, user_id: Str, make_edit: fn(edit State)) -> Bool {
  role = if user_id == "gail" { Role.groomer } else { Role.owner }
  var after = copy before, tx = saved_state.fake_tx(user_id, Moment.epoch(), role.rank())
  make_edit(edit after)
  saved_state.run_rules(before, after, edit tx)
  tx.broken_rule is none
}

test "only a groomer can set someone else's name" {
  expect is_allowed(each("ann", "gail"), db => db.names.put("ann", "Ann"))
  expect not is_allowed("bo", db => db.names.put("ann", "Ann"))
}

test "an owner can add and edit only their own dogs, and remove none" {
  id = each("rex", "new")
  expect is_allowed(each("ann", "gail"), db => db.dogs.put(id, dog_of("ann", "Max")))
  expect not is_allowed("bo", db => db.dogs.put(id, dog_of("ann", "Max")))
  expect not is_allowed(each("ann", "bo"), db => remove_pup(edit db))
}

test "only a groomer's move changes a dog's owner" {
  user_id = each("ann", "bo", "gail")
  expect not is_allowed(user_id, db => db.dogs.put("rex", dog_of("bo", "Rex")))
  expect not is_allowed(user_id, db => db.dogs.put("stray", dog_of("bo", "Stray")))
  expect is_allowed(user_id, db => db.give_dog("stray", dog_of("bo", "Stray")))
    == (user_id == "gail")
}

test "a move leaves nothing with the former owner" {
  forgotten = each("nothing", "terms", "choice", "visit")
  is_saved = is_allowed("gail", db => {
    db.give_dog("gran", dog_of("bo", "Gran"))
    if forgotten != "terms" { db.terms.put("gran", Private("bo", archived)) }
    if forgotten != "choice" { db.choices.remove("gran") }
    if forgotten != "visit" { db.visits.put(("gran", yesterday), Private("bo", matted)) }
  })

  expect is_saved == (forgotten == "nothing")
}

test "only a groomer can change the settings" {
  expect is_allowed("gail", db => { db.business.extras.teddy = 5 })
  expect not is_allowed("ann", db => { db.business.extras.teddy = 5 })
}

test "only a groomer can change her findings" {
  kinder = Private("ann", Findings { ..matted, arrival: :tangle_free })
  (user_id, date) = (each("gail", "ann", "bo"), each(yesterday, today))
  expect is_allowed(user_id, db => db.visits.put(("rex", date), kinder)) == (user_id == "gail")
  expect is_allowed(user_id, db => db.visits.remove(("rex", yesterday))) == (user_id == "gail")
}

test "no visit is recorded for a day that hasn't come" {
  expect not is_allowed("gail", db => db.visits.put(("rex", tomorrow), Private("ann", matted)))
}

test "all that's saved about a dog is its owner's" {
  expect not is_allowed("gail", db => db.visits.put(("rex", today), Private("bo", matted)))
  expect not is_allowed("gail", db => db.terms.put("rex", Private("bo", Terms {})))
  expect not is_allowed("ann", db => db.choices.put("rex", Private("bo", teddy)))
  expect not is_allowed("gail", db => db.dogs.remove("pup"))
  expect not is_allowed("gail", db => db.visits.put(("nobody", today), Private("ann", matted)))
}

test "a dog that has visits isn't removed" {
  expect is_allowed("gail", db => remove_pup(edit db))
  expect not is_allowed("gail", db => db.dogs.remove("rex"))
}

test "a dog whose booking stands isn't removed" {
  (pups, stands) = each(
    (Terms { booked: yesterday }, false),
    (Terms { booked: today }, true),
    (Terms { booked: tomorrow }, true),
    (archived, false),
  )

  var before = sample_state()
  before.terms.put("pup", Private("ann", pups))
  expect is_allowed_from(before, "gail", db => remove_pup(edit db)) == not stands
}

test "no booking hides a stop with no visit recorded" {
  var before = sample_state()
  for id in ["rex", "pup"] {
    before.terms.put(id, Private("ann", Terms { booked: yesterday }))
  }

  next = Private("ann", each(Terms { booked: tomorrow }, Terms {}))
  expect is_allowed_from(before, "gail", db => db.terms.put("rex", next))
  expect not is_allowed_from(before, "gail", db => db.terms.put("pup", next))
  expect not is_allowed_from(before, "gail", db => db.terms.remove("pup"))

  (answered_for, date) = (each("pup", "rex"), each(yesterday, today))
  is_saved = is_allowed_from(before, "gail", db => {
    db.mark_missed(answered_for, date)
    db.terms.put("pup", next)
  })

  expect is_saved == (answered_for == "pup" and date == yesterday)
}

test "only a groomer can change a dog's terms" {
  cheap = Private("ann", Terms { price: 1 })
  expect is_allowed("gail", db => db.terms.put("rex", cheap))
  expect not is_allowed("ann", db => db.terms.put("rex", cheap))
}

test "only a dog's owner chooses its next length" {
  expect is_allowed("ann", db => db.choices.put("rex", Private("ann", teddy)))
  expect not is_allowed(each("gail", "bo"), db => db.choices.put("rex", Private("ann", teddy)))
  expect not is_allowed(each("gail", "bo"), db => db.choices.remove("gran"))
}

test "an archived dog gets no new visit, though its old ones can be corrected" {
  tangled = Private("ann", Findings { ..matted, arrival: :tangled })
  expect not is_allowed("gail", db => db.visits.put(("gran", today), tangled))
  expect is_allowed("gail", db => db.visits.put(("gran", yesterday), tangled))
  expect is_allowed("gail", db => {
    db.visits.remove(("gran", yesterday))
    db.visits.put(("gran", today), tangled)
  })
}

test "an archived dog gets no new booking, though it can be priced or restored" {
  rebooked = Private("ann", Terms { ..archived, booked: tomorrow })
  expect not is_allowed("gail", db => db.terms.put("gran", rebooked))
  timed = Private("ann", Terms { ..archived, slot: slot_at("9:00", 90) })
  expect not is_allowed("gail", db => db.terms.put("gran", timed))
  expect is_allowed("gail", db => db.terms.put("rex", Private("ann", Terms { booked: tomorrow })))

  fair = each(Terms { ..archived, price: 1 }, Terms {})
  expect is_allowed("gail", db => db.terms.put("gran", Private("ann", fair)))
}

test "no booking outlasts archiving or restoring" {
  (id, is_archived) = each(("pup", true), ("gran", false))
  expect is_allowed("gail", db => db.terms.put(id, Private("ann", Terms { is_archived })))
  with_booking = Private("ann", Terms { booked: today, is_archived })
  expect not is_allowed("gail", db => db.terms.put(id, with_booking))
}

test "an archived dog gets no new choice" {
  short = Private("ann", Choice { ..teddy, length: :short })
  expect not is_allowed("ann", db => db.choices.put("gran", short))
}

test "no two bookings overlap" {
  (date, clock, is_apart) = each(
    (today, "7:30", true),
    (today, "7:45", false),
    (today, "9:00", false),
    (today, "10:15", false),
    (today, "10:30", true),
    (tomorrow, "9:00", true),
  )

  is_saved = is_allowed("gail", db => {
    db.terms.put("rex", Private("ann", Terms { booked: today, slot: slot_at("9:00", 90) }))
    db.terms.put("pup", Private("ann", Terms { booked: date, slot: slot_at(clock, 90) }))
  })

  expect is_saved == is_apart
}

test "only a dog's owner asks for a visit, though a groomer can close the request" {
  (user_id, id) = (each("ann", "bo", "gail"), each("rex", "kit"))
  reworded = Private("ann", Request { ..asked, note: "Please." })
  expect is_allowed(user_id, db => db.requests.put(id, reworded)) == (user_id == "ann")
  expect is_allowed(user_id, db => db.requests.remove("kit")) == (user_id != "bo")
  expect not is_allowed("ann", db => db.requests.put(id, Private("bo", asked)))
}

test "no request outlasts archiving, moving or removing its dog" {
  (deed, is_dropped) = (each("archive", "move", "remove"), each(false, true))
  is_saved = is_allowed("gail", db => {
    match deed {
      "archive" => db.terms.put("kit", Private("ann", Terms { is_archived: true }))
      "move" => {
        db.give_dog("kit", dog_of("gail", "Kit"))
        db.requests.put("kit", Private("gail", asked))
      }
      else => db.dogs.remove("kit")
    }

    if is_dropped { db.requests.remove("kit") }
  })

  expect is_saved == is_dropped
  expect not is_allowed("ann", db => db.requests.put("gran", Private("ann", asked)))
}
