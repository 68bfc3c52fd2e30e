// These tests break each rule on purpose. The mutations never do, so nothing else would notice if a
// rule were weakened or removed.

// Ann has one dog, Rex.
fn sample_state() -> State {
  var sample = State {}
  sample.dogs.insert("rex", dog_of("ann", "Rex"))
  sample
}

fn dog_of(owner_id: Str, name: Str) -> Private<Profile> { Private(owner_id, Profile { name }) }

// Gail is the groomer, and everyone else is an owner.
fn is_allowed(user_id: Str, make_edit: fn(edit State)) -> Bool {
  role = if user_id == "gail" { Role.groomer } else { Role.owner }
  before = sample_state()
  var after = copy before, tx = saved_state.fake_tx(user_id, Moment.epoch(), role.rank())
  make_edit(edit after)
  saved_state.run_rules(before, after, edit tx)
  tx.broken_rule is none
}

test "only a groomer can set someone else's name" {
  expect is_allowed(each("ann", "gail"), db => db.names.put("ann", "Ann"))
  expect not is_allowed("bo", db => db.names.put("ann", "Ann"))
}

test "an owner can add and edit only their own dogs, and remove none" {
  id = each("rex", "new")
  expect is_allowed(each("ann", "gail"), db => db.dogs.put(id, dog_of("ann", "Max")))
  expect not is_allowed("bo", db => db.dogs.put(id, dog_of("ann", "Max")))
  expect not is_allowed(each("ann", "bo"), db => db.dogs.remove("rex"))
}

test "a dog never changes owner" {
  expect not is_allowed(each("ann", "bo", "gail"), db => db.dogs.put("rex", dog_of("bo", "Rex")))
}

test "only a groomer can change the settings" {
  expect is_allowed("gail", db => { db.business.extras.teddy = 5 })
  expect not is_allowed("ann", db => { db.business.extras.teddy = 5 })
}
