// Takes generated steps on both the real server and a plain model of the diary, and compares the
// stops, the requests and how much mail there is after every one. The model is written from
// NOTES.md and README.md, and calls none of the server's code.
import calls { Edit, Seen }
import server/scenarios { TestClient, checkpoint, kill, start, wait }
import ../share/schedule { Booking, Plan, Request, Slot }
import ./bookings
import ./business { Business }
import ./delays { ShownStop }
import ./diary { Status }
import ./helpers {
  archive_dog, days_ahead, move_to, plan_for, request_for, set_business, summary_of, visit_after,
}
import ./main { play }
import ./requests
import ./samples { three_dogs }
import ./terms
import ./visits

// There are few days and times, so that bookings often meet. Times are in quarters of an hour.
type Day = Int where 0 <= it <= 2
type Quarter = Int where 36 <= it <= 43
type Quarters = Int where 1 <= it <= 4
type Which = Int where 0 <= it <= 2

data Stay { day: Day, first: Int, count: Quarters }

type Step =
  // a visit that she says didn't happen
  | book(day: Day, first: Quarter, count: Quarters, missed: Day?)
  | change_duration(Quarters)
  | cancel
  | delay(Quarters, has_next: Bool, has_third: Bool)  // The others are ticked too, or not.
  | ask(Day)
  | withdraw
  | decline
  | record_or_delete
  | archive_or_restore
  | move_to_the_other_owner
  | next_day
  | restart

type Steps = List<(Which, Step)> where it.size <= 14

const owner_names: [Str] = ["ann", "bo"]
const travel_quarters = 2

fn Stay.covers(self, day: Int, quarter: Int) -> Bool {
  day == @day and @first <= quarter < @first + @count
}

fn Stay.plan(self) -> Plan {
  plan_for(@day, at: "{@first / 4}:{(@first % 4 * 15).zero_pad(2)}", minutes: @count * 15)
}

// ## The model

data Pet {
  id: Text,
  owner: Int,  // a position in `owner_names`
  stay: Stay? = none,
  asked: Int? = none,
  visit_days: List<Int> = [],
  is_archived: Bool = false,
}

fn Pet.standing(self, today: Int) -> Stay? {
  stay = try @stay
  if stay.day < today or @visit_days.has(stay.day) { none } else { stay }
}

fn Pet.unrecorded_day(self, today: Int) -> Int? {
  stay = try @stay
  if stay.day < today and not @visit_days.has(stay.day) { stay.day } else { none }
}

fn Pet.request(self) -> Request? { @asked.map(day => request_for(day)) }

// The pets are in order of name.
data Model { pets: List<Pet>, today: Int = 0, mailed_to: List<Int> = [] }

fn Model.in_the_van(self, day: Int, quarter: Int) -> Pet? {
  @pets.first_where(pet => pet.stay?.covers(day, quarter) == true)
}

fn Model.is_tight(self, pet: Pet, stay: Stay) -> Bool {
  for back in 1..=travel_quarters {
    if @in_the_van(stay.day, stay.first - back) is some(other) { return other.owner != pet.owner }
  }

  false
}

// Each has its dog's id, its status and whether it's tight.
fn Model.stops(self, day: Int) -> List<(Text, Status, Bool)> {
  var found = List<(Text, Status, Bool)>()
  for quarter in 0..96 {
    pet = @in_the_van(day, quarter) else continue
    stay = pet.stay else never
    if stay.first != quarter { continue }
    status: Status = if pet.visit_days.has(day) {
      :done
    } else if day < @today {
      :no_visit_recorded
    } else {
      :stands(none)
    }

    found.push((pet.id, status, @is_tight(pet, stay)))
  }

  for pet in @pets {
    if pet.visit_days.has(day) and pet.stay?.day != day {
      found.push((pet.id, :done_unbooked, false))
    }
  }

  found
}

// ## The comparison

fn Model.book(edit self, gail: TestClient, which: Int, wanted: Stay?, missed: Int? = none) {
  pet = copy @pets[which]
  was = pet.standing(@today)
  var is_valid = not pet.is_archived
  if wanted is some(stay) {
    if stay.day < @today or pet.visit_days.has(stay.day) { is_valid = false }
    if stay.first + stay.count > 96 { is_valid = false }
    if pet.unrecorded_day(@today) is some(day) and missed != day { is_valid = false }
    for quarter in stay.first..stay.first + stay.count {
      if @in_the_van(stay.day, quarter) is some(other) and other.id != pet.id { is_valid = false }
    }
  }

  change = Edit.of(was?.plan() else Plan {}, wanted?.plan() else Plan {})
  answer = missed.map(day => days_ahead(day))
  reply =
    gail.post_call(Server.bookings.book(pet.id, Seen.of(pet.request()), change, missed: answer))
  expect reply.status() == if is_valid { 200 } else { 400 }
  if not is_valid or was == wanted { return }

  @pets[which].stay = wanted
  if was?.day != wanted?.day or was?.first != wanted?.first {
    @mailed_to.push(pet.owner)
    if wanted is not none { @pets[which].asked = none }
  }
}

// Her form shows each ticked dog's booking, even one that it shouldn't have offered.
fn Model.delay(edit self, gail: TestClient, ticked: [Int], quarters: Int) {
  var after = copy @pets, shown = List<ShownStop>(), is_valid = true
  for which in ticked {
    pet = @pets[which]
    stay = pet.stay else continue
    if pet.standing(@today)?.day != @today or stay.first + stay.count + quarters > 96 {
      is_valid = false
    }

    slot = Slot { start: stay.plan().start else never, minutes: stay.count * 15 }
    booking = Booking { date: days_ahead(stay.day), slot, lateness: none }
    shown.push(ShownStop { id: pet.id, name: "A dog", booking })
    after[which].stay = Stay { ..stay, first: stay.first + quarters }
  }

  for quarter in 0..96 {
    if after.count(pet => pet.stay?.covers(@today, quarter) == true) > 1 { is_valid = false }
  }

  if shown.is_empty() { is_valid = false }
  reply = gail.post_call(Server.delays.push_back(shown, quarters * 15))
  expect reply.status() == if is_valid { 200 } else { 400 }
  if not is_valid { return }

  for i, pet in after {
    if pet != @pets[i] { @mailed_to.push(pet.owner) }
  }

  @pets = after
}

fn Model.take_step(edit self, gail: TestClient, owners: [TestClient], which: Int, step: Step) {
  pet = copy @pets[which]
  match step {
    :book(day, first, count, missed) =>
      @book(gail, which, Stay { day, first, count }, missed: missed)
    :change_duration(count) => @book(gail, which, pet.stay.map(stay => Stay { ..stay, count }))
    :cancel => @book(gail, which, none)
    :delay(quarters, has_next, has_third) => {
      ticked = [0, 1, 2].filter(i => [true, has_next, has_third][i]).map(i => (which + i) % 3)
      @delay(gail, ticked, quarters)
    }
    :ask(day) => {
      is_valid = day > @today and not pet.is_archived
      asking = Server.requests.ask(pet.id, Edit.of(pet.request(), request_for(day)))
      expect owners[pet.owner].post_call(asking).status() == if is_valid { 200 } else { 400 }
      if is_valid { @pets[which].asked = day }
    }
    :withdraw => {
      owners[pet.owner].send(Server.requests.withdraw(pet.id, Seen.of(pet.request())))
      @pets[which].asked = none
    }
    :decline => {
      reply = gail.post_call(Server.requests.decline(pet.id, Seen.of(pet.request())))
      expect reply.status() == if pet.asked is none { 400 } else { 200 }
      if pet.asked is not none { @mailed_to.push(pet.owner) }
      @pets[which].asked = none
    }
    :record_or_delete => {
      todays = visit_after(@today, :tangled, :teddy)
      if pet.visit_days.has(@today) {
        gail.send(Server.visits.delete(pet.id, Seen.of(todays)))
        _ = @pets[which].visit_days.pop()
      } else if not pet.is_archived {
        gail.send(Server.visits.record(pet.id, todays))
        @pets[which].visit_days.push(@today)
        @mailed_to.push(pet.owner)
      }
    }
    :archive_or_restore => {
      if pet.is_archived {
        gail.send(Server.terms.restore(pet.id))
      } else {
        archive_dog(gail, pet.id)
      }

      if pet.standing(@today) is not none { @mailed_to.push(pet.owner) }
      @pets[which] = Pet { ..pet, stay: none, asked: none, is_archived: not pet.is_archived }
    }
    :move_to_the_other_owner => {
      move_to(gail, pet.id, owner_names[1 - pet.owner])
      @pets[which] = Pet { ..pet, owner: 1 - pet.owner, asked: none }
    }
    :next_day => {
      scenarios.move_clock(24h)
      @today += 1
    }
    :restart => {
      kill()
      start([])
    }
  }
}

fn Model.check_diary(self, gail: TestClient) {
  for day in 0..=2 {
    shown = gail.send(Server.diary.open(days_ahead(day)))
    expect shown.stops.map(stop => (copy stop.dog.id, stop.status, stop.is_tight)) == @stops(day)
    for stop in shown.stops {
      stay = @pets.first_where(pet => pet.id == stop.dog.id and pet.stay?.day == day)?.stay
      expect stop.slot.map(slot => (slot.first_minute(), Int(slot.minutes)))
        == stay.map(it => (it.first * 15, it.count * 15))
    }

    expect shown.week.map(it => it.stops) == List.filled_by(7, other => @stops(other).size)
  }

  for pet in @pets {
    expect summary_of(gail, pet.id).unrecorded_day
      == pet.unrecorded_day(@today).map(day => days_ahead(day))
  }

  asking = @pets.filter(pet => pet.asked is not none).sorted_by(pet => pet.asked else never)
  expect gail.send(Server.diary.requests()).map(dog => (copy dog.id, dog.waiting?.request))
    == asking.map(pet => (copy pet.id, pet.request()))
  expect gail.send(Server.diary.request_count()) == asking.size
}

// Tomorrow begins with three stops and two requests, since a few steps would seldom build that.
const first_steps: [(Which, Step)] = [
  (0, :book(1, 36, 2, none)),
  (1, :book(1, 38, 2, none)),
  (2, :book(1, 41, 2, none)),
  (0, :ask(2)),
  (2, :ask(1)),
]

test "the diary, the requests and the mail follow as dogs are booked, delayed and asked for" (
  steps: Steps,
  days_waited: Day,
) with scenarios {
  set_time_limit(5m)
  play(() => {
    cast = three_dogs()
    (gail, owners) = (cast.gail, [copy cast.ann, copy cast.bo])
    set_business(gail, Business { travel_minutes: travel_quarters * 15 })
    var model = Model {
      pets: [
        Pet { id: cast.biscuit, owner: 0 },
        Pet { id: cast.nell, owner: 0 },
        Pet { id: cast.waffle, owner: 1 },
      ],
    }

    since = checkpoint()
    waiting: List<(Which, Step)> = List.filled(days_waited, (0, :next_day))
    for (which, step) in first_steps + waiting + steps {
      model.take_step(gail, owners, which, step)
      wait(20s)
      model.check_diary(gail)
      for i, name in owner_names {
        expect since.outgoing_calls("MAIL {name}@example.com").size
          == model.mailed_to.count(owner => owner == i)
      }
    }
  })
}
