import format { Flat }
import tasks
import test_tabs { BrowserTab, css }
import server/scenarios { TestClient, checkpoint, kill, start, wait }
import ../share/schedule { Plan }
import ./business { Business }
import ./diary
import ./dog_page { DogPage }
import ./dog_summary { DogSummary }
import ./dogs
import ./helpers {
  add_dog, archive_dog, ask_for, book_in, booking_of, days_ahead, id_named, invited, mail_sent,
  mail_to, plan_for, request_for, request_of, send_plan, set_business, signed_in, start_at,
  stops_in, visit,
}
import ./main { play }
import ./round
import ./samples { ThreeDogs, a_full_day, biscuits_year, play_on_old_data }
import ./visits

with scenarios

const as_booked: List<Text> = ["Biscuit 9:00", "Waffle 10:45", "Otis 12:00", "Nell 15:00"]
const from_waffle: [Str] = ["Waffle", "Otis", "Nell"]

fn starts_today(groomer: TestClient) -> List<Text> {
  groomer.send(Server.diary.open(none)).stops
    .map(stop => "{stop.dog.details.name} {stop.slot?.start_text() else "no time"}")
}

// These dogs' bookings, as a form that's up to date would have them.
fn as_shown(groomer: TestClient, names: [Str]) -> List<ShownStop> {
  names.map(name => {
    id = id_named(groomer, name)
    ShownStop { id, name, booking: booking_of(groomer, id) else panic("it isn't booked") }
  })
}

fn delay_by(groomer: TestClient, names: [Str], delay: Delay) {
  groomer.send(Server.delays.push_back(as_shown(groomer, names), delay))
}

fn mail_to_owners(deed: fn()) -> List<Text> {
  mail_sent(["ann", "bo", "cy"], deed).map(mail => "{mail.to}: {mail.first_line}")
}

fn new_start(owner: Str, dog: Str, at: Str) -> Text {
  "{owner}: {dog}'s visit has changed to Monday, March 1, 2027, at {at}."
}

// Returns why a delay is refused, and checks that it moves nothing and mails nobody.
fn refusal(groomer: TestClient, ticked: List<ShownStop>, delay: Delay) -> Text {
  before = groomer.send(Server.round.list())
  var message: Text = ""
  sent = mail_to_owners(() => {
    groomer.send(Server.delays.push_back(ticked, delay)) catch e { message = e.message }
  })

  expect sent.is_empty() and groomer.send(Server.round.list()) == before
  message
}

test "a stop may take the time that the next one leaves, and an owner gets a mail for each dog" {
  play(() => {
    gail = a_full_day().gail
    sent = mail_to_owners(() => delay_by(gail, ["Biscuit", "Otis", "Waffle", "Nell"], 180))
    expect starts_today(gail) == ["Biscuit 12:00", "Waffle 13:45", "Otis 15:00", "Nell 18:00"]
    expect sent == [
      new_start("ann", "Biscuit", "12:00"), new_start("ann", "Nell", "18:00"),
      new_start("bo", "Waffle", "13:45"), new_start("cy", "Otis", "15:00"),
    ]
  })
}

test "a stop can't move onto one that stays, even if that one is done" {
  play(() => {
    gail = a_full_day().gail
    if each(false, true) {
      gail.send(Server.visits.record(id_named(gail, "Otis"), visit(0, :tangled, :teddy)))
    }

    expect refusal(gail, as_shown(gail, ["Biscuit", "Waffle", "Nell"]), 30)
      == "Waffle's new time overlaps Otis's visit from 12:00 to 12:45."
    delay_by(gail, ["Waffle"], 15)
    delay_by(gail, ["Waffle"], 105)
    expect starts_today(gail) == ["Biscuit 9:00", "Otis 12:00", "Waffle 12:45", "Nell 15:00"]
  })
}

test "a stop that's done or is tomorrow's can't be delayed, and stays as the others are"
    with test_tabs {
  play(() => {
    ThreeDogs { gail, bo, biscuit, .. } = a_full_day()
    biscuits_stop = as_shown(gail, ["Biscuit"])
    gail.send(Server.visits.record(biscuit, visit(0, :tangled, :teddy)))
    moss = add_dog(bo, "Moss")
    book_in(gail, moss, 1)
    expect refusal(gail, biscuits_stop, 15) == "Biscuit's stop has changed, so nothing was moved."
    expect refusal(gail, as_shown(gail, ["Nell", "Moss"]), 15) == "Moss's stop isn't today."
    van = gail.open_tab("/diary?day=2027-03-02")
    expect van.texts(css(".stop button")) == ["Change"]
    van.click("Today")
    expect van.texts(css(".stop:first-child button")) == ["Book again"]

    for step in ["Running late for Waffle", "Save delay"] { van.click(step) }
    expect starts_today(gail) == ["Biscuit 9:00", "Waffle 11:00", "Otis 12:15", "Nell 15:15"]
    expect stops_in(gail, 0)[0] == ("Biscuit", :done)
    expect Plan(booking_of(gail, moss)) == plan_for(1, at: "9:00")
  })
}

test "a delay is 15 minutes to 3 hours in steps of 15, and no stop may end after midnight" {
  play(() => {
    ThreeDogs { gail, nell, .. } = a_full_day()
    book_in(gail, nell, 0, at: "22:00", minutes: 90)
    for delay in [45, 120, 180] {
      expect refusal(gail, as_shown(gail, from_waffle), delay) == "Nell would end after midnight."
    }

    // The page can't send these, so they're written into a call that would work.
    call = gail.new_call(Server.delays.push_back(as_shown(gail, ["Otis"]), 30))
    for minutes in [-15, 0, 20, 195] {
      reply = gail.post(call.path, call.body.replace(`"delay":30`, "\"delay\":{minutes}"))
      expect reply.status() == 400 and reply.contains("from 15 minutes to 3 hours")
    }

    delay_by(gail, from_waffle, 30)
    expect starts_today(gail) == ["Biscuit 9:00", "Waffle 11:15", "Otis 12:30", "Nell 22:30"]
    expect booking_of(gail, nell)?.slot?.span_text() == "22:30 to 24:00"
  })
}

test "a delay is refused, naming the dog, if a ticked stop is no longer as it was shown" {
  play(() => {
    gail = a_full_day().gail
    (shown, otis) = (as_shown(gail, from_waffle), id_named(gail, "Otis"))
    match each("start", "duration", "day", "archived", "removed") {
      "start" => book_in(gail, otis, 0, at: "13:00", minutes: 45)
      "duration" => book_in(gail, otis, 0, at: "12:00", minutes: 60)
      "day" => book_in(gail, otis, 1, at: "12:00", minutes: 45)
      "archived" => archive_dog(gail, otis)
      else => {
        send_plan(gail, otis, Plan {})
        gail.send(Server.dogs.remove(otis))
      }
    }

    expect refusal(gail, shown, 15) == "Otis's stop has changed, so nothing was moved."
    gail.send(Server.delays.push_back(shown.filter(stop => stop.id != otis), 15))
  })
}

test "a stop that's listed twice isn't moved, and nor is one whose day is over for the business" {
  play(() => {
    gail = a_full_day().gail
    shown = as_shown(gail, ["Nell"])
    expect refusal(gail, shown + shown, 15) == "Nell is listed twice."
    set_business(gail, Business { time_zone: "Pacific/Auckland" })
    wait(2h)
    expect refusal(gail, shown, 15) == "Nell's stop has changed, so nothing was moved."
  })
}

test "a late stop's mail says so, and all but its start is kept" {
  play(() => {
    (gail, _, id) = biscuits_year()
    book_in(gail, id, 6)
    wait(24h * 6)
    before = gail.send(Server.dog_page.get(id))
    expect mail_to("ann", () => delay_by(gail, ["Biscuit"], 45)) == [
      "Biscuit's visit has changed to Sunday, March 7, 2027, at 9:45. That day is late for the coat.",
    ]

    slot = Slot { start: start_at("9:45"), minutes: 90 }
    booking = Booking { date: days_ahead(6), slot, lateness: :after_limit }
    dog = Flat(DogSummary { ..before.dog.value, booking })
    expect gail.send(Server.dog_page.get(id)) == DogPage { ..before, dog }
  })
}

test "a stop with no time can't be delayed" with test_tabs {
  play_on_old_data(() => {
    wait(24h * 10)
    gail = signed_in("admin")
    expect refusal(gail, as_shown(gail, ["Waffle"]), 15) == "Waffle's stop has no time set."
    expect gail.open_tab("/diary").texts(css(".stop button")) == ["Record visit", "Change"]
  })
}

test "of two groomers who delay the same stops at once, just one is accepted" {
  play(() => {
    gail = a_full_day().gail
    book_in(gail, id_named(gail, "Otis"), 0, at: "13:00", minutes: 45)
    racing = [copy gail, invited("gus", :groomer).0].map(
      groomer => groomer.new_call(Server.delays.push_back(as_shown(groomer, from_waffle), 15))
    )

    wait(20s)
    simulate(only: [], () => {
      since = checkpoint()
      expect tasks.map_index(2, i => racing[i].send().status()).sorted() == [200, 400]
      wait(20s)
      expect ["ann", "bo", "cy"].map(name => since.outgoing_calls("MAIL {name}@example.com").size)
        == [1, 1, 1]
      expect starts_today(gail) == ["Biscuit 9:00", "Waffle 11:00", "Otis 13:15", "Nell 15:15"]
    })
  })
}

test "an owner's delay is refused in the same words, whichever dog it's for" {
  play(() => {
    ThreeDogs { gail, ann, .. } = a_full_day()
    real = as_shown(gail, ["Biscuit", "Waffle"])
    for stop in real + [ShownStop { ..real[0], id: "no-such-dog" }] {
      expect ann.send(Server.delays.push_back([stop], 15)) fails e
        and e.kind is :forbidden
        and e.message == "Only a groomer can delay a stop."
    }

    expect starts_today(gail) == as_booked
  })
}

// ## The form

fn open_form(groomer: TestClient, name: Str) -> BrowserTab {
  van = groomer.open_tab("/diary")
  van.click("Running late for {name}")
  van
}

fn listed_in(van: BrowserTab) -> List<Text> { van.texts(css(".stop-times > *")) }

test "the form lists a stop and the later ones, and saving it moves them and mails their owners"
    with test_tabs {
  play(() => {
    gail = a_full_day().gail
    van = open_form(gail, "Waffle")
    expect van.value("Delay") == "15"
    expect van.texts(css("dialog option")).join(",")
      == "15m,30m,45m,1h,1h 15m,1h 30m,1h 45m,2h,2h 15m,2h 30m,2h 45m,3h"
    van.type("Delay", "30m")
    expect listed_in(van) == [
      "Waffle", "Now 10:45 to 11:45", "Moves to 11:15 to 12:15",
      "Otis", "Now 12:00 to 12:45", "Moves to 12:30 to 13:15",
      "Nell", "Now 15:00 to 16:30", "Moves to 15:30 to 17:00",
    ]

    expect mail_to_owners(() => van.click("Save delay")) == [
      new_start("ann", "Nell", "15:30"), new_start("bo", "Waffle", "11:15"),
      new_start("cy", "Otis", "12:30"),
    ]

    times: List<Text> = ["9:00 to 10:30", "11:15 to 12:15", "12:30 to 13:15", "15:30 to 17:00"]
    expect van.texts(css(".times")) == times and listed_in(van).is_empty()
    kill()
    start([])
    van.reload()
    expect van.texts(css(".times")) == times
  })
}

test "a stop that's unticked stays, and with none ticked it's refused" with test_tabs {
  play(() => {
    gail = a_full_day().gail
    van = open_form(gail, "Biscuit")
    van.type("Delay", "45m")
    for name in ["Biscuit", "Waffle", "Otis", "Nell"] { van.click("Delay {name}") }
    expect mail_to_owners(() => van.click("Save delay")).is_empty()
    expect van.is_visible("Tick at least one stop.") and starts_today(gail) == as_booked

    for name in ["Biscuit", "Waffle", "Otis"] { van.click("Delay {name}") }
    expect listed_in(van).last() == "Stays as it is"
    expect mail_to_owners(() => van.click("Save delay")) == [
      new_start("ann", "Biscuit", "9:45"), new_start("bo", "Waffle", "11:30"),
      new_start("cy", "Otis", "12:45"),
    ]
    expect starts_today(gail) == ["Biscuit 9:45", "Waffle 11:30", "Otis 12:45", "Nell 15:00"]

    van.click("Running late for Otis")
    expect van.value("Delay") == "15" and van.is_checked("Delay Nell")
  })
}

test "the form leaves out a later stop that's done, and says which would end after midnight"
    with test_tabs {
  play(() => {
    ThreeDogs { gail, nell, .. } = a_full_day()
    book_in(gail, nell, 0, at: "22:00", minutes: 90)
    gail.send(Server.visits.record(id_named(gail, "Otis"), visit(0, :tangled, :teddy)))
    van = open_form(gail, "Waffle")
    van.type("Delay", "45m")
    expect listed_in(van) == [
      "Waffle", "Now 10:45 to 11:45", "Moves to 11:30 to 12:30",
      "Nell", "Now 22:00 to 23:30", "Would end after midnight",
    ]
    van.click("Save delay")
    expect van.is_visible("Nell would end after midnight.")
    van.type("Delay", "30m")
    expect listed_in(van).last() == "Moves to 22:30 to 24:00"
  })
}

test "the form keeps the times that she saw, until she asks for the latest" with test_tabs {
  play(() => {
    (gail, (gus, _)) = (a_full_day().gail, invited("gus", :groomer))
    van = open_form(gail, "Waffle")
    van.click("Delay Nell")
    book_in(gus, id_named(gus, "Otis"), 0, at: "13:00", minutes: 45)
    wait(20s)
    for _ in 0..2 {
      van.click("Save delay")
      expect van.is_visible("Otis's stop has changed, so nothing was moved.")
    }

    expect starts_today(gail) == ["Biscuit 9:00", "Waffle 10:45", "Otis 13:00", "Nell 15:00"]
    van.click("Show the latest times")
    expect listed_in(van).has("Moves to 13:15 to 14:00")
    van.click("Save delay")
    expect starts_today(gail) == ["Biscuit 9:00", "Waffle 11:00", "Otis 13:15", "Nell 15:00"]
  })
}

test "the form stays open if another groomer delays its first stop, or cancels it" with test_tabs {
  play(() => {
    (ThreeDogs { gail, waffle, .. }, (gus, _)) = (a_full_day(), invited("gus", :groomer))
    (van, is_canceled) = (open_form(gail, "Waffle"), each(false, true))
    if is_canceled { send_plan(gus, waffle, Plan {}) } else { delay_by(gus, from_waffle, 15) }
    wait(20s)
    van.click("Save delay")
    expect van.is_visible("Waffle's stop has changed, so nothing was moved.")
    van.click("Show the latest times")
    expect listed_in(van).first() == if is_canceled { "Otis" } else { "Waffle" }
  })
}

test "the form has each stop's warning, even one that comes while it's open" with test_tabs {
  play(() => {
    ThreeDogs { gail, nell, .. } = a_full_day()
    gail.send(Server.visits.record(nell, visit(70, :tangled, :teddy)))
    van = open_form(gail, "Otis")
    expect van.texts(css("dialog .badge")).is_empty()
    gail.send(Server.visits.record(nell, visit(35, :matted, :teddy)))
    wait(20s)
    expect van.texts(css("dialog .badge")) == ["Has matted by then"]
  })
}

test "a delay that's sent again moves each stop once, and answers no request" with test_tabs {
  play(() => {
    ThreeDogs { gail, bo, waffle, .. } = a_full_day()
    ask_for(bo, waffle, 8)
    van = open_form(gail, "Waffle")
    van.set_network(each(:lost_reply(1), :lost_request(1), :repeat(5s)))
    expect mail_to_owners(() => van.click("Save delay")) == [
      new_start("ann", "Nell", "15:15"), new_start("bo", "Waffle", "11:00"),
      new_start("cy", "Otis", "12:15"),
    ]
    expect starts_today(gail) == ["Biscuit 9:00", "Waffle 11:00", "Otis 12:15", "Nell 15:15"]
    expect listed_in(van).is_empty() and request_of(bo, waffle) == request_for(8)
  })
}
