// The steps that several files of tests share. samples.tests has the dogs that scenes start from,
// and main.tests starts the server.
//
// `Server.FILE.NAME(…)` makes the call that the page would. A client's `send` sends it and returns
// the result, or fails as it would on the page. `post_call` returns the whole reply.
import calls { Edit, Seen }
import test_tabs { BrowserTab }
import time
import server/scenarios {
  Checkpoint, TestClient, anonymous, as_user, becomes_true, checkpoint, last_as_reply, wait,
}
import ../share/grooming { Arrival, Length }
import ../share/schedule { Booking, Plan, Request }
import ./account
import ./bookings
import ./business { Business }
import ./choices { Grounds }
import ./coat { Visit }
import ./diary { Diary, Status }
import ./dog_page
import ./dog_summary { DogSummary }
import ./dogs { Details }
import ./moves { Contact }
import ./people
import ./requests
import ./reset
import ./roles { Role }
import ./round
import ./terms

// ## Days and visits

// Every scene starts on this day. The helpers count days from it, however much time has passed.
const first_day = time.Date { year: 2027, month: 3, day: 1 }

pub fn days_ahead(days: Int) -> time.Date { first_day.plus_days(days) else never }
pub fn days_ago(days: Int) -> time.Date { days_ahead(-days) }

pub fn visit(age_in_days: Int, arrival: Arrival, length: Length) -> Visit {
  Visit { date: days_ago(age_in_days), arrival, length }
}

// For a scene in which this many days have passed.
pub fn visit_after(days: Int, arrival: Arrival, length: Length) -> Visit {
  Visit { date: days_ahead(days), arrival, length }
}

// Each step is the days since the visit before, how the dog arrived, and the length that was left.
pub fn visits_from(first_length: Length, steps: [(Int, Arrival, Length)]) -> List<Visit> {
  var date = time.Date { year: 2026, month: 1, day: 5 }
  var visits: List<Visit> = [Visit { date, arrival: :matted, length: first_length }]
  for (days, arrival, length) in steps {
    date = date.plus_days(days) else never
    visits.push(Visit { date, arrival, length })
  }

  visits
}

// ## People

// The settings in `play` add an admin, who is `signed_in("admin")`.
pub fn signed_in(name: Str) -> TestClient {
  signing_in = Server.account.sign_in("{name}@example.com", "a-password")
  as_user(name).with_login(anonymous().post_call(signing_in))
}

pub fn new_owner(name: Str, full_name: Str? = none) -> TestClient {
  invited(name, full_name: full_name).0
}

// Returns someone whom the admin has invited, and their account's id.
pub fn invited(name: Str, role: Role = :owner, full_name: Str? = none) -> (TestClient, Text) {
  (admin, since) = (signed_in("admin"), checkpoint())
  admin.send(Server.people.invite(full_name else name, "{name}@example.com", role))
  anonymous().send(Server.reset.set_password(mailed_code(name, since), "a-password"))
  (signed_in(name), id_of(admin, name))
}

pub fn id_of(staff: TestClient, name: Str) -> Text {
  everyone = staff.send(Server.people.list())
  copy (everyone.first_where(it => it.email == "{name}@example.com") else panic("not listed")).id
}

pub fn sign_in_by_form(tab: BrowserTab, name: Str, password: Str) {
  tab.type("Email", "{name}@example.com")
  tab.type("Password", password)
  tab.click("Sign in")
}

pub fn set_business(groomer: TestClient, business: Business) {
  saved = groomer.send(Server.business.settings())
  _ = groomer.send(Server.business.update(Edit.of(saved, business)))
}

// ## Dogs

pub fn add_dog(owner: TestClient, name: Str) -> Text {
  owner.send(Server.dogs.add(Details { name }))
}

pub fn id_named(groomer: TestClient, name: Str) -> Text {
  listed = groomer.send(Server.round.list())
  copy (listed.first_where(dog => dog.details.name == name) else panic("it's not listed")).id
}

pub fn summary_of(reader: TestClient, id: Str) -> DogSummary {
  reader.send(Server.dog_page.get(id)).dog.value
}

pub fn visits_of(reader: TestClient, id: Str) -> List<Visit> {
  reader.send(Server.dog_page.get(id)).visits
}

pub fn seen_offer(reader: TestClient, id: Str, length: Length) -> Seen<Grounds> {
  page = reader.send(Server.dog_page.get(id))
  Seen.of(Grounds {
    offer: page.offers[Int(length)],
    currency: page.currency,
    latest_visit: page.visits.last(),
  })
}

pub fn archive_dog(groomer: TestClient, id: Str) {
  booked = summary_of(groomer, id).booking
  groomer.send(Server.terms.archive(id, Seen.of(booked)))
}

// Sends the call that moves a dog to this owner, and keeps its address and phone.
pub fn move_to(groomer: TestClient, id: Str, name: Str) {
  details = summary_of(groomer, id).details
  contact = Contact { address: details.address, phone: details.phone }
  _ = groomer.send(Server.moves.move_dog(id, id_of(groomer, name), Edit.of(contact, contact)))
}

// ## Bookings and requests

pub fn start_at(clock: Str) -> schedule.Start {
  time.TimeOfDay.parse(clock.pad_start(5, fill: '0')) else panic("that's not a time")
}

pub fn plan_for(days: Int, at: Str = "9:00", minutes: Int = 90) -> Plan {
  Plan { date: days_ahead(days), start: start_at(at), minutes }
}

// Sends a plan from a screen that's up to date.
pub fn send_plan(groomer: TestClient, id: Str, plan: Plan, missed: time.Date? = none) {
  dog = summary_of(groomer, id)
  _ = groomer.send(
    Server.bookings.book(
      id,
      Seen.of(dog.waiting?.request),
      Edit.of(Plan(dog.booking), plan),
      missed: missed,
    )
  )
}

pub fn book_in(groomer: TestClient, id: Str, days: Int, at: Str = "9:00", minutes: Int = 90) {
  send_plan(groomer, id, plan_for(days, at: at, minutes: minutes))
}

pub fn booking_of(reader: TestClient, id: Str) -> Booking? { summary_of(reader, id).booking }

pub fn request_for(days: Int, note: Str = "") -> Request {
  Request { date: days_ahead(days), note }
}

pub fn request_of(reader: TestClient, id: Str) -> Request? {
  summary_of(reader, id).waiting?.request
}

pub fn ask_for(owner: TestClient, id: Str, days: Int, note: Str = "") {
  _ = owner.send(
    Server.requests.ask(id, Edit.of(request_of(owner, id), request_for(days, note: note)))
  )
}

// ## The diary

pub fn diary_in(groomer: TestClient, days: Int) -> Diary {
  groomer.send(Server.diary.open(days_ahead(days)))
}

pub fn stops_in(groomer: TestClient, days: Int) -> List<(Text, Status)> {
  diary_in(groomer, days).stops.map(stop => (copy stop.dog.details.name, stop.status))
}

pub fn tight_in(groomer: TestClient, days: Int) -> List<Text> {
  diary_in(groomer, days).stops
    .filter(stop => stop.is_tight)
    .map(stop => copy stop.dog.details.name)
}

pub fn record_biscuits_visit(van: BrowserTab) {
  for step in ["Record visit for Biscuit", "Tangle-free", "Teddy, 19 mm", "Save visit"] {
    van.click(step)
  }
}

// ## Mail

// `whole` is all that the relay was sent.
pub data SentMail { to: Text, first_line: Text, whole: Text }

// Returns each mail that `deed` sends, in the order of these names. It may send none to anyone
// else.
pub fn mail_sent(names: [Str], deed: fn()) -> List<SentMail> {
  wait(20s)
  since = checkpoint()
  deed()
  wait(20s)
  sent = names.flat_map(name => {
    since.outgoing_calls("MAIL {name}@example.com").map(mail => SentMail {
      to: name,
      first_line: mail.body.lines()[0],
      whole: "{mail.text}\n{mail.body}",
    })
  })

  expect since.outgoing_calls("MAIL").size == sent.size
  sent
}

// Returns just the first lines, for mail that all goes to one person.
pub fn mail_to(name: Str, deed: fn()) -> List<Text> {
  mail_sent([name], deed).map(mail => copy mail.first_line)
}

// Returns the code at the end of the link that begins the newest mail to them.
pub fn mailed_code(name: Str, since: Checkpoint) -> Text {
  to_them: Text = "MAIL {name.lower_ascii()}@example.com"
  expect becomes_true(20s, () => not since.outgoing_calls(to_them).is_empty())
  line = copy last_as_reply(since.outgoing_calls(to_them)).body.lines()[0]
  Text(line.cut('#').1 else panic("the mail has no link"))
}
