// Takes generated steps on both the real server and a plain model, and compares what each owner and
// the groomer are sent, and how much mail there is, after every one. The model is written from
// NOTES.md and README.md, and calls none of the server's code.
import calls { Edit, Seen }
import server/scenarios { TestClient, checkpoint, kill, start, wait }
import ../share/grooming { Arrival, Length }
import ../share/schedule { Lateness, Plan, Request }
import ./bookings
import ./coat { Visit }
import ./dog_page { DogPage }
import ./helpers {
  add_dog, archive_dog, days_ahead, move_to, new_owner, plan_for, request_for, signed_in,
}
import ./main { play }
import ./outlook { CoatStatus }
import ./requests
import ./round
import ./terms
import ./visits

// Days are counted from today. There are few of them, and two lengths, so that gaps often tie and
// days are often taken. The gaps from the older weeks to the newer fall on both sides of 26 weeks.
type Week = Int where 0 <= it <= 11 or 35 <= it <= 36
type Ahead = Int where 0 <= it <= 30

data Report {
  weeks_ago: Week,
  arrival: Arrival,
  is_teddy: Bool,
  was_cut_elsewhere: Bool,
  has_note: Bool = false,
}

type Step =
  | record(Report)
  | correct(which: u8, Report)
  | reword(which: u8)
  | delete(which: u8)
  | book(Ahead)
  | ask(Ahead)
  | archive_or_restore
  | move_to_the_other_owner
  | restart

const names: [Str] = ["ann", "bo"]

// The Bool says whether a step is for the dog that began as Bo's, and not as Ann's.
type Steps = List<(Bool, Step)> where it.size <= 12

fn Report.day(self) -> Int { -7 * @weeks_ago }

fn Report.length(self) -> Length {
  if @is_teddy { :teddy } else { :short }
}

fn Report.visit(self) -> Visit {
  Visit {
    date: days_ahead(@day()),
    arrival: @arrival,
    length: @length(),
    was_cut_elsewhere: @was_cut_elsewhere,
    note: if @has_note { "Ears." } else { "" },
  }
}

// ## The model

// The reports are in the order that they were entered.
data Model {
  id: Text,
  owner: Int,   // a position in `names`
  start: Text,  // when its bookings start. diary_model.tests has ones that overlap.
  reports: List<Report> = [],
  booked: Int? = none,
  asked: Int? = none,
  is_archived: Bool = false,
  mailed_to: List<Int> = [],
}

fn Model.latest_before(self, day: Int) -> Report? {
  @reports.filter(report => report.day() < day).max_by(report => report.day())
}

// The reports of visits that came this many days after one that left this length.
fn Model.after(self, length: Length, days: Int) -> List<Report> {
  @reports.filter(report => {
    @latest_before(report.day()) is some(earlier)
      and earlier.length() == length
      and report.day() - earlier.day() == days
  })
}

fn Model.first_wait(self, length: Length, arrival: Arrival) -> Int? {
  for days in 7..=252 by 7 {
    if @after(length, days).any(report => report.arrival == arrival) { return days }
  }

  none
}

fn Model.safe_gap(self, length: Length) -> Int? {
  var safe: Int? = none
  for days in 7..=182 by 7 {
    found = @after(length, days)
    if found.any(it => it.arrival == :matted) { break }
    if found.any(it => it.arrival == :tangle_free and not it.was_cut_elsewhere) { safe = days }
  }

  safe
}

fn Model.limit(self) -> Int? {
  last = try @latest_before(1)
  last.day() + try @safe_gap(last.length())
}

fn Model.has_matted_by(self, day: Int) -> Bool {
  last = @latest_before(1) else return false
  @first_wait(last.length(), :matted) is some(days) and last.day() + days <= day
}

fn Model.status(self) -> CoatStatus? {
  if @reports.is_empty() { return none }
  limit = @limit() else return if @has_matted_by(7) { :may_mat } else { :no_estimate }
  if limit < 0 { :past_limit } else if limit <= 7 { :nearing_limit } else { :within_limit }
}

fn Model.booking(self) -> Int? {
  day = try @booked
  if @has_visit_on(day) { none } else { day }
}

fn Model.lateness(self, planned: Int?) -> Lateness? {
  day = try planned
  if @has_matted_by(day) { return :has_matted_by_then }
  if @limit() is some(limit) and limit < day { :after_limit } else { none }
}

fn Model.request(self) -> Request? { @asked.map(day => request_for(day)) }

fn Model.has_visit_on(self, day: Int) -> Bool { @reports.any(report => report.day() == day) }

// Its owner is mailed about a report that has just been saved if it's recent, and the latest.
fn Model.tell_owner(edit self, report: Report) {
  if report.weeks_ago <= 1 and @latest_before(1) == report { @mailed_to.push(@owner) }
}

// ## The comparison

fn status_for(is_valid: Bool) -> Int {
  if is_valid { 200 } else { 400 }
}

fn Model.take_step(edit self, gail: TestClient, step: Step) {
  match step {
    :record(report) => {
      is_valid = not @is_archived and not @has_visit_on(report.day())
      reply = gail.post_call(Server.visits.record(@id, report.visit()))
      expect reply.status() == status_for(is_valid)
      if is_valid {
        @reports.push(report)
        @tell_owner(report)
      }
    }
    :correct(which, report) => if not @reports.is_empty() {
      at = Int(which) % @reports.size
      was = @reports[at].visit()
      is_valid = @reports[at].day() == report.day() or not @has_visit_on(report.day())
      reply = gail.post_call(Server.visits.correct(@id, was.date, Edit.of(was, report.visit())))
      expect reply.status() == status_for(is_valid)
      if is_valid {
        is_news = Report { ..@reports[at], has_note: report.has_note } != report
        @reports[at] = report
        if is_news { @tell_owner(report) }
      }
    }
    :reword(which) => if not @reports.is_empty() {
      was = @reports[Int(which) % @reports.size]
      @take_step(gail, :correct(which, Report { ..was, has_note: not was.has_note }))
    }
    :delete(which) => if not @reports.is_empty() {
      removed = @reports.remove(Int(which) % @reports.size)
      gail.send(Server.visits.delete(@id, Seen.of(removed.visit())))
    }
    :book(day) => {
      is_valid = not @is_archived and not @has_visit_on(day)
      change = Edit.of(
        @booking().map(was => plan_for(was, at: @start)) else Plan {},
        plan_for(day, at: @start),
      )
      expect gail.post_call(Server.bookings.book(@id, Seen.of(@request()), change)).status()
        == status_for(is_valid)
      if is_valid {
        if @booking() != day {
          @mailed_to.push(@owner)
          @asked = none
        }

        @booked = day
      }
    }
    :ask(day) => {
      is_valid = not @is_archived and day > 0
      asking = Server.requests.ask(@id, Edit.of(@request(), request_for(day)))
      expect signed_in(names[@owner]).post_call(asking).status() == status_for(is_valid)
      if is_valid { @asked = day }
    }
    :archive_or_restore => {
      if @is_archived { gail.send(Server.terms.restore(@id)) } else { archive_dog(gail, @id) }
      if @booking() is not none { @mailed_to.push(@owner) }
      @is_archived = not @is_archived
      @booked = none
      @asked = none
    }
    :move_to_the_other_owner => {
      @owner = 1 - @owner
      @asked = none
      move_to(gail, @id, names[@owner])
    }
    :restart => {
      kill()
      start([])
    }
  }
}

fn Model.check_page(self, page: DogPage) {
  dog = page.dog.value
  expect page.visits == @reports.sorted_by(report => report.day()).map(report => report.visit())
  expect dog.outlook?.status == @status()
  expect dog.outlook?.limit == @limit().map(day => days_ahead(day))
  expect dog.booking?.date == @booking().map(day => days_ahead(day))
  expect dog.booking?.lateness == @lateness(@booking())
  expect dog.waiting?.request == @request() and dog.waiting?.lateness == @lateness(@asked)
  expect dog.is_archived == @is_archived
  for length in Length.all {
    offer = page.offers[Int(length)]
    expect offer.estimate?.days == @safe_gap(length)
    expect offer.tangled_after == @first_wait(length, :tangled)
    expect offer.matted_after == @first_wait(length, :matted)
  }
}

// Each dog begins with a history, since a dozen steps would seldom build one.
fn first_steps() -> List<(Bool, Step)> {
  history: [(Bool, Week, Arrival)] = [
    (false, 2, :tangle_free), (false, 11, :tangled), (false, 8, :tangle_free), (false, 4, :matted),
    (true, 36, :matted), (true, 9, :tangle_free), (true, 1, :tangled), (true, 4, :tangle_free),
  ]

  history.map(((is_bos, weeks_ago, arrival)) => {
    (is_bos, Step.record(Report { weeks_ago, arrival, is_teddy: true, was_cut_elsewhere: false }))
  })
}

test "the estimates and the mail follow as visits are back-filled, corrected, moved and deleted" (
  steps: Steps,
) with scenarios {
  set_time_limit(5m)
  play(() => {
    (gail, owners) = (signed_in("admin"), names.map(name => new_owner(name)))
    var models = [0, 1].map(owner => Model {
      id: add_dog(owners[owner], "Biscuit"),
      owner,
      start: "{9 + 2 * owner}:00",
    })

    since = checkpoint()
    for (is_bos, step) in first_steps() { models[Int(is_bos)].take_step(gail, step) }
    wait(20s)

    for (is_bos, step) in steps {
      models[Int(is_bos)].take_step(gail, step)
      wait(20s)
      board = gail.send(Server.round.list())
      expect board.size == 2
      for model in models {
        page = owners[model.owner].send(Server.dog_page.get(model.id))
        model.check_page(page)
        row = board.first_where(it => it.id == model.id) else panic("it's not on the board")
        expect row == page.dog.value
        expect owners[1 - model.owner].send(Server.dog_page.get(model.id)) fails e
          and e.kind is :not_found
      }

      for i, name in names {
        theirs = board.filter(row => models.any(model => model.id == row.id and model.owner == i))
        expect owners[i].send(Server.round.list()) == theirs
        expect since.outgoing_calls("MAIL {name}@example.com").size
          == models.sum(model => model.mailed_to.count(owner => owner == i))
      }
    }
  })
}
