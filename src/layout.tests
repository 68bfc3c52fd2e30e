// These measure the screens in a real browser, at widths from a phone's to a desktop's.
import calls { Edit }
import test_tabs { BoundingBox, BrowserTab, css }
import server/scenarios { TestClient, wait }
import ./business { Business }
import ./coat { Visit }
import ./dogs { Details }
import ./helpers {
  ask_for, book_in, id_named, invited, new_owner, set_business, signed_in, visit, visits_of,
}
import ./main { play }
import ./samples {
  ThreeDogs, a_full_day, full_round, play_on_old_data, with_biscuit, with_two_stops,
}
import ./visits

with scenarios, test_tabs

// ## Measuring

fn holds(outer: BoundingBox, inner: BoundingBox) -> Bool {
  outer.x <= inner.x
    and inner.x + inner.width <= outer.x + outer.width
    and outer.y <= inner.y
    and inner.y + inner.height <= outer.y + outer.height
}

fn widths() -> List<Int> {
  // A layout is tightest just after it takes over from a narrower one.
  after_breakpoints: List<Int> = [641, 769, 961]
  devices_and_past_faults: List<Int> = [390, 780, 820, 870, 900, 1_024]
  List.filled_by(25, i => 320 + i * 40)
    + after_breakpoints
    + devices_and_past_faults
    + [1_440, 1_920]
}

// These are wider inside on purpose. `.typed` ends in "…", a field scrolls, and the chart's marks
// and a table's rows reach into the margins. What holds a menu may have no box to measure.
const may_overflow = ".typed, .sr-only, input, select, option, textarea, .lane, .track, :has(table), div:has([aria-haspopup], [popovertarget])"

// Any box may be the one that cuts off what's in it, so this measures them all.
fn is_whole(tab: BrowserTab) -> Bool {
  boxes = css("html, nav, main, dialog, :is(main, dialog) :not({may_overflow})")
  if tab.overflows_horizontally(boxes) { return false }

  tab.count(css("table")) == 0
    or tab.bounding_box(css("table")).width <= tab.bounding_box(css("main > :has(table)")).width
}

// Resizes the tab to each width, and returns those at which `is_right` is false.
fn widths_that_fail(tab: BrowserTab, is_right: fn(Int) -> Bool) -> List<Int> {
  widths().filter(width => {
    tab.resize(width, 900)
    not is_right(width)
  })
}

fn widths_that_cut_off(tab: BrowserTab) -> List<Int> { widths_that_fail(tab, _ => is_whole(tab)) }

// ## Every screen, at every width

// Adds a dog that has the longest wording there can be in each place, and returns its id. Whatever
// people type is one word.
fn add_wordiest_dog(gail: TestClient) -> Text {
  (name, line) = ("W".repeat(40), "W".repeat(120))
  owner = new_owner("wy", "W".repeat(100))
  id = owner.send(Server.dogs.add(Details { name, breed: line, address: line, phone: line }))
  for found in [
    visit(7_300, :tangled, :fluffy), visit(1_700, :tangle_free, :fluffy),
    visit(700, :matted, :fluffy),
  ] {
    wordy = Visit { ..found, was_cut_elsewhere: true, note: "W".repeat(1_000) }
    gail.send(Server.visits.record(id, wordy))
  }

  book_in(gail, id, 365, at: "22:30")
  ask_for(owner, id, 182, note: "W".repeat(200))
  id
}

// Gail's round has every status and warning, and the longest of all that people type. Returns
// the ids of Biscuit, who has worn most lengths, and of the wordiest dog.
fn with_everything_to_show() -> (Text, Text) {
  (gail, ann, biscuit) = full_round()
  wordiest = add_wordiest_dog(gail)
  book_in(gail, id_named(gail, "Waffle"), 0)
  book_in(gail, id_named(gail, "Moss"), 0, at: "10:30")
  book_in(gail, biscuit, 10)
  ask_for(ann, biscuit, 20)
  ask_for(signed_in("tom"), id_named(gail, "Juno"), 20)
  (biscuit, wordiest)
}

test "no screen cuts off anything but what people type, at any width" {
  set_time_limit(5m)
  play(() => {
    (biscuit, wordiest) = with_everything_to_show()
    (name, address, button): (Str, Text, Text?) = each(
      ("admin", "/", none),
      ("admin", "/diary", none),
      ("admin", "/dogs/{biscuit}", none),
      ("admin", "/dogs/{wordiest}", none),
      ("admin", "/dogs/{wordiest}", "Change"),
      ("admin", "/dogs/{wordiest}", "Record a visit"),
      ("admin", "/dogs/{wordiest}", "Decline {"W".repeat(40)}'s request"),
      ("wy", "/", none),
      ("wy", "/dogs/{wordiest}", "Change request"),
    )

    tab = signed_in(name).open_tab(address)
    if button is some(label) { tab.click(label) }
    expect widths_that_cut_off(tab) == []
  })
}

test "the wordiest stop and one with no time are whole, at any width" {
  set_time_limit(2m)
  play_on_old_data(() => {
    gail = with_two_stops()
    wordiest = add_wordiest_dog(gail)
    book_in(gail, wordiest, 10, at: "15:30")
    ask_for(signed_in("wy"), wordiest, 182, note: "W".repeat(200))
    van = gail.open_tab("/diary?day=2027-03-11")
    expect van.count(css(".stop")) == 3 and van.count(css(".request")) == 1
    expect widths_that_cut_off(van) == []
  })
}

test "the form for running late is whole, at any width" {
  set_time_limit(2m)
  play(() => {
    ThreeDogs { gail, nell, .. } = a_full_day()
    for age in [70, 35] {
      gail.send(Server.visits.record(nell, visit(age, :matted, :teddy)))
    }

    book_in(gail, add_wordiest_dog(gail), 0, at: "22:30")
    van = gail.open_tab("/diary")
    van.click("Running late for Waffle")
    van.type("Delay", "30m")
    expect van.count(css(".stop-times")) == 4 and van.count(css("dialog .badge")) == 1
    expect widths_that_fail(van, width => {
      is_whole(van) and van.bounding_box(css("dialog")).width <= F64(width)
    }) == []
  })
}

// Biscuit is at his limit today and Waffle may mat, and each is booked for after he has matted.
fn with_two_late_dogs() -> TestClient {
  (gail, ann, alexandra) =
    (signed_in("admin"), new_owner("ann", "Ann"), new_owner("alex", "Alexandra Richardson-Smith"))
  biscuit = ann.send(Server.dogs.add(Details { name: "Biscuit", breed: "Cockapoo" }))
  waffle = alexandra.send(Server.dogs.add(Details {
    name: "Waffle",
    breed: "Cavalier King Charles Spaniel",
  }))

  for (id, found) in [
    (biscuit, visit(200, :tangled, :teddy)),
    (biscuit, visit(150, :matted, :teddy)),
    (biscuit, visit(80, :tangled, :teddy)),
    (biscuit, visit(40, :tangle_free, :teddy)),
    (waffle, visit(94, :tangled, :puppy)),
    (waffle, visit(45, :matted, :puppy)),
  ] {
    gail.send(Server.visits.record(id, found))
  }

  book_in(gail, biscuit, 20)
  book_in(gail, waffle, 10)
  gail
}

test "the board's statuses, warnings, dates and gaps are whole, at any width" {
  set_time_limit(2m)
  play(() => {
    van = with_two_late_dogs().open_tab("/")
    expect van.texts(css(".board .typed")).filter(text => text != "") == [
      "Waffle", "Cavalier King Charles Spaniel", "Alexandra Richardson-Smith",
      "Biscuit", "Cockapoo", "Ann",
    ]

    for width in widths() {
      van.resize(width, 900)
      expect van.texts(css(".board :is(.badge, .time-left, .limit, .booked.danger)")) == [
        "May mat", "Has matted after 7 weeks", "Has matted by then",
        "Nearing the limit", "At the limit today", "Mar 1", "Has matted by then",
      ]
      expect is_whole(van)
    }
  })
}

test "a stop with no visit recorded is whole, and so is the question about it, at any width" {
  set_time_limit(2m)
  play(() => {
    gail = signed_in("admin")
    wordiest = add_wordiest_dog(gail)
    book_in(gail, wordiest, 0)
    wait(24h)
    van = gail.open_tab("/diary?day=2027-03-01")
    van.click("Book again for {"W".repeat(40)}")
    van.type("Date of next visit", "2027-03-03")
    van.click("Save booking")
    expect van.count(css(".stop .badge.warning, dialog .alert, dialog .form-error")) == 3
    expect widths_that_cut_off(van) == []
  })
}

// ## Correcting a visit

const their_note =
  "Matted behind both ears. There is a sore under the left one, so please see a vet."

// Returns the tab in which Gail has just tried to save "Mine", after Gus changed the note to
// `note`.
fn with_clash_over(note: Str) -> (BrowserTab, Text) {
  was = visit(7, :matted, :shaved)
  (gail, _, id) = with_biscuit([was])
  van = gail.open_tab("/dogs/{id}")
  van.click("Correct the visit on Feb 22, 2027")
  van.type("Note for the owner", "Mine")
  theirs = Edit.of(was, Visit { ..was, note })
  _ = invited("gus", :groomer).0.send(Server.visits.correct(id, was.date, theirs))
  van.click("Save visit")
  (van, id)
}

test "after a clash, the other groomer's note and both buttons are within the form" {
  set_time_limit(2m)
  play(() => {
    note = each(Text(their_note), "W".repeat(1_000))
    (van, id) = with_clash_over(note)
    for width in widths() {
      van.resize(width, 900)
      expect van.texts(css("dialog .note")) == [note] and is_whole(van)
      form = van.bounding_box(css("dialog form"))
      expect ["Keep mine", "Use theirs"].all(button => holds(form, van.bounding_box(button)))
    }

    for step in ["Keep mine", "Save visit"] { van.click(step) }
    expect visits_of(signed_in("admin"), id).map(found => copy found.note) == ["Mine"]
  })
}

// Where each part of the open form is, from the form's own corner.
fn form_layout(tab: BrowserTab) -> List<BoundingBox> {
  form = tab.bounding_box(css("dialog form"))
  tab.bounding_boxes(css("dialog :is(h2, legend, label, input, textarea, button)"))
    .map(box => BoundingBox { ..box, x: box.x - form.x, y: (box.y - form.y).round() })
}

// A form takes its alignment and its wrapping from whatever it's drawn in, and a table's cells set
// both. No box moves when words are aligned within it, so this also checks where the form is.
test "a visit is corrected in a form that's laid out like a new visit's, at any width" {
  set_time_limit(3m)
  play(() => {
    (gail, _, id) = with_biscuit([visit(7, :matted, :shaved)])
    van = gail.open_tab("/dogs/{id}")
    layouts = ["Record a visit", "Correct the visit on Feb 22, 2027"].map(button => {
      van.click(button)
      expect van.count(css("table dialog")) == 0
      found = widths().map(width => {
        van.resize(width, 900)
        form_layout(van)
      })

      van.click("Cancel")
      found
    })

    expect layouts[0] == layouts[1]
  })
}

// ## The header

// The name has room to be read, and nothing in the header is off the screen or on top of another.
fn header_fits(tab: BrowserTab, width: Int) -> Bool {
  window = BoundingBox { x: 0.0, y: 0.0, width: F64(width), height: 900.0 }
  controls = tab.bounding_boxes(css(".shell > header :is(a, button)"))
  brand = tab.bounding_box(css(".brand"))
  holds(tab.bounding_box(css(".shell > header")), brand)
    and brand.width >= 120.0
    and tab.bounding_boxes(css(".brand, .to-answer")).all(box => holds(window, box))
    and controls.all(
      box => holds(window, box) and controls.count(other => other.overlaps(box)) == 1
    )
    and not tab.overflows_horizontally(css("html, .shell > header, .shell > header :is(nav, a)"))
}

test "any name fits the header or is marked as shortened, and leaves every link in reach" {
  set_time_limit(5m)
  play(() => {
    (gail, ann, id) = with_biscuit([])
    ask_for(ann, id, 7)
    name = each(Business {}.name, "Pampered Paws Mobile Dog Grooming", "W".repeat(40))
    set_business(gail, Business { name })
    (reader, address) = each((gail, "/"), (gail, "/diary"), (ann, "/"))
    tab = reader.open_tab(address)
    expect tab.texts(css(".brand")) == [name]
    expect widths_that_fail(tab, width => header_fits(tab, width)) == []
  })
}
