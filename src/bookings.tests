import test_tabs { css }
import server/scenarios { TestClient, wait }
import ./dog_page
import ./main { play }
import ./sample_round { biscuits_year }
import ./visits { days_ago, visit, with_biscuit }

with scenarios

pub fn book_in(groomer: TestClient, id: Str, days: Int) {
  was = booking_of(groomer, id)?.date
  _ = groomer.send(Server.bookings.book(id, Edit.of(was, days_ago(-days))))
}

fn booking_of(reader: TestClient, id: Str) -> Booking? {
  reader.send(Server.dog_page.get(id)).booking
}

test "a booking that's too late is pointed out to the owner and on the board" with test_tabs {
  play(() => {
    (gail, ann, id) = biscuits_year()
    expect ann.open_tab("/dogs/{id}").is_visible("Call 555-0142 to book")
    van = gail.open_tab("/dogs/{id}")
    van.click("Book a visit")
    van.type("Date of next visit", "2027-03-08")
    van.click("Save booking")
    van.click("Dogs")
    expect van.texts(css(".booked")) == ["Mar 8, 2027", "After the limit"]
    expect ann.open_tab("/dogs/{id}").texts(css(".booking > *"))
      == ["Next visit: Monday, March 8, 2027", "After the limit"]

    for step in ["Biscuit", "Change", "Clear the date", "Save booking"] { van.click(step) }
    expect van.is_visible("No visit is booked.")
  })
}

test "a booking after a wait that once matted is pointed out, even if the dog has no limit"
    with test_tabs {
  play(() => {
    (gail, ann, id) = with_biscuit([visit(42, :tangled, :teddy), visit(0, :matted, :teddy)])
    book_in(gail, id, 41)
    expect gail.open_tab("/").texts(css(".booked")) == ["Apr 11, 2027"]

    book_in(gail, id, 42)
    expect gail.open_tab("/").texts(css(".booked")) == ["Apr 12, 2027", "Has matted by then"]
    for reader in [gail, ann] {
      expect reader.open_tab("/dogs/{id}").texts(css(".booking .danger")) == ["Has matted by then"]
    }
  })
}

test "a booking in the wrong year doesn't look on the board like one for next week" with test_tabs {
  play(() => {
    (gail, _, id) = with_biscuit([visit(35, :tangled, :teddy)])
    book_in(gail, id, 366 + 7)
    expect gail.open_tab("/").texts(css(".booked")) == ["Mar 8, 2028"]
  })
}

// Biscuit's limit is in 5 days, and in 15 he'll have gone as long as once left him matted.
test "a booking on the day of the limit is in time" {
  play(() => {
    (gail, _, id) = biscuits_year()
    cases: [(Int, Lateness?)] = [
      (0, none), (5, none), (6, :after_limit), (14, :after_limit), (15, :has_matted_by_then),
    ]
    for (days, expected) in cases {
      book_in(gail, id, days)
      expect booking_of(gail, id) == Booking { date: days_ago(-days), lateness: expected }
    }
  })
}

test "a booking ends when it's kept, canceled or missed" {
  play(() => {
    (gail, _, id) = with_biscuit([])
    book_in(gail, id, 0)
    match each("kept", "canceled", "missed") {
      "kept" => gail.send(Server.visits.record(id, visit(0, :tangled, :teddy)))
      "canceled" => _ = gail.send(Server.bookings.book(id, Edit.of(some(days_ago(0)), none)))
      else => wait(24h)
    }

    expect booking_of(gail, id) is none
  })
}

test "an owner can't book, and nobody can book a day that's over" {
  play(() => {
    (gail, ann, id) = with_biscuit([visit(0, :tangled, :teddy)])
    expect book_in(ann, id, 7) fails e and e.message == "Only a groomer can book a visit."
    expect book_in(gail, id, -1) fails e and e.message == "That day has already passed."
    expect book_in(gail, id, 0) fails e and e.message == "Biscuit has already had a visit today."
  })
}
