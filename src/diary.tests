import calls { Seen }
import server/scenarios { TestClient, wait }
import ./account { joined, signed_in }
import ./bookings { book_in, id_named }
import ./business { Business, set_business }
import ./dogs { add_dog }
import ./main { play, play_on_old_data }
import ./sample_round { ThreeDogs, biscuits_year, three_dogs }
import ./terms { archive_dog }
import ./visits { days_ago, visit }

with scenarios

fn diary_in(groomer: TestClient, days: Int) -> Diary {
  groomer.send(Server.diary.open(days_ago(-days)))
}

pub fn stops_in(groomer: TestClient, days: Int) -> List<(Text, Status)> {
  diary_in(groomer, days).stops.map(stop => (copy stop.dog.details.name, stop.status))
}

pub fn tight_in(groomer: TestClient, days: Int) -> List<Text> {
  diary_in(groomer, days).stops
    .filter(stop => stop.is_tight)
    .map(stop => copy stop.dog.details.name)
}

test "stops go by their start, then those with no time, and then other dogs that had a visit" {
  play_on_old_data(() => {
    (gail, ann) = (signed_in("admin"), joined("ann"))
    (abe, biscuit, nell) = (add_dog(ann, "Abe"), add_dog(ann, "Biscuit"), add_dog(ann, "Nell"))
    book_in(gail, biscuit, 10, at: "14:00")
    book_in(gail, nell, 10, at: "9:45")
    wait(24h * 10)
    for id in [abe, biscuit] {
      gail.send(Server.visits.record(id, visit(-10, :tangled, :teddy)))
    }

    expect stops_in(gail, 10) == [
      ("Nell", :stands(none)), ("Biscuit", :done), ("Waffle", :stands(none)),
      ("Abe", :done_unbooked),
    ]

    wait(24h)
    archive_dog(gail, biscuit)
    expect stops_in(gail, 10) == [
      ("Nell", :no_visit_recorded), ("Waffle", :no_visit_recorded), ("Abe", :done_unbooked),
      ("Biscuit", :done_unbooked),
    ]

    book_in(gail, nell, 13)
    expect diary_in(gail, 13).week.map(day => (day.date.day, day.stops))
      == [(8, 0), (9, 0), (10, 0), (11, 3), (12, 0), (13, 0), (14, 1)]
  })
}

test "a stop is tight if it starts within the travel time of another owner's" {
  play(() => {
    ThreeDogs { gail, biscuit, nell, waffle, .. } = three_dogs()
    book_in(gail, biscuit, 10)
    book_in(gail, waffle, 10, at: "10:30")
    expect tight_in(gail, 10) == ["Waffle"]
    book_in(gail, biscuit, 10, at: "8:45")
    expect tight_in(gail, 10).is_empty()
    set_business(gail, Business { travel_minutes: 16 })
    expect tight_in(gail, 10) == ["Waffle"]

    // Only the stop just before counts, and Biscuit's is at the same house as Nell's.
    set_business(gail, Business { travel_minutes: 120 })
    book_in(gail, nell, 10, at: "12:00", minutes: 15)
    book_in(gail, biscuit, 10, at: "12:15")
    expect tight_in(gail, 10) == ["Nell"]
    set_business(gail, Business { travel_minutes: 0 })
    expect tight_in(gail, 10).is_empty()
  })
}

test "a stop at midnight is tight after one that ends then" {
  play(() => {
    ThreeDogs { gail, nell, waffle, .. } = three_dogs()
    book_in(gail, nell, 10, at: "23:00", minutes: 60)
    book_in(gail, waffle, 11, at: "0:00")
    expect tight_in(gail, 10).is_empty() and tight_in(gail, 11) == ["Waffle"]
  })
}

test "the diary opens on the business's today, goes to any day, and is closed to owners" {
  play(() => {
    (gail, ann, _) = biscuits_year()
    set_business(gail, Business { time_zone: "Pacific/Honolulu" })
    expect gail.send(Server.diary.open(none)).date == days_ago(1)
    for text in ["0000-01-01", "9999-12-31"] {
      date = time.Date.parse(text) else never
      expect gail.send(Server.diary.open(date)).week.any(day => day.date == date)
    }

    expect ann.send(Server.diary.open(none)) fails e
      and e.message == "Only a groomer can open the diary."
  })
}
