// The mail that tells an owner what the groomer has done about their dog's next visit.
import json { Json }
import time
import zone
import server/backend { Tx }
import server/jobs
import ../share/schedule { Booking }
import ./access { Dog }
import ./business { Business }
import ./owner_mail { Letter }
import ./state { database }

pub type Event = booked | changed | canceled | declined

// What a new day or start is called, given the booking that stood before it, if any did.
pub fn Event.replacing(standing: Booking?) -> Event {
  if standing is none { :booked } else { :changed }
}

// It doesn't say which warning a late booking has, since one of them is a finding.
data Notice {
  owner_id: Text,
  dog_id: Text,
  dog_name: Text,
  business_name: Text,
  event: Event,
  date: time.Date,
  start: Text?,
  is_late: Bool,
}

Event is Json
Notice is Json { is_saved = true }

data Notices {}

Notices is jobs.Queue {
  name = "booking_notices"
  Value = Notice
}

pub fn announce(edit tx: Tx, business: Business, dog: Dog, event: Event, booking: Booking) {
  notice = Notice {
    ..Notice(business, dog, event, booking.date),
    start: booking.slot?.start_text(),
    is_late: booking.lateness is not none,
  }

  Notices {}.add(edit tx, dog.owner_id, notice)
}

pub fn announce_declined(edit tx: Tx, business: Business, dog: Dog, date: time.Date) {
  Notices {}.add(edit tx, dog.owner_id, Notice(business, dog, :declined, date))
}

fn Notice.new(business: Business, dog: Dog, event: Event, date: time.Date) -> Notice {
  Notice {
    owner_id: dog.owner_id,
    dog_id: dog.id,
    dog_name: dog.profile.name,
    business_name: business.name,
    event,
    date,
    start: none,
    is_late: false,
  }
}

// Runs until the server stops. An owner's mails go one at a time, so that a later one doesn't
// overtake an earlier, unless that has to be tried again.
pub fn send_all() {
  Notices {}.run_calls(
    database,
    :one_peer,
    job => owner_mail.send(job.value.letter(), job.idempotency_key),
    options: jobs.Options { max_concurrent_per_owner: 1 },
  )
}

fn Notice.letter(self) -> Letter {
  (subject, news) = @wording()
  warning = if @is_late { " That day is late for the coat." } else { "" }
  Letter {
    owner_id: @owner_id,
    dog_id: @dog_id,
    business_name: @business_name,
    subject,
    lead: "{news}{warning}\n\n{@dog_name}'s page always has the latest:",
    // Without this, the owner would wait for a van that never comes.
    if_removed: if @event is :canceled { "{news}{warning}" } else { none },
  }
}

// Returns the subject, and the sentence that says what has happened.
fn Notice.wording(self) -> (Text, Text) {
  var day = zone.format("%A, %B %-d, %Y", @date.start_of_day())
  if @start is some(start) { day.add(", at {start}") }

  match @event {
    :booked => ("{@dog_name}'s visit is booked", "{@dog_name} is booked for {day}.")
    :changed => ("{@dog_name}'s visit has changed", "{@dog_name}'s visit has changed to {day}.")
    :canceled =>
      ("{@dog_name}'s visit is canceled", "{@dog_name}'s visit is canceled. It was for {day}.")
    :declined => (
      "Your request for {@dog_name} was declined",
      "The groomer has declined your request for {day}. That changes no booking.",
    )
  }
}
