// The mail that tells an owner there's a new or corrected report to read. It has a link, and none
// of the findings.
import json { Json }
import time
import server/backend { Tx }
import server/jobs
import ./access { Dog }
import ./business { Business }
import ./owner_mail
import ./state { database }

data Notice {
  owner_id: Text,
  dog_id: Text,
  dog_name: Text,
  business_name: Text,
  is_correction: Bool = false,
}

Notice is Json { is_saved = true }

data Notices {}

Notices is jobs.Queue {
  name = "report_notices"
  Value = Notice
}

const max_days_late = 7

// `dog` is as it was before the visit was saved on `date`. For a correction, `replaces` is the date
// that the visit had. Filling in or correcting a dog's past sends nothing.
pub fn announce(
  edit tx: Tx,
  business: Business,
  dog: Dog,
  date: time.Date,
  replaces: time.Date? = none,
) {
  is_latest = dog.visits.all(visit => visit.date < date or visit.date == replaces)
  if not is_latest or time.days_between(date, business.today(tx.now)) > max_days_late { return }

  notice = Notice {
    owner_id: dog.owner_id,
    dog_id: dog.id,
    dog_name: dog.profile.name,
    business_name: business.name,
    is_correction: replaces is not none,
  }

  Notices {}.add(edit tx, dog.owner_id, notice)
}

// Runs until the server stops.
pub fn send_all() {
  Notices {}.run_calls(database, :one_peer, job => send(job.value, job.idempotency_key))
}

fn send(notice: Notice, key: Str) {
  Notice { owner_id, dog_id, business_name, .. } = notice
  (subject, lead) = notice.wording()
  owner_mail.send(owner_mail.Letter { owner_id, dog_id, business_name, subject, lead }, key)
}

// Returns the subject, and the line that leads to the link.
fn Notice.wording(self) -> (Text, Text) {
  if @is_correction {
    (
      "{@dog_name}'s grooming report was corrected",
      "The groomer has corrected {@dog_name}'s latest report. Please read it again:",
    )
  } else {
    (
      "{@dog_name}'s grooming report",
      "See how {@dog_name}'s coat held up, and choose a length for next time:",
    )
  }
}
