// The length that an owner wants next time.
import calls { Seen }
import server/backend { User }
import server/private_rows { Private }
import ../share/grooming { Length }
import ../share/money { Currency }
import ./access { Dog }
import ./as_saved
import ./coat { Visit }
import ./offers { Offer }
import ./rows { Choice, Report }
import ./state { State }
import ./terms

// `is_fresh` is false if the latest report isn't the one that they had when they chose.
pub data Wanted { length: Length, is_fresh: Bool }

pub fn wanted(dog: Dog) -> Wanted? {
  claim result?.length == dog.choice?.length

  choice = try dog.choice
  Wanted { length: choice.length, is_fresh: choice.answers == latest_report(dog) }
}

fn latest_report(dog: Dog) -> Report? {
  Visit { date, arrival, length, was_cut_elsewhere, .. } = try dog.visits.last()
  Report { date, arrival, length, was_cut_elsewhere }
}

// All that an owner chooses a length by.
pub data Grounds { offer: Offer, currency: Currency, latest_visit: Visit? }

// `seen` has what they were shown, so they can't agree to anything else unawares.
export mutation choose(user: User, edit db: State, id: Text, seen: Seen<Grounds>) {
  spec shown = seen.value
  claim if succeeds {
    as_saved.choice(db, id)?.length == shown.offer.length
      and db.choices.differs_only_at(old db.choices, id)
  }

  claim if succeeds {
    shown.currency == db.business.currency and any visits: List<Visit> {
      as_saved.is_history(old db, id, visits)
        and shown.latest_visit == visits.last()
        and shown.offer == offers.offer(
          visits,
          shown.offer.length,
          as_saved.terms(old db, id).price,
          db.business.extras,
        )
    }
  }

  // The harm that must never happen: a choice passes for the answer to a report that its owner
  // wasn't shown. However the history changes, it's fresh just while the latest report is the same.
  claim every later: Dog {
    if succeeds and later.choice == as_saved.choice(db, id) {
      wanted(later)?.is_fresh == say_the_same(later.visits.last(), shown.latest_visit)
    }
  }

  dog = access.own_dog(db, user, id)
  terms.check_not_archived(dog)
  length = seen.value.offer.length
  seen.check_unchanged(Grounds {
    offer: offers.offer(dog.visits, length, dog.terms.price, db.business.extras),
    currency: db.business.currency,
    latest_visit: dog.visits.last(),
  })

  db.choices.put(id, Private(dog.owner_id, Choice { length, answers: latest_report(dog) }))
}

// Whether two reports differ in nothing but their notes, or neither exists.
spec fn say_the_same(a: Visit?, b: Visit?) -> Bool {
  a.map(visit => Visit { ..visit, note: "" }) == b.map(visit => Visit { ..visit, note: "" })
}
