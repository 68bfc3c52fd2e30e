// The length that an owner wants next time.
import calls { Seen }
import server/backend { User }
import server/private_rows { Private }
import ../share/grooming { Length }
import ./access { Dog }
import ./as_saved
import ./coat { Visit }
import ./offers { Offer }
import ./rows { Choice, Report }
import ./state { State }
import ./terms

// `is_fresh` is false if the latest report isn't the one that they had when they chose.
pub data Wanted { length: Length, is_fresh: Bool }

pub fn wanted(dog: Dog) -> Wanted? {
  claim result?.length == dog.choice?.length

  choice = try dog.choice
  Wanted { length: choice.length, is_fresh: choice.answers == latest_report(dog) }
}

fn latest_report(dog: Dog) -> Report? {
  Visit { date, arrival, length, was_cut_elsewhere, .. } = try dog.visits.last()
  Report { date, arrival, length, was_cut_elsewhere }
}

// `seen` has the gap and the cost that they were shown, so they can't agree to others unawares.
export mutation choose(user: User, edit db: State, id: Text, seen: Seen<Offer>) {
  claim if succeeds { as_saved.choice(db, id)?.length == seen.value.length }
  claim if succeeds {
    any visits: List<Visit> {
      as_saved.is_history(old db, id, visits)
        and seen.value == offers.offer(
          visits,
          seen.value.length,
          as_saved.terms(old db, id).price,
          db.business.extras,
        )
    }
  }

  // The harm that must never happen: a choice passes for the answer to a report that its owner
  // didn't have. However the history changes, it's fresh just while the latest report is the same.
  claim if succeeds {
    any visits: List<Visit> {
      as_saved.is_history(old db, id, visits) and every later: Dog {
        if later.choice == as_saved.choice(db, id) {
          wanted(later)?.is_fresh == say_the_same(later.visits.last(), visits.last())
        }
      }
    }
  }

  dog = access.own_dog(db, user, id)
  terms.check_not_archived(dog)
  length = seen.value.length
  seen.check_unchanged(offers.offer(dog.visits, length, dog.terms.price, db.business.extras))
  db.choices.put(id, Private(dog.owner_id, Choice { length, answers: latest_report(dog) }))
}

// Whether two reports differ in nothing but their notes, or neither exists.
spec fn say_the_same(a: Visit?, b: Visit?) -> Bool {
  a.map(visit => Visit { ..visit, note: "" }) == b.map(visit => Visit { ..visit, note: "" })
}
