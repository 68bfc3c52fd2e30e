// What each length would mean for one dog: how often it has to be groomed, and what that costs.
import ../share/grooming { Length }
import ../share/money { Money, Price }
import ./business { Extras }
import ./coat { Gap, Visit }

// The safe gap, and what it takes to keep to it. There's no cost until the dog has a price.
pub data Estimate { days: Int, visits_a_year: Int, yearly_cost: Money? }

// `tangled_after` and `matted_after` are the shortest gaps that ended in those ways, in days.
pub data Offer {
  key length: Length,
  price: Money?,
  gaps: List<Gap>,  // Those that count. It's empty if the length is untried.
  estimate: Estimate?,
  tangled_after: Int?,
  matted_after: Int?,
}

pub fn offer(visits: [Visit], length: Length, own_price: Price?, extras: Extras) -> Offer {
  claim result.length == length
  claim result.estimate?.days == coat.longest_safe(coat.gaps(visits), length)

  // There's no estimate unless the dog was left at this length, and has been back since.
  claim if result.estimate is not none {
    any i in 1..visits.size { visits[i - 1].length == length }
  }

  // The harm that must never happen: an owner is told that a wait of over 26 weeks is safe.
  claim if result.estimate is some(found) { found.days <= 26 * 7 }

  // The visits that are paid for cover 52 weeks, and one fewer wouldn't.
  claim if result.estimate is some(found) {
    (found.visits_a_year - 1) * found.days < 364 <= found.visits_a_year * found.days
  }

  // A visit costs the dog's own price plus this length's extra, and a year costs all of its visits.
  // Neither is shown until the dog has a price.
  claim match own_price {
    some(own) => result.price?.units == own.units + extra_for(extras, length).units
    none => result.price is none
  }

  claim if result.estimate is some(found) {
    match result.price {
      some(price) => found.yearly_cost?.units == price.units * found.visits_a_year
      none => found.yearly_cost is none
    }
  }

  claim result.tangled_after == coat.shortest(coat.gaps(visits), length, :tangled)
  claim result.matted_after == coat.shortest(coat.gaps(visits), length, :matted)

  // The chart has every gap at this length, except a good one that a cut elsewhere helped or that
  // was over 26 weeks.
  claim result.gaps == coat.gaps(visits).filter(gap => {
    gap.length == length
      and not (gap.arrival == :tangle_free and (gap.was_cut_elsewhere or gap.days > 182))
  })

  history = coat.gaps(visits)
  price: Money? = own_price.map(own => own + extras.at(length))
  Offer {
    length,
    price,
    gaps: history.filter(gap => gap.length == length and gap.counts()),
    estimate: coat.longest_safe(history, length).map(days => estimate(days, price)),
    tangled_after: coat.shortest(history, length, :tangled),
    matted_after: coat.shortest(history, length, :matted),
  }
}

// The claims don't use `Extras.at`, so that they'd notice if it gave the wrong length's.
spec fn extra_for(extras: Extras, length: Length) -> Price {
  Extras { shaved, short, puppy, teddy, fluffy } = extras
  [shaved, short, puppy, teddy, fluffy][Int(length)]
}

const days_a_year = 52 * 7

fn estimate(days: Int, price: Money?) -> Estimate {
  visits_a_year = days_a_year.ceil_div(days)
  Estimate { days, visits_a_year, yearly_cost: price.map(amount => amount * visits_a_year) }
}

// The harm that must never happen: a dog has tangled or matted after some wait at a length, and its
// owner is told of only a longer one, or of none.
pub proof fn hides_no_bad_arrival(visits: [Visit], i: Int, own_price: Price?, extras: Extras) {
  require 0 <= i < visits.size - 1

  spec wait = visits[i + 1].date.day_number() - visits[i].date.day_number()
  claim if offer(visits, visits[i].length, own_price, extras) returns found {
    match visits[i + 1].arrival {
      :matted => found.matted_after is some(days) and days <= wait
      :tangled => found.tangled_after is some(days) and days <= wait
      :tangle_free => true
    }
  }
}
