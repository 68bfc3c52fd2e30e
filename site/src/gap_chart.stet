// The evidence behind the estimates: every gap that counts, on a line for its length.
import icons { Icon }
import locale
import ../../share/grooming { Arrival }
import ../../src/coat { Gap }
import ../../src/dog_page { DogPage }
import ../../src/offers { Offer }
import ./reports { tone }
import ./wording { weeks }

pub view GapChart(page: DogPage) {
  longest = page.offers.flat_map(offer => offer.gaps.map(gap => gap.days)).max() else return
  axis = Axis(longest)

  <section>
    <hgroup>
      <h2>"How we know"</h2>
      <p>
        "A gap is called safe only if {page.dog.value.details.name} once arrived tangle-free after it, and never matted after one as short at that length."
      </p>
    </hgroup>
    <figure class="card chart">
      for offer in page.offers { <Lane offer={offer} axis={axis}/> }
      <div class="lane axis" aria-hidden="true">
        <span>"Weeks"</span>
        <div class="track">
          for week in axis.ticks() key week {
            <span class="tick" style.left="{axis.percent(week * 7)}%">"{week}"</span>
          }
        </div>
      </div>
      <figcaption class="row">
        <span class="key"><span class="swatch"></span>"Longest safe gap"</span>
        for arrival in Arrival.all {
          <span class="key"><Mark arrival={arrival}/>{arrival.label}</span>
        }
      </figcaption>
    </figure>
  </section>
}

// Each kind of arrival has its own height, so a mat is never hidden by a good visit at the same
// gap.
view Lane(offer: Offer, axis: Axis) {
  <div class="lane lane-{offer.length.name}">
    <span>{offer.length.label}</span>
    <div class="track">
      if offer.estimate is some(estimate) {
        <div class="safe" style.width="{axis.percent(estimate.days)}%"></div>
      }
      for gap in offer.gaps key gap.end {
        <span
          class="spot {gap.arrival.name}"
          style.left="{axis.percent(gap.days)}%"
          role="img"
          tabindex="0"
          aria-label={describe(gap)}
          data-tip={describe(gap)}
        >
          <Mark arrival={gap.arrival}/>
        </span>
      }
      if offer.gaps.is_empty() { <small class="muted">"Not tried"</small> }
    </div>
  </div>
}

view Mark(arrival: Arrival) {
  drawing = match arrival {
    :tangle_free => icons.check
    :tangled => icons.minus
    :matted => icons.x
  }

  <span class="mark {tone(arrival)}"><Icon name={drawing}/></span>
}

fn describe(gap: Gap) -> Text {
  "{gap.arrival.label} after {weeks(gap.days)}, on {locale.date(gap.end)}"
}

// A scale in whole weeks, which ends just past the longest gap.
data Axis { weeks: Int, step: Int }

fn Axis.new(longest_days: Int) -> Axis {
  needed = longest_days / 7 + 1
  step = needed.ceil_div(8)
  Axis { weeks: needed.ceil_div(step) * step, step }
}

fn Axis.ticks(self) -> List<Int> { List.filled_by(@weeks / @step + 1, i => i * @step) }

fn Axis.percent(self, days: Int) -> F64 { (F64(days) * 1000.0 / F64(@weeks * 7)).round() / 10.0 }

expect Axis(1).ticks() == [0, 1]
expect Axis(400).ticks() == [0, 8, 16, 24, 32, 40, 48, 56, 64]
