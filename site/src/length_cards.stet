// The choice between shorter cuts and earlier visits, with a card for each length.
import ../../share/money { Currency, Money }
import ../../src/dog_page { DogPage }
import ../../src/offers { Estimate, Offer }
import ./portrait { Portrait }
import ./wording { amount, weeks }

pub view LengthCards(dog: DogPage) {
  <section>
    <hgroup>
      <h2>"A shorter cut, or an earlier visit?"</h2>
      <p>
        "The longest gap that has proved safe for {dog.details.name} at each length, and what a year of keeping to it costs."
      </p>
    </hgroup>
    <div class="offers">
      for offer in dog.offers { <LengthCard dog={dog} offer={offer}/> }
    </div>
  </section>
}

view LengthCard(dog: DogPage, offer: Offer) {
  live worn = dog.offers.first_where(it => it.length == dog.visits.last()?.length)
  live is_worn = @worn?.length == offer.length

  <article class="card offer offer-{offer.length.name}">
    <header>
      <Portrait length={offer.length}/>
      <h3>{offer.length.title()}</h3>
      if @is_worn { <span class="badge">"Last cut"</span> }
    </header>
    <div class="figures">
      if offer.estimate is some(estimate) {
        <p class="gap"><strong>{weeks(estimate.days)}</strong> <small>"between visits"</small></p>
        <Cost offer={offer} estimate={estimate} currency={dog.currency}/>
        if not @is_worn
            and estimate.yearly_cost is some(cost)
            and @worn?.estimate?.yearly_cost is some(present) {
          <p class="difference" class.success={cost < present}>
            {difference(cost - present, dog.currency)}
          </p>
        }
        if offer.tangled_after is some(days) and days <= estimate.days {
          <p class="caution warning">"Has also tangled after {weeks(days)}"</p>
        }
      } else {
        <p class="gap unknown">
          <strong>
            if offer.is_tried { "No safe gap yet" } else { "No estimate" }
          </strong>
          <small>{why_no_estimate(offer, @is_worn)}</small>
        </p>
        if offer.price is some(price) {
          <p class="cost"><small>"{amount(price, dog.currency)} a visit"</small></p>
        }
      }
    </div>
  </article>
}

view Cost(offer: Offer, estimate: Estimate, currency: Currency) {
  visits = estimate.visits_a_year.with_noun("visit", "visits")

  <p class="cost">
    if estimate.yearly_cost is some(cost) and offer.price is some(price) {
      <strong>"{amount(cost, currency)} a year"</strong>
      <small>"{visits} at {amount(price, currency)}"</small>
    } else {
      <strong>"{visits} a year"</strong>
      <small>"No price set yet"</small>
    }
  </p>
}

fn difference(more: Money, currency: Currency) -> Text {
  if more == 0 { return "The same as the last cut" }
  "{amount(more.abs(), currency)} {if more < 0 { "less" } else { "more" }} than the last cut"
}

fn why_no_estimate(offer: Offer, is_worn: Bool) -> Text {
  if offer.matted_after is some(days) { return "Matted after {weeks(days)}" }
  if offer.tangled_after is some(days) { return "Tangled after {weeks(days)}" }
  if is_worn { "The next visit will tell" } else { "Not tried yet" }
}
