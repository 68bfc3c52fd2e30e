// The choice between shorter cuts and earlier visits, with a card for each length.
import calls
import icons { Icon }
import ../../share/money { Currency, Money }
import ../../src/choices { Grounds }
import ../../src/dog_page { DogPage }
import ../../src/offers { Estimate, Offer }
import ./portrait { Portrait }
import ./wording { amount, weeks }

pub view LengthCards(page: DogPage) {
  <section>
    <hgroup>
      <h2>"A shorter cut, or an earlier visit?"</h2>
      <p>
        "The longest gap that has proved safe for {page.dog.value.details.name} at each length, and what a year of keeping to it costs."
      </p>
    </hgroup>
    <div class="offers">
      for offer in page.offers { <LengthCard page={page} offer={offer}/> }
    </div>
  </section>
}

view LengthCard(page: DogPage, offer: Offer) {
  live worn = page.offers.first_where(it => it.length == page.visits.last()?.length)
  live is_worn = @worn?.length == offer.length

  <article
    class="card offer offer-{offer.length.name}"
    class.chosen={page.dog.value.wanted?.length == offer.length}
    tabindex="-1"
  >
    <header>
      <Portrait length={offer.length}/>
      <h3>{offer.length.title()}</h3>
      if @is_worn { <span class="badge">"Last cut"</span> }
    </header>
    <div class="figures">
      if offer.estimate is some(estimate) {
        present_cost = if @is_worn { none } else { @worn?.estimate?.yearly_cost }
        <Figures
          offer={offer}
          estimate={estimate}
          present_cost={present_cost}
          currency={page.currency}
        />
      } else {
        <NoEstimate offer={offer} is_worn={@is_worn} currency={page.currency}/>
      }
    </div>
    <ChoiceButton page={page} offer={offer}/>
  </article>
}

view ChoiceButton(page: DogPage, offer: Offer) {
  live dog = page.dog.value
  live decision =
    calls.deciding_on(Grounds { offer, currency: page.currency, latest_visit: page.visits.last() })
  live is_chosen = @dog.wanted?.length == offer.length
  live is_fresh = @dog.wanted?.is_fresh == true

  if @is_chosen and @is_fresh {
    <p class="choice">
      <Icon name={icons.check}/>if page.is_for_owner { "Your choice" } else { "Owner's choice" }
    </p>
  } else if page.is_for_owner {
    <button
      class.primary={@is_chosen}
      on.click={await Server.choices.choose(@dog.id, @decision.seen)}
    >
      "{if @is_chosen { "Keep" } else { "Choose" }} {offer.length.label}"
    </button>
  } else if @is_chosen {
    <p class="choice">"Owner's earlier choice"</p>
  }
}

view Figures(offer: Offer, estimate: Estimate, present_cost: Money?, currency: Currency) {
  <p class="gap"><strong>{weeks(estimate.days)}</strong> <small>"between visits"</small></p>
  <Cost offer={offer} estimate={estimate} currency={currency}/>
  if estimate.yearly_cost is some(cost) and present_cost is some(present) {
    <p class="difference" class.success={cost < present}>{difference(cost - present, currency)}</p>
  }
  if offer.tangled_after is some(days) and days <= estimate.days {
    <p class="caution warning">"Has also tangled after {weeks(days)}"</p>
  }
}

view NoEstimate(offer: Offer, is_worn: Bool, currency: Currency) {
  <p class="gap unknown">
    <strong>
      if offer.gaps.is_empty() { "No estimate" } else { "No safe gap yet" }
    </strong>
    <small>{why_no_estimate(offer, is_worn)}</small>
  </p>
  if offer.price is some(price) {
    <p class="cost"><small>"{amount(price, currency)} a visit"</small></p>
  }
}

view Cost(offer: Offer, estimate: Estimate, currency: Currency) {
  visits = estimate.visits_a_year.with_noun("visit", "visits")

  <p class="cost">
    if estimate.yearly_cost is some(cost) and offer.price is some(price) {
      <strong>"{amount(cost, currency)} a year"</strong>
      <small>"{visits} at {amount(price, currency)}"</small>
    } else {
      <strong>"{visits} a year"</strong>
      <small>"No price set yet"</small>
    }
  </p>
}

fn difference(more: Money, currency: Currency) -> Text {
  if more == 0 { return "The same as the last cut" }
  "{amount(more.abs(), currency)} {if more < 0 { "less" } else { "more" }} than the last cut"
}

fn why_no_estimate(offer: Offer, is_worn: Bool) -> Text {
  if offer.matted_after is some(days) { return "Matted after {weeks(days)}" }
  if offer.tangled_after is some(days) { return "Tangled after {weeks(days)}" }
  if is_worn { "The next visit will tell" } else { "Not tried yet" }
}
