// How near a dog is to its limit.
import calls
import locale
import ../../src/business
import ../../src/dog_page { DogPage }
import ../../src/outlook { Outlook, CoatStatus }
import ./answering { AnswerButtons }
import ./asking { AskButtons }
import ./booking_form { BookingDialog }
import ./request_card { RequestFacts }
import ./warnings { Warning }
import ./wording { day_and_start, weeks }

pub view CoatToday(page: DogPage) {
  live dog = page.dog.value

  <article class="card stack today">
    <h2 class="eyebrow">"The coat today"</h2>
    <Countdown outlook={@dog.outlook}/>
    <NextVisit page={page}/>
    if @dog.waiting is some(waiting) {
      <div class="stack request">
        <h3 class="eyebrow">"A request, not yet answered"</h3>
        <RequestFacts waiting={waiting}/>
        if page.is_for_groomer { <AnswerButtons dog={@dog}/> }
      </div>
    }
    if page.is_for_owner { <AskButtons dog={@dog}/> }
  </article>
}

view NextVisit(page: DogPage) {
  live dog = page.dog.value
  live settings = Server.business.settings()
  live decision = calls.deciding_on(@dog.waiting?.request)
  var is_booking = false

  <div class="row booking">
    if @dog.booking is some(booking) {
      <span>"Next visit: " <strong>{day_and_start(booking)}</strong></span>
      <Warning lateness={booking.lateness}/>
    } else {
      <span class="muted">"No visit is booked."</span>
    }
    if page.is_for_groomer {
      <button class="small end" on.click={@is_booking = true}>
        if @dog.booking is none { "Book a visit" } else { "Change" }
      </button>
    } else if @dog.booking is none and @settings?.phone is some(phone) and not phone.is_blank() {
      <a class="end" href="tel:{phone}">"Call {phone} to book"</a>
    }
  </div>
  if @is_booking {
    <BookingDialog dog={@dog} seen={@decision.seen} on.close={@is_booking = false}/>
  }
}

pub view Countdown(outlook: Outlook?) {
  if outlook is some(coat) {
    <p class="headline {tone(coat.status)}">{headline(coat)}</p>
    <Meter coat={coat}/>
    <dl class="facts">
      <div><dt>"Groomed"</dt><dd>{ago(coat.days_since)}</dd></div>
      <div>
        <dt>"Limit at {coat.length.label}"</dt>
        <dd>{coat.limit.map(day => locale.date(day)) else "Not known yet"}</dd>
      </div>
    </dl>
  } else {
    <p class="headline">"No visits yet"</p>
    <p class="muted">"It takes two visits to learn how long a cut lasts."</p>
  }
}

// How much of the safe gap has gone.
pub view Meter(coat: Outlook) {
  left = coat.days_left else return

  <progress
    class="meter {tone(coat.status)}"
    aria-label="Safe gap used"
    value="{coat.days_since}"
    max="{coat.days_since + left}"
  ></progress>
}

pub fn headline(coat: Outlook) -> Text {
  match (coat.days_left, coat.matted_after) {
    (some(0), _) => "At the limit today"
    (some(left), _) if left < 0 => "{weeks(-left)} over"
    (some(left), _) => "{weeks(left)} left"
    (none, some(days)) => "Has matted after {weeks(days)}"
    (none, none) => "No estimate"
  }
}

pub fn ago(days: Int) -> Text {
  if days <= 0 { "Today" } else { "{weeks(days)} ago" }
}

pub table tone(status: CoatStatus) -> Literal {
  :past_limit or :may_mat => "danger"
  :nearing_limit          => "warning"
  :no_estimate            => "muted"
  :within_limit           => "success"
}
