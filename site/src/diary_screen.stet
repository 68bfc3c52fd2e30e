// The groomer's diary, which she mostly reads on a phone.
import calls
import icons { Icon }
import locale
import time
import ../../share/money { Currency, Money }
import ../../src/diary { Cut, Diary, Stop }
import ../../src/dog_summary { DogSummary }
import ./answering { AnswerButtons }
import ./booking_form { BookingDialog }
import ./delay_form { DelayDialog, can_be_delayed }
import ./layout { Shell }
import ./request_card { RequestFacts }
import ./visit_forms { NewVisitDialog }
import ./warnings { Warning }
import ./wording { amount }

view DiaryScreen(edit day: time.Date? = none) at "/diary" in Shell {
  live diary = await Server.diary.open(@day)
  live asking = await Server.diary.requests()

  <title>"Diary"</title>
  <header>
    <h1>"Diary"</h1>
    <div class="row">
      if @diary.date != @diary.today { <a class="button" href="/diary">"Today"</a> }
      <input
        type="date"
        aria-label="Go to a day"
        value={some(@day else @diary.date)}
        on.change={if value is not none { @day = value }}
      />
    </div>
  </header>
  <Week diary={@diary}/>
  if not @asking.is_empty() {
    <p class="narrow-only">
      <a href="#requests">"{@asking.size.with_noun("request", "requests")} waiting"</a>
    </p>
  }
  <div class="columns">
    <Stops diary={@diary}/>
    <Requests dogs={@asking} today={@diary.today}/>
  </div>
}

view Stops(diary: Diary) {
  // The form is drawn from here, so that it stays open if its stop leaves the diary.
  var late_for: Stop? = none

  <section class="wide">
    <h2>{locale.date(diary.date, :full)}</h2>
    if diary.stops.is_empty() {
      <p class="muted">"No stops on this day."</p>
    } else {
      <ol class="stops" key={diary.date}>
        for stop in diary.stops key stop.dog.id {
          <li class="card stop">
            <StopFacts stop={stop} currency={diary.currency}/>
            <StopButtons stop={stop} diary={diary} on.late={@late_for = stop}/>
          </li>
        }
      </ol>
    }
  </section>
  if @late_for is some(stop) {
    <DelayDialog picked={stop} diary={diary} on.close={@late_for = none}/>
  }
}

view Requests(dogs: List<DogSummary>, today: time.Date) {
  <section id="requests">
    <h2>"Requests"</h2>
    if dogs.is_empty() {
      <p class="muted">"None is waiting."</p>
    } else {
      <ol class="stops">
        for dog in dogs {
          waiting = dog.waiting else continue
          <li class="stack request">
            <Who dog={dog}/>
            <RequestFacts waiting={waiting}/>
            if waiting.request.date < today { <p class="warning">"That day has passed."</p> }
            <a href="/diary?day={waiting.request.date}">"See that day's stops"</a>
            <AnswerButtons dog={dog}/>
          </li>
        }
      </ol>
    }
  </section>
}

view Week(diary: Diary) {
  <nav class="week" aria-label="This week">
    if diary.date.plus_days(-7) is some(date) {
      <a href="/diary?day={date}" aria-label="Week before"><Icon name={icons.chevron_left}/></a>
    }
    for day in diary.week {
      <a
        class="day"
        class.is-today={day.date == diary.today}
        href="/diary?day={day.date}"
        aria-current={if day.date == diary.date { "date" }}
        aria-label="{locale.date(day.date, :full)}: {day.stops.with_noun("stop", "stops")}"
      >
        <small>{locale.date(day.date, :short_weekday)}</small>
        <strong>"{day.date.day}"</strong>
        <span class="count" class.busy={day.stops > 0}>"{day.stops}"</span>
      </a>
    }
    if diary.date.plus_days(7) is some(date) {
      <a href="/diary?day={date}" aria-label="Week after"><Icon name={icons.chevron_right}/></a>
    }
  </nav>
}

view StopFacts(stop: Stop, currency: Currency) {
  details = stop.dog.details

  <div class="stop-facts">
    <div class="row">
      if stop.status is not :done_unbooked {
        <strong class="times">{stop.slot?.span_text() else "No time set"}</strong>
      }
      match stop.status {
        :stands(lateness) => <Warning lateness={lateness}/>
        :done | :done_unbooked => <span class="badge success">"Done"</span>
        :no_visit_recorded => <span class="badge warning">"No visit recorded"</span>
      }
      if stop.is_tight { <span class="badge warning">"Tight"</span> }
    </div>
    <Who dog={stop.dog}/>
    if not details.address.is_blank() {
      <p><Icon name={icons.map_pin}/><span>{details.address}</span></p>
    }
    if not details.phone.is_blank() {
      <p><Icon name={icons.phone}/><a href="tel:{details.phone}">{details.phone}</a></p>
    }
    <p><Icon name={icons.scissors}/><span>{cut_text(stop.cut, currency)}</span></p>
  </div>
}

view Who(dog: DogSummary) {
  <h3><a href="/dogs/{dog.id}">{dog.details.name}</a> " " <small>{dog.owner}</small></h3>
}

fn cut_text(cut: Cut, currency: Currency) -> Text {
  match cut {
    :not_chosen => "Not chosen"
    :chosen(wanted, price) => {
      age = if wanted.is_fresh { "" } else { " · An earlier choice" }
      "{wanted.length.label} · {price_text(price, currency)}{age}"
    }
    :left_today(length, price) => "Left at {length.label} · {price_text(price, currency)}"
    :left_that_day(length) => "Left at {length.label}"
  }
}

fn price_text(price: Money?, currency: Currency) -> Text {
  price.map(value => amount(value, currency)) else "No price set yet"
}

type StopForm = booking | visit

view StopButtons(stop: Stop, diary: Diary, on.late) {
  live dog = stop.dog
  live name = stop.dog.details.name
  live decision = calls.deciding_on(stop.dog.waiting?.request)
  var open_form: StopForm? = none

  <div class="row">
    if diary.date <= diary.today and stop.status is :stands(_) | :no_visit_recorded {
      <button class="primary" aria-label="Record visit for {@name}" on.click={@open_form = :visit}>
        "Record visit"
      </button>
    }
    if can_be_delayed(stop, diary) {
      <button aria-label="Running late for {@name}" on.click={on.late()}>"Running late"</button>
    }
    if stop.status is :stands(_) {
      <button aria-label="Change {@name}'s booking" on.click={@open_form = :booking}>
        "Change"
      </button>
    } else if @dog.booking is none and not @dog.is_archived {
      <button aria-label="Book again for {@name}" on.click={@open_form = :booking}>
        "Book again"
      </button>
    }
  </div>
  match @open_form {
    some(:booking) => <BookingDialog dog={@dog} seen={@decision.seen} on.close={@open_form = none}/>
    some(:visit) => <NewVisitDialog dog={@dog} date={diary.date} on.close={@open_form = none}/>
    none => {}
  }
}
