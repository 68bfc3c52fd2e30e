// The groomer's form for a booking.
import calls { Seen }
import editing { Draft }
import locale
import time
import widgets/dialog { Dialog }
import ../../share/schedule { Plan, Request, max_minutes, step_minutes }
import ../../src/bookings
import ../../src/dog_summary { DogSummary }
import ./layout { Field, FormButtons }
import ./request_card { RequestFacts }
import ./warnings { LimitNote, Warning }
import ./wording { day_and_start }

// `seen` comes from the view that opens this, so that it also covers a change to the request from
// before then. If she `is_answering`, the form starts with the day that was asked for.
pub view BookingDialog(
  dog: DogSummary,
  seen: Seen<Request?>,
  is_answering: Bool = false,
  on.close,
) {
  var draft = Draft.of(Plan(dog.booking))
    .preset((edit new) => if is_answering { new.date.set(dog.waiting?.request.date) })
  var missed: time.Date? = none

  <Dialog aria-label="Booking" on.close={on.close()}>
    <form
      edits={edit @draft}
      key={dog.id}
      on.submit={
        await Server.bookings.book(dog.id, seen, form, missed: @missed)
        on.close()
      }
    >
      <h2>"{dog.details.name}'s next visit"</h2>
      if dog.unrecorded_day is some(day) {
        <UnrecordedStop name={dog.details.name} day={day} missed={edit @missed}/>
      }
      if dog.waiting is some(waiting) {
        <div class="stack request">
          <RequestFacts waiting={waiting}/>
          <small class="muted">"Any new day or start answers this request."</small>
        </div>
      }
      if is_answering and dog.booking is some(booking) {
        <p class="replaced">
          "This replaces the visit that's booked for {day_and_start(booking)}. "
          <Warning lateness={booking.lateness}/>
        </p>
      }
      <Field
        label="Date of next visit"
        type="date"
        value={edit @draft.date}
        required={dog.booking is none}
      />
      <LimitNote outlook={dog.outlook} date={@draft.date.value()}/>
      <TimeFields plan={edit @draft}/>
      if dog.booking is not none {
        <button type="button" class="link" on.click={@draft.set(Plan {})}>"Clear the date"</button>
      }
      <FormButtons submit="Save booking" on.cancel={on.close()}/>
    </form>
  </Dialog>
}

// Her answer holds the day that she was asked about, so it can't count for another stop.
view UnrecordedStop(name: Text, day: time.Date, edit missed: time.Date?) {
  <div class="alert warning stack" role="status">
    <p>
      "{name}'s stop on {locale.date(day, :full)} has no visit recorded. If that visit happened, record it first."
    </p>
    <label>
      <input
        type="checkbox"
        data-never-store=""
        checked={@missed == day}
        on.change={@missed = if checked { day } else { none }}
      />
      "That visit didn't happen"
    </label>
  </div>
}

view TimeFields(edit plan: Draft<Plan>) {
  <div class="field-grid">
    <Field label="Start" type="time" step="900" value={edit @plan.start}/>
    <label>
      "Duration"
      <select value={edit @plan.minutes}>
        for minutes in step_minutes..=max_minutes by step_minutes {
          <option value="{minutes}">{locale.duration(1m * minutes)}</option>
        }
      </select>
    </label>
  </div>
}
