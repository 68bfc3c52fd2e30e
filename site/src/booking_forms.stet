// The groomer's form for a booking, and the warning that goes with a late day.
import editing { Draft }
import locale
import time
import widgets/dialog { Dialog }
import ../../share/schedule { Booking, Lateness, Plan, max_minutes, step_minutes }
import ../../src/bookings
import ../../src/outlook { Outlook }
import ./layout { Field, FormButtons }

pub view Warning(lateness: Lateness?) {
  if lateness is some(late) { <span class="badge danger">{late.label}</span> }
}

// Goes under a form's date, and follows what's typed there.
pub view LimitNote(outlook: Outlook?, date: time.Date?) {
  coat = outlook else return

  <div class="row limit-note" role="status">
    if date is some(day) { <Warning lateness={coat.deadlines.lateness(day)}/> }
    if coat.limit is some(limit) {
      <span class="muted">"The limit is {locale.date(limit, :full)}."</span>
    }
  </div>
}

pub view BookingDialog(id: Text, name: Text, outlook: Outlook?, booking: Booking?, on.close) {
  var draft = Draft.of(Plan(booking))

  <Dialog aria-label="Booking" on.close={on.close()}>
    <form
      edits={edit @draft}
      key={id}
      on.submit={
        await Server.bookings.book(id, form)
        on.close()
      }
    >
      <h2>"{name}'s next visit"</h2>
      <Field label="Date of next visit" type="date" value={edit @draft.date}/>
      <LimitNote outlook={outlook} date={@draft.date.value()}/>
      <TimeFields plan={edit @draft}/>
      if booking is not none {
        <button type="button" class="link" on.click={@draft.set(Plan {})}>"Clear the date"</button>
      }
      <FormButtons submit="Save booking" on.cancel={on.close()}/>
    </form>
  </Dialog>
}

view TimeFields(edit plan: Draft<Plan>) {
  <div class="field-grid">
    <Field label="Start" type="time" step="900" value={edit @plan.start}/>
    <label>
      "Duration"
      <select value={edit @plan.minutes}>
        for minutes in step_minutes..=max_minutes by step_minutes {
          <option value="{minutes}">{locale.duration(1m * minutes)}</option>
        }
      </select>
    </label>
  </div>
}
