// The groomer's forms for a visit, which she mostly fills in on a phone.
import editing { Draft }
import time
import widgets/dialog { Dialog }
import ../../share/grooming { Arrival, Length }
import ../../src/coat { Visit }
import ../../src/dog_summary { DogSummary }
import ../../src/visits
import ./layout { Field, FormButtons }

// No finding is filled in for her, since one that was saved unread could prove a gap safe.
pub view NewVisitDialog(dog: DogSummary, date: time.Date, on.close) {
  var draft = Draft<Visit>.blank().preset((edit new) => new.date.set(date))

  <Dialog aria-label="New visit" on.close={on.close()}>
    <form
      edits={edit @draft}
      key={dog.id}
      on.submit={
        await Server.visits.record(dog.id, form)
        on.close()
      }
    >
      <h2>"{dog.details.name}'s visit"</h2>
      if dog.wanted is some(choice) {
        <p class="note">
          "{dog.owner} {if choice.is_fresh { "asked" } else { "last asked" }} for {choice.length.title()}."
        </p>
      }
      <VisitFields visit={edit @draft}/>
      <FormButtons submit="Save visit" on.cancel={on.close()}/>
    </form>
  </Dialog>
}

pub view CorrectVisitDialog(dog_id: Text, visit: Visit, on.close) {
  var draft = Draft.of(visit)
  var first_note = visit.note

  <Dialog aria-label="Correct a visit" on.close={on.close()}>
    <form
      edits={edit @draft}
      key={dog_id}
      on.submit={
        await Server.visits.correct(dog_id, visit.date, form)
        on.close()
      }
    >
      <h2>"Correct a visit"</h2>
      <VisitFields
        visit={edit @draft}
        their_note={if visit.note == @first_note { "" } else { visit.note }}
      />
      <FormButtons submit="Save visit" on.cancel={on.close()}/>
    </form>
  </Dialog>
}

// `their_note` is one that someone else has saved since the form opened. It's shown in full, since
// Stet's question about a clash shortens a long one.
view VisitFields(edit visit: Draft<Visit>, their_note: Text = "") {
  <Field label="Date of visit" type="date" value={edit @visit.date} required/>
  <fieldset class="tiles" name="arrival">
    <legend>"How did the coat arrive?"</legend>
    for arrival in Arrival.all {
      <label>
        <input type="radio" value={arrival.name} checked={edit @visit.arrival}/>
        {arrival.label}
      </label>
    }
  </fieldset>
  <fieldset class="tiles" name="length">
    <legend>"What length did you leave?"</legend>
    for length in Length.all {
      <label>
        <input type="radio" value={length.name} checked={edit @visit.length}/>
        {length.title()}
      </label>
    }
  </fieldset>
  <div><label>"Note for the owner" <textarea value={edit @visit.note}></textarea></label></div>
  if not their_note.is_blank() and their_note != @visit.note.text() {
    <div>
      "The other groomer's note, in full" <blockquote class="note">{their_note}</blockquote>
    </div>
  }
  <label>
    <input type="checkbox" checked={edit @visit.was_cut_elsewhere}/>
    "Cut by someone else since the last visit"
  </label>
}
