// How an owner asks for a visit.
import calls
import editing { Draft }
import widgets/dialog { Dialog }
import ../../share/schedule { PartOfDay }
import ../../src/dog_summary { DogSummary }
import ../../src/requests
import ./layout { Field, FormButtons }
import ./warnings { LimitNote }

pub view AskButtons(dog: DogSummary) {
  live decision = calls.deciding_on(dog.waiting?.request)
  var is_asking = false

  <div class="row">
    if dog.waiting is none {
      <button class.primary={dog.booking is none} on.click={@is_asking = true}>
        if dog.booking is none { "Ask for a visit" } else { "Ask for another day" }
      </button>
    } else {
      <button on.click={@is_asking = true}>"Change request"</button>
      <button on.click={await Server.requests.withdraw(dog.id, @decision.seen)}>
        "Withdraw request"
      </button>
    }
  </div>
  if @is_asking { <AskDialog dog={dog} on.close={@is_asking = false}/> }
}

view AskDialog(dog: DogSummary, on.close) {
  var draft = Draft.of(dog.waiting?.request)
    .preset((edit new) => if dog.waiting is none { new.part.set(:any_time) })

  <Dialog aria-label="Request" on.close={on.close()}>
    <form
      edits={edit @draft}
      key={dog.id}
      on.submit={
        await Server.requests.ask(dog.id, form)
        on.close()
      }
    >
      <h2>"Ask for a visit for {dog.details.name}"</h2>
      <Field label="Day" type="date" value={edit @draft.date} required/>
      <LimitNote outlook={dog.outlook} date={@draft.date.value()}/>
      <fieldset class="tiles" name="part">
        <legend>"Time of day"</legend>
        for part in PartOfDay.all {
          <label>
            <input type="radio" value={part.name} checked={edit @draft.part}/>{part.label}
          </label>
        }
      </fieldset>
      <div>
        <label>
          "Note for the groomer (optional)" <textarea value={edit @draft.note}></textarea>
        </label>
      </div>
      <p class="muted">
        "This books nothing, and cancels nothing. You'll get a mail when the groomer answers."
      </p>
      <FormButtons submit="Send request" on.cancel={on.close()}/>
    </form>
  </Dialog>
}
