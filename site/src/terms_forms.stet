// The groomer's forms for what she has settled about a dog.
import editing { Draft }
import locale
import widgets/dialog { Dialog }
import ../../share/schedule { Plan, max_minutes, step_minutes }
import ../../src/bookings
import ../../src/dog_page { DogPage }
import ../../src/terms
import ./layout { Field, FormButtons }
import ./wording { duration }

pub view PriceDialog(dog: DogPage, on.close) {
  var draft = Draft.of(dog.price)

  <Dialog aria-label="Price" on.close={on.close()}>
    <form
      edits={edit @draft}
      key={dog.id}
      on.submit={
        await Server.terms.set_price(dog.id, form)
        on.close()
      }
    >
      <h2>"{dog.details.name}'s price"</h2>
      <Field
        label="Price of a visit, in {dog.currency.code}"
        inputmode="decimal"
        value={edit @draft}
      />
      <p class="muted">"The extra for each length, from Settings, is added to this."</p>
      <FormButtons submit="Save price" on.cancel={on.close()}/>
    </form>
  </Dialog>
}

pub view BookingDialog(dog: DogPage, on.close) {
  var draft = Draft.of(Plan(dog.booking))

  <Dialog aria-label="Booking" on.close={on.close()}>
    <form
      edits={edit @draft}
      key={dog.id}
      on.submit={
        await Server.bookings.book(dog.id, form)
        on.close()
      }
    >
      <h2>"{dog.details.name}'s next visit"</h2>
      if dog.outlook?.limit is some(limit) {
        <p class="note">"The limit is {locale.date(limit, :full)}."</p>
      }
      <Field label="Date of next visit" type="date" value={edit @draft.date}/>
      <div class="field-grid">
        <Field label="Start" type="time" step="900" value={edit @draft.start}/>
        <label>
          "Duration"
          <select value={edit @draft.minutes}>
            for minutes in step_minutes..=max_minutes by step_minutes {
              <option value="{minutes}">{duration(minutes)}</option>
            }
          </select>
        </label>
      </div>
      if dog.booking is not none {
        <button type="button" class="link" on.click={@draft.set(Plan {})}>"Clear the date"</button>
      }
      <FormButtons submit="Save booking" on.cancel={on.close()}/>
    </form>
  </Dialog>
}
