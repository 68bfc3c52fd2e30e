// The groomer's forms for what she has settled about a dog.
import editing { Draft }
import locale
import widgets/dialog { Dialog }
import ../../src/bookings
import ../../src/dog_page { DogPage }
import ../../src/terms
import ./layout { Field, FormButtons }

pub view PriceDialog(dog: DogPage, on.close) {
  var draft = Draft.of(dog.price)

  <Dialog aria-label="Price" on.close={on.close()}>
    <form
      edits={edit @draft}
      key={dog.id}
      on.submit={
        await Server.terms.set_price(dog.id, form)
        on.close()
      }
    >
      <h2>"{dog.details.name}'s price"</h2>
      <Field
        label="Price of a visit, in {dog.currency.code}"
        inputmode="decimal"
        value={edit @draft}
      />
      <p class="muted">"The extra for each length, from Settings, is added to this."</p>
      <FormButtons submit="Save price" on.cancel={on.close()}/>
    </form>
  </Dialog>
}

pub view BookingDialog(dog: DogPage, on.close) {
  var draft = Draft.of(dog.booking?.date)

  <Dialog aria-label="Booking" on.close={on.close()}>
    <form
      edits={edit @draft}
      key={dog.id}
      on.submit={
        await Server.bookings.book(dog.id, form)
        on.close()
      }
    >
      <h2>"{dog.details.name}'s next visit"</h2>
      if dog.outlook?.limit is some(limit) {
        <p class="note">"The limit is {locale.date(limit, :full)}."</p>
      }
      <Field label="Date of next visit" type="date" value={edit @draft}/>
      if dog.booking is not none {
        <button type="button" class="link" on.click={@draft.set(none)}>"Clear the date"</button>
      }
      <FormButtons submit="Save booking" on.cancel={on.close()}/>
    </form>
  </Dialog>
}
