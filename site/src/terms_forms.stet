// The groomer's form for a dog's price.
import editing { Draft }
import widgets/dialog { Dialog }
import ../../src/dog_page { DogPage }
import ../../src/terms
import ./layout { Field, FormButtons }

pub view PriceDialog(dog: DogPage, on.close) {
  var draft = Draft.of(dog.price)

  <Dialog aria-label="Price" on.close={on.close()}>
    <form
      edits={edit @draft}
      key={dog.id}
      on.submit={
        await Server.terms.set_price(dog.id, form)
        on.close()
      }
    >
      <h2>"{dog.details.name}'s price"</h2>
      <Field
        label="Price of a visit, in {dog.currency.code}"
        inputmode="decimal"
        value={edit @draft}
      />
      <p class="muted">"The extra for each length, from Settings, is added to this."</p>
      <FormButtons submit="Save price" on.cancel={on.close()}/>
    </form>
  </Dialog>
}
