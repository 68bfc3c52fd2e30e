// The forms for a dog's profile, its owner and its price.
import editing { Draft }
import router
import text_search
import widgets/combobox { Option, SearchableSelect }
import widgets/dialog { Dialog }
import ../../src/dog_page { DogPage }
import ../../src/dog_summary { DogSummary }
import ../../src/dogs { Details }
import ../../src/moves { Contact }
import ../../src/people
import ../../src/terms
import ./layout { Field, FormButtons }

pub view NewDogDialog(asks_for_owner: Bool, on.close) {
  var draft = Draft<Details>.blank()

  <Dialog aria-label="New dog" on.close={on.close()}>
    <form
      edits={edit @draft}
      key={1}
      on.submit={
        id = await Server.dogs.add(form)
        router.push("/dogs/{id}")
      }
    >
      <h2>"New dog"</h2>
      if asks_for_owner { <OwnerField label="Owner"/> }
      <ProfileFields profile={edit @draft}/>
      <FormButtons submit="Add dog" on.cancel={on.close()}/>
    </form>
  </Dialog>
}

view OwnerField(label: Str, left_out: Text? = none) {
  var search = ""
  live everyone = Server.people.list()
  live options = @everyone.map(found => {
    found
      .filter(person => not person.is_disabled and person.id != left_out)
      .map(person => Option { value: person.id, label: "{person.name} ({person.email})" })
      .filter(option => text_search.contains(option.label, @search))
  })

  <div>
    <label>
      {label}
      <SearchableSelect
        name="owner_id"
        placeholder="Search by name or email"
        options={@options}
        on.search={@search = value}
        required
      />
    </label>
    <small class="muted">"A new client? " <a href="/people">"Invite them first"</a> "."</small>
  </div>
}

pub view EditDogDialog(dog: DogSummary, on.close) {
  var draft = Draft.of(dog.details)

  <Dialog aria-label="Details" on.close={on.close()}>
    <form
      edits={edit @draft}
      key={dog.id}
      on.submit={
        await Server.dogs.update(dog.id, form)
        on.close()
      }
    >
      <h2>"{dog.details.name}'s details"</h2>
      <ProfileFields profile={edit @draft}/>
      <FormButtons submit="Save" on.cancel={on.close()}/>
    </form>
  </Dialog>
}

pub view MoveDogDialog(page: DogPage, on.close) {
  live dog = page.dog.value
  var draft = Draft.of(Contact { address: @dog.details.address, phone: @dog.details.phone })

  <Dialog aria-label="Move" on.close={on.close()}>
    <form
      edits={edit @draft}
      key={@dog.id}
      on.submit={
        await Server.moves.move_dog(@dog.id, form)
        on.close()
      }
    >
      <h2>"Move {@dog.details.name} to another owner"</h2>
      <p class="note">
        "{@dog.owner} will no longer be {@dog.details.name}'s owner, and their choice of length is dropped. The new owner will see every report, the price, any booking, and the address and phone below."
      </p>
      <OwnerField label="New owner" left_out={page.owner_id}/>
      <Field label="Address for visits" value={edit @draft.address}/>
      <Field label="Phone" type="tel" value={edit @draft.phone}/>
      <FormButtons submit="Move dog" on.cancel={on.close()}/>
    </form>
  </Dialog>
}

view ProfileFields(edit profile: Draft<Details>) {
  <Field label="Dog's name" value={edit @profile.name} required autocomplete="off"/>
  <Field label="Breed" value={edit @profile.breed} autocomplete="off"/>
  <Field label="Address for visits" value={edit @profile.address}/>
  <Field label="Phone" type="tel" value={edit @profile.phone}/>
}

pub view PriceDialog(page: DogPage, on.close) {
  live dog = page.dog.value
  var draft = Draft.of(page.price)

  <Dialog aria-label="Price" on.close={on.close()}>
    <form
      edits={edit @draft}
      key={@dog.id}
      on.submit={
        await Server.terms.set_price(@dog.id, form)
        on.close()
      }
    >
      <h2>"{@dog.details.name}'s price"</h2>
      <Field
        label="Price of a visit, in {page.currency.code}"
        inputmode="decimal"
        value={edit @draft}
      />
      <p class="muted">"The extra for each length, from Settings, is added to this."</p>
      <FormButtons submit="Save price" on.cancel={on.close()}/>
    </form>
  </Dialog>
}
