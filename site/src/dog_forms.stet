// The forms for a dog's profile.
import editing { Draft }
import widgets/dialog { Dialog }
import ../../src/dogs { Details }
import ./layout { Field, FormButtons }

pub view NewDogDialog(on.close) {
  var draft = Draft<Details>.blank()

  <Dialog aria-label="New dog" on.close={on.close()}>
    <form
      edits={edit @draft}
      key={1}
      on.submit={
        _ = await Server.dogs.add(form)
        on.close()
      }
    >
      <h2>"New dog"</h2>
      <ProfileFields profile={edit @draft}/>
      <FormButtons submit="Add dog" on.cancel={on.close()}/>
    </form>
  </Dialog>
}

view ProfileFields(edit profile: Draft<Details>) {
  <Field label="Dog's name" value={edit @profile.name} required autocomplete="off"/>
  <Field label="Breed" value={edit @profile.breed} autocomplete="off"/>
  <Field label="Address for visits" value={edit @profile.address}/>
  <Field label="Phone" type="tel" value={edit @profile.phone}/>
}
