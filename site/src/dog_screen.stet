// One dog's page, which its owner and the groomer share.
import icons { Icon }
import ../../src/dog_page { DogPage }
import ./dog_forms { EditDogDialog }
import ./layout { Shell }
import ./reports { History, LatestReport }
import ./visit_forms { NewVisitDialog }

view DogScreen(id: Text) at "/dogs/{id}" in Shell {
  live dog = await Server.dog_page.get(id)

  <title>{@dog.details.name}</title>
  <DogHeader dog={@dog}/>
  <LatestReport dog={@dog}/>
  <History dog={@dog}/>
}

view DogHeader(dog: DogPage) {
  var is_editing = false
  var is_recording = false
  live facts =
    [dog.details.breed, dog.owner, dog.details.address].filter(fact => not fact.is_blank())

  <header class="dog-header">
    <hgroup>
      <h1>{dog.details.name}</h1>
      <p>
        {@facts.join(" · ")}
        if not dog.details.phone.is_blank() {
          " · " <a href="tel:{dog.details.phone}">{dog.details.phone}</a>
        }
      </p>
    </hgroup>
    <div class="row">
      <button class="ghost" on.click={@is_editing = true}>
        <Icon name={icons.pencil}/>"Edit details"
      </button>
      if dog.is_for_groomer {
        <button class="primary" on.click={@is_recording = true}>
          <Icon name={icons.scissors}/>"Record a visit"
        </button>
      }
    </div>
  </header>
  if @is_recording {
    <NewVisitDialog dog={dog} on.close={@is_recording = false}/>
  }
  if @is_editing {
    <EditDogDialog dog={dog} on.close={@is_editing = false}/>
  }
}
