// One dog's page, which its owner and the groomer share.
import icons { Icon }
import ../../src/dog_page { DogPage }
import ./coat_today { CoatToday }
import ./dog_forms { EditDogDialog }
import ./gap_chart { GapChart }
import ./layout { Shell }
import ./length_cards { LengthCards }
import ./reports { History, LatestReport }
import ./terms_forms { PriceDialog }
import ./visit_forms { NewVisitDialog }

view DogScreen(id: Text) at "/dogs/{id}" in Shell {
  live dog = await Server.dog_page.get(id)

  <title>{@dog.details.name}</title>
  <DogHeader dog={@dog}/>
  <div class="card-grid">
    <CoatToday dog={@dog}/>
    <LatestReport dog={@dog}/>
  </div>
  <LengthCards dog={@dog}/>
  <GapChart dog={@dog}/>
  <History dog={@dog}/>
}

type HeaderForm = details | price | visit

view DogHeader(dog: DogPage) {
  var open_form: HeaderForm? = none
  live facts =
    [dog.details.breed, dog.owner, dog.details.address].filter(fact => not fact.is_blank())

  <header class="dog-header">
    <hgroup>
      <h1>{dog.details.name}</h1>
      <p>
        {@facts.join(" · ")}
        if not dog.details.phone.is_blank() {
          " · " <a href="tel:{dog.details.phone}">{dog.details.phone}</a>
        }
      </p>
    </hgroup>
    <div class="row">
      <button class="ghost" on.click={@open_form = :details}>
        <Icon name={icons.pencil}/>"Edit details"
      </button>
      if dog.is_for_groomer {
        <button class="ghost" on.click={@open_form = :price}>
          <Icon name={icons.tag}/>"Set price"
        </button>
        <button class="primary" on.click={@open_form = :visit}>
          <Icon name={icons.scissors}/>"Record a visit"
        </button>
      }
    </div>
  </header>
  match @open_form {
    some(:details) => <EditDogDialog dog={dog} on.close={@open_form = none}/>
    some(:price) => <PriceDialog dog={dog} on.close={@open_form = none}/>
    some(:visit) => <NewVisitDialog dog={dog} on.close={@open_form = none}/>
    none => {}
  }
}
