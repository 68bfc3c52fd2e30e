// The top of a dog's page: who it is, and what this person can do about it.
import calls { Seen }
import icons { Icon }
import router
import widgets/dialog
import widgets/menus { Menu, MenuItem }
import ../../src/dog_page { DogPage }
import ../../src/dog_summary { DogSummary }
import ../../src/dogs
import ../../src/terms
import ./dog_forms { EditDogDialog, MoveDogDialog, PriceDialog }
import ./visit_forms { NewVisitDialog }
import ./wording { day_and_start, warning_sentence }

type HeaderForm = details | owner | price | visit

pub view DogHeader(page: DogPage) {
  live dog = page.dog.value
  var open_form: HeaderForm? = none

  <header>
    <Introduction dog={@dog}/>
    <div class="row">
      if page.is_for_groomer {
        <GroomerButtons page={page} on.open={@open_form = value}/>
      } else {
        <button class="ghost" on.click={@open_form = :details}>
          <Icon name={icons.pencil}/>"Edit details"
        </button>
      }
    </div>
  </header>
  match @open_form {
    some(:details) => <EditDogDialog dog={@dog} on.close={@open_form = none}/>
    some(:owner) => <MoveDogDialog page={page} on.close={@open_form = none}/>
    some(:price) => <PriceDialog page={page} on.close={@open_form = none}/>
    some(:visit) => <NewVisitDialog dog={@dog} date={page.today} on.close={@open_form = none}/>
    none => {}
  }
}

view Introduction(dog: DogSummary) {
  facts = [dog.details.breed, dog.owner, dog.details.address].filter(fact => not fact.is_blank())

  <hgroup>
    <h1>{dog.details.name}</h1>
    <p>
      {facts.join(" · ")}
      if not dog.details.phone.is_blank() {
        " · " <a href="tel:{dog.details.phone}">{dog.details.phone}</a>
      }
    </p>
  </hgroup>
}

view GroomerButtons(page: DogPage, on.open: HeaderForm) {
  live dog = page.dog.value

  action archive() {
    skip if running

    booked = @dog.booking
    if booked is some(booking) {
      is_confirmed = await dialog.confirm(
        "Archive {@dog.details.name}?",
        detail: "This cancels the visit that's booked for {day_and_start(booking)}.{warning_sentence(booking.lateness)}",
        accept: "Archive and cancel it",
        decline: "Keep the booking",
        is_destructive: true,
      )

      if not is_confirmed { return }
    }

    // allow(unchecked-edit): This is the booking that she was just asked about, if there's any.
    await Server.terms.archive(@dog.id, Seen.of(booked))
  }

  action remove() {
    skip if running

    if await dialog.confirm(
      "Remove {@dog.details.name}?",
      detail: "This can't be undone.",
      accept: "Remove",
      is_destructive: true,
    ) {
      await Server.dogs.remove(@dog.id)
      router.replace("/")
    }
  }

  if @dog.is_archived {
    <button class="primary" on.click={await Server.terms.restore(@dog.id)}>"Restore"</button>
  } else {
    <button class="primary" on.click={on.open(:visit)}>
      <Icon name={icons.scissors}/>"Record a visit"
    </button>
    if page.price is none { <button on.click={on.open(:price)}>"Set price"</button> }
  }
  <Menu aria-label="More" class="icon">
    view label() { <Icon name={icons.ellipsis}/> }
    <MenuItem on.click={on.open(:details)}>"Edit details"</MenuItem>
    <MenuItem on.click={on.open(:price)}>"Change price"</MenuItem>
    <MenuItem on.click={on.open(:owner)}>"Move to another owner"</MenuItem>
    if not @dog.is_archived {
      <MenuItem on.click={archive()}>"Archive"</MenuItem>
    }
    if page.visits.is_empty() { <MenuItem on.click={remove()}>"Remove dog"</MenuItem> }
  </Menu>
}
