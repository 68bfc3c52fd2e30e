// How the groomer answers a request.
import calls
import widgets/dialog
import ../../src/dog_summary { DogSummary }
import ../../src/requests
import ./booking_form { BookingDialog }
import ./request_card { day_and_part }
import ./wording { warning_sentence }

pub view AnswerButtons(dog: DogSummary) {
  live decision = calls.deciding_on(dog.waiting?.request)
  var is_booking = false

  action decline() {
    skip if running

    waiting = dog.waiting else return
    is_confirmed = await dialog.confirm(
      "Decline the request for {dog.details.name}?",
      detail: "It's for {day_and_part(waiting.request)}.{warning_sentence(waiting.lateness)} The owner will get a mail.",
      accept: "Decline it",
      is_destructive: true,
    )

    if is_confirmed { await Server.requests.decline(dog.id, @decision.seen) }
  }

  <div class="row">
    <button aria-label="Book {dog.details.name}" on.click={@is_booking = true}>"Book"</button>
    <button aria-label="Decline {dog.details.name}'s request" on.click={decline()}>
      "Decline"
    </button>
  </div>
  if @is_booking {
    <BookingDialog dog={dog} seen={@decision.seen} is_answering on.close={@is_booking = false}/>
  }
}
