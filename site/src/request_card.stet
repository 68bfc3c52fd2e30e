// A request as it's shown, which mustn't look like a booking.
import locale
import ../../share/schedule { Request, Waiting }
import ./warnings { Warning }

// As in "Monday, March 8, 2027 (morning)".
pub fn day_and_part(request: Request) -> Text {
  "{locale.date(request.date, :full)} ({request.part.label.lower_ascii()})"
}

pub view RequestFacts(waiting: Waiting) {
  request = waiting.request

  <div class="row asked">
    <span>"Asked for {day_and_part(request)}"</span>
    <Warning lateness={waiting.lateness}/>
  </div>
  if not request.note.is_blank() { <blockquote class="note">{request.note}</blockquote> }
}
