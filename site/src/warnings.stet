// The warning that goes with a late booking or request.
import locale
import time
import ../../share/schedule { Lateness }
import ../../src/outlook { Outlook }

pub view Warning(lateness: Lateness?) {
  if lateness is some(late) { <span class="badge danger">{late.label}</span> }
}

// Goes under a form's date, and follows what's typed there.
pub view LimitNote(outlook: Outlook?, date: time.Date?) {
  coat = outlook else return

  <div class="row limit-note" role="status">
    if date is some(day) { <Warning lateness={coat.deadlines.lateness(day)}/> }
    if coat.limit is some(limit) {
      <span class="muted">"The limit is {locale.date(limit, :full)}."</span>
    }
  </div>
}
