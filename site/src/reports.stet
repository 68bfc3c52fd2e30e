// The groomer's reports: the latest in full, and then all of them in a table.
import calls
import fields
import icons { Icon }
import locale
import time
import extra/data_table
import widgets/dialog
import ../../share/grooming { Arrival, is_too_long_to_count }
import ../../src/coat { Gap, Visit }
import ../../src/dog_page { DogPage }
import ../../src/visits
import ./visit_forms { CorrectVisitDialog }
import ./wording { weeks }

pub view LatestReport(page: DogPage) {
  visit = page.visits.last() else return

  <article class="card stack report">
    <h2 class="eyebrow">"Latest report · {locale.date(visit.date)}"</h2>
    <p class="headline {tone(visit.arrival)}">"Arrived {visit.arrival.label.lower_ascii()}"</p>
    <dl class="facts">
      <div><dt>"Gap"</dt><dd>{gap_before(page, visit)}</dd></div>
      <div><dt>"Left at"</dt><dd>{visit.length.title()}</dd></div>
    </dl>
    if not visit.note.is_blank() { <blockquote class="note">{visit.note}</blockquote> }
  </article>
}

pub table tone(arrival: Arrival) -> Literal {
  :tangle_free => "success"
  :tangled     => "warning"
  :matted      => "danger"
}

fn gap_before(page: DogPage, visit: Visit) -> Text {
  gap = page.gaps.first_where(it => it.end == visit.date) else return "First visit"
  var span: Text = "{weeks(gap.days)} at {gap.length.label}"
  if gap.was_cut_elsewhere { span.add(", with a cut elsewhere") }
  if is_too_long_to_count(gap.days, gap.arrival) { span.add(", too long to count") }
  span
}

data HistoryRow { date: time.Date, gap: Text, visit: Visit }

HistoryRow is fields.Fields

pub view History(page: DogPage) {
  live dog = page.dog.value
  live rows =
    page.visits.map(visit => HistoryRow { date: visit.date, gap: gap_before(page, visit), visit })
  live columns = history_columns(page.is_for_groomer)
  live table = data_table.table(@rows, row => "{row.date}", @columns, default_sort: "-date")

  // The form is drawn from here, since in a cell it would be aligned like one and wouldn't wrap.
  var correcting: time.Date? = none
  live mistaken = page.visits.first_where(visit => visit.date == @correcting)

  // The form goes with its visit, and mustn't come back if that day gets another.
  task forget_day {
    run while @mistaken is none

    @correcting = none
  }

  <section class="history">
    <h2>"Every visit"</h2>
    <data_table.Table table={@table} label="Visits">
      view cell(row, field) {
        match field {
          "date" => "{locale.date(row.date)}"
          "arrival" => <span class="badge {tone(row.visit.arrival)}">
            {row.visit.arrival.label}
          </span>
          "length" => "{row.visit.length.title()}"
          "note" => "{row.visit.note}"
          "actions" => <VisitButtons
            dog_id={@dog.id}
            visit={row.visit}
            key={row.date}
            on.correct={@correcting = row.date}
          />
          else => "{@table.cell_text(row, field)}"
        }
      }
    </data_table.Table>
    if @table.page_count > 1 { <data_table.Footer table={@table}/> }
  </section>
  if @mistaken is some(visit) {
    <CorrectVisitDialog dog_id={@dog.id} visit={visit} on.close={@correcting = none}/>
  }
}

fn history_columns(has_buttons: Bool) -> List<data_table.Column> {
  var columns: List<data_table.Column> = [
    data_table.column("date", "Date"),
    data_table.column("gap", "Gap", sortable: false, cell_class: "wrap"),
    data_table.column("arrival", "Arrived", has_data: false),
    data_table.column("length", "Left at", has_data: false),
    data_table.column("note", "Note", cell_class: "wrap", has_data: false),
  ]

  if has_buttons { columns.push(data_table.actions_column("Change", width: 96)) }
  columns
}

view VisitButtons(dog_id: Text, visit: Visit, on.correct) {
  live decision = calls.deciding_on(visit)
  live name = "the visit on {locale.date(visit.date)}"

  <button class="ghost icon" aria-label="Correct {@name}" on.click={on.correct()}>
    <Icon name={icons.pencil}/>
  </button>
  <button
    class="ghost icon"
    aria-label="Delete {@name}"
    on.click={
      detail =
        "Only delete a visit that never happened. The gaps on each side of it will count as one."
      if await dialog.confirm(
        "Delete {@name}?",
        detail: detail,
        accept: "Delete",
        is_destructive: true,
      ) {
        await Server.visits.delete(dog_id, @decision.seen)
      }
    }
  >
    <Icon name={icons.trash_2}/>
  </button>
}
