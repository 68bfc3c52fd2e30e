// The groomer's board, which puts the dogs that are nearest their limit first.
import fields
import locale
import time
import extra/data_table { DataTable, column }
import ../../src/dog_summary { DogSummary }
import ../../src/outlook { CoatStatus }
import ./coat_today { Meter, ago, headline, tone }
import ./wording { start_of }

table label(status: CoatStatus) -> Str {
  :past_limit    => "Past the limit"
  :may_mat       => "May mat"
  :nearing_limit => "Nearing the limit"
  :no_estimate   => "No limit known"
  :within_limit  => "Within the limit"
}

fn status_of(dog: DogSummary) -> CoatStatus { dog.outlook?.status else :no_estimate }

// The fields before `dog` are what the table sorts, filters and searches by.
data BoardRow {
  name: Text,
  breed: Text,
  owner: Text,
  status: Text,
  limit: time.Date?,
  dog: DogSummary,
}

BoardRow is fields.Fields

fn BoardRow.new(dog: DogSummary) -> BoardRow {
  BoardRow {
    name: dog.details.name,
    breed: dog.details.breed,
    owner: dog.owner,
    status: label(status_of(dog)),
    limit: dog.outlook?.limit,
    dog,
  }
}

pub view Board(dogs: List<DogSummary>) {
  live rows = dogs.map(dog => BoardRow(dog))
  live columns = [
    column("name", "Dog", also_shows: ["breed"]),
    column("status", "Status", sortable: false, filter: true, cell_class: "card-top"),
    column("limit", "Limit"),
    column("last", "Last cut", has_data: false),
    column("booked", "Booked", has_data: false),
    column("wanted", "Next cut", cell_class: "wide-only", has_data: false),
    column("owner", "Owner"),
  ]
  live table = data_table.table(@rows, row => row.dog.id, @columns)

  <Counts dogs={dogs}/>
  <DataTable table={@table} label="Dogs" class="board">
    view cell(row, field) { <Cell dog={row.dog} field={field}/> }
  </DataTable>
}

view Counts(dogs: List<DogSummary>) {
  <dl class="counts">
    for status in CoatStatus.all {
      count = dogs.count(dog => status_of(dog) == status)
      <div class="card">
        <dt>{label(status)}</dt>
        <dd class={if count > 0 { tone(status) } else { "muted" }}>
          "{count}"
        </dd>
      </div>
    }
  </dl>
}

view Cell(dog: DogSummary, field: Str) {
  <div class="cell">
    match field {
      "name" => {
        <a class="row-link typed" href="/dogs/{dog.id}">{dog.details.name}</a>
        <small class="typed">{dog.details.breed}</small>
        <RequestMark dog={dog}/>
      }
      "status" => <span class="badge {tone(status_of(dog))}">{label(status_of(dog))}</span>
      "limit" => <LimitCell dog={dog}/>
      "last" => {
        <span>{dog.outlook?.length.label else "No visits yet"}</span>
        if dog.outlook is some(coat) { <small>{ago(coat.days_since)}</small> }
      }
      "booked" => <BookedCell dog={dog}/>
      "wanted" => {
        <span class.muted={dog.wanted is none}>{dog.wanted?.length.label else "Not chosen"}</span>
        if dog.wanted?.is_fresh == false { <small>"An earlier choice"</small> }
      }
      else => {
        <span class="typed">{dog.owner}</span>
        <small class="typed">{dog.details.phone}</small>
      }
    }
  </div>
}

view LimitCell(dog: DogSummary) {
  <span class="time-left">{dog.outlook.map(coat => headline(coat)) else "No estimate"}</span>
  if dog.outlook is some(coat) and coat.limit is some(limit) {
    <small class="limit"><Meter coat={coat}/>{locale.date(limit, :month_and_day)}</small>
  }
}

view BookedCell(dog: DogSummary) {
  if dog.booking is some(booking) {
    <span class="booked">{locale.date(booking.date)}</span>
    <small class="start">{start_of(booking)}</small>
    if booking.lateness is some(lateness) {
      <small class="booked danger">{lateness.label}</small>
    }
  } else {
    <span class="muted">"Not booked"</span>
  }
}

// This goes under the dog's name, since under "Booked" it would look like a booking.
view RequestMark(dog: DogSummary) {
  waiting = dog.waiting else return

  <small class="asked primary">"Asked for {locale.date(waiting.request.date)}"</small>
  if waiting.lateness is some(lateness) { <small class="asked danger">{lateness.label}</small> }
}
