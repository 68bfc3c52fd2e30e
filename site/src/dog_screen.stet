// One dog's page, which its owner and the groomer share.
import ../../src/dog_page
import ./coat_today { CoatToday }
import ./dog_header { DogHeader }
import ./gap_chart { GapChart }
import ./layout { Shell }
import ./length_cards { LengthCards }
import ./reports { History, LatestReport }

view DogScreen(id: Text) at "/dogs/{id}" in Shell {
  live page = await Server.dog_page.get(id)
  live dog = @page.dog.value

  <title>{@dog.details.name}</title>
  <DogHeader page={@page}/>
  if @dog.is_archived {
    <p class="alert">"{@dog.details.name} is archived. The reports are kept here."</p>
  } else {
    <div class="card-grid">
      <CoatToday page={@page}/>
      <LatestReport page={@page}/>
    </div>
    <LengthCards page={@page}/>
  }
  <GapChart page={@page}/>
  if not @page.visits.is_empty() { <History page={@page}/> }
}
