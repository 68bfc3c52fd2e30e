// One dog's page, which its owner and the groomer share.
import ../../src/dog_page
import ./coat_today { CoatToday }
import ./dog_header { DogHeader }
import ./gap_chart { GapChart }
import ./layout { Shell }
import ./length_cards { LengthCards }
import ./reports { History, LatestReport }

view DogScreen(id: Text) at "/dogs/{id}" in Shell {
  live dog = await Server.dog_page.get(id)

  <title>{@dog.details.name}</title>
  <DogHeader dog={@dog}/>
  if @dog.is_archived {
    <p class="alert">"{@dog.details.name} is archived. The reports are kept here."</p>
  } else {
    <div class="card-grid">
      <CoatToday dog={@dog}/>
      <LatestReport dog={@dog}/>
    </div>
    <LengthCards dog={@dog}/>
  }
  <GapChart dog={@dog}/>
  if not @dog.visits.is_empty() { <History dog={@dog}/> }
}
