// The first screen, which lists the dogs that this person may see.
import icons { Icon }
import ../../src/account
import ../../src/dogs
import ./dog_forms { NewDogDialog }
import ./layout { Shell }

view Home() at "/" in Shell {
  live listed = await Server.dogs.list()
  live is_groomer = await Server.account.is_groomer()
  var is_adding = false

  <header>
    <h1>"Your dogs"</h1>
    <button on.click={@is_adding = true}><Icon name={icons.plus}/>"Add a dog"</button>
  </header>
  if @listed.is_empty() {
    <div class="empty"><h2>"No dogs yet"</h2></div>
  }
  for dog in @listed {
    <article class="card dog-card">
      <h2><a href="/dogs/{dog.id}">{dog.name}</a></h2><p class="muted">{dog.breed}</p>
    </article>
  }
  if @is_adding {
    <NewDogDialog asks_for_owner={@is_groomer} on.close={@is_adding = false}/>
  }
}
