// The first screen: the board for a groomer, and their own dogs for an owner.
import icons { Icon }
import ../../src/account
import ../../src/business
import ../../src/dog_summary { DogSummary }
import ../../src/round
import ./board { Board }
import ./coat_today { Countdown }
import ./dog_forms { NewDogDialog }
import ./layout { Shell }
import ./portrait { Portrait }

view Home() at "/" in Shell {
  live listed = await Server.round.list()
  live is_groomer = await Server.account.is_groomer()
  live settings = await Server.business.settings()
  live dogs = @listed.filter(dog => not dog.is_archived)
  var is_adding = false

  <header>
    <h1>
      if @is_groomer { "Your round" } else { "Your dogs" }
    </h1>
    <button class.primary={@dogs.is_empty()} on.click={@is_adding = true}>
      <Icon name={icons.plus}/>"Add a dog"
    </button>
  </header>
  if @is_groomer and @settings.time_zone is none {
    <p class="alert warning">
      <span>
        "So that each visit gets the right date, " <a href="/settings">"set your time zone"</a> "."
      </span>
    </p>
  }
  if @dogs.is_empty() {
    <NoDogs is_groomer={@is_groomer}/>
  } else if @is_groomer {
    <Board dogs={@dogs}/>
  } else {
    <div class="card-grid">
      for dog in @dogs { <DogCard dog={dog}/> }
    </div>
  }
  <Archived dogs={@listed.filter(dog => dog.is_archived)}/>
  if @is_adding {
    <NewDogDialog asks_for_owner={@is_groomer} on.close={@is_adding = false}/>
  }
}

view NoDogs(is_groomer: Bool) {
  <div class="empty">
    <Portrait length={:teddy}/>
    <h2>"No dogs yet"</h2>
    if is_groomer {
      <p>
        <a href="/people">"Invite an owner"</a>
        " and add their dog, or let them add it themselves."
      </p>
    } else {
      <p>"Add your dog, and the groomer's reports will appear here."</p>
    }
  </div>
}

view DogCard(dog: DogSummary) {
  <article class="card stack dog-card">
    <div class="row">
      <Portrait length={dog.outlook?.length else :fluffy}/>
      <hgroup><h2>{dog.details.name}</h2><p>{dog.details.breed}</p></hgroup>
    </div>
    <Countdown outlook={dog.outlook}/>
    if dog.wanted is some(wanted) and wanted.is_fresh {
      <a class="button" href="/dogs/{dog.id}">
        "Next time: {wanted.length.title()}"<Icon name={icons.arrow_right}/>
      </a>
    } else {
      <a class="button primary" href="/dogs/{dog.id}">
        if dog.outlook is none {
          "Choose a first length"
        } else {
          "Read the report and choose a length"
        }
      </a>
    }
  </article>
}

view Archived(dogs: List<DogSummary>) {
  if dogs.is_empty() { return }

  <details>
    <summary>{dogs.size.with_noun("archived dog", "archived dogs")}</summary>
    <ul class="list">
      for dog in dogs {
        <li><a href="/dogs/{dog.id}">{dog.details.name}</a><small>{dog.owner}</small></li>
      }
    </ul>
  </details>
}
