// All that's shown on one dog's page.
import server/backend { User }
import ./access
import ./account
import ./coat { Visit }
import ./dogs { Details }
import ./state { State }

pub data DogPage {
  id: Text,
  details: Details,
  owner: Text,
  is_for_groomer: Bool,
  visits: List<Visit>,
}

export query get(user: User, db: State, id: Text) -> DogPage {
  dog = access.dog(db, user, id)
  DogPage {
    id,
    details: Details(dog.profile),
    owner: account.name_of(db, dog.owner_id),
    is_for_groomer: access.is_groomer(user),
    visits: dog.visits,
  }
}
