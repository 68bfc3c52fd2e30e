// Adding dogs and listing them.
import server/backend { Tx, User }
import server/private_rows { Private }
import ./access
import ./rows { Line, Name, Profile }
import ./state { State }

// A dog's profile, as its form has it.
pub data Details { name: Name, breed: Line = "", address: Line = "", phone: Line = "" }

fn Details.profile(self) -> Profile {
  Profile { name: @name, breed: @breed, address: @address, phone: @phone }
}

pub data ListedDog { key id: Text, name: Text, breed: Text }

export query list(user: User, db: State) -> List<ListedDog> {
  access.dogs(db, user)
    .map(dog => ListedDog { id: dog.id, name: dog.profile.name, breed: dog.profile.breed })
}

// Returns the new dog's id.
export mutation add(user: User, edit db: State, edit tx: Tx, details: Details) -> Text {
  id = tx.new_id()
  db.dogs.insert(id, Private(user.id, details.profile()))
  id
}
