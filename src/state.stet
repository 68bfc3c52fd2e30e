// What the server saves. Rows are held in memory, and each change is synced to a log on disk before
// the reply is sent. state_rules.stet has the rules that a change has to pass.
import time
import server/members
import server/private_rows { Private }
import server/saved_state
import server/store
import ../share/schedule { Request }
import ./as_saved
import ./business { Business }
import ./roles { Role }
import ./rows { Choice, Findings, Profile, Terms }

part state_rules

// A form shows the message that follows each `where`.
pub type UserName = Text
  where not it.is_blank() and it.char_count() <= 100, "Enter a name of up to 100 characters."

pub data DogIndexes { owner: store.Index<Text> }

pub DogIndexes is store.Indexes<Text, Private<Profile>> {
  fn add_keys(edit self, _id: Text, dog: Private<Profile>) { @owner.add(dog.owner) }
}

// Every row about a dog is private to that dog's owner.
pub type State {
  pub business: Business = Business {},

  // By user id.
  pub names: store.Table<Text, UserName> = store.Table(),

  // By dog id.
  pub dogs: store.Table<Text, Private<Profile>, store.InMemory, DogIndexes> = store.Table(),
  pub terms: store.Table<Text, Private<Terms>> = store.Table(),
  pub choices: store.Table<Text, Private<Choice>> = store.Table(),
  pub requests: store.Table<Text, Private<Request>> = store.Table(),

  // By dog id and date, so a dog has at most one visit a day.
  pub visits: store.Table<(Text, time.Date), Private<Findings>> = store.Table(),

  // Whose each removed dog was, by its id, for a cancellation that's still waiting to be mailed.
  pub last_owners: store.Table<Text, Text> = store.Table(),

  // By dog id. Only `give_dog` adds to these, so the rules can tell a move from any other change.
  move_counts: store.Table<Text, Int, store.Unsaved> = store.Table(),

  // By dog id, the last day on which a groomer said that its visit didn't happen. Only
  // `mark_missed` sets these, so the rules can tell that she has answered.
  missed_days: store.Table<Text, time.Date, store.Unsaved> = store.Table(),
}

pub State is store.Tables

pub fn State.dog_count(self, owner_id: Str) -> Int {
  claim result == min(@dogs.rows_with(it => it.owner, owner_id).size(), 1 << 50)

  @dogs.count_by(it => it.owner, owner_id)
}

// The only way to change a dog's owner. main.stet claims that nothing but a move calls it.
pub fn State.give_dog(edit self, id: Str, dog: Private<Profile>) {
  @dogs.put(id, dog)
  @move_counts.put(id, (@move_counts.get(id) else 0) + 1)
}

// Lets a new booking replace this day's stop, though it has no visit recorded.
pub fn State.mark_missed(edit self, id: Str, date: time.Date) { @missed_days.put(id, date) }

pub const database = saved_state.Database<State>.new()

// Users sign in with an email address that they've shown is theirs. Their session is in a cookie.
pub const store_options: saved_state.Options = saved_state.Options {
  members: members.Options {
    token_transport: :cookie,
    names: :confirmed_emails,
    // Any admin can demote or disable the rest, so that one who leaves can be removed.
    top_role: Role.admin.rank(),
  },
}
