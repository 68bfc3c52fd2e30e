// Proves that no reply tells an owner anything about other people's dogs. Each function here makes
// the same call to two servers that differ in those, and claims that the outcomes are the same,
// even if the call is refused. Nothing calls this code, so add a function for each new export that
// takes the State.
import calls { Edit, Seen }
import time
import server/backend { Now, Tx, User }
import ../share/money { Price }
import ../share/schedule { Booking, Delay, Plan, Request }
import ./access { Dog }
import ./account
import ./as_saved
import ./bookings
import ./business { Business }
import ./choices { Grounds }
import ./coat { Visit }
import ./delays { ShownStop }
import ./diary
import ./dog_page
import ./dogs { Details }
import ./moves { Contact }
import ./requests
import ./roles { Role }
import ./round
import ./state { State }
import ./terms
import ./visits

// The user is an owner, and the servers agree on the settings and on that owner's name and dogs.
// They may differ in any other way, such as which other dogs and people there are.
spec fn are_alike(a: State, b: State, user: User) -> Bool {
  user.role == Role.owner.rank()
    and a.business == b.business
    and a.names.row(user.id) == b.names.row(user.id)
    and every id: Text {
      if a.dogs.row(id)?.owner == user.id or b.dogs.row(id)?.owner == user.id { agree_on(a, b, id) }
    }
}

spec fn agree_on(a: State, b: State, id: Str) -> Bool {
  identical(a.dogs.row(id), b.dogs.row(id))
    and identical(a.terms.row(id), b.terms.row(id))
    and identical(a.choices.row(id), b.choices.row(id))
    and identical(a.requests.row(id), b.requests.row(id))
    and every date: time.Date {
      identical(a.visits.row((id, date)), b.visits.row((id, date)))
    }
}

type Outcome<T, E> = replied(T) | refused(E)

fn outcome<T, E>(call: fn() -> T fails E) -> Outcome<T, E> {
  :replied(call() catch refusal { return :refused(refusal) })
}

// ## Queries

pub fn a_dogs_page(a: State, b: State, user: User, now: Now, id: Text) -> ProofOnly<Bool>
    fails nothing {
  proved require are_alike(a, b, user)
  claim result

  proof dogs_agree(a, b, user)
  from_a = outcome(() => dog_page.get(user, now, a, id))
  from_b = outcome(() => dog_page.get(user, now, b, id))
  proof_only(identical(from_a, from_b))
}

pub fn the_list_of_dogs(a: State, b: State, user: User, now: Now) -> ProofOnly<Bool> fails nothing {
  proved require are_alike(a, b, user)
  claim result

  (in_a, in_b) = (access.dogs(a, user), access.dogs(b, user))
  proof lists_agree(a, b, user, in_a, in_b)

  // The only name that's looked up is the user's own.
  prove every dog in in_a {
    account.name_of(a, dog.owner_id) == account.name_of(b, dog.owner_id)
  }

  from_a = outcome(() => round.list(user, now, a))
  from_b = outcome(() => round.list(user, now, b))
  proof_only(identical(from_a, from_b))
}

pub fn the_page_header(a: State, b: State, user: User) -> ProofOnly<Bool> fails nothing {
  proved require are_alike(a, b, user)
  claim result

  from_a = (outcome(() => account.my_name(user, a)), outcome(() => business.settings(user, a)))
  from_b = (outcome(() => account.my_name(user, b)), outcome(() => business.settings(user, b)))
  proof_only(identical(from_a, from_b))
}

// ## Mutations

// The servers are still alike afterward, so no later call can tell them apart either.
pub fn editing_a_dog(
  edit a: State,
  edit b: State,
  user: User,
  id: Text,
  change: Edit<Details>,
) -> ProofOnly<Bool> fails nothing {
  proved require are_alike(a, b, user)
  claim result and are_alike(a, b, user)

  from_a = outcome(() => dogs.update(user, edit a, id, change))
  from_b = outcome(() => dogs.update(user, edit b, id, change))
  proof_only(identical(from_a, from_b))
}

pub fn choosing_a_length(
  edit a: State,
  edit b: State,
  user: User,
  id: Text,
  seen: Seen<Grounds>,
) -> ProofOnly<Bool> fails nothing {
  proved require are_alike(a, b, user)
  claim result and are_alike(a, b, user)

  proof dogs_agree(a, b, user)
  from_a = outcome(() => choices.choose(user, edit a, id, seen))
  from_b = outcome(() => choices.choose(user, edit b, id, seen))
  proof_only(identical(from_a, from_b))
}

// So the reply is the same whether that day is empty or full.
pub fn asking_for_a_visit(
  edit a: State,
  edit b: State,
  user: User,
  now: Now,
  id: Text,
  change: Edit<Request?>,
) -> ProofOnly<Bool> fails nothing {
  proved require are_alike(a, b, user)
  claim result and are_alike(a, b, user)

  proof dogs_agree(a, b, user)
  from_a = outcome(() => requests.ask(user, now, edit a, id, change))
  from_b = outcome(() => requests.ask(user, now, edit b, id, change))
  proof_only(identical(from_a, from_b))
}

pub fn withdrawing_a_request(
  edit a: State,
  edit b: State,
  user: User,
  id: Text,
  seen: Seen<Request?>,
) -> ProofOnly<Bool> fails nothing {
  proved require are_alike(a, b, user)
  claim result and are_alike(a, b, user)

  proof dogs_agree(a, b, user)
  from_a = outcome(() => requests.withdraw(user, edit a, id, seen))
  from_b = outcome(() => requests.withdraw(user, edit b, id, seen))
  proof_only(identical(from_a, from_b))
}

// The new dog's id is random, so this leaves it out. `dogs.add` claims what's saved under it.
pub fn adding_a_dog(
  edit a: State,
  edit b: State,
  edit tx: Tx,
  user: User,
  details: Details,
  owner_id: Text?,
) -> ProofOnly<Bool> fails nothing {
  proved require are_alike(a, b, user)
  claim result

  prove a.dogs.rows_with(it => it.owner, user.id) == b.dogs.rows_with(it => it.owner, user.id)
  prove a.dogs.rows_with(it => it.owner, user.id).size()
    == b.dogs.rows_with(it => it.owner, user.id).size()
  prove a.dog_count(user.id) == b.dog_count(user.id)
  from_a = outcome(() => { _ = dogs.add(user, edit a, edit tx, details, owner_id) })
  from_b = outcome(() => { _ = dogs.add(user, edit b, edit tx, details, owner_id) })
  proof_only(identical(from_a, from_b))
}

// The calls that an owner can send, but that are only for a groomer.
pub type GroomersCall =
  | record(Visit)
  | correct(time.Date, Edit<Visit>)
  | delete(Seen<Visit>)
  | book(Seen<Request?>, Edit<Plan>, missed: time.Date?)
  | push_back(List<ShownStop>, Delay)
  | decline(Seen<Request?>)
  | set_price(Edit<Price?>)
  | archive(Seen<Booking?>)
  | restore
  | move_dog(owner_id: Text, Edit<Contact>)
  | remove
  | change_settings(Edit<Business>)
  | open_diary(Now, time.Date?)
  | list_requests(Now)
  | count_requests

// An owner is refused in the same words, whatever the two servers hold.
pub fn acting_as_a_groomer(
  edit a: State,
  edit b: State,
  edit tx: Tx,
  user: User,
  id: Text,
  call: GroomersCall,
) -> ProofOnly<Bool> fails nothing {
  proved require user.role == Role.owner.rank()
  claim result

  from_a = outcome(() => send(call, user, edit a, edit tx, id))
  from_b = outcome(() => send(call, user, edit b, edit tx, id))
  proof_only(from_a is :refused(_) and identical(from_a, from_b))
}

fn send(call: GroomersCall, user: User, edit db: State, edit tx: Tx, id: Text) {
  match call {
    :record(visit) => visits.record(user, edit db, edit tx, id, visit)
    :correct(date, change) => _ = visits.correct(user, edit db, edit tx, id, date, change)
    :delete(seen) => visits.delete(user, edit db, id, seen)
    :book(seen, change, missed) =>
      _ = bookings.book(user, edit db, edit tx, id, seen, change, missed: missed)
    :push_back(ticked, delay) => delays.push_back(user, edit db, edit tx, ticked, delay)
    :decline(seen) => requests.decline(user, edit db, edit tx, id, seen)
    :set_price(change) => _ = terms.set_price(user, edit db, id, change)
    :archive(seen) => terms.archive(user, edit db, edit tx, id, seen)
    :restore => terms.restore(user, edit db, id)
    :move_dog(owner_id, change) => _ = moves.move_dog(user, edit db, id, owner_id, change)
    :remove => dogs.remove(user, edit db, edit tx, id)
    :change_settings(change) => _ = business.update(user, edit db, change)
    :open_diary(now, date) => _ = diary.open(user, now, db, date)
    :list_requests(now) => _ = diary.requests(user, now, db)
    :count_requests => _ = diary.request_count(user, db)
  }
}

// ## Lemmas

// A proof can't tell that two walks find the same rows. But both lists are in order and have the
// same items, so they're the same list.
proof fn histories_agree(a: State, b: State, id: Str, in_a: [Visit], in_b: [Visit]) {
  require agree_on(a, b, id), as_saved.is_history(a, id, in_a), as_saved.is_history(b, id, in_b)
  claim identical(in_a, in_b)

  same_members_sorted(in_a, in_b, (x, y) => x.date < y.date)
}

proof fn dogs_agree(a: State, b: State, user: User) {
  require are_alike(a, b, user)
  claim every in_a: Dog {
    every in_b: Dog {
      if in_a.id == in_b.id
          and in_a.owner_id == user.id
          and as_saved.is_dog(a, in_a)
          and as_saved.is_dog(b, in_b) {
        identical(in_a, in_b)
      }
    }
  } by {
    histories_agree(a, b, in_a.id, in_a.visits, in_b.visits)
  }
}

proof fn lists_agree(a: State, b: State, user: User, in_a: [Dog], in_b: [Dog]) {
  require are_alike(a, b, user)
  require access.are_dogs_for(a, user, in_a), access.are_dogs_for(b, user, in_b)
  claim identical(in_a, in_b)

  dogs_agree(a, b, user)
  same_members_sorted(in_a, in_b, (x, y) => x.id < y.id)
}
