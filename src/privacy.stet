// Proves that no query's reply or refusal depends on a secret that its caller may not see. Each
// proof asks a query, changes the secret, and asks again. Nothing calls this code, and main.stet
// imports it so that it's proved. It uses none of access.stet's tests, so a slip there can't change
// it too.
import extra/data_table
import server/backend { Now, Staff, User }
import server/private_rows { Private }
import ../share/item { Category }
import ./account
import ./activity
import ./askers
import ./board
import ./clear_out
import ./messages
import ./moderation
import ./offers
import ./pickups
import ./posts
import ./requests
import ./stars
import ./state { Message, AddressRow, Reason, State }

// Every query that takes the State, with its arguments. Add a case for each new one.
pub type Query =
  | my_name
  | my_requests
  | my_giveaways
  | to_do
  | askers(id: Text)
  | line(id: Text)
  | board(search: board.Search, category: Category?, page: Int)
  | clear_out
  | messages(id: Text)
  | reported(staff: Staff, page: Int)
  | all_posts(staff: Staff, query: data_table.Query, time_zone: Text)
  | handover(now: Now, id: Text)
  | pickup(id: Text)
  | post(id: Text)
  | post_to_edit(id: Text)
  | my_request(id: Text)
  | my_star(Now)

pub fn address_is_hidden(
  edit db: State,
  user: User,
  query: Query,
  post_id: Text,
  other: Private<AddressRow>?,
) -> ProofOnly<Bool> fails nothing {
  claim result

  is_giver = db.posts.get(post_id)?.giver_id == user.id
  if is_giver or is_in_offer(db, user, post_id) { return proof_only(true) }

  before = copy db
  if other is some(row) { db.addresses.put(post_id, row) } else { db.addresses.remove(post_id) }

  look_alike(before, db, user, query)
}

pub fn message_is_hidden(
  edit db: State,
  user: User,
  query: Query,
  key: (Text, Text),
  other: Private<Message>?,
) -> ProofOnly<Bool> fails nothing {
  claim result

  if is_in_offer(db, user, key.0) { return proof_only(true) }

  // A proof can't compare two walks of a table that has changed. So it's `messages.for_post` that
  // claims that the user's own conversation has nothing from any other.
  if query is :messages(id) and is_in_offer(db, user, id) { return proof_only(true) }

  before = copy db
  if other is some(row) { db.messages.put(key, row) } else { db.messages.remove(key) }
  look_alike(before, db, user, query)
}

// A line shows the stars that were copied into it at closing. This is about the star itself.
pub fn star_is_hidden(
  edit db: State,
  user: User,
  query: Query,
  owner_id: Text,
  other: Text?,
) -> ProofOnly<Bool> fails nothing {
  claim result

  if user.id == owner_id { return proof_only(true) }

  before = copy db
  if other is some(id) { db.stars.put(owner_id, id) } else { db.stars.remove(owner_id) }
  look_alike(before, db, user, query)
}

pub fn report_is_hidden(
  edit db: State,
  user: User,
  query: Query,
  key: (Text, Text),
  other: Reason?,
) -> ProofOnly<Bool> fails nothing {
  claim result

  // A plain neighbor's role is 0, and the server refuses them any query that takes `Staff`.
  if user.role != 0 or query is :reported(_, _) | :all_posts(_, _, _) { return proof_only(true) }

  before = copy db
  if other is some(reason) { db.reports.put(key, reason) } else { db.reports.remove(key) }
  look_alike(before, db, user, query)
}

fn is_in_offer(db: State, user: User, post_id: Str) -> Bool {
  db.posts.get(post_id) is some(post)
    and post.stage is :offered(offer)
    and (user.id == post.giver_id or user.id == offer.asker_id)
}

fn look_alike(one: State, other: State, user: User, query: Query) -> ProofOnly<Bool> {
  match query {
    :my_name => agree(one, other, db => account.my_name(user, db))
    :my_requests => agree(one, other, db => activity.my_requests(user, db))
    :my_giveaways => agree(one, other, db => activity.my_giveaways(user, db))
    :to_do => agree(one, other, db => activity.to_do(user, db))
    :askers(id) => agree(one, other, db => askers.so_far(user, db, id))
    :line(id) => agree(one, other, db => askers.line(user, db, id))
    :board(search, category, page) =>
      agree(one, other, db => board.list(user, db, search, category, page))
    :clear_out => agree(one, other, db => clear_out.preview(user, db))
    :messages(id) => agree(one, other, db => messages.for_post(user, db, id))
    :reported(staff, page) => agree(one, other, db => moderation.reported(staff, db, page))
    :all_posts(staff, wanted, time_zone) =>
      agree(one, other, db => moderation.all_posts(staff, db, wanted, time_zone))
    :handover(now, id) => agree(one, other, db => offers.handover(user, db, now, id))
    :pickup(id) => agree(one, other, db => pickups.for_post(user, db, id))
    :post(id) => agree(one, other, db => posts.one(user, db, id))
    :post_to_edit(id) => agree(one, other, db => posts.to_edit(user, db, id))
    :my_request(id) => agree(one, other, db => requests.mine(user, db, id))
    :my_star(now) => agree(one, other, db => stars.mine(user, db, now))
  }
}

fn agree<T: Owned, E>(one: State, other: State, ask: fn(State) -> T fails E) -> ProofOnly<Bool> {
  (first, second) = (outcome(one, ask), outcome(other, ask))
  proof_only(identical(first, second))
}

type Outcome<T, E> = replied(T) | refused(E)

fn outcome<T: Owned, E>(db: State, ask: fn(State) -> T fails E) -> Outcome<T, E> {
  :replied(ask(db) catch refusal { return :refused(refusal) })
}
