// Who may see and do what. Queries and mutations get their rows from these functions, and don't
// test the user themselves.
import calls
import server/backend { Staff, User }
import server/private_rows { Private }
import server/store
import ../share/address { PickupAddress }
import ./post { Post }
import ./roles { Role }
import ./state { Message, Reason, Request, State }

pub fn is_organizer(user: User) -> Bool { user.role >= Role.organizer.rank() }

// ## Posts

pub fn is_giver(post: Post, user_id: Str) -> Bool { post.giver_id == user_id }

// Every neighbor sees these. The first to close is first. This filters a list of keys since the
// proofs in privacy.stet can't follow a loop over the rows.
pub fn open_post_ids(db: State, _user: User, is_wanted: fn(Post) -> Bool) -> List<Text> {
  ids = db.posts.all_by(it => it.closing.index).keys()
  ids.filter(id => db.posts.read(id, post => is_wanted(post)) == true)
}

// A withdrawn post is hidden too, or its giver could keep an organizer from taking it down.
pub fn may_see_post(user: User, post: Post) -> Bool {
  post.stage is not :removed(_) | :withdrawn or is_giver(post, user.id) or is_organizer(user)
}

pub fn visible_post(db: State, user: User, id: Str) -> Post {
  post = find_post(db, id)
  if may_see_post(user, post) { return post }
  if post.stage is :withdrawn { fail calls.not_found("This post has been withdrawn.") }
  fail calls.not_found("An organizer has removed this post.")
}

pub fn own_post(db: State, user_id: Str, id: Str) -> Post {
  post = find_post(db, id)
  if not is_giver(post, user_id) { fail calls.forbidden("Only the giver can do that.") }
  post
}

pub fn own_posts(db: State, user: User) -> List<(Text, Post)> {
  db.posts.all_with_key(it => it.giver, user.id).reversed().to_list()
}

pub fn posts_asked_for(db: State, user: User) -> List<(Text, Post)> {
  keys = db.requests.all_with_key(it => it.asker, user.id).reversed().keys()
  db.posts.get_all(keys.map(key => key.0))
}

fn find_post(db: State, id: Str) -> Post {
  db.posts.get(id) else fail calls.not_found("There's no such post.")
}

// ## Requests

pub fn post_to_ask_for(db: State, user_id: Str, id: Str) -> Post {
  post = find_post(db, id)
  if is_giver(post, user_id) { fail calls.forbidden("You can't ask for your own item.") }
  post
}

pub fn find_own_request(db: State, user_id: Str, id: Str) -> Request? {
  db.requests.get((id, user_id))
}

pub fn own_request(db: State, user_id: Str, id: Str) -> (Post, Request) {
  request =
    find_own_request(db, user_id, id) else fail calls.not_found("You haven't asked for this.")
  (find_post(db, id), request)
}

// Everyone may know how many have asked.
pub fn request_count(db: State, id: Str) -> Int { db.requests.count_under(id) }

// Each request comes with its asker's id. Anyone but the giver gets none of them.
pub fn requests_for_giver(db: State, user_id: Str, id: Str) -> List<(Text, Request)> {
  if not is_giver(find_post(db, id), user_id) { return [] }
  db.requests.all().under(id).to_list().map(((key, request)) => (key.1, request))
}

// Askers see the line too, so that they can tell that it's fair.
pub fn may_see_line(post: Post, user_id: Str) -> Bool {
  is_giver(post, user_id) or post.line.any(place => place.asker_id == user_id)
}

pub fn may_know_asker(post: Post, user_id: Str, asker_id: Str) -> Bool {
  is_giver(post, user_id) or asker_id == user_id
}

// Returns the post that the user's own star is on, and its id. A star is free again as soon as its
// request is decided.
pub fn starred_post(db: State, user_id: Str) -> (Text, Post)? {
  id = try db.stars.get(user_id)
  post = try db.posts.get(id)
  if post.is_undecided_for(user_id) { (id, post) } else { none }
}

pub fn has_own_star(db: State, user_id: Str, id: Str) -> Bool {
  starred_post(db, user_id) is some((starred_id, _)) and starred_id == id
}

// ## Addresses and messages
// `address` and `messages` are the only ways into a private row, and main.stet says who calls them.
// They take a User, which only signing in makes, since an id could as well be the giver's.

pub fn address(db: State, user: User, id: Str) -> PickupAddress? {
  claim (result is not none)
    == (db.addresses.has(id)
      and db.posts.get(id) is some(found)
      and (found.giver_id == user.id
        or (found.stage is :offered(offer) and offer.asker_id == user.id)))

  post = try db.posts.get(id)
  if not (is_giver(post, user.id) or post.is_offered_to(user.id)) { return none }
  stored = try db.addresses.get(id)
  stored.read(private_rows.read_as(stored.owner))?.address
}

// Returns the ids of the giver and of whoever has the offer, if the user is one of them.
pub fn parties_to_offer(db: State, user_id: Str, id: Str) -> (Text, Text)? {
  post = try db.posts.get(id)
  :offered(offer) = post.stage else return none
  if user_id == post.giver_id or user_id == offer.asker_id {
    (post.giver_id, offer.asker_id)
  } else {
    none
  }
}

// Messages may quote the address, so they're hidden just as it is.
pub fn messages(db: State, user: User, id: Str) -> List<Message> {
  claim result.is_empty()
    or (db.posts.get(id) is some(post)
      and post.stage is :offered(offer)
      and (post.giver_id == user.id or offer.asker_id == user.id))
  claim every message in result { is_of_current_offer(db, id, message) }

  (_, asker_id) = parties_to_offer(db, user.id, id) else return []
  reader = private_rows.read_as(asker_id)
  var found = List<Message>()
  for (_, stored) in db.messages.all().under(id).to_list() {
    invariant every message in found { is_of_current_offer(db, id, message) }

    if stored.read(reader) is some(message) { found.push(message) }
  }

  found
}

// Whether this message was saved for this post, and for whoever has its offer now.
pub spec fn is_of_current_offer(db: State, id: Str, message: Message) -> Bool {
  db.posts.row(id)?.stage is some(:offered(offer)) and any key: (Text, Text) {
    key.0 == id and identical(db.messages.row(key), some(Private(offer.asker_id, message)))
  }
}

// ## Pickups

pub fn is_recipient(post: Post, user_id: Str) -> Bool {
  post.recorded_pickup()?.asker_id == user_id
}

// Whether the user may know that a post's pickup was struck out, and why.
pub fn may_see_strike(user: User, post: Post) -> Bool {
  is_giver(post, user.id) or is_recipient(post, user.id) or is_organizer(user)
}

// The id of a pickup's recipient, if the user may strike it out.
pub fn recipient_to_strike(user: User, post: Post) -> Text? {
  if is_organizer(user) and not is_recipient(post, user.id) {
    post.counted_pickup()?.asker_id
  } else {
    none
  }
}

// ## Moderation
// Only an organizer's call has a `Staff` to pass to these.

pub fn post_to_moderate(db: State, _staff: Staff, id: Str) -> Post { find_post(db, id) }

pub fn post_to_strike_out(db: State, _staff: Staff, user_id: Str, id: Str) -> Post {
  post = find_post(db, id)
  if is_recipient(post, user_id) {
    fail calls.forbidden("You can't strike out your own pickup.")
  }

  post
}

pub fn all_post_ids(db: State, _staff: Staff) -> List<Text> { db.posts.all().keys() }

pub fn posts_by(db: State, _staff: Staff, giver_id: Str) -> List<(Text, Post)> {
  db.posts.all_with_key(it => it.giver, giver_id).to_list()
}

pub fn reported_post_ids(db: State, _staff: Staff) -> List<Text> { reported_ids(db.reports) }

// Each reason comes after its reporter's id.
pub fn reports(db: State, _staff: Staff, id: Str) -> List<(Text, Text)> {
  db.reports.all().under(id).to_list().map(((key, reason)) => (key.1, Text(reason)))
}

pub fn reported_count(db: State, user: User) -> Int {
  if is_organizer(user) { reported_ids(db.reports).size } else { 0 }
}

// This skips from one post to the next, so it takes no longer if each has many reports.
fn reported_ids(reports: store.Table<(Text, Text), Reason>) -> List<Text> {
  var ids = List<Text>()
  while reports.all().after(ids.last()).limit(1).keys() is [key] { ids.push(key.0) }
  ids
}
