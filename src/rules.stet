// Each function here says whether a change keeps one rule. `State.rules` names them, and enforces
// them on every change.
import server/saved_state { Tx }
import ./post { Post }
import ./roles { Role }
import ./state { State }

fn is_organizer(tx: Tx) -> Bool { tx.role >= Role.organizer.rank() }

// Whether `rule` is true of each post that was edited, as it was and as it is.
fn each_edited_post(before: State, after: State, rule: fn(Post, Post) -> Bool) -> Bool {
  after.posts.all_changes(before.posts, (_, old_post, new_post) => {
    (some(was), some(post)) = (old_post, new_post) else return true
    rule(was, post)
  })
}

pub fn names_are_own(before: State, after: State, tx: Tx) -> Bool {
  is_organizer(tx) or after.names.all_changes(before.names, (id, _, _) => id == tx.user_id)
}

// ## Posts

pub fn posts_are_own(before: State, after: State, tx: Tx) -> Bool {
  after.posts.all_new_values(before.posts, post => post.giver_id, id => id == tx.user_id)
}

pub fn posts_are_fixed(before: State, after: State) -> Bool {
  after.posts.all_changes(before.posts, (_, old_post, new_post) => {
    was = old_post else return true
    new_post is some(post) and post.giver_id == was.giver_id and post.closes_at == was.closes_at
  })
}

pub fn edits_are_fair(before: State, after: State, tx: Tx) -> Bool {
  each_edited_post(before, after, (was, post) => {
    post.item == was.item or (was.giver_id == tx.user_id and was.is_taking_requests(tx.now))
  })
}

pub fn pickups_are_own(before: State, after: State, tx: Tx) -> Bool {
  after.pickups.all_changes(before.pickups, (id, _, new_pickup) => {
    new_pickup is none or after.posts.get(id)?.giver_id == tx.user_id
  })
}

// ## Requests

pub fn requests_are_own(before: State, after: State, tx: Tx) -> Bool {
  after.requests.all_changes(before.requests, (key, old_request, _) => {
    (post_id, asker_id) = key
    if old_request is none and before.posts.get(post_id)?.giver_id == asker_id { return false }
    asker_id == tx.user_id
  })
}

pub fn requests_are_in_time(before: State, after: State, tx: Tx) -> Bool {
  after.requests.all_changes(before.requests, (key, _, _) => {
    before.posts.get(key.0) is some(post) and tx.now < post.closes_at
  })
}

pub fn requests_are_in_turn(before: State, after: State) -> Bool {
  if after.requests_made < before.requests_made { return false }
  after.requests.all_changes(before.requests, (_, old_request, new_request) => {
    request = new_request else return true
    match old_request {
      some(was) => request.number == was.number
      none => before.requests_made < request.number <= after.requests_made
    }
  })
}

// ## Stars

pub fn stars_are_own(before: State, after: State, tx: Tx) -> Bool {
  after.stars.all_changes(before.stars, (user_id, _, new_star) => {
    if user_id != tx.user_id { return false }
    post_id = new_star else return true
    after.requests.has((post_id, user_id))
      and before.posts.get(post_id) is some(post)
      and tx.now < post.closes_at
  })
}

pub fn stars_are_held(before: State, after: State, tx: Tx) -> Bool {
  after.stars.all_changes(before.stars, (_, old_star, _) => {
    post_id = old_star else return true
    post = before.posts.get(post_id) else return true
    post.is_taking_requests(tx.now)
  })
}
