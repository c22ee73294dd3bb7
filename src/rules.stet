// The rules that every change to the saved data has to follow. Mutations check first, and refuse in
// their own words, so these only stop one that has a bug. A `proved require` line has `stet prove`
// show that no mutation or job can break its rule.
import server/saved_state { Tx }
import ./roles { Role }
import ./state { State }

fn is_organizer(tx: Tx) -> Bool { tx.role >= Role.organizer.rank() }

pub fn for_names(before: State, after: State, edit tx: Tx) {
  is_own = after.names.all_changes(before.names, (id, _, _) => id == tx.user_id)
  tx.guard_rule("only an organizer sets someone else's name", is_own or is_organizer(tx))
}

pub fn for_posts(before: State, after: State, edit tx: Tx) {
  is_own = after.posts.all_new_values(before.posts, post => post.giver_id, id => id == tx.user_id)
  kept_own = tx.keeps_rule("nobody posts in someone else's name", is_own)
  proved require kept_own

  is_fixed = after.posts.all_changes(before.posts, (_, old_post, new_post) => {
    was = old_post else return true
    new_post is some(post) and post.giver_id == was.giver_id and post.closes_at == was.closes_at
  })

  kept_fixed = tx.keeps_rule("a post keeps its giver and its closing time", is_fixed)
  proved require kept_fixed

  is_fair_edit = after.posts.all_changes(before.posts, (_, old_post, new_post) => {
    (some(was), some(post)) = (old_post, new_post) else return true
    post.item == was.item or (was.giver_id == tx.user_id and was.is_taking_requests(tx.now))
  })

  kept_edits = tx.keeps_rule("only its giver edits a post, until it closes", is_fair_edit)
  proved require kept_edits
}

pub fn for_pickups(before: State, after: State, edit tx: Tx) {
  is_giver = after.pickups.all_changes(before.pickups, (id, _, new_pickup) => {
    new_pickup is none or after.posts.get(id)?.giver_id == tx.user_id
  })

  kept_giver = tx.keeps_rule("only the giver sets a pickup address", is_giver)
  proved require kept_giver
}

pub fn for_requests(before: State, after: State, edit tx: Tx) {
  is_own = after.requests.all_changes(before.requests, (key, _, _) => {
    (post_id, asker_id) = key
    asker_id == tx.user_id and before.posts.get(post_id)?.giver_id != asker_id
  })

  kept_own = tx.keeps_rule("I ask in my own name, for someone else's item", is_own)
  proved require kept_own

  is_in_time = after.requests.all_changes(before.requests, (key, _, _) => {
    before.posts.get(key.0) is some(post) and post.is_taking_requests(tx.now)
  })

  kept_in_time = tx.keeps_rule("requests don't change after closing", is_in_time)
  proved require kept_in_time

  is_in_turn = after.requests.all_changes(before.requests, (_, old_request, new_request) => {
    request = new_request else return true
    match old_request {
      some(was) => request.number == was.number
      none => before.requests_made < request.number <= after.requests_made
    }
  })

  kept_in_turn = tx.keeps_rule(
    "a new request comes after every earlier one",
    is_in_turn and after.requests_made >= before.requests_made,
  )
  proved require kept_in_turn
}
