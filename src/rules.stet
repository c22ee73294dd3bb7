// The rules that every change to the saved data has to follow. Mutations check first, and refuse in
// their own words, so these only stop one that has a bug. A `proved require` line has `stet prove`
// show that no mutation or job can break its rule.
import server/saved_state { Tx }
import ./roles { Role }
import ./state { State }

fn is_organizer(tx: Tx) -> Bool { tx.role >= Role.organizer.rank() }

pub fn for_names(before: State, after: State, edit tx: Tx) {
  is_own = after.names.all_changes(before.names, (id, _, _) => id == tx.user_id)
  tx.guard_rule("only an organizer sets someone else's name", is_own or is_organizer(tx))
}

pub fn for_posts(before: State, after: State, edit tx: Tx) {
  is_own = after.posts.all_new_values(before.posts, post => post.giver_id, id => id == tx.user_id)
  kept_own = tx.keeps_rule("nobody posts in someone else's name", is_own)
  proved require kept_own

  is_fixed = after.posts.all_changes(before.posts, (_, old_post, new_post) => {
    was = old_post else return true
    new_post is some(post) and post.giver_id == was.giver_id and post.closes_at == was.closes_at
  })

  kept_fixed = tx.keeps_rule("a post keeps its giver and its closing time", is_fixed)
  proved require kept_fixed
}

pub fn for_pickups(before: State, after: State, edit tx: Tx) {
  is_giver = after.pickups.all_changes(before.pickups, (id, _, new_pickup) => {
    new_pickup is none or after.posts.get(id)?.giver_id == tx.user_id
  })

  kept_giver = tx.keeps_rule("only the giver sets a pickup address", is_giver)
  proved require kept_giver
}
