// These tests break each rule on purpose. The mutations never do, so nothing else would notice if a
// rule were weakened or removed.
import server/private_rows { Private }
import ../share/item { Item }
import ../share/pickup { Pickup }
import ./post { Post }
import ./state { PickupRow }

const posted = Moment.epoch()
const closing = Moment.epoch() + 48h

fn lamp() -> Post {
  Post { giver_id: "ann", item: Item { title: "Lamp" }, posted_at: posted, closes_at: closing }
}

// Ann has posted a lamp.
fn open_board() -> State {
  var db = State {}
  db.posts.insert("lamp", lamp())
  db
}

// Returns the name of the rule that `user_id` would break by this edit, or none if it's allowed.
fn broken_rule(
  before: State,
  user_id: Str,
  make_edit: fn(edit State),
  at: Moment = posted,
  role: Role = :neighbor,
) -> Text? {
  var after = copy before, tx = saved_state.fake_tx(user_id, at, role.rank())
  make_edit(edit after)
  saved_state.run_rules(before, after, edit tx)
  tx.broken_rule.map(rule => "{rule.text()}")
}

test "only an organizer sets someone else's name" {
  expect broken_rule(open_board(), "ann", db => db.names.put("ann", "Ann")) is none
  expect broken_rule(open_board(), "bo", db => db.names.put("ann", "Ann"), role: :organizer) is none
  expect broken_rule(open_board(), "bo", db => db.names.put("ann", "Ann"))
    == "only an organizer sets someone else's name"
}

test "nobody posts in someone else's name" {
  expect broken_rule(open_board(), "ann", db => db.posts.put("another", lamp())) is none
  expect broken_rule(open_board(), "bo", db => db.posts.put("another", lamp()))
    == "nobody posts in someone else's name"
}

test "a post keeps its giver and its closing time" {
  rule = "a post keeps its giver and its closing time"
  (sooner, stolen) = (Post { ..lamp(), closes_at: posted + 1h }, Post { ..lamp(), giver_id: "bo" })
  expect broken_rule(open_board(), "ann", db => db.posts.put("lamp", sooner)) == rule
  expect broken_rule(open_board(), "bo", db => db.posts.put("lamp", stolen)) == rule
  expect broken_rule(open_board(), "ann", db => db.posts.remove("lamp")) == rule
}

test "only the giver sets a pickup address" {
  home = Private("ann", PickupRow { pickup: Pickup { address: "12 Elm Street" } })
  expect broken_rule(open_board(), "ann", db => db.pickups.put("lamp", home)) is none
  expect broken_rule(open_board(), "bo", db => db.pickups.put("lamp", home))
    == "only the giver sets a pickup address"
}
