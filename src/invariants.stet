// How the tables agree with one another. `State.invariants` names these, and enforces them on every
// change, and on all the rows that a new release starts with.
//
// Each spec function says what's true of all the rows. The check below it reads only the rows that
// changed, and `State.invariants` proves that this is enough. A check of two tables names both
// results before it joins them, since that proof isn't found if `and` may skip the second.
import ./state { State }

pub proof fn a_new_board_is_valid() {
  claim addresses_are_valid(State {}) and messages_are_valid(State {})
}

fn is_unfinished(db: State, id: Str) -> Bool {
  db.posts.get(id)?.stage is some(:open | :ranked | :offered(_))
}

// ## Addresses

pub spec fn addresses_are_valid(db: State) -> Bool {
  every id: Text { has_address_while_needed(db, id) }
}

fn has_address_while_needed(db: State, id: Str) -> Bool {
  db.pickups.has(id) == is_unfinished(db, id)
}

pub fn addresses_match_posts(before: State, after: State) -> Bool {
  posts_agree =
    after.posts.all_changes(before.posts, (id, _, _) => keeps_address(before, after, id))
  pickups_agree =
    after.pickups.all_changes(before.pickups, (id, _, _) => keeps_address(before, after, id))
  posts_agree and pickups_agree
}

fn keeps_address(before: State, after: State, id: Str) -> Bool {
  has_address_while_needed(after, id) or not has_address_while_needed(before, id)
}

// ## Messages

pub spec fn messages_are_valid(db: State) -> Bool {
  every key: (Text, Text) { not db.messages.has(key) or is_unfinished(db, key.0) }
}

pub fn messages_end_with_posts(before: State, after: State) -> Bool {
  are_erased = after.posts.all_changes(before.posts, (id, _, _) => {
    is_finishing = is_unfinished(before, id) and not is_unfinished(after, id)
    not is_finishing or after.messages.count_under(id) == 0
  })

  none_are_late = after.messages.all_changes(before.messages, (key, _, message) => {
    message is none or is_unfinished(after, key.0)
  })

  are_erased and none_are_late
}
