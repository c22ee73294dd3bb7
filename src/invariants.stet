// How the tables agree with one another. `State.invariants` names these, and enforces them on every
// change, and on all the rows that a new release starts with.
//
// Each spec function says what's true of all the rows. The check below it reads only the rows that
// changed, and `State.invariants` proves that this is enough. A check of two tables names both
// results before it joins them, since that proof isn't found if `and` may skip the second.
import ./post { Post }
import ./ranking { Place }
import ./state { State }

pub proof fn a_new_board_is_valid() {
  claim addresses_are_valid(State {}) and messages_are_valid(State {})
  claim stars_are_valid(State {})
}

fn is_unfinished(db: State, id: Str) -> Bool {
  db.posts.get(id)?.stage is some(:open | :ranked | :offered(_))
}

// ## Addresses

pub spec fn addresses_are_valid(db: State) -> Bool {
  every id: Text { has_address_while_needed(db, id) }
}

fn has_address_while_needed(db: State, id: Str) -> Bool {
  db.addresses.has(id) == is_unfinished(db, id)
}

pub fn addresses_match_posts(before: State, after: State) -> Bool {
  posts_agree =
    after.posts.all_changes(before.posts, (id, _, _) => keeps_address(before, after, id))
  addresses_agree =
    after.addresses.all_changes(before.addresses, (id, _, _) => keeps_address(before, after, id))
  posts_agree and addresses_agree
}

fn keeps_address(before: State, after: State, id: Str) -> Bool {
  has_address_while_needed(after, id) or not has_address_while_needed(before, id)
}

// ## Messages

pub spec fn messages_are_valid(db: State) -> Bool {
  every key: (Text, Text) { not db.messages.has(key) or is_unfinished(db, key.0) }
}

pub fn messages_end_with_posts(before: State, after: State) -> Bool {
  are_erased = after.posts.all_changes(before.posts, (id, _, _) => {
    is_finishing = is_unfinished(before, id) and not is_unfinished(after, id)
    not is_finishing or after.messages.count_under(id) == 0
  })

  none_are_late = after.messages.all_changes(before.messages, (key, _, message) => {
    message is none or is_unfinished(after, key.0)
  })

  are_erased and none_are_late
}

// ## Stars
// The table has room for one star each, but a line keeps a copy of it.

// A star that's still helping someone in a line is where that line says it is.
pub spec fn stars_are_valid(db: State) -> Bool {
  every id: Text {
    every user_id: Text {
      not star_counts_in(db, id, user_id) or db.stars.get(user_id) == id
    }
  }
}

pub proof fn no_star_counts_twice(db: State, user_id: Text, id: Text, other_id: Text) {
  require stars_are_valid(db)
  claim if star_counts_in(db, id, user_id) and star_counts_in(db, other_id, user_id) {
    id == other_id
  }
}

pub fn star_counts_in(db: State, id: Str, user_id: Str) -> Bool {
  post = db.posts.get(id) else return false
  post.line.any(place => place.asker_id == user_id and is_waiting_with_star(post, place))
}

pub fn is_waiting_with_star(post: Post, place: Place) -> Bool {
  place.has_star and post.stage is :ranked | :offered(_) and not post.exits.has(place.asker_id)
}

pub fn stars_match_lines(before: State, after: State) -> Bool {
  lines_agree = after.posts.all_changes(before.posts, (id, _, new_post) => {
    post = new_post else return true
    post.line.all(place => {
      not is_waiting_with_star(post, place)
        or after.stars.get(place.asker_id) == id
        or star_counts_in(before, id, place.asker_id)
    })
  })

  stars_agree = after.stars.all_changes(before.stars, (user_id, old_star, _) => {
    id = old_star else return true
    not star_counts_in(after, id, user_id)
  })

  lines_agree and stars_agree
}
