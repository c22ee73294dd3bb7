// Everyone has one star, to put on the open request that matters most to them.
import calls { Seen }
import server/backend { Now, Tx, User }
import ./access
import ./post { Post }
import ./requests
import ./state { State }

const has_moved = "Your star has moved since you saw it. Try again."

// Where a star is. It `is_held` once that post has closed, since it then counts in the line.
pub data Star { post_id: Text, title: Text, is_held: Bool }

// Returns none if the star is free.
export query mine(user: User, db: State, now: Now) -> Star? { find(db, user.id, now) }

fn find(db: State, user_id: Str, now: Moment) -> Star? {
  (post_id, post) = try access.starred_post(db, user_id)
  Star { post_id, title: post.item.title, is_held: not post.is_taking_requests(now) }
}

// This takes the star from wherever it was, so `seen` is where its owner thought that was.
export mutation place(edit db: State, edit tx: Tx, id: Text, seen: Seen<Star?>) {
  (post, _) = access.own_request(db, tx.user_id, id)
  requests.check_taking_requests(post, tx.now)
  current = find(db, tx.user_id, tx.now)
  if current is some(star) { check_not_held(star) }
  seen.check_unchanged(current, message: has_moved)
  db.stars.put(tx.user_id, id)
}

export mutation take_off(edit db: State, edit tx: Tx, id: Text) {
  star = find(db, tx.user_id, tx.now) else return
  if star.post_id != id { return }
  check_not_held(star)
  db.stars.remove(tx.user_id)
}

// For someone who is rejoining this post's line: if their star was there, it returns. A line's
// stars never change, and none may count twice, so they can't rejoin while it's held in another.
pub fn bring_back(edit db: State, tx: Tx, id: Str, post: Post, seen: Seen<Star?>) {
  had_star = post.has_star_in_line(tx.user_id)
  to_move = if had_star { find(db, tx.user_id, tx.now) } else { none }
  if to_move is some(star) and star.is_held {
    fail calls.invalid(
      "You'd rejoin with your star, but it stays on “{star.title}” until that's decided, or you leave its line."
    )
  }

  seen.check_unchanged(to_move, message: has_moved)
  if had_star and db.stars.get(tx.user_id) != id { db.stars.put(tx.user_id, id) }
}

fn check_not_held(star: Star) {
  if star.is_held {
    fail calls.invalid(
      "Your star stays on “{star.title}” until that's decided, or you leave its line."
    )
  }
}
