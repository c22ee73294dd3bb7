// A neighbor asks for a thing, and can change their mind until the post closes.
import calls { Edit, Seen }
import server/backend { Tx, User }
import ../share/item { Listing }
import ../share/progress { Standing }
import ./access
import ./lines
import ./post { Post }
import ./state { Request, State }

pub type Note = state.Note

// `ahead` counts those who are still in line before this asker.
pub data MyRequest {
  note: Note,
  asked_at: Moment,
  standing: Standing,
  ahead: Int,
  held_until: Moment?,
  has_star_in_line: Bool,
  may_rejoin: Bool,
}

export query mine(user: User, db: State, id: Text) -> MyRequest? {
  request = try access.find_own_request(db, user.id, id)
  post = access.visible_post(db, user, id)
  MyRequest {
    note: request.note,
    asked_at: request.asked_at,
    standing: post.standing_of(user.id),
    ahead: lines.count_ahead_of(db, post, user.id),
    held_until: if post.is_offered_to(user.id) { post.held_until() } else { none },
    has_star_in_line: post.has_star_in_line(user.id),
    may_rejoin: post.may_rejoin(user.id),
  }
}

// `seen` is the post as it was shown, so that nobody asks for an edited one unread.
export mutation ask(edit db: State, edit tx: Tx, id: Text, seen: Seen<Listing>, note: Note) {
  post = access.post_to_ask_for(db, tx.user_id, id)
  check_taking_requests(post, tx.now)
  if access.find_own_request(db, tx.user_id, id) is not none {
    fail calls.invalid("You've already asked for this.")
  }

  seen.check_unchanged(post.listing())
  db.requests_made += 1
  db.requests.insert((id, tx.user_id), Request { note, asked_at: tx.now, number: db.requests_made })
}

export mutation update_note(edit db: State, edit tx: Tx, id: Text, change: Edit<Note>) -> Note {
  var request = changeable_request(db, tx, id)
  request.note = change.over(request.note)
  db.requests.put((id, tx.user_id), request)
  request.note
}

export mutation take_back(edit db: State, edit tx: Tx, id: Text) {
  _ = changeable_request(db, tx, id)
  db.requests.remove((id, tx.user_id))
  if db.stars.get(tx.user_id) == id { db.stars.remove(tx.user_id) }
}

fn changeable_request(db: State, tx: Tx, id: Str) -> Request {
  (post, request) = access.own_request(db, tx.user_id, id)
  check_taking_requests(post, tx.now)
  request
}

pub fn check_taking_requests(post: Post, now: Moment) {
  // However late someone sees a post, it isn't too late until the closing time.
  claim succeeds == (post.stage is :open and now < post.closes_at)

  if not post.is_taking_requests(now) { fail calls.invalid("This post has closed.") }
}
