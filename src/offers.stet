// The giver offers an item down its line, and records who picked it up.
import calls { Seen }
import server/backend { Now, Tx, User }
import ../share/progress { Standing }
import ./access
import ./account
import ./invariants
import ./lines
import ./news
import ./post { Post, Turn }
import ./ranking { Place }
import ./state { State }
import ./rules

// Whoever has the offer, or is next to get it. The giver's buttons pass this back, so that a screen
// that's out of date can't act on the wrong person.
pub data Candidate { post_id: Text, asker_id: Text, name: Text }

// `held_until` is none until the candidate has been offered the item.
pub data Handover { candidate: Candidate, held_until: Moment?, may_move_on: Bool }

// Returns none for anyone but the giver, and if there's nobody to hand the item to.
export query handover(user: User, db: State, now: Now, id: Text) -> Handover? {
  post = access.visible_post(db, user, id)
  if not access.is_giver(post, user.id) { return none }
  asker_id = match post.stage {
    :ranked => try lines.first(db, post)
    :offered(current) => current.asker_id
    else => return none
  }

  Handover {
    candidate: Candidate { post_id: id, asker_id, name: account.name_of(db, asker_id) },
    held_until: post.held_until(),
    may_move_on: post.held_until() is some(end) and now >= end,
  }
}

export mutation offer(edit db: State, edit tx: Tx, seen: Seen<Candidate>) {
  make_offer(edit db, edit tx, seen.value.post_id, seen.value.asker_id)
}

// Every offer is made here, whether singly or by Offer everything.
pub fn make_offer(edit db: State, edit tx: Tx, post_id: Str, asker_id: Str) {
  claim if succeeds {
    (old db).posts.row(post_id) is some(was)
      and was.stage is :ranked
      and is_first(old db, was, asker_id)
      and db.posts.row(post_id) is some(saved)
      and saved.is_offered_to(asker_id)
      and is_offer_of(was, saved, tx.user_id, tx.now)
      and every place in saved.line { place.gifts == (old db).gifts_of(place.asker_id) }
  }

  // Reordering the line gives nobody a star.
  claim if db.posts.row(post_id) is some(saved) {
    every place in saved.line {
      not invariants.is_waiting_with_star(saved, place)
        or invariants.star_counts_in(old db, post_id, place.asker_id)
    }
  }

  claim identical(db, State { ..old db, posts: db.posts })
  claim db.posts.differs_only_at(old db.posts, post_id)

  var post = access.own_post(db, tx.user_id, post_id)
  check_next(db, post, asker_id)
  post.line = lines.current(db, post)
  post.stage = :offered(Turn { asker_id, at: tx.now })
  db.posts.put(post_id, post)
  news.tell(edit tx, asker_id, :offered, post_id)
}

// Whether they're waiting, and nobody else who is outranks them, by the gifts that each has now.
spec fn is_first(db: State, post: Post, asker_id: Str) -> Bool {
  not post.exits.has(asker_id) and any place in post.line {
    place.asker_id == asker_id and every other in post.line {
      post.exits.has(other.asker_id)
        or not ranking.outranks(
          Place { ..other, gifts: db.gifts_of(other.asker_id) },
          Place { ..place, gifts: db.gifts_of(asker_id) },
        )
    }
  }
}

// Whether the only difference is an offer that this giver has just made, as the rules ask for one.
pub spec fn is_offer_of(was: Post, post: Post, giver_id: Str, now: Moment) -> Bool {
  was.stage is :ranked
    and was.giver_id == giver_id
    and post.stage is :offered(turn)
    and turn.at == now
    and was.first_waiting_in(post.line) == turn.asker_id
    and rules.are_same_askers(was.line, post.line)
    and rules.is_in_order(post.line)
    and identical(post, Post { ..was, stage: post.stage, line: post.line })
}

fn check_next(db: State, post: Post, asker_id: Str) {
  // The rules would all hold if every offer were refused, so this says exactly when one isn't.
  claim succeeds == (post.stage is :ranked and lines.first(db, post) == asker_id)

  check_unfinished(post)
  if post.stage is :open {
    fail calls.invalid("You can offer it once the post has closed.")
  }

  if post.stage is :offered(_) { fail calls.invalid("You've already offered it to someone.") }
  if lines.first(db, post) != asker_id { fail calls.invalid("They aren't next in line.") }
}

export mutation record_pickup(edit db: State, edit tx: Tx, seen: Seen<Candidate>) {
  claim succeeds == (offer_made(old db, tx.user_id, seen.value) is not none)
  claim identical(db.reports, old db.reports)

  Candidate { post_id, asker_id, .. } = seen.value
  check_offered_to(access.own_post(db, tx.user_id, post_id), asker_id)
  db.finish_post(post_id, :picked_up(Turn { asker_id, at: tx.now }))
  news.tell(edit tx, asker_id, :picked_up, post_id)
}

// Takes the offer back from someone who hasn't come.
export mutation move_on(edit db: State, edit tx: Tx, seen: Seen<Candidate>) {
  claim succeeds
    == (offer_made(old db, tx.user_id, seen.value) is some(turn) and tx.now >= turn.at + 24h)

  Candidate { post_id, asker_id, .. } = seen.value
  var post = access.own_post(db, tx.user_id, post_id)
  check_offered_to(post, asker_id)
  if post.held_until() is some(end) and tx.now < end {
    fail calls.invalid("Give them 24 hours before you move on.")
  }

  post.stage = :ranked
  post.exits[asker_id] = :missed
  db.posts.put(post_id, post)
  news.tell(edit tx, asker_id, :offer_ended, post_id)
}

// An asker gives up their place. `seen` keeps them from turning down an offer that has just come.
export mutation pass(edit db: State, edit tx: Tx, id: Text, seen: Seen<Standing>) {
  var post = access.own_request(db, tx.user_id, id).0
  if post.stage is :open { fail calls.invalid("There's no line until the post closes.") }
  if not post.is_undecided_for(tx.user_id) { fail calls.invalid("You're no longer in this line.") }
  seen.check_unchanged(post.standing_of(tx.user_id))

  if post.is_offered_to(tx.user_id) {
    post.stage = :ranked
    post.exits[tx.user_id] = :declined
    news.tell(edit tx, post.giver_id, :passed, id)
  } else {
    post.exits[tx.user_id] = :left
  }

  db.posts.put(id, post)
}

// The offer that's running, if it's this giver's to this candidate.
spec fn offer_made(db: State, giver_id: Str, candidate: Candidate) -> Turn? {
  post = try db.posts.row(candidate.post_id)
  :offered(turn) = post.stage else return none
  if post.giver_id == giver_id and turn.asker_id == candidate.asker_id { turn } else { none }
}

fn check_offered_to(post: Post, asker_id: Str) {
  check_unfinished(post)
  if not post.is_offered_to(asker_id) { fail calls.invalid("They don't have the offer right now.") }
}

pub fn check_unfinished(post: Post) {
  match post.stage {
    :picked_up(_) => fail calls.invalid("This has already been picked up.")
    :withdrawn => fail calls.invalid("This post has been withdrawn.")
    :removed(_) => fail calls.invalid("An organizer has removed this post.")
    :open | :ranked | :offered(_) => {}
  }
}
