// Someone who left a line while waiting comes back to it, as if they'd never left.
import calls { Seen }
import server/backend { Tx, User }
import ./access
import ./news
import ./offers
import ./post { Post }
import ./stars { Star }
import ./state { State }

// `seen` is the star that they were told this would take from another request, if any.
export mutation rejoin(edit db: State, edit tx: Tx, id: Text, seen: Seen<Star?>) {
  // The rules would all hold if nobody could ever rejoin.
  claim if is_free_to_rejoin(old db, tx.user_id, id) and seen.value is none { succeeds }
  claim if succeeds { only_puts_back(old db, db, tx.user_id, id) }
  claim if fails { identical(db, old db) }
  claim news.tell never called

  // Nobody gains or loses an address, on this post or any other.
  claim every user: User {
    every post_id: Text {
      access.address(db, user, post_id) == access.address(old db, user, post_id)
    }
  }

  var post = access.own_request(db, tx.user_id, id).0
  check_may_rejoin(post, tx.user_id)
  stars.bring_back(edit db, tx, id, post, seen)
  _ = post.exits.swap_remove(tx.user_id)
  db.posts.put(id, post)
}

// Whether they left this unfinished post's line while waiting, and any star that they had in it
// isn't on another open request.
spec fn is_free_to_rejoin(db: State, asker_id: Str, id: Str) -> Bool {
  post = db.posts.row(id) else return false
  is_star_in_use = db.stars.row(asker_id) is some(starred_id)
    and db.posts.row(starred_id)?.standing_of(asker_id).is_open == true
  db.requests.has((id, asker_id))
    and post.stage is :ranked | :offered(_)
    and post.exits.get(asker_id) is some(:left)
    and not (had_star(post, asker_id) and is_star_in_use)
}

// Whether the only change is that this asker is back in this line, with any star that they had
// there.
spec fn only_puts_back(before: State, after: State, asker_id: Str, id: Str) -> Bool {
  (some(was), some(post)) = (before.posts.row(id), after.posts.row(id)) else return false
  identical(after, State { ..before, posts: after.posts, stars: after.stars })
    and after.posts.differs_only_at(before.posts, id)
    and identical(post, Post { ..was, exits: post.exits })
    and (every other: Text {
      post.exits.get(other) == if other == asker_id { none } else { was.exits.get(other) }
    })
    and after.stars.differs_only_at(before.stars, asker_id)
    and if had_star(was, asker_id) {
      after.stars.row(asker_id) == id
    } else {
      after.stars.row(asker_id) == before.stars.row(asker_id)
    }
}

spec fn had_star(post: Post, asker_id: Str) -> Bool {
  any place in post.line { place.asker_id == asker_id and place.has_star }
}

fn check_may_rejoin(post: Post, asker_id: Str) {
  // The page offers its button by `may_rejoin`.
  claim succeeds == post.may_rejoin(asker_id)

  offers.check_unfinished(post)
  if post.stage is :open { fail calls.invalid("There's no line until the post closes.") }
  exit = post.exits.get(asker_id) else fail calls.invalid("You're already in this line.")
  match exit {
    :left => {}
    :declined => fail calls.invalid("You turned down the offer, so you can't rejoin.")
    :missed => fail calls.invalid("The giver moved on from you, so you can't rejoin.")
    :passed => fail calls.invalid(
      "You can't rejoin, since you left before we recorded whether you had the offer."
    )
  }
}
