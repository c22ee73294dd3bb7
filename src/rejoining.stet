// Someone who left a line while waiting comes back to it, as if they'd never left.
import calls { Seen }
import server/backend { Tx }
import ./access
import ./offers
import ./post { Post }
import ./stars { Star }
import ./state { State }

// This may take their star from another request, so `seen` is where they thought that was.
export mutation rejoin(edit db: State, edit tx: Tx, id: Text, seen: Seen<Star?>) {
  var post = access.own_request(db, tx.user_id, id).0
  check_may_rejoin(post, tx.user_id)
  if post.has_star_in_line(tx.user_id) { stars.bring_back(edit db, tx, id, seen) }
  _ = post.exits.swap_remove(tx.user_id)
  db.posts.put(id, post)
}

fn check_may_rejoin(post: Post, asker_id: Str) {
  // The page offers its button by `may_rejoin`.
  claim succeeds == post.may_rejoin(asker_id)

  offers.check_unfinished(post)
  if post.stage is :open { fail calls.invalid("There's no line until the post closes.") }
  exit = post.exits.get(asker_id) else fail calls.invalid("You're already in this line.")
  match exit {
    :left => {}
    :declined => fail calls.invalid("You turned down the offer, so you can't rejoin.")
    :missed => fail calls.invalid("The giver moved on from you, so you can't rejoin.")
    :passed => fail calls.invalid(
      "You can't rejoin, since you left before we recorded whether you had the offer."
    )
  }
}
