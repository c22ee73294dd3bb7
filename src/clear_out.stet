// Offer everything: a giver sees who would get each of their items, and offers them all at once.
import calls { Seen }
import server/backend { Tx, User }
import ./access
import ./account
import ./lines
import ./offers
import ./sharing { Lot, Pairing }
import ./state { State }

pub data Proposal { pairing: Pairing, title: Text, name: Text }

// They're in the order that the offers would be made.
export query preview(user: User, db: State) -> List<Proposal> {
  plan(db, user).map(pairing => Proposal {
    pairing,
    title: access.own_post(db, user.id, pairing.post_id).item.title,
    name: account.name_of(db, pairing.asker_id),
  })
}

export mutation confirm(user: User, edit db: State, edit tx: Tx, seen: Seen<List<Pairing>>) {
  // It makes the offers that were shown, and changes nothing else. If it fails, nothing is saved.
  claim if succeeds { makes_just(old db, db, tx, seen.value) }

  pairings = plan(db, user)
  if pairings.is_empty() { fail calls.invalid("You have nothing to offer right now.") }

  // The order may have changed, so long as everyone still gets what they were shown to.
  if Set.of(seen.value) != Set.of(pairings) {
    fail calls.invalid("Who would get what has changed, so nothing was offered.")
  }

  for done, pairing in pairings {
    invariant makes_just(old db, db, tx, pairings[..done])

    offers.make_offer(edit db, edit tx, pairing.post_id, pairing.asker_id)
  }
}

spec fn makes_just(before: State, after: State, tx: Tx, pairings: [Pairing]) -> Bool {
  identical(after, State { ..before, posts: after.posts })
    and (every pairing in pairings {
      before.posts.row(pairing.post_id)?.stage is some(:ranked)
        and after.posts.row(pairing.post_id)?.stage is some(:offered(offer))
        and offer.asker_id == pairing.asker_id
    })
    and every id: Text {
      identical(after.posts.row(id), before.posts.row(id))
        or (pairings.any(it => it.post_id == id)
          and before.posts.row(id) is some(was)
          and after.posts.row(id) is some(post)
          and offers.is_offer_of(was, post, tx.user_id, tx.now))
    }
}

fn plan(db: State, user: User) -> List<Pairing> {
  ready = access.own_posts(db, user).filter(((_, post)) => post.status() is :ranked)
  sharing.share_out(ready.map(((post_id, post)) => Lot {
    post_id,
    waiting: lines.current(db, post).filter(place => not post.exits.has(place.asker_id)),
  }))
}
