// Offer everything: a giver sees who would get each of their items, and offers them all at once.
import calls { Seen }
import server/backend { Tx, User }
import ./access
import ./account
import ./lines
import ./offers
import ./sharing { Lot, Pairing }
import ./state { State }

pub data Proposal { pairing: Pairing, title: Text, name: Text }

// They're in the order that the offers would be made.
export query preview(user: User, db: State) -> List<Proposal> {
  plan(db, user).map(pairing => Proposal {
    pairing,
    title: access.own_post(db, user.id, pairing.post_id).item.title,
    name: account.name_of(db, pairing.asker_id),
  })
}

export mutation confirm(user: User, edit db: State, edit tx: Tx, seen: Seen<List<Pairing>>) {
  pairings = plan(db, user)
  if pairings.is_empty() { fail calls.invalid("You have nothing to offer right now.") }

  // The order may have changed, so long as everyone still gets what they were shown to.
  if Set.of(seen.value) != Set.of(pairings) {
    fail calls.invalid("Who would get what has changed, so nothing was offered.")
  }

  for pairing in pairings {
    offers.make_offer(edit db, edit tx, pairing.post_id, pairing.asker_id)
  }
}

fn plan(db: State, user: User) -> List<Pairing> {
  ready = access.own_posts(db, user).filter(((_, post)) => post.status() is :ranked)
  sharing.share_out(ready.map(((post_id, post)) => Lot {
    post_id,
    waiting: lines.current(db, post).filter(place => not post.exits.has(place.asker_id)),
  }))
}
