// A post's address. access.stet says who may see it, and offers.stet records the pickup itself.
// This file keeps its name since that's part of each call's path, as in pickups/for_post.
import calls { Edit }
import server/backend { Tx, User }
import server/private_rows { Private }
import ../share/address { PickupAddress }
import ./access
import ./news
import ./state { AddressRow, State }

export query for_post(user: User, db: State, id: Text) -> PickupAddress? {
  claim succeeds
    and (result is not none)
      == (db.addresses.has(id)
        and db.posts.get(id) is some(post)
        and (post.giver_id == user.id or post.standing_of(user.id) is :offered))

  access.address(db, user, id)
}

export mutation update(
  user: User,
  edit db: State,
  edit tx: Tx,
  id: Text,
  change: Edit<PickupAddress>,
) -> PickupAddress {
  // This may open an address, so it answers only the giver, and leaves no copy anywhere else.
  claim if succeeds { (old db).posts.row(id)?.giver_id == tx.user_id }
  claim identical(db, State { ..old db, addresses: db.addresses })
  claim db.addresses.differs_only_at(old db.addresses, id)

  post = access.own_post(db, tx.user_id, id)
  saved = access.address(db, user, id) else fail calls.invalid("This post is finished.")
  edited = change.over(saved)
  db.addresses.put(id, Private(tx.user_id, AddressRow { address: edited }))
  if edited != saved and post.stage is :offered(offer) {
    news.tell(edit tx, offer.asker_id, :address_changed, id)
  }

  edited
}
