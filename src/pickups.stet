// A post's pickup address. access.stet says who may see it.
import calls { Edit }
import server/backend { Tx, User }
import server/private_rows { Private }
import ../share/pickup { Pickup }
import ./access
import ./news
import ./state { PickupRow, State }

export query for_post(user: User, db: State, id: Text) -> Pickup? {
  claim succeeds
    and (result is not none)
      == (db.pickups.has(id)
        and db.posts.get(id) is some(post)
        and (post.giver_id == user.id or post.standing_of(user.id) is :offered))

  access.pickup(db, user, id)
}

export mutation update(
  user: User,
  edit db: State,
  edit tx: Tx,
  id: Text,
  change: Edit<Pickup>,
) -> Pickup {
  // This may open an address, so it answers only the giver, and leaves no copy anywhere else.
  claim if succeeds { (old db).posts.row(id)?.giver_id == tx.user_id }
  claim identical(db, State { ..old db, pickups: db.pickups })
  claim db.pickups.differs_only_at(old db.pickups, id)

  post = access.own_post(db, tx.user_id, id)
  saved = access.pickup(db, user, id) else fail calls.invalid("This post is finished.")
  edited = change.over(saved)
  db.pickups.put(id, Private(tx.user_id, PickupRow { pickup: edited }))
  if edited != saved and post.stage is :offered(offer) {
    news.tell(edit tx, offer.asker_id, :address_changed, id)
  }

  edited
}
