// The board, which lists the posts that are taking requests.
import server/backend { User }
import ../share/item { Item }
import ./access
import ./state { State }

pub data Card { key id: Text, item: Item, closes_at: Moment }

export query list(user: User, db: State) -> List<Card> {
  access.open_posts(db, user)
    .map(((id, post)) => Card { id, item: post.item, closes_at: post.closes_at })
}
