// A giver posts a thing.
import calls
import server/backend { Tx }
import ../share/item { Item }
import ./post { Post }
import ./state { State }

// A post that closed at once would go to whoever was watching, or to a friend who was told.
const shortest_time_open = 1h
const longest_time_open = 720h

// Returns the new post's id.
export mutation add(edit db: State, edit tx: Tx, item: Item, closes_at: Moment) -> Text {
  check_closing_time(closes_at, tx.now)
  id = tx.new_id()
  db.posts.insert(id, Post { giver_id: tx.user_id, item, posted_at: tx.now, closes_at })
  id
}

fn check_closing_time(closes_at: Moment, now: Moment) {
  if closes_at < now + shortest_time_open {
    fail calls.invalid("Give your neighbors at least an hour to ask.", field: "closes_at")
  }

  if closes_at > now + longest_time_open {
    fail calls.invalid("Choose a time within the next 30 days.", field: "closes_at")
  }
}
