// Where a post's line stands now. A line that's waiting for an offer is ranked afresh whenever it's
// read, so a change in someone's gifts has no other post to edit.
import ./post { Post }
import ./ranking { Place }
import ./rules
import ./state { State }

pub fn current(db: State, post: Post) -> List<Place> {
  claim if post.stage is :ranked {
    rules.are_same_askers(post.line, result)
      and (every place in result { place.gifts == db.gifts_of(place.asker_id) })
      and every later in 0..result.size {
        every earlier in 0..later { not ranking.outranks(result[later], result[earlier]) }
      }
  } else {
    result == post.line
  }

  if post.stage is not :ranked { return post.line }
  places = post.line.map(place => Place { ..place, gifts: db.gifts_of(place.asker_id) })
  prove rules.are_same_askers(post.line, places)
  ranking.rank(places)
}

// Whoever is next, has the offer or picked the item up. Someone may rejoin above an offer's holder,
// so the line's order only says who is next.
pub fn first(db: State, post: Post) -> Text? {
  claim if post.stage is :offered(held) { result == held.asker_id }
  claim if rules.pickup_of(post) is some(recorded) { result == recorded.asker_id }

  if post.stage is :offered(offer) { return offer.asker_id }
  if post.recorded_pickup() is some(pickup) { return pickup.asker_id }
  post.first_waiting_in(current(db, post))
}

// Whoever has the offer is ahead of everyone who's waiting, wherever they are in the line.
pub fn count_ahead_of(db: State, post: Post, asker_id: Str) -> Int {
  if post.is_offered_to(asker_id) { return 0 }
  line = current(db, post)
  position = line.find_where(place => place.asker_id == asker_id) else return 0
  line[..position].count(place => not post.exits.has(place.asker_id))
    + line[position..].count(place => post.is_offered_to(place.asker_id))
}
