// Once a post's closing time has come, a job ranks its askers.
import server/saved_state { Tx }
import ./news
import ./ranking { Place }
import ./rules
import ./state { State }

pub fn close(edit db: State, edit tx: Tx, id: Str) {
  // The rules would all hold if no post were ever ranked.
  claim if (old db).posts.row(id) is some(was) and was.stage is :open and tx.now >= was.closes_at {
    db.posts.row(id)?.stage is some(:ranked)
  }

  var post = db.posts.get(id) else return
  if post.stage is not :open or tx.now < post.closes_at { return }

  post.line = make_line(db, id)
  post.stage = :ranked
  db.posts.put(id, post)
  news.tell(edit tx, post.giver_id, :closed, id)
}

fn make_line(db: State, id: Str) -> List<Place> {
  claim rules.is_true_line(db, id, result)

  places = db.requests.all().under(id).to_list().map(((key, request)) => Place {
    asker_id: key.1,
    has_star: db.stars.get(key.1) == id,
    gifts: db.gifts_of(key.1),
    number: request.number,
  })

  // The places are true as they stand, and ranking only reorders them.
  prove places.all_distinct(place => place.asker_id)
  prove every place in places { rules.is_true_place(db, id, place) }
  prove rules.is_true_line(db, id, places)
  ranking.rank(places)
}
