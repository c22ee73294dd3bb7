// Once a post's closing time has come, a job ranks its askers.
import server/saved_state { Tx }
import ./news
import ./ranking { Place }
import ./state { State }

pub fn close(edit db: State, edit tx: Tx, id: Str) {
  var post = db.posts.get(id) else return
  if post.stage is not :open or tx.now < post.closes_at { return }

  places = db.requests.all().under(id).to_list().map(((key, request)) => Place {
    asker_id: key.1,
    has_star: db.stars.get(key.1) == id,
    gifts: db.gifts_before(key.1, post.closes_at),  // So a job that runs late makes the same line.
    number: request.number,
  })

  post.line = ranking.rank(places)
  post.stage = :ranked
  db.posts.put(id, post)
  news.tell(edit tx, post.giver_id, :closed, id)
}
