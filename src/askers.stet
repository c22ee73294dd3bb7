// The people who have asked for a thing, before and after they're ranked.
import server/backend { User }
import ../share/progress { Standing }
import ./access
import ./account
import ./lines
import ./state { State }

pub data Asker { key number: Int, name: Text, note: Text, asked_at: Moment }

// They're in the order that they asked.
export query so_far(user: User, db: State, id: Text) -> List<Asker> {
  claim if succeeds and not result.is_empty() { db.posts.row(id)?.giver_id == user.id }

  askers = access.requests_for_giver(db, user.id, id).map(((asker_id, request)) => Asker {
    number: request.number,
    name: account.name_of(db, asker_id),
    note: request.note,
    asked_at: request.asked_at,
  })

  askers.sorted_by(asker => asker.number)
}

// `name` is none and `note` is empty for a reader who may not know who this is.
pub data RankedAsker {
  key number: Int,
  name: Text?,
  note: Text,
  is_me: Bool,
  has_star: Bool,
  gifts: Int,
  asked_at: Moment,
  standing: Standing,
}

export query line(user: User, db: State, id: Text) -> List<RankedAsker> {
  claim if succeeds and db.posts.row(id) is some(saved) {
    is_giver = saved.giver_id == user.id
    if is_giver or saved.line.any(place => place.asker_id == user.id) {
      places = lines.current(db, saved)
      result.size == places.size and every i in 0..result.size {
        (shown, place) = (result[i], places[i])
        (shown.has_star, shown.gifts, shown.number) == (place.has_star, place.gifts, place.number)
          and (is_giver or place.asker_id == user.id or (shown.name is none and shown.note == ""))
      }
    } else {
      result.is_empty()
    }
  }

  post = access.visible_post(db, user, id)
  if not access.may_see_line(post, user.id) { return [] }

  lines.current(db, post).map(place => {
    request = db.requests.get((id, place.asker_id)) else panic("a request stays after closing")
    is_known = access.may_know_asker(post, user.id, place.asker_id)
    standing = post.standing_of(place.asker_id)
    hides_strike = standing is :struck_out and not access.may_see_strike(user, post)
    RankedAsker {
      number: place.number,
      name: if is_known { account.name_of(db, place.asker_id) } else { none },
      note: if is_known { request.note } else { "" },
      is_me: place.asker_id == user.id,
      has_star: place.has_star,
      gifts: place.gifts,
      asked_at: request.asked_at,
      standing: if hides_strike { :received } else { standing },
    }
  })
}
