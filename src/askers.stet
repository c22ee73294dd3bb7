// The people who have asked for a thing, as its giver sees them.
import server/backend { User }
import ./access
import ./account
import ./state { State }

pub data Asker { key number: Int, name: Text, note: Text, asked_at: Moment }

// They're in the order that they asked.
export query so_far(user: User, db: State, id: Text) -> List<Asker> {
  askers = access.requests_for_giver(db, user.id, id).map(((asker_id, request)) => Asker {
    number: request.number,
    name: account.name_of(db, asker_id),
    note: request.note,
    asked_at: request.asked_at,
  })

  askers.sorted_by(asker => asker.number)
}
