// A neighbor's own requests and giveaways.
import server/backend { User }
import ../share/item { Category }
import ../share/progress { Standing, Status }
import ./access
import ./account
import ./lines
import ./post { Post }
import ./state { State }

// What any list shows of a post.
pub data Summary {
  id: Text,
  title: Text,
  category: Category,
  photo_version: Text?,
  closes_at: Moment,
  strike_reason: Text?,
}

// An asker keeps a withdrawn post's title, so that they know which request has ended.
fn summary(user: User, id: Str, post: Post) -> Summary {
  is_visible = access.may_see_post(user, post)
  Summary {
    id,
    title: if is_visible or post.stage is :withdrawn { post.item.title } else { "A removed post" },
    category: post.item.category,
    photo_version: if is_visible { post.photo?.version } else { none },
    closes_at: post.closes_at,
    strike_reason: if access.may_see_strike(user, post) { post.strike_reason } else { none },
  }
}

pub data RequestRow { post: Summary, giver: Text, standing: Standing, ahead: Int, has_star: Bool }

// The newest post is first.
export query my_requests(user: User, db: State) -> List<RequestRow> {
  access.posts_asked_for(db, user).map(((id, post)) => RequestRow {
    post: summary(user, id, post),
    giver: account.name_of(db, post.giver_id),
    standing: post.standing_of(user.id),
    ahead: lines.count_ahead_of(db, post, user.id),
    has_star: access.has_own_star(db, user.id, id),
  })
}

// `neighbor` is whoever is next, has the offer or picked the item up.
pub data GiveawayRow { post: Summary, status: Status, request_count: Int, neighbor: Text }

// The newest post is first.
export query my_giveaways(user: User, db: State) -> List<GiveawayRow> {
  access.own_posts(db, user).map(((id, post)) => GiveawayRow {
    post: summary(user, id, post),
    status: post.status(),
    request_count: access.request_count(db, id),
    neighbor: account.name_of(db, lines.first(db, post) else ""),
  })
}

// How many things are waiting for this neighbor to act.
pub data ToDo { offers: Int, giveaways: Int, reports: Int }

export query to_do(user: User, db: State) -> ToDo {
  ToDo {
    offers: access.posts_asked_for(db, user).count(((_, post)) => post.is_offered_to(user.id)),
    giveaways: access.own_posts(db, user).count(((_, post)) => post.status().needs_giver()),
    reports: access.reported_count(db, user),
  }
}
