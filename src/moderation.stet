// Neighbors report unsuitable posts, and organizers remove them or let them stay. Organizers also
// strike out pickups that were wrongly recorded. The lists that they work from are made in
// organize.stet, and only exported here, since a file's name is part of each call's path.
import calls { Seen }
import extra/data_table { Query, ServerPage }
import server/backend { Staff, Tx, User }
import ../share/item { Listing }
import ./access
import ./news
import ./offers
import ./organize { ListedPost, Reported, ReportedPost }
import ./post { Post }
import ./rules
import ./state { State }

pub type Reason = state.Reason

// ## Organize's lists

export query reported(staff: Staff, db: State, page: Int = 1) -> Reported {
  organize.reported(db, staff, page)
}

export query all_posts(
  staff: Staff,
  db: State,
  query: Query = Query {},
  time_zone: Text = "UTC",
) -> ServerPage<ListedPost> {
  organize.all_posts(db, staff, query, time_zone)
}

// ## Reports

// A second report from the same neighbor replaces their first.
export mutation report(user: User, edit db: State, edit tx: Tx, id: Text, reason: Reason) {
  post = access.visible_post(db, user, id)
  if post.stage is not :picked_up(_) { offers.check_unfinished(post) }
  db.reports.put((id, tx.user_id), reason)
}

// `seen` keeps an organizer from dismissing a report, or keeping a post, that they haven't read.
export mutation dismiss(staff: Staff, edit db: State, id: Text, seen: Seen<ReportedPost>) {
  seen.check_unchanged(organize.reported_post(db, staff, id))
  _ = db.reports.remove_range(:under(id))
}

// ## Removing posts

export mutation remove(
  staff: Staff,
  edit db: State,
  edit tx: Tx,
  id: Text,
  seen: Seen<Listing>,
  reason: Reason,
) {
  post = access.post_to_moderate(db, staff, id)
  if post.stage is :removed(_) { fail calls.invalid("An organizer has removed this post.") }
  seen.check_unchanged(post.listing())
  remove_post(edit db, edit tx, id, post, reason)
}

const giver_disabled = "The giver's account was disabled"

pub fn remove_disabled_givers_posts(edit db: State, edit tx: Tx, staff: Staff, giver_id: Str) {
  claim only_removes_posts(old db, db, giver_id)
  claim every key: Text {
    if db.posts.row(key) is some(left) and left.giver_id == giver_id {
      left.stage is :picked_up(_) | :withdrawn | :removed(_)
    }
  }

  found = access.posts_by(db, staff, giver_id)
  for done, (id, post) in found {
    invariant only_removes_posts(old db, db, giver_id)
    invariant every i in 0..done { db.posts.row(found[i].0)?.is_finished() == true }

    if not post.is_finished() { remove_post(edit db, edit tx, id, post, giver_disabled) }
  }
}

// Whether the only change is that some of this giver's unfinished posts were removed, each losing
// its address, its messages and its reports.
spec fn only_removes_posts(before: State, after: State, giver_id: Str) -> Bool {
  State { posts, addresses, messages, reports, .. } = after
  identical(after, State { ..before, posts, addresses, messages, reports })
    and (every id: Text {
      if is_called_off(before, after, id) {
        before.posts.row(id) is some(was)
          and was.giver_id == giver_id
          and identical(
            posts.row(id),
            some(Post { ..was, stage: :removed(giver_disabled), pickup_before_removal: none }),
          )
          and not addresses.has(id)
      } else {
        identical(posts.row(id), before.posts.row(id))
          and identical(addresses.row(id), before.addresses.row(id))
      }
    })
    and every key: (Text, Text) {
      if is_called_off(before, after, key.0) {
        not messages.has(key) and not reports.has(key)
      } else {
        identical(messages.row(key), before.messages.row(key))
          and identical(reports.row(key), before.reports.row(key))
      }
    }
}

spec fn is_called_off(before: State, after: State, id: Str) -> Bool {
  before.posts.row(id)?.stage is some(:open | :ranked | :offered(_))
    and after.posts.row(id)?.stage is some(:removed(_))
}

fn remove_post(edit db: State, edit tx: Tx, id: Str, post: Post, reason: Str) {
  db.finish_post(id, :removed(reason))
  _ = db.reports.remove_range(:under(id))
  news.tell(edit tx, post.giver_id, :removed, id)
  news.call_off_offer(edit tx, post, id)
}

// ## Striking out pickups

// This needs no `Seen`, since a pickup never changes once it's recorded.
export mutation strike_out(staff: Staff, edit db: State, edit tx: Tx, id: Text, reason: Reason) {
  claim succeeds
    == ((old db).posts.row(id) is some(was)
      and rules.pickup_of(was) is some(recorded)
      and recorded.asker_id != tx.user_id
      and was.strike_reason is none)
  claim if succeeds { db.posts.row(id)?.strike_reason == reason }
  claim identical(db, State { ..old db, posts: db.posts })
  claim db.posts.differs_only_at(old db.posts, id)

  var post = access.post_to_strike_out(db, staff, tx.user_id, id)
  pickup = post.recorded_pickup() else fail calls.invalid("No pickup has been recorded.")
  if post.strike_reason is not none { fail calls.invalid("This pickup is already struck out.") }
  post.strike_reason = reason
  db.posts.put(id, post)
  news.tell(edit tx, post.giver_id, :struck_out, id)
  news.tell(edit tx, pickup.asker_id, :struck_out, id)
}
