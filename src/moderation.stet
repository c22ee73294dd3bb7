// Neighbors report unsuitable posts, and organizers remove them or let them stay. Organizers also
// strike out pickups that were wrongly recorded.
import calls { Seen }
import fields
import text_search
import tzdata
import zone { Zone }
import extra/data_table { Query, ServerPage }
import extra/text_order
import server/backend { Staff, Tx, User }
import ../share/item { Item, Listing }
import ../share/progress { Status }
import ./access
import ./account
import ./news
import ./offers
import ./post { Post }
import ./rules
import ./state { State }

pub type Reason = state.Reason

// A second report from the same neighbor replaces their first.
export mutation report(user: User, edit db: State, edit tx: Tx, id: Text, reason: Reason) {
  post = access.visible_post(db, user, id)
  if post.stage is not :picked_up(_) { offers.check_unfinished(post) }
  db.reports.put((id, tx.user_id), reason)
}

pub data Report { reporter: Text, reason: Text }

// `ending` is none until the post is finished, so that a closing or an offer stops no decision.
pub data ReportedPost {
  key id: Text,
  item: Item,
  photo_version: Text?,
  giver: Text,
  ending: Status?,
  reports: List<Report>,
}

pub data Reported { posts: List<ReportedPost>, page: Size, page_count: Size }

// Each post brings all of its reports, so a page has few.
const page_size = 10

// The oldest post is first. A page that's out of range gives the nearest one, since posts leave the
// list as they're dealt with.
export query reported(staff: Staff, db: State, page: Int = 1) -> Reported {
  ids = access.reported_post_ids(db, staff)
  page_count = max(1, ids.size.ceil_div(page_size))
  shown_page = page.clamp(1, page_count)
  shown = ids[(shown_page - 1) * page_size..min(shown_page * page_size, ids.size)]
  Reported { posts: shown.map(id => reported_post(db, staff, id)), page: shown_page, page_count }
}

fn reported_post(db: State, staff: Staff, id: Str) -> ReportedPost {
  post = access.post_to_moderate(db, staff, id)
  ReportedPost {
    id,
    item: post.item,
    photo_version: post.photo?.version,
    giver: account.name_of(db, post.giver_id),
    ending: if post.is_finished() { post.status() } else { none },
    reports: access.reports(db, staff, id).map(((reporter_id, reason)) => Report {
      reporter: account.name_of(db, reporter_id),
      reason,
    }),
  }
}

// `seen` keeps an organizer from dismissing a report, or keeping a post, that they haven't read.
export mutation dismiss(staff: Staff, edit db: State, id: Text, seen: Seen<ReportedPost>) {
  seen.check_unchanged(reported_post(db, staff, id))
  _ = db.reports.remove_range(:under(id))
}

export mutation remove(
  staff: Staff,
  edit db: State,
  edit tx: Tx,
  id: Text,
  seen: Seen<Listing>,
  reason: Reason,
) {
  post = access.post_to_moderate(db, staff, id)
  if post.stage is :removed(_) { fail calls.invalid("An organizer has removed this post.") }
  seen.check_unchanged(post.listing())
  remove_post(edit db, edit tx, id, post, reason)
}

const giver_disabled = "The giver's account was disabled"

pub fn remove_disabled_givers_posts(edit db: State, edit tx: Tx, staff: Staff, giver_id: Str) {
  claim only_removes_posts(old db, db, giver_id)
  claim every key: Text {
    if db.posts.row(key) is some(left) and left.giver_id == giver_id {
      left.stage is :picked_up(_) | :withdrawn | :removed(_)
    }
  }

  found = access.posts_by(db, staff, giver_id)
  for done, (id, post) in found {
    invariant only_removes_posts(old db, db, giver_id)
    invariant every i in 0..done { db.posts.row(found[i].0)?.is_finished() == true }

    if not post.is_finished() { remove_post(edit db, edit tx, id, post, giver_disabled) }
  }
}

// Whether the only change is that some of this giver's unfinished posts were removed, each losing
// its address, its messages and its reports.
spec fn only_removes_posts(before: State, after: State, giver_id: Str) -> Bool {
  State { posts, addresses, messages, reports, .. } = after
  identical(after, State { ..before, posts, addresses, messages, reports })
    and (every id: Text {
      if is_called_off(before, after, id) {
        before.posts.row(id) is some(was)
          and was.giver_id == giver_id
          and identical(
            posts.row(id),
            some(Post { ..was, stage: :removed(giver_disabled), pickup_before_removal: none }),
          )
          and not addresses.has(id)
      } else {
        identical(posts.row(id), before.posts.row(id))
          and identical(addresses.row(id), before.addresses.row(id))
      }
    })
    and every key: (Text, Text) {
      if is_called_off(before, after, key.0) {
        not messages.has(key) and not reports.has(key)
      } else {
        identical(messages.row(key), before.messages.row(key))
          and identical(reports.row(key), before.reports.row(key))
      }
    }
}

spec fn is_called_off(before: State, after: State, id: Str) -> Bool {
  before.posts.row(id)?.stage is some(:open | :ranked | :offered(_))
    and after.posts.row(id)?.stage is some(:removed(_))
}

fn remove_post(edit db: State, edit tx: Tx, id: Str, post: Post, reason: Str) {
  db.finish_post(id, :removed(reason))
  _ = db.reports.remove_range(:under(id))
  news.tell(edit tx, post.giver_id, :removed, id)
  news.call_off_offer(edit tx, post, id)
}

// This needs no `Seen`, since a pickup never changes once it's recorded.
export mutation strike_out(staff: Staff, edit db: State, edit tx: Tx, id: Text, reason: Reason) {
  claim succeeds
    == ((old db).posts.row(id) is some(was)
      and rules.pickup_of(was) is some(recorded)
      and recorded.asker_id != tx.user_id
      and was.strike_reason is none)
  claim if succeeds { db.posts.row(id)?.strike_reason == reason }
  claim identical(db, State { ..old db, posts: db.posts })
  claim db.posts.differs_only_at(old db.posts, id)

  var post = access.post_to_strike_out(db, staff, tx.user_id, id)
  pickup = post.recorded_pickup() else fail calls.invalid("No pickup has been recorded.")
  if post.strike_reason is not none { fail calls.invalid("This pickup is already struck out.") }
  post.strike_reason = reason
  db.posts.put(id, post)
  news.tell(edit tx, post.giver_id, :struck_out, id)
  news.tell(edit tx, pickup.asker_id, :struck_out, id)
}

pub data ListedPost { id: Text, title: Text, giver: Text, status: Status, posted_at: Moment }

pub ListedPost is fields.Fields

// There may be too many posts to hold a row for each, so this filters and sorts their ids. A search
// finds the day of a post in `time_zone`, which is the reader's.
export query all_posts(
  staff: Staff,
  db: State,
  query: Query = Query {},
  time_zone: Text = "UTC",
) -> ServerPage<ListedPost> {
  (words, statuses) = (query.search_words(), query.filter_values("status"))
  local = tzdata.load(time_zone) else Zone.new_utc()
  var ids = access.all_post_ids(db, staff)
  if query.is_filtered() {
    ids = ids.filter(id => matches(listed_post(db, staff, id), words, statuses, local))
  }

  // Each sort keeps the order of its ties, so the column that decides goes last.
  for order in reverse query.orders("-posted_at") {
    var keyed = ids.map(id => (sort_key(listed_post(db, staff, id), order.field), id))
    keyed.sort_with((a, b) => if order.is_descending { b.0 < a.0 } else { a.0 < b.0 })
    ids = keyed.map(it => it.1)
  }

  shown = query.page_of(ids)
  ServerPage { rows: shown.rows.map(id => listed_post(db, staff, id)), total: shown.total, query }
}

fn listed_post(db: State, staff: Staff, id: Str) -> ListedPost {
  post = access.post_to_moderate(db, staff, id)
  ListedPost {
    id,
    title: post.item.title,
    giver: account.name_of(db, post.giver_id),
    status: post.status(),
    posted_at: post.posted_at,
  }
}

fn matches(post: ListedPost, words: [Text], statuses: [Text], local: Zone) -> Bool {
  if not statuses.is_empty() and not statuses.has(post.status.name) { return false }
  if words.is_empty() { return true }
  day = local.format("%b %-d, %Y", post.posted_at)
  text = text_search.fold("{post.title} {post.giver} {post.status.label} {day}")
  words.all(word => text.contains(word))
}

// Ids tell which of two posts in the same millisecond is the newer.
fn sort_key(post: ListedPost, field: Str) -> (Int, Text) {
  match field {
    "title" => (0, text_order.sort_key(post.title))
    "giver" => (0, text_order.sort_key(post.giver))
    "status" => (Int(post.status), "")
    else => (post.posted_at.ms(), post.id)
  }
}
