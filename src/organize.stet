// The Organize screen's two lists, each a page at a time: the posts that have been reported, and
// all posts, which can be searched, filtered and sorted. moderation.stet exports them.
import fields
import text_search
import tzdata
import zone { Zone }
import extra/data_table { Query, ServerPage }
import extra/text_order
import server/backend { Staff }
import ../share/item { Item }
import ../share/progress { Status }
import ./access
import ./account
import ./paging
import ./state { State }

// ## Reported

pub data Report { reporter: Text, reason: Text }

// `ending` is none until the post is finished, so that a closing or an offer stops no decision.
pub data ReportedPost {
  key id: Text,
  item: Item,
  photo_version: Text?,
  giver: Text,
  ending: Status?,
  reports: List<Report>,
}

pub data Reported { posts: List<ReportedPost>, page: Size, page_count: Size }

// Each post brings all of its reports, so a page has few.
const reported_page_size = 10

// The oldest post is first.
pub fn reported(db: State, staff: Staff, page: Int) -> Reported {
  shown = paging.nearest_page(access.reported_post_ids(db, staff), page, reported_page_size)
  posts = shown.ids.map(id => reported_post(db, staff, id))
  Reported { posts, page: shown.number, page_count: shown.page_count }
}

pub fn reported_post(db: State, staff: Staff, id: Str) -> ReportedPost {
  post = access.post_to_moderate(db, staff, id)
  ReportedPost {
    id,
    item: post.item,
    photo_version: post.photo?.version,
    giver: account.name_of(db, post.giver_id),
    ending: if post.is_finished() { post.status() } else { none },
    reports: access.reports(db, staff, id).map(((reporter_id, reason)) => Report {
      reporter: account.name_of(db, reporter_id),
      reason,
    }),
  }
}

// ## All posts

pub data ListedPost { id: Text, title: Text, giver: Text, status: Status, posted_at: Moment }

pub ListedPost is fields.Fields

// There may be too many posts to hold a row for each, so this filters and sorts their ids. A search
// finds the day of a post in `time_zone`, which is the reader's.
pub fn all_posts(db: State, staff: Staff, query: Query, time_zone: Str) -> ServerPage<ListedPost> {
  (words, statuses) = (query.search_words(), query.filter_values("status"))
  local = tzdata.load(time_zone) else Zone.new_utc()
  var ids = access.all_post_ids(db, staff)
  if query.is_filtered() {
    ids = ids.filter(id => matches(listed_post(db, staff, id), words, statuses, local))
  }

  // Each sort keeps the order of its ties, so the column that decides goes last.
  for order in reverse query.orders("-posted_at") {
    var keyed = ids.map(id => (sort_key(listed_post(db, staff, id), order.field), id))
    keyed.sort_with((a, b) => if order.is_descending { b.0 < a.0 } else { a.0 < b.0 })
    ids = keyed.map(it => it.1)
  }

  shown = query.page_of(ids)
  ServerPage { rows: shown.rows.map(id => listed_post(db, staff, id)), total: shown.total, query }
}

fn listed_post(db: State, staff: Staff, id: Str) -> ListedPost {
  post = access.post_to_moderate(db, staff, id)
  ListedPost {
    id,
    title: post.item.title,
    giver: account.name_of(db, post.giver_id),
    status: post.status(),
    posted_at: post.posted_at,
  }
}

fn matches(post: ListedPost, words: [Text], statuses: [Text], local: Zone) -> Bool {
  if not statuses.is_empty() and not statuses.has(post.status.name) { return false }
  if words.is_empty() { return true }
  day = local.format("%b %-d, %Y", post.posted_at)
  text = text_search.fold("{post.title} {post.giver} {post.status.label} {day}")
  words.all(word => text.contains(word))
}

// Ids tell which of two posts in the same millisecond is the newer.
fn sort_key(post: ListedPost, field: Str) -> (Int, Text) {
  match field {
    "title" => (0, text_order.sort_key(post.title))
    "giver" => (0, text_order.sort_key(post.giver))
    "status" => (Int(post.status), "")
    else => (post.posted_at.ms(), post.id)
  }
}
