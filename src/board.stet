// The board, which lists the posts that are taking requests.
import text_search
import server/backend { User }
import ../share/item { Category, Item }
import ./access
import ./account
import ./paging
import ./post { Post }
import ./state { State }

const page_size = 24

// Each word is looked for in every open post, so a search's length sets its cost.
pub type Search = Text where it.char_count() <= 200, "Keep your search to 200 characters."

// What the post is to the person who is looking at the board.
pub type Tie = giving | asked | starred

pub data Card {
  key id: Text,
  item: Item,
  photo_version: Text?,
  giver: Text,
  closes_at: Moment,
  request_count: Int,
  tie: Tie?,
}

// `total` counts the matching posts on every page.
pub data Board { cards: List<Card>, total: Size, page: Size, page_count: Size }

export query list(
  user: User,
  db: State,
  search: Search = "",
  category: Category? = none,
  page: Int = 1,
) -> Board {
  folded_search = text_search.fold(search)
  found = access.open_post_ids(db, user, post => matches(post.item, folded_search, category))
  shown = paging.nearest_page(found, page, page_size)

  // Reading a post may fail, and the proof that the board gives no star away, in privacy.stet,
  // can't follow a card that may fail. So all of the posts are read before any card is made.
  posts = shown.ids.map(id => (id, access.visible_post(db, user, id)))
  cards = posts.map(((id, post)) => card(db, user, id, post))
  Board { cards, total: found.size, page: shown.number, page_count: shown.page_count }
}

fn matches(item: Item, folded_search: Str, category: Category?) -> Bool {
  if category is some(wanted) and item.category != wanted { return false }
  if folded_search.is_empty() { return true }
  text = text_search.fold("{item.title} {item.description} {item.area}")
  folded_search.words().all(word => text.contains(word))
}

fn card(db: State, user: User, id: Str, post: Post) -> Card {
  Card {
    id,
    item: post.item,
    photo_version: post.photo?.version,
    giver: account.name_of(db, post.giver_id),
    closes_at: post.closes_at,
    request_count: access.request_count(db, id),
    tie: tie(db, user, id, post),
  }
}

fn tie(db: State, user: User, id: Str, post: Post) -> Tie? {
  if access.is_giver(post, user.id) { return :giving }
  if access.find_own_request(db, user.id, id) is none { return none }
  if access.has_own_star(db, user.id, id) { :starred } else { :asked }
}
