// The board, which lists the posts that are taking requests.
import text_search
import server/backend { User }
import ../share/item { Category, Item }
import ./access
import ./account
import ./post { Post }
import ./state { State }

const page_size = 24

pub data Card { key id: Text, item: Item, giver: Text, is_mine: Bool, closes_at: Moment }

// `total` counts the matching posts on every page.
pub data Board { cards: List<Card>, total: Size, page: Size, page_count: Size }

// A page that's out of range gives the nearest one, since posts leave the board as they close.
export query list(
  user: User,
  db: State,
  search: Text = "",
  category: Category? = none,
  page: Int = 1,
) -> Board {
  found = access.open_posts(db, user).filter(((_, post)) => matches(post.item, search, category))
  page_count = max(1, found.size.ceil_div(page_size))
  shown_page = page.clamp(1, page_count)
  shown = found[(shown_page - 1) * page_size..min(shown_page * page_size, found.size)]
  cards = shown.map(((id, post)) => card(db, user, id, post))
  Board { cards, total: found.size, page: shown_page, page_count }
}

fn matches(item: Item, search: Str, category: Category?) -> Bool {
  if category is some(wanted) and item.category != wanted { return false }
  text: Text = "{item.title} {item.description} {item.area}"
  search.split(' ').all(word => text_search.contains(text, word))
}

fn card(db: State, user: User, id: Str, post: Post) -> Card {
  Card {
    id,
    item: post.item,
    giver: account.name_of(db, post.giver_id),
    is_mine: access.is_giver(post, user.id),
    closes_at: post.closes_at,
  }
}
