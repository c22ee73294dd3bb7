// Takes one page from a list of posts' ids.

// The first page's `number` is 1. An empty list has one page, with nothing on it.
pub data Page { ids: List<Text>, number: Size, page_count: Size }

// A number that's out of range gives the nearest page, since posts leave a list while it's open.
pub fn nearest_page(ids: [Text], wanted: Int, page_size: Size) -> Page {
  require page_size > 0

  page_count = max(1, ids.size.ceil_div(page_size))
  number = wanted.clamp(1, page_count)
  shown = ids[(number - 1) * page_size..min(number * page_size, ids.size)]
  Page { ids: shown, number, page_count }
}
