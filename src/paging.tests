test "the pages have each id once, in order, and only the last may be short" (ids: List<Text>) {
  page_size = each(1, 3, 24)
  page_count = nearest_page(ids, 1, page_size).page_count
  pages = List.filled_by(page_count, i => nearest_page(ids, i + 1, page_size))
  expect pages.flat_map(page => page.ids) == ids
  expect pages[..page_count - 1].all(page => page.ids.size == page_size)
  expect pages[page_count - 1].ids.is_empty() == ids.is_empty()
  expect nearest_page(ids, Int.min_value(), page_size) == pages[0]
  expect nearest_page(ids, Int.max_value(), page_size) == pages[page_count - 1]
}
