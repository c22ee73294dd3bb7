fn place(asker_id: Str, number: Int, gifts: Int = 0, has_star: Bool = false) -> Place {
  Place { asker_id, has_star, gifts, number }
}

fn order_of(places: [Place]) -> List<Text> { rank(places).map(it => it.asker_id) }

expect order_of([]).is_empty()

test "a star beats fewer gifts and an earlier request" {
  expect order_of([place("bo", 1), place("cy", 2, gifts: 9, has_star: true)]) == ["cy", "bo"]
}

test "fewer gifts beat an earlier request, with stars or without" {
  has_star = each(true, false)
  places = [
    place("bo", 1, gifts: 10, has_star: has_star),
    place("cy", 2, gifts: 9, has_star: has_star),
  ]
  expect order_of(places) == ["cy", "bo"]
}

test "a tie goes to whoever asked first, whatever their names" {
  expect order_of([place("bo", 11), place("cy", 9), place("di", 10)]) == ["cy", "di", "bo"]
}
