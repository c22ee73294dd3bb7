// The askers are in the order that they asked, and have no gifts.
fn lot(post_id: Str, askers: [Text], starred_by: Str = "") -> Lot {
  waiting = List.filled_by(askers.size, number => Place {
    asker_id: askers[number],
    has_star: askers[number] == starred_by,
    gifts: 0,
    number,
  })

  Lot { post_id, waiting }
}

fn shares(lots: [Lot]) -> List<Text> { share_out(lots).map(it => "{it.post_id} to {it.asker_id}") }

expect shares([]).is_empty()

test "a starred post goes first, then one with fewer waiting, and then the oldest" {
  all: List<Text> = ["bo", "cy", "di"]
  expect shares([
    lot("2", all),
    lot("1", all),
    lot("3", ["bo", "cy"]),
    lot("4", all, starred_by: "bo"),
  ]) == ["4 to bo", "3 to cy", "1 to di", "2 to bo"]
}

test "starred posts also go by how many are waiting, and not by how many stars they have" {
  var popular = lot("1", ["bo", "cy", "di"], starred_by: "cy")
  popular.waiting[2].has_star = true
  expect shares([popular, lot("2", ["cy", "bo"], starred_by: "bo")]) == ["2 to bo", "1 to cy"]
}

test "gifts from elsewhere are counted along with these offers" {
  var lots = ["1", "2", "3", "4"].map(id => lot(id, ["bo", "cy"]))
  for edit it in lots { it.waiting[0].gifts = 2 }
  expect shares(lots) == ["1 to cy", "2 to cy", "3 to bo", "4 to cy"]
}

test "with no stars, nobody gets two more things than someone else who waited for all of theirs" (
  wishes: List<u8>,
) {
  names = ["bo", "cy", "di", "ed"]
  var lots = List<Lot>()
  for i, wish in wishes {
    askers = [0, 1, 2, 3].filter(bit => (wish >> bit) & 1 == 1).map(bit => Text(names[bit]))
    if not askers.is_empty() { lots.push(lot("{i}", askers)) }
  }

  pairings = share_out(lots)
  expect pairings.map(it => it.post_id).sorted() == lots.map(it => it.post_id).sorted()
  for winner in names {
    won = lots.filter(it => pairings.has(Pairing { post_id: it.post_id, asker_id: winner }))
    for other in names {
      if won.all(it => it.waiting.any(place => place.asker_id == other)) {
        expect won.size <= pairings.count(it => it.asker_id == other) + 1
      }
    }
  }
}
