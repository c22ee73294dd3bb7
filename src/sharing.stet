// Who gets what when several things are offered at once.
import ./ranking { Place }

// A post and those still in its line, with their gifts as they are before any of these offers.
pub data Lot { post_id: Text, waiting: List<Place> }

pub data Pairing { post_id: Text, asker_id: Text }

// Each lot goes to whoever is first once the offers before it are counted.
pub fn share_out(lots: [Lot]) -> List<Pairing> {
  var pairings = List<Pairing>(), offers_to = Map<Text, Int>()
  for lot in in_turn(lots) {
    line = ranking.rank(lot.waiting.map(place => Place {
      ..place,
      gifts: place.gifts + (offers_to.get(place.asker_id) else 0),
    }))

    first = line.first() else panic("someone is waiting for each lot")
    offers_to.get_or_insert(first.asker_id, 0) += 1
    pairings.push(Pairing { post_id: lot.post_id, asker_id: first.asker_id })
  }

  pairings
}

// Starred lots are first, then those with fewer waiting, and then the oldest, whose id is lowest.
fn in_turn(lots: [Lot]) -> List<Lot> {
  lots.sorted_by(lot => (not lot.waiting.any(it => it.has_star), lot.waiting.size, lot.post_id[..]))
}
