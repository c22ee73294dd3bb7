// The order that askers are offered a thing in: star, then fewest gifts, then who asked first.

// An asker, with their star as it was at closing. `gifts` is what `State.gifts_of` counts, and
// `number` is their request's.
pub data Place { asker_id: Text, has_star: Bool, gifts: Int, number: Int }

pub fn rank(places: [Place]) -> List<Place> {
  // Nobody is dropped or added.
  claim is_permutation(result, places)

  claim every later in 0..result.size {
    every earlier in 0..later { not outranks(result[later], result[earlier]) }
  }

  // Being quick never beats need: whoever is first has a star if anyone does, and has received no
  // more than anyone whom they didn't beat by their star.
  claim every i in 0..result.size {
    (result[0].has_star or not result[i].has_star)
      and (result[0].gifts <= result[i].gifts or result[0].has_star != result[i].has_star)
  }

  places.sorted_by(place => (not place.has_star, place.gifts, place.number))
}

pub spec fn outranks(one: Place, other: Place) -> Bool {
  if one.has_star != other.has_star { return one.has_star }
  if one.gifts != other.gifts { return one.gifts < other.gifts }
  one.number < other.number
}
