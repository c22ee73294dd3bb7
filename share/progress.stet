// How far a post or a request has got, in the words that the page uses.

pub table Status | label: Str           | is_finished: Bool {
  open           | "Taking requests"    | false
  ranked         | "Ready to offer"     | false
  offered        | "Waiting for pickup" | false
  unclaimed      | "Nobody in line"     | false
  picked_up      | "Found a home"       | true
  withdrawn      | "Withdrawn"          | true
  removed        | "Removed"            | true
}

pub fn Status.needs_giver(self) -> Bool { self is :ranked | :offered | :unclaimed }

// A request is open until it's decided, one way or the other.
pub table Standing | label: Str             | is_open: Bool {
  asked            | "Asked"                | true
  waiting          | "In line"              | true
  offered          | "Offered"              | true
  received         | "Picked up"            | false
  struck_out       | "Pickup struck out"    | false
  passed           | "Passed"               | false
  missed           | "Not picked up"        | false
  went_to_another  | "Went to another home" | false
  called_off       | "No longer available"  | false
}
