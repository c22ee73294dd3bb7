// Where a thing is picked up. This is kept apart from its Item, which every neighbor sees.
// "The address" means all of this, with its directions, and "a pickup" is the handover itself.

pub type StreetAddress = Text
  where not it.is_blank() and it.char_count() <= 200, "Enter an address of up to 200 characters."

pub type Directions = Text where it.char_count() <= 500, "Keep the directions to 500 characters."

pub data PickupAddress { address: StreetAddress, directions: Directions = "" }
