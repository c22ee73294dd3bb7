// A post as it's saved, and what follows from how far it has got.
import server/backend_uploads { SavedFile }
import ../share/item { Item, Listing }
import ../share/progress { Standing, Status }
import ./ranking { Place }

// How long an offer is someone's before the giver may move on from them.
pub const hold_time = 24h

// Who an item was offered to or picked up by, and when.
pub data Turn { asker_id: Text, at: Moment }

// A post goes from open to ranked, and then between ranked and offered until it's finished.
// One that's picked up or withdrawn can still be removed.
pub type Stage = open | ranked | offered(Turn) | picked_up(Turn) | withdrawn | removed(reason: Text)

// Why someone is out of the line.
pub type Exit =
  | left      // They gave up their place while they were waiting.
  | declined  // They turned down the offer.
  | missed    // The giver moved on from them.
  | passed    // They left or declined, and the release that saved this didn't record which.

// `version` goes in the photo's address, so that a browser notices a new one.
pub data Photo { version: Text, file: SavedFile }

// `line` is as it stood at closing, or just before the latest offer, and lines.stet says how it
// stands now. Its people never change, so those who leave it are in `exits` until they rejoin.
pub data Post {
  giver_id: Text,
  item: Item,
  photo: Photo? = none,
  photo_ticket: Text? = none,  // That of the photo which its giver chose last, until it arrives.
  posted_at: Moment,
  closes_at: Moment,
  stage: Stage = :open,
  line: List<Place> = [],
  exits: Map<Text, Exit> = Map(),
  pickup_before_removal: Turn? = none,
  strike_reason: Text? = none,  // Why an organizer struck its pickup out, if one has.
} where not (stage is :offered(offer) and exits.has(offer.asker_id))

pub fn Post.listing(self) -> Listing { Listing { item: @item, photo_version: @photo?.version } }

// This goes by the clock too, since the job that closes a post may run late.
pub fn Post.is_taking_requests(self, now: Moment) -> Bool { @stage is :open and now < @closes_at }

pub fn Post.is_finished(self) -> Bool { @stage is :picked_up(_) | :withdrawn | :removed(_) }

pub fn Post.recorded_pickup(self) -> Turn? {
  match @stage {
    :picked_up(pickup) => pickup
    :removed(_) => @pickup_before_removal
    :open | :ranked | :offered(_) | :withdrawn => none
  }
}

// The pickup, unless it's been struck out.
pub fn Post.counted_pickup(self) -> Turn? {
  if @strike_reason is none { @recorded_pickup() } else { none }
}

pub fn Post.is_offered_to(self, asker_id: Str) -> Bool {
  @stage is :offered(offer) and offer.asker_id == asker_id
}

pub fn Post.held_until(self) -> Moment? {
  if @stage is :offered(offer) { offer.at + hold_time } else { none }
}

// Whether this asker could still get the item.
pub fn Post.is_undecided_for(self, asker_id: Str) -> Bool {
  claim result == @standing_of(asker_id).is_open

  not @is_finished() and not @exits.has(asker_id)
}

pub fn Post.may_rejoin(self, asker_id: Str) -> Bool {
  @stage is :ranked | :offered(_) and @exits.get(asker_id) is some(:left)
}

// Whether this asker's star was here at closing, even if they've since left.
pub fn Post.has_star_in_line(self, asker_id: Str) -> Bool {
  @line.any(place => place.asker_id == asker_id and place.has_star)
}

// The first person who hasn't left, when the post's askers stand in this order.
pub fn Post.first_waiting_in(self, line: [Place]) -> Text? {
  claim if result is some(first) {
    any i in 0..line.size {
      line[i].asker_id == first
        and not @exits.has(first)
        and every ahead in 0..i { @exits.has(line[ahead].asker_id) }
    }
  } else {
    every place in line { @exits.has(place.asker_id) }
  }

  line.first_where(place => not @exits.has(place.asker_id))?.asker_id
}

pub fn Post.status(self) -> Status {
  match @stage {
    :open => :open
    :ranked => if @first_waiting_in(@line) is none { :unclaimed } else { :ranked }
    :offered(_) => :offered
    :picked_up(_) => :picked_up
    :withdrawn => :withdrawn
    :removed(_) => :removed
  }
}

// How things stand for someone who has asked for this item.
pub fn Post.standing_of(self, asker_id: Str) -> Standing {
  if @exits.get(asker_id) is some(exit) {
    return if exit is :missed { :missed } else { :passed }
  }

  match @stage {
    :open => :asked
    :ranked => :waiting
    :offered(offer) => if offer.asker_id == asker_id { :offered } else { :waiting }
    :picked_up(_) | :withdrawn | :removed(_) => {
      pickup = @recorded_pickup() else return :called_off
      if pickup.asker_id != asker_id { return :went_to_another }
      if @strike_reason is none { :received } else { :struck_out }
    }
  }
}
