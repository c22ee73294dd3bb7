// A post as it's saved.
import ../share/item { Item }

pub data Post { giver_id: Text, item: Item, posted_at: Moment, closes_at: Moment }

pub fn Post.is_taking_requests(self, now: Moment) -> Bool { now < @closes_at }
