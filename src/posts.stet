// A giver posts a thing, edits it, withdraws it or posts it again. Neighbors read the post.
import calls { Edit, Seen }
import server/backend { Tx, User }
import server/private_rows { Private }
import ../share/address { PickupAddress }
import ../share/item { Item, Listing }
import ../share/progress { Status }
import ./access
import ./account
import ./news
import ./offers
import ./post { Photo, Post }
import ./requests
import ./rules
import ./state { AddressRow, State }

// A post that closed at once would go to whoever was watching, or to a friend who was told.
const shortest_time_open = 1h
const longest_time_open = 720h

// `pickup` is the address. Callers send it under that name.
pub data NewPost { item: Item, pickup: PickupAddress }

pub data PostPage {
  id: Text,
  item: Item,
  photo_version: Text?,
  giver: Text,
  is_mine: Bool,
  posted_at: Moment,
  closes_at: Moment,
  request_count: Int,
  status: Status,
  may_remove: Bool,
  removal_reason: Text?,
  recipient_to_strike: Text?,  // Their name, for someone who may strike out the pickup.
  strike_reason: Text?,
}

export query one(user: User, db: State, id: Text) -> PostPage {
  // A plain neighbor's role is 0.
  claim if user.role == 0 and db.posts.row(id) is some(saved) {
    succeeds == (saved.giver_id == user.id or saved.stage is not :withdrawn | :removed(_))
  }

  claim if succeeds and user.role == 0 and db.posts.row(id) is some(saved) {
    is_concerned = saved.giver_id == user.id or rules.pickup_of(saved)?.asker_id == user.id
    result.recipient_to_strike is none
      and result.strike_reason == if is_concerned { saved.strike_reason } else { none }
  }

  post = access.visible_post(db, user, id)
  PostPage {
    id,
    item: post.item,
    photo_version: post.photo?.version,
    giver: account.name_of(db, post.giver_id),
    is_mine: access.is_giver(post, user.id),
    posted_at: post.posted_at,
    closes_at: post.closes_at,
    request_count: access.request_count(db, id),
    status: post.status(),
    may_remove: access.is_organizer(user) and post.stage is not :removed(_),
    removal_reason: if post.stage is :removed(reason) { reason } else { none },
    recipient_to_strike: access.recipient_to_strike(user, post).map(it => account.name_of(db, it)),
    strike_reason: if access.may_see_strike(user, post) { post.strike_reason } else { none },
  }
}

export query to_edit(user: User, db: State, id: Text) -> Listing {
  access.own_post(db, user.id, id).listing()
}

// Returns the new post's id.
export mutation add(edit db: State, edit tx: Tx, new_post: NewPost, closes_at: Moment) -> Text {
  // This is given an address, which mustn't get into what neighbors read.
  claim if succeeds { db.posts.row(result)?.item == new_post.item }

  publish(edit db, edit tx, new_post, none, closes_at)
}

fn publish(
  edit db: State,
  edit tx: Tx,
  new_post: NewPost,
  photo: Photo?,
  closes_at: Moment,
) -> Text {
  NewPost { item, pickup: address } = new_post
  check_closing_time(closes_at, tx.now)
  id = tx.new_id()
  db.posts.insert(id, Post { giver_id: tx.user_id, item, photo, posted_at: tx.now, closes_at })
  db.addresses.insert(id, Private(tx.user_id, AddressRow { address }))
  id
}

export mutation update(edit db: State, edit tx: Tx, id: Text, change: Edit<Item>) -> Item {
  var post = access.own_post(db, tx.user_id, id)
  requests.check_taking_requests(post, tx.now)
  post.item = change.over(post.item)
  db.posts.put(id, post)
  post.item
}

export mutation withdraw(edit db: State, edit tx: Tx, id: Text, seen: Seen<Status>) {
  // The rule about reports would let a giver who is an organizer shed them.
  claim identical(db.reports, old db.reports)

  post = access.own_post(db, tx.user_id, id)
  offers.check_unfinished(post)
  seen.check_unchanged(post.status())
  db.finish_post(id, :withdrawn)
  news.call_off_offer(edit tx, post, id)
}

// Gives an item that nobody took a new post, so that everyone starts level. Returns its id.
export mutation repost(
  user: User,
  edit db: State,
  edit tx: Tx,
  id: Text,
  closes_at: Moment,
) -> Text {
  // This opens an address, which mustn't get into what neighbors read or go to another giver.
  claim if succeeds {
    (old db).posts.row(id) is some(was)
      and db.posts.row(result) is some(again)
      and again.giver_id == was.giver_id
      and again.item == was.item
  }

  // A rule says that any report that leaves goes to the new post.
  claim if succeeds {
    every reporter_id: Text { not db.reports.has((id, reporter_id)) }
  }

  post = access.own_post(db, tx.user_id, id)
  offers.check_unfinished(post)
  if post.status() is not :unclaimed {
    fail calls.invalid("You can post it again if it closes and nobody takes it.")
  }

  address = access.address(db, user, id) else panic("an unfinished post has its address")
  new_post = NewPost { item: post.item, pickup: address }
  new_id = publish(edit db, edit tx, new_post, post.photo, closes_at)
  db.copy_reports(id, new_id)
  _ = db.reports.remove_range(:under(id))
  db.finish_post(id, :withdrawn)
  new_id
}

fn check_closing_time(closes_at: Moment, now: Moment) {
  if closes_at < now + shortest_time_open {
    fail calls.invalid("Give your neighbors at least an hour to ask.", field: "closes_at")
  }

  if closes_at > now + longest_time_open {
    fail calls.invalid("Choose a time within the next 30 days.", field: "closes_at")
  }
}
