// Each function here says whether a change keeps one rule. `State.rules` names them, and enforces
// them on every change. They call one of the mutations' helpers only if a claim says what it
// returns, since otherwise one slip would change both the code and its rule.
import server/saved_state { Tx }
import ./post { Exit, Post, Turn }
import ./ranking { Place }
import ./roles { Role }
import ./state { Reason, State }

fn is_organizer(tx: Tx) -> Bool {
  // Whoever joins starts at 0, and so does a job.
  claim if tx.role == 0 { not result }

  tx.role >= Role.organizer.rank()
}

// The stage matters as well as the time, since the clock may be set back after a line is made.
fn is_open(post: Post, tx: Tx) -> Bool { post.stage is :open and tx.now < post.closes_at }

fn has_offer(post: Post, asker_id: Str) -> Bool {
  post.stage is :offered(offer) and offer.asker_id == asker_id
}

pub fn pickup_of(post: Post) -> Turn? {
  if post.stage is :picked_up(pickup) { return pickup }
  if post.stage is :removed(_) { post.pickup_before_removal } else { none }
}

fn is_finished(db: State, id: Str) -> Bool {
  db.posts.get(id)?.stage is some(:picked_up(_) | :withdrawn | :removed(_))
}

// Whether `rule` is true of each post that was edited, as it was and as it is.
fn each_edited_post(before: State, after: State, rule: fn(Post, Post) -> Bool) -> Bool {
  after.posts.all_changes(before.posts, (_, old_post, new_post) => {
    (some(was), some(post)) = (old_post, new_post) else return true
    rule(was, post)
  })
}

// Whether `is_wanted` is true of any post that was added or edited. The store can only say whether
// something is true of all changed rows, so this asks whether all of them are unwanted.
fn any_changed_post(
  before: State,
  after: State,
  is_wanted: fn(Text, Post?, Post?) -> Bool,
) -> Bool {
  not after.posts.all_changes(before.posts, (id, was, post) => not is_wanted(id, was, post))
}

// ## Names

pub fn names_are_own(before: State, after: State, tx: Tx) -> Bool {
  is_organizer(tx) or after.names.all_changes(before.names, (id, _, _) => id == tx.user_id)
}

// ## Posts

pub fn posts_are_own(before: State, after: State, tx: Tx) -> Bool {
  after.posts.all_new_values(before.posts, post => post.giver_id, id => id == tx.user_id)
}

pub fn posts_are_fixed(before: State, after: State) -> Bool {
  after.posts.all_changes(before.posts, (_, old_post, new_post) => {
    was = old_post else return true
    new_post is some(post) and post.giver_id == was.giver_id and post.closes_at == was.closes_at
  })
}

pub fn posts_allow_time(before: State, after: State, tx: Tx) -> Bool {
  after.posts.all_new_values(
    before.posts,
    post => post.closes_at,
    time => tx.now + 1h <= time <= tx.now + 720h,
  )
}

pub fn posts_are_dated(before: State, after: State, tx: Tx) -> Bool {
  after.posts.all_changes(before.posts, (_, old_post, new_post) => {
    post = new_post else return true
    post.posted_at == (old_post?.posted_at else tx.now)
  })
}

// Finished posts count too, since they're kept. None is open for over 30 days, so this also limits
// how much of the board is one neighbor's.
pub fn posts_are_within_share(before: State, after: State, tx: Tx) -> Bool {
  after.posts.all_new_values(
    before.posts,
    post => post.giver_id,
    giver_id => {
      newest = after.posts.all_with_key(it => it.giver, giver_id).reversed().limit(301)
      newest.values().count(post => post.posted_at > tx.now - 720h) <= 300
    },
  )
}

pub fn edits_are_fair(before: State, after: State, tx: Tx) -> Bool {
  each_edited_post(before, after, (was, post) => {
    is_same = post.item == was.item and post.photo?.version == was.photo?.version
    is_same or (was.giver_id == tx.user_id and is_open(was, tx))
  })
}

pub fn addresses_are_own(before: State, after: State, tx: Tx) -> Bool {
  after.addresses.all_changes(before.addresses, (id, _, new_address) => {
    new_address is none or after.posts.get(id)?.giver_id == tx.user_id
  })
}

// ## Requests

pub fn requests_are_own(before: State, after: State, tx: Tx) -> Bool {
  after.requests.all_changes(before.requests, (key, old_request, _) => {
    (post_id, asker_id) = key
    if old_request is none and before.posts.get(post_id)?.giver_id == asker_id { return false }
    asker_id == tx.user_id
  })
}

pub fn requests_are_in_time(before: State, after: State, tx: Tx) -> Bool {
  after.requests.all_changes(before.requests, (key, _, _) => {
    before.posts.get(key.0) is some(post) and is_open(post, tx)
  })
}

pub fn requests_are_in_turn(before: State, after: State) -> Bool {
  if after.requests_made < before.requests_made { return false }
  after.requests.all_changes(before.requests, (_, old_request, new_request) => {
    request = new_request else return true
    match old_request {
      some(was) => request.number == was.number
      none => before.requests_made < request.number <= after.requests_made
    }
  })
}

// A line shows these times, and neighbors go by them to see that it's fair.
pub fn requests_are_dated(before: State, after: State, tx: Tx) -> Bool {
  after.requests.all_changes(before.requests, (_, old_request, new_request) => {
    request = new_request else return true
    request.asked_at == (old_request?.asked_at else tx.now)
  })
}

// ## Stars

pub fn stars_are_own(before: State, after: State, tx: Tx) -> Bool {
  after.stars.all_changes(before.stars, (user_id, _, new_star) => {
    if user_id != tx.user_id { return false }
    post_id = new_star else return true
    after.requests.has((post_id, user_id))
      and before.posts.get(post_id) is some(post)
      and (is_open(post, tx) or rejoins_with_star(post, after.posts.get(post_id), user_id))
  })
}

fn rejoins_with_star(was: Post, post: Post?, asker_id: Str) -> Bool {
  was.exits.has(asker_id)
    and post?.exits.has(asker_id) == false
    and was.line.any(place => place.asker_id == asker_id and place.has_star)
}

pub fn stars_are_held(before: State, after: State, tx: Tx) -> Bool {
  after.stars.all_changes(before.stars, (user_id, old_star, _) => {
    post_id = old_star else return true
    post = before.posts.get(post_id) else return true
    is_open(post, tx) or post.exits.has(user_id) or is_finished(before, post_id)
  })
}

pub fn stars_leave_with_requests(before: State, after: State) -> Bool {
  after.requests.all_changes(before.requests, (key, _, new_request) => {
    new_request is not none or after.stars.get(key.1) != key.0
  })
}

// ## Lines

pub fn lines_are_fixed(before: State, after: State, tx: Tx) -> Bool {
  after.posts.all_changes(before.posts, (_, old_post, new_post) => {
    post = new_post else return true
    was = old_post else return post.stage is :open and post.line.is_empty() and post.exits.size == 0
    if is_closing(was, post) { return tx.now >= was.closes_at }
    if is_offering(was, post) {
      has_same_askers(was.line, post.line)
    } else {
      post.line == was.line
    }
  })
}

// The two lines differ only in their order and their counts.
pub spec fn are_same_askers(one: [Place], other: [Place]) -> Bool {
  one.size == other.size and is_within(one, other) and is_within(other, one)
}

spec fn is_within(line: [Place], other: [Place]) -> Bool {
  every place in line {
    any it in other {
      it.asker_id == place.asker_id and it.has_star == place.has_star and it.number == place.number
    }
  }
}

fn has_same_askers(one: [Place], other: [Place]) -> Bool {
  claim result == are_same_askers(one, other)

  one.size == other.size and has_askers_of(one, other) and has_askers_of(other, one)
}

fn has_askers_of(line: [Place], other: [Place]) -> Bool {
  claim result == is_within(other, line)

  askers = Set.of(line.map(place => Place { ..place, gifts: 0 }))
  other.all(place => askers.has(Place { ..place, gifts: 0 }))
}

fn is_closing(was: Post, post: Post) -> Bool { was.stage is :open and post.stage is :ranked }

fn is_offering(was: Post, post: Post) -> Bool { was.stage is :ranked and post.stage is :offered(_) }

pub fn lines_are_in_order(before: State, after: State) -> Bool {
  each_edited_post(
    before,
    after,
    (was, post) => not (is_closing(was, post) or is_offering(was, post)) or is_in_order(post.line),
  )
}

// This is written apart from `ranking.rank`, so that one slip can't change both.
pub fn is_in_order(line: [Place]) -> Bool {
  claim result == every i in 1..line.size { may_follow(line[i - 1], line[i]) }

  for i in 1..line.size {
    if not may_follow(line[i - 1], line[i]) { return false }
  }

  true
}

fn may_follow(ahead: Place, behind: Place) -> Bool {
  if ahead.has_star != behind.has_star { return ahead.has_star }
  if ahead.gifts != behind.gifts { return ahead.gifts < behind.gifts }
  ahead.number <= behind.number
}

pub fn lines_are_true(before: State, after: State) -> Bool {
  after.posts.all_changes(before.posts, (id, old_post, new_post) => {
    (some(was), some(post)) = (old_post, new_post) else return true
    not is_closing(was, post) or matches_requests(before, id, post.line)
  })
}

// The line has everyone who asked, once each, and nobody else. What it says of each is so.
pub spec fn is_true_line(db: State, id: Str, line: [Place]) -> Bool {
  line.all_distinct(place => place.asker_id)
    and (every place in line { is_true_place(db, id, place) })
    and every key: (Text, Text) {
      if key.0 == id and db.requests.has(key) {
        any place in line { place.asker_id == key.1 }
      }
    }
}

fn matches_requests(db: State, id: Str, line: [Place]) -> Bool {
  claim result == is_true_line(db, id, line)

  var listed = Set<Text>()
  for at, place in line {
    invariant every asker_id: Text {
      listed.has(asker_id) == any i in 0..at { line[i].asker_id == asker_id }
    }

    invariant line[..at].all_distinct(it => it.asker_id)
    invariant every i in 0..at { is_true_place(db, id, line[i]) }

    if listed.has(place.asker_id) or not is_true_place(db, id, place) { return false }
    listed.add(place.asker_id)
  }

  db.requests.all().under(id).keys().all(key => listed.has(key.1))
}

pub fn is_true_place(db: State, id: Str, place: Place) -> Bool {
  db.requests.get((id, place.asker_id))?.number == place.number
    and place.has_star == (db.stars.get(place.asker_id) == id)
    and place.gifts == db.gifts_of(place.asker_id)
}

// ## Offers and places

pub fn offers_are_in_order(before: State, after: State, tx: Tx) -> Bool {
  each_edited_post(before, after, (was, post) => {
    :offered(offer) = post.stage else return true
    is_next = was.stage is :ranked and was.first_waiting_in(post.line) == offer.asker_id
    post.stage == was.stage or (is_next and was.giver_id == tx.user_id and offer.at == tx.now)
  })
}

// One change may make several offers, and each of those counts the ones before it.
pub fn offers_count_gifts(before: State, after: State) -> Bool {
  var earlier = Map<Text, Int>()
  offered = newly_offered(before, after)
  for (_, post) in offered.sorted_by(((id, post)) => (priority(post), id[..])) {
    for place in post.line {
      gifts = before.gifts_of(place.asker_id) + (earlier.get(place.asker_id) else 0)
      if place.gifts != gifts { return false }
    }

    if post.stage is :offered(offer) { earlier.get_or_insert(offer.asker_id, 0) += 1 }
  }

  true
}

// The store has no list of the rows that changed, and looking at every post would be slow. So this
// gives `all_changes` a test that always passes, just to be shown each of them once.
fn newly_offered(before: State, after: State) -> List<(Text, Post)> {
  var offered = List<(Text, Post)>()
  _ = after.posts.all_changes(before.posts, (id, old_post, new_post) => {
    (some(was), some(post)) = (old_post, new_post) else return true
    if is_offering(was, post) { offered.push((id, post)) }
    true
  })

  offered
}

// Of posts that are offered together, the lowest goes first.
fn priority(post: Post) -> (Bool, Int) {
  has_star = post.line.any(place => place.has_star and not post.exits.has(place.asker_id))
  (not has_star, post.line.count(place => not post.exits.has(place.asker_id)))
}

pub fn places_are_kept(before: State, after: State, tx: Tx) -> Bool {
  each_edited_post(before, after, (was, post) => {
    is_offer_dropped =
      was.stage is :offered(offer) and post.stage is :ranked and not post.exits.has(offer.asker_id)
    not is_offer_dropped
      and was.exits.all((asker_id, exit) => (post.exits.get(asker_id) else exit) == exit)
      and post.exits.all(
        (asker_id, exit) => was.exits.has(asker_id) or may_exit(was, asker_id, exit, tx)
      )
  })
}

fn may_exit(post: Post, asker_id: Str, exit: Exit, tx: Tx) -> Bool {
  match exit {
    :left => asker_id == tx.user_id and has_line(post) and not has_offer(post, asker_id)
    :declined => asker_id == tx.user_id and has_offer(post, asker_id)
    :missed => {
      :offered(offer) = post.stage else return false
      offer.asker_id == asker_id and post.giver_id == tx.user_id and tx.now >= offer.at + 24h
    }
    :passed => false
  }
}

fn has_line(post: Post) -> Bool { post.stage is :ranked | :offered(_) }

pub fn rejoins_are_own(before: State, after: State, tx: Tx) -> Bool {
  each_edited_post(before, after, (was, post) => {
    was.exits.all((asker_id, exit) => {
      post.exits.has(asker_id) or (asker_id == tx.user_id and exit is :left and has_line(was))
    })
  })
}

// The stage says who has the offer and since when, and so who sees the address.
pub fn rejoins_keep_offers(before: State, after: State) -> Bool {
  each_edited_post(before, after, (was, post) => {
    post.stage == was.stage or was.exits.all((asker_id, _) => post.exits.has(asker_id))
  })
}

// ## Pickups and other endings

pub fn pickups_were_offered(before: State, after: State, tx: Tx) -> Bool {
  each_edited_post(before, after, (was, post) => {
    pickup = pickup_of(post) else return true
    pickup_of(was) == pickup or (has_offer(was, pickup.asker_id) and was.giver_id == tx.user_id)
  })
}

pub fn pickups_are_dated(before: State, after: State, tx: Tx) -> Bool {
  each_edited_post(before, after, (was, post) => {
    pickup = pickup_of(post) else return true
    pickup_of(was) == pickup or pickup.at == tx.now
  })
}

pub fn stages_go_forward(before: State, after: State) -> Bool {
  each_edited_post(before, after, (was, post) => match was.stage {
    :open => true
    :ranked | :offered(_) => post.stage is not :open
    :picked_up(_) | :withdrawn => post.stage == was.stage or post.stage is :removed(_)
    :removed(_) => post.stage == was.stage
  })
}

pub fn pickups_are_kept(before: State, after: State) -> Bool {
  each_edited_post(before, after, (was, post) => {
    pickup_of(was) is none or pickup_of(post) == pickup_of(was)
  })
}

pub fn withdrawals_are_own(before: State, after: State, tx: Tx) -> Bool {
  each_edited_post(before, after, (was, post) => {
    post.stage is not :withdrawn or was.stage is :withdrawn or was.giver_id == tx.user_id
  })
}

// ## Messages

pub fn messages_are_in_offers(before: State, after: State, tx: Tx) -> Bool {
  after.messages.all_changes(before.messages, (key, _, new_message) => {
    message = new_message else return true
    post = before.posts.get(key.0) else return false
    has_offer(post, message.owner) and (tx.user_id == message.owner or tx.user_id == post.giver_id)
  })
}

pub fn messages_are_kept(before: State, after: State) -> Bool {
  after.messages.all_changes(before.messages, (key, old_message, new_message) => {
    old_message is none or (new_message is none and is_finished(after, key.0))
  })
}

// ## Moderation

pub fn removals_are_by_organizers(before: State, after: State, tx: Tx) -> Bool {
  is_organizer(tx)
    or each_edited_post(
      before,
      after,
      (was, post) => post.stage is not :removed(_) or post.stage == was.stage,
    )
}

pub fn strikes_are_fair(before: State, after: State, tx: Tx) -> Bool {
  after.posts.all_changes(before.posts, (_, old_post, new_post) => {
    if new_post?.strike_reason == old_post?.strike_reason { return true }
    was = old_post else return false
    pickup = pickup_of(was) else return false
    was.strike_reason is none and is_organizer(tx) and pickup.asker_id != tx.user_id
  })
}

pub fn reports_are_own(before: State, after: State, tx: Tx) -> Bool {
  after.reports.all_changes(before.reports, (key, _, new_reason) => {
    reason = new_reason else return true
    key.1 == tx.user_id or is_carried_over(before, after, key, reason)
  })
}

// Whether this report is on a new post, and has left one of the same item that this change edits.
fn is_carried_over(before: State, after: State, key: (Text, Text), reason: Reason) -> Bool {
  (post_id, reporter_id) = key
  post = after.posts.get(post_id) else return false
  has_left_another = any_changed_post(before, after, (id, old_post, _) => {
    old_post?.item == post.item
      and before.reports.get((id, reporter_id)) == reason
      and not after.reports.has((id, reporter_id))
  })

  not before.posts.has(post_id) and has_left_another
}

pub fn reports_are_kept(before: State, after: State, tx: Tx) -> Bool {
  is_organizer(tx) or after.reports.all_changes(before.reports, (key, _, reason) => {
    reason is not none or is_posted_again(before, after, key.0)
  })
}

// Whether this post is finished, and this change makes a new one of the same item.
fn is_posted_again(before: State, after: State, id: Str) -> Bool {
  post = after.posts.get(id) else return false
  has_copy = any_changed_post(before, after, (_, old_post, new_post) => {
    old_post is none and new_post?.item == post.item
  })

  is_finished(after, id) and has_copy
}

// Reports leave a post that's posted again, so the one that takes its place has to take them over.
// This looks for a new post first, since a disabling ends many reports on many posts and makes
// none.
pub fn reports_follow_items(before: State, after: State) -> Bool {
  after.posts.all_changes(before.posts, (id, old_post, _) => {
    old_post is not none or after.reports.all_changes(before.reports, (key, old_reason, reason) => {
      reason is not none or after.reports.get((id, key.1)) == old_reason
    })
  })
}
