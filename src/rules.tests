// These tests break each rule on purpose. The mutations never do, so nothing else would notice if a
// rule were weakened or removed.
import server/private_rows { Private }
import ../share/address { PickupAddress }
import ../share/item { Item }
import ./invariants
import ./post { Exit, Post, Stage, Turn }
import ./ranking { Place }
import ./state { Message, AddressRow, Request }

const posted = Moment.epoch()
const closing = Moment.epoch() + 48h

fn lamp() -> Post {
  Post { giver_id: "ann", item: Item { title: "Lamp" }, posted_at: posted, closes_at: closing }
}

// Ann has posted a lamp, and Bo and then Cy have asked for it. Cy has starred it.
fn open_board() -> State {
  var db = State {}
  put_post(edit db, "lamp", lamp())
  for asker_id in ["bo", "cy"] { add_request(edit db, asker_id) }
  db.stars.put("cy", "lamp")
  db
}

fn home() -> Private<AddressRow> {
  Private("ann", AddressRow { address: PickupAddress { address: "12 Elm Street" } })
}

// Saves a post as a mutation would, with an address until it's finished.
fn put_post(edit db: State, id: Str, post: Post) {
  db.posts.put(id, post)
  if post.is_finished() { db.addresses.remove(id) } else { db.addresses.put(id, home()) }
}

fn add_request(edit db: State, asker_id: Str, post_id: Str = "lamp", at: Moment = posted) {
  db.requests_made += 1
  db.requests.put((post_id, asker_id), Request { note: "", asked_at: at, number: db.requests_made })
}

// Returns the name of the rule that `user_id` would break by this edit, or none if it's allowed.
fn broken_rule(
  before: State,
  user_id: Str,
  make_edit: fn(edit State),
  at: Moment = posted,
  role: Role = :neighbor,
) -> Text? {
  var after = copy before, tx = saved_state.fake_tx(user_id, at, role.rank())
  make_edit(edit after)
  saved_state.run_rules(before, after, edit tx)
  tx.broken_rule.map(rule => "{rule.text()}")
}

test "only an organizer sets someone else's name" {
  expect broken_rule(open_board(), "ann", db => db.names.put("ann", "Ann")) is none
  expect broken_rule(open_board(), "bo", db => db.names.put("ann", "Ann"), role: :organizer) is none
  expect broken_rule(open_board(), "bo", db => db.names.put("ann", "Ann"))
    == "only an organizer sets someone else's name"
}

test "nobody posts in someone else's name" {
  expect broken_rule(open_board(), "ann", db => put_post(edit db, "another", lamp())) is none
  expect broken_rule(open_board(), "bo", db => db.posts.put("another", lamp()))
    == "nobody posts in someone else's name"
}

test "a post keeps its giver and its closing time" {
  rule = "a post keeps its giver and its closing time"
  (sooner, stolen) = (Post { ..lamp(), closes_at: posted + 1h }, Post { ..lamp(), giver_id: "bo" })
  expect broken_rule(open_board(), "ann", db => db.posts.put("lamp", sooner)) == rule
  expect broken_rule(open_board(), "bo", db => db.posts.put("lamp", stolen)) == rule
  expect broken_rule(open_board(), "ann", db => db.posts.remove("lamp")) == rule
}

test "a post closes between an hour and 30 days after it's made" {
  (open_for, is_allowed) = each((1h - 1ms, false), (1h, true), (720h, true), (720h + 1ms, false))
  post = Post { ..lamp(), closes_at: posted + open_for }
  broken = broken_rule(open_board(), "ann", db => put_post(edit db, "another", post))
  expect (broken is none) == is_allowed
}

test "only the giver sets a pickup address" {
  moved = Private("ann", AddressRow { address: PickupAddress { address: "1 Oak Road" } })
  expect broken_rule(open_board(), "ann", db => db.addresses.put("lamp", moved)) is none
  expect broken_rule(open_board(), "bo", db => db.addresses.put("lamp", moved))
    == "only the giver sets a pickup address"
}

test "only its giver edits a post, until it closes" {
  rule = "only its giver edits a post, until it closes"
  edited = Post { ..lamp(), item: Item { title: "Junk" } }
  expect broken_rule(open_board(), "ann", db => db.posts.put("lamp", edited)) is none
  expect broken_rule(open_board(), "bo", db => db.posts.put("lamp", edited)) == rule
  expect broken_rule(open_board(), "ann", db => db.posts.put("lamp", edited), at: closing) == rule
}

test "I ask in my own name, for someone else's item" {
  rule = "I ask in my own name, for someone else's item"
  expect broken_rule(open_board(), "di", db => add_request(edit db, "di")) is none
  expect broken_rule(open_board(), "bo", db => add_request(edit db, "di")) == rule
  expect broken_rule(open_board(), "cy", db => db.requests.remove(("lamp", "bo"))) == rule
  expect broken_rule(open_board(), "ann", db => add_request(edit db, "ann")) == rule
}

test "requests don't change after closing" {
  in_time = closing - 1ms
  expect broken_rule(open_board(), "di", db => add_request(edit db, "di", at: in_time), at: in_time)
    is none
  expect broken_rule(open_board(), "di", db => add_request(edit db, "di", at: closing), at: closing)
    == "requests don't change after closing"
}

test "a new request comes after every earlier one" {
  asker_id = each("cy", "di")
  backdated = Request { note: "", asked_at: posted, number: 0 }
  expect broken_rule(open_board(), asker_id, db => db.requests.put(("lamp", asker_id), backdated))
    == "a new request comes after every earlier one"
}

test "a post's or a request's time is when it was made" {
  (before, now) = (open_board(), posted + 1h)
  for (id, post) in [("another", lamp()), ("lamp", Post { ..lamp(), posted_at: now })] {
    expect broken_rule(before, "ann", db => put_post(edit db, id, post), at: now)
      == "a post's time is when it was made"
  }

  (rule, redated) =
    ("a request's time is when it was made", Request { note: "", asked_at: now, number: 1 })
  expect broken_rule(before, "di", db => add_request(edit db, "di"), at: now) == rule
  expect broken_rule(before, "bo", db => db.requests.put(("lamp", "bo"), redated), at: now) == rule
}

test "I put my star on my own request, before closing or as I rejoin with it" {
  rule = "I put my star on my own request, before closing or as I rejoin with it"
  expect broken_rule(open_board(), "bo", db => db.stars.put("bo", "lamp")) is none
  expect broken_rule(open_board(), "bo", db => db.stars.put("bo", "lamp"), at: closing) == rule
  expect broken_rule(open_board(), "di", db => db.stars.put("di", "lamp")) == rule
  expect broken_rule(open_board(), "bo", db => db.stars.remove("cy")) == rule
}

test "a star stays put while it counts in a line" {
  expect broken_rule(open_board(), "cy", db => db.stars.remove("cy")) is none
  expect broken_rule(open_board(), "cy", db => db.stars.remove("cy"), at: closing)
    == "a star stays put while it counts in a line"
}

test "a star comes back with its request" {
  expect broken_rule(open_board(), "bo", db => db.requests.remove(("lamp", "bo"))) is none
  expect broken_rule(open_board(), "cy", db => db.requests.remove(("lamp", "cy")))
    == "a star comes back with its request"
}

const bos_place = Place { asker_id: "bo", has_star: false, gifts: 0, number: 1 }
const cys_place = Place { asker_id: "cy", has_star: true, gifts: 0, number: 2 }

fn ranked(line: List<Place>) -> Post { Post { ..lamp(), stage: :ranked, line } }

// The rule that `user_id` would break by changing the lamp from `was` to `post`.
fn broken_by(
  user_id: Str,
  was: Post,
  post: Post,
  at: Moment = closing,
  role: Role = :neighbor,
) -> Text? {
  var before = open_board()
  put_post(edit before, "lamp", was)
  broken_rule(before, user_id, db => put_post(edit db, "lamp", post), at: at, role: role)
}

test "a line is made after closing, and only an offer saves a new order" {
  rule = "a line is made after closing, and only an offer saves a new order"
  closed = ranked([cys_place, bos_place])
  expect broken_by("", lamp(), closed) is none
  expect broken_by("", lamp(), closed, at: closing - 1ms) == rule
  expect broken_by("ann", closed, ranked([bos_place])) == rule
  expect broken_rule(open_board(), "ann", db => db.posts.put("another", closed)) == rule

  var without_bo = lamp()
  without_bo.exits["bo"] = :passed
  expect broken_rule(open_board(), "ann", db => put_post(edit db, "another", without_bo)) == rule
}

test "a line takes no new request or star, even if the clock is set back" {
  var before = open_board()
  before.posts.put("lamp", ranked([cys_place, bos_place]))
  expect broken_rule(before, "di", db => add_request(edit db, "di"), at: posted)
    == "requests don't change after closing"
  expect broken_rule(before, "bo", db => db.stars.put("bo", "lamp"), at: posted)
    == "I put my star on my own request, before closing or as I rejoin with it"
}

test "a line goes by star, fewest gifts and earliest request" {
  unstarred = Place { ..cys_place, has_star: false }
  (first, second) = each(
    (bos_place, cys_place),
    (Place { ..bos_place, gifts: 1 }, unstarred),
    (unstarred, bos_place),
  )
  expect broken_by("", lamp(), ranked([first, second]))
    == "a line goes by star, fewest gifts and earliest request"
}

test "a line has each asker, with their real star and gifts" {
  rule = "a line has each asker, with their real star and gifts"
  expect broken_by("", lamp(), ranked([cys_place])) == rule
  expect broken_by("", lamp(), ranked([cys_place, cys_place])) == rule
  expect broken_by("", lamp(), ranked([cys_place, Place { ..bos_place, gifts: 3 }])) == rule
  expect broken_by("", lamp(), ranked([Place { ..bos_place, has_star: true }, cys_place])) == rule
  expect broken_by("", lamp(), ranked([bos_place, Place { ..cys_place, has_star: false }])) == rule
  expect broken_by("", lamp(), ranked([cys_place, Place { ..bos_place, number: 0 }])) == rule
  expect broken_by("", lamp(), ranked([cys_place, bos_place, bos_place])) == rule
  stranger = Place { ..bos_place, asker_id: "di", number: 3 }
  expect broken_by("", lamp(), ranked([cys_place, bos_place, stranger])) == rule
}

test "a line counts just the asker's own pickups and offers, whenever they were" {
  var before = open_board()
  for (asker_id, at) in [("bo", posted), ("bo", closing - 1ms), ("bo", closing), ("di", posted)] {
    before.posts.put("{asker_id} {at}", Post { ..lamp(), stage: :picked_up(Turn { asker_id, at }) })
  }

  for asker_id in ["bo", "di"] {
    before.posts.put(asker_id, Post { ..lamp(), stage: :offered(Turn { asker_id, at: posted }) })
  }

  gifts = each(0..7)
  closed = ranked([cys_place, Place { ..bos_place, gifts }])
  broken = broken_rule(before, "", db => db.posts.put("lamp", closed), at: closing)
  expect (broken is none) == (gifts == 4)
}

// Cy is first in the lamp's line, and Bo is second.
fn lamp_at(stage: Stage, exits: [(Text, Exit)] = []) -> Post {
  Post { ..ranked([cys_place, bos_place]), stage, exits: Map.of(exits, it => it) }
}

fn turn(asker_id: Str) -> Turn { Turn { asker_id, at: closing } }

test "the giver offers an item to the first in line" {
  rule = "the giver offers an item to the first in line"
  (to_cy, to_bo) = (lamp_at(:offered(turn("cy"))), lamp_at(:offered(turn("bo"))))
  expect broken_by("ann", lamp_at(:ranked), to_cy) is none
  expect broken_by("cy", lamp_at(:ranked), to_cy) == rule
  expect broken_by("ann", lamp_at(:ranked), to_bo) == rule
  expect broken_by("ann", to_cy, to_bo) == rule
  expect broken_by("ann", lamp_at(:ranked), to_cy, at: closing + 24h) == rule
}

fn offered_with(asker_id: Str, line: List<Place>) -> Post {
  Post { ..lamp(), stage: :offered(turn(asker_id)), line }
}

test "an offer changes nobody in its line, and nothing else changes its counts" {
  rule = "a line is made after closing, and only an offer saves a new order"
  for second in [
    cys_place,
    Place { ..bos_place, has_star: true },
    Place { ..bos_place, number: 3 },
  ] {
    expect broken_by("ann", lamp_at(:ranked), offered_with("cy", [cys_place, second])) == rule
  }

  expect broken_by("ann", lamp_at(:ranked), offered_with("cy", [cys_place])) == rule
  was = lamp_at(each(Stage.ranked, Stage.offered(turn("cy")), Stage.withdrawn))
  recounted = Post { ..was, line: [cys_place, Place { ..bos_place, gifts: 1 }] }
  expect broken_by("ann", was, recounted) == rule
}

test "an offer goes by the gifts that each asker has at that moment" {
  (bo_0, bo_1) = (bos_place, Place { ..bos_place, gifts: 1 })
  cy_0 = Place { ..cys_place, has_star: false }
  var before = open_board()
  put_post(edit before, "lamp", ranked([bo_0, cy_0]))
  put_post(edit before, "desk", offered_with("bo", [bo_0]))

  stale = "an offer goes by the gifts that each asker has at that moment"
  (post, rule): (Post, Text?) = each(
    (offered_with("cy", [cy_0, bo_1]), none),
    (offered_with("bo", [bo_0, cy_0]), stale),
    (offered_with("cy", [cy_0, Place { ..bo_0, gifts: 2 }]), stale),
    (offered_with("bo", [bo_1, cy_0]), "a line goes by star, fewest gifts and earliest request"),
    (offered_with("bo", [cy_0, bo_1]), "the giver offers an item to the first in line"),
  )
  expect broken_rule(before, "ann", db => db.posts.put("lamp", post), at: closing) == rule
}

test "offers that are made together each count those before them" {
  (bo_0, bo_1) = (bos_place, Place { ..bos_place, gifts: 1 })
  cy_0 = Place { ..cys_place, has_star: false }
  var before = open_board()
  for id in ["1", "2"] { put_post(edit before, id, ranked([bo_0, cy_0])) }

  (to_bo, to_cy) = (offered_with("bo", [bo_0, cy_0]), offered_with("cy", [cy_0, bo_1]))
  (older, newer) = (each(to_bo, to_cy), each(to_bo, to_cy))
  broken = broken_rule(before, "ann", at: closing, make_edit: db => {
    db.posts.put("1", older)
    db.posts.put("2", newer)
  })

  if older == to_bo and newer == to_cy {
    expect broken is none
  } else {
    expect broken == "an offer goes by the gifts that each asker has at that moment"
  }
}

test "I keep my place until I pass or my offer runs out" {
  (rule, offered) =
    ("I keep my place until I pass or my offer runs out", lamp_at(:offered(turn("cy"))))
  (passed, missed) = (lamp_at(:ranked, [("cy", :declined)]), lamp_at(:ranked, [("cy", :missed)]))
  expect broken_by("cy", offered, passed) is none
  expect broken_by("ann", offered, passed) == rule
  expect broken_by("ann", offered, missed, at: closing + 24h) is none
  expect broken_by("ann", offered, missed, at: closing + 23h) == rule
  expect broken_by("bo", offered, missed, at: closing + 24h) == rule
  expect broken_by("ann", offered, lamp_at(:ranked)) == rule
  expect broken_by("cy", passed, lamp_at(:ranked)) == only_i_rejoin
}

test "I pass only while there's a line, and why I left it isn't rewritten" {
  was = each(lamp(), lamp_at(:picked_up(turn("cy"))), lamp_at(:ranked, [("cy", :missed)]))
  var passed = copy was
  passed.exits["cy"] = each(Exit.left, Exit.declined, Exit.passed)
  expect broken_by("cy", was, passed) == "I keep my place until I pass or my offer runs out"
}

test "the record says truly whether I had the offer when I gave up my place" {
  (exit, user_id) = (each(Exit.all), each("ann", "cy"))
  gone = lamp_at(:ranked, [("cy", exit)])
  expect (broken_by(user_id, lamp_at(:ranked), gone) is none) == (user_id == "cy" and exit is :left)
  expect (broken_by(user_id, lamp_at(:offered(turn("cy"))), gone) is none)
    == (user_id == "cy" and exit is :declined)
}

const only_i_rejoin = "only I put myself back in a line, and only in one that I left while waiting"

test "only I put myself back in a line, and only in one that I left while waiting" {
  (exit, user_id) = (each(Exit.all), each("ann", "bo", "cy", "olga"))
  stage = each(Stage.ranked, Stage.offered(turn("cy")), Stage.withdrawn)
  broken = broken_by(user_id, lamp_at(stage, [("bo", exit)]), lamp_at(stage), role: :admin)
  if user_id == "bo" and exit is :left and stage is not :withdrawn {
    expect broken is none
  } else {
    expect broken == only_i_rejoin
  }
}

test "rejoining leaves an offer as it is" {
  was = lamp_at(:offered(turn("cy")), [("bo", :left)])
  expect broken_by("bo", was, lamp_at(:removed("Spam")), role: :organizer)
    == "rejoining leaves an offer as it is"
}

test "a star goes on a closed post only as its owner rejoins, and then it has to" {
  var before = open_board()
  put_post(edit before, "lamp", lamp_at(:ranked, [("bo", :left), ("cy", :left)]))
  before.stars.remove("cy")
  late_star = "I put my star on my own request, before closing or as I rejoin with it"
  (user_id, is_rejoining, is_starring, rule): (Str, Bool, Bool, Text?) = each(
    ("cy", true, true, none),
    ("cy", true, false, "a star counts in one line at a time"),
    ("cy", false, true, late_star),
    ("bo", true, true, late_star),
  )

  broken = broken_rule(before, user_id, at: closing, make_edit: db => {
    if is_rejoining {
      _ = db.posts.update("lamp", post => { _ = post.exits.swap_remove(user_id) })
    }

    if is_starring { db.stars.put(user_id, "lamp") }
  })

  expect broken == rule
}

test "the giver records a pickup by whoever has the offer" {
  rule = "the giver records a pickup by whoever has the offer"
  (offered, picked_up) = (lamp_at(:offered(turn("cy"))), lamp_at(:picked_up(turn("cy"))))
  expect broken_by("ann", offered, picked_up) is none
  expect broken_by("bo", offered, picked_up) == rule
  expect broken_by("ann", offered, lamp_at(:picked_up(turn("bo")))) == rule
  expect broken_by("ann", lamp_at(:ranked), picked_up) == rule
}

test "a pickup's time is when it's recorded" {
  (offered, now) = (lamp_at(:offered(turn("cy"))), closing + 5h)
  at = each(closing, now - 1ms, now, now + 1ms, now + 100_000h)
  broken = broken_by("ann", offered, lamp_at(:picked_up(Turn { asker_id: "cy", at })), at: now)
  if at == now {
    expect broken is none
  } else {
    expect broken == "a pickup's time is when it's recorded"
  }
}

test "a post never reopens, and a finished one stays so" {
  rule = "a post never reopens, and a finished one stays so"
  expect broken_by("ann", lamp_at(:ranked), lamp_at(:open)) == rule
  for finished in [Stage.withdrawn, Stage.removed("Spam"), Stage.picked_up(turn("cy"))] {
    expect broken_by("ann", lamp_at(finished), lamp_at(:ranked)) == rule
  }
}

test "only its giver withdraws a post" {
  expect broken_by("ann", lamp_at(:ranked), lamp_at(:withdrawn)) is none
  expect broken_by("bo", lamp_at(:ranked), lamp_at(:withdrawn), role: :admin)
    == "only its giver withdraws a post"
}

test "only the two people in an offer send messages" {
  var before = open_board()
  before.posts.put("lamp", lamp_at(:offered(turn("cy"))))
  (author_id, asker_id) = (each("ann", "bo", "cy"), each("bo", "cy"))
  message = Private(asker_id, Message { author_id, text: "Hello", sent_at: closing })
  broken = broken_rule(before, author_id, db => db.messages.put(("lamp", "1"), message))
  expect (broken is none) == (author_id != "bo" and asker_id == "cy")
}

// Ann has offered the lamp to Cy, who has sent her a message.
fn board_with_message() -> State {
  var db = open_board()
  db.posts.put("lamp", lamp_at(:offered(turn("cy"))))
  db.messages.put(("lamp", "1"), from_cy("Hello"))
  db
}

fn from_cy(text: Str) -> Private<Message> {
  Private("cy", Message { author_id: "cy", text, sent_at: closing })
}

test "a message stays as it was sent until its post is finished" {
  rule = "a message stays as it was sent until its post is finished"
  (before, user_id) = (board_with_message(), each("ann", "cy"))
  key: (Text, Text) = ("lamp", "1")
  expect broken_rule(before, user_id, db => db.messages.remove(key)) == rule
  expect broken_rule(before, user_id, db => db.messages.put(key, from_cy("Keep it"))) == rule
}

test "only an organizer removes a post" {
  removed = lamp_at(:removed("Spam"))
  expect broken_by("olga", lamp_at(:ranked), removed, role: :organizer) is none
  expect broken_by(each("ann", "bo"), lamp_at(:ranked), removed)
    == "only an organizer removes a post"
}

fn removed_after(pickup: Turn?) -> Post {
  Post { ..lamp_at(:removed("Spam")), pickup_before_removal: pickup }
}

test "an organizer removes a finished post, once, and nobody else does" {
  was = lamp_at(each(Stage.withdrawn, Stage.picked_up(turn("cy"))))
  removed = removed_after(was.recorded_pickup())
  expect broken_by("olga", was, removed, at: closing + 1h, role: :organizer) is none
  expect broken_by("ann", was, removed) == "only an organizer removes a post"
  for next in [was, Post { ..removed, stage: :removed("Unsafe") }] {
    expect broken_by("ann", removed, next, role: :organizer)
      == "a post never reopens, and a finished one stays so"
  }
}

test "a removal doesn't lose a pickup, move it or make one up" {
  picked_up = lamp_at(:picked_up(turn("cy")))
  expect broken_by("cy", picked_up, removed_after(none), role: :organizer)
    == "a pickup stays on record, even if its post is removed"
  for was in [picked_up, lamp_at(:withdrawn), lamp_at(:offered(turn("bo")))] {
    expect broken_by("olga", was, removed_after(turn("bo")), role: :organizer)
      == "the giver records a pickup by whoever has the offer"
  }
}

test "only an organizer who isn't its recipient strikes out a pickup, for good" {
  rule = "only an organizer who isn't its recipient strikes out a pickup, for good"
  was = each(lamp_at(:picked_up(turn("cy"))), removed_after(turn("cy")))
  expect broken_by("olga", was, struck(was), role: :organizer) is none
  expect broken_by("ann", was, struck(was)) == rule
  expect broken_by("cy", was, struck(was), role: :admin) == rule
  for next in [was, Post { ..was, strike_reason: "A new reason" }] {
    expect broken_by("olga", struck(was), next, role: :organizer) == rule
  }

  for without_pickup in [lamp_at(:offered(turn("cy"))), removed_after(none)] {
    expect broken_by("olga", without_pickup, struck(without_pickup), role: :organizer) == rule
  }

  expect broken_rule(open_board(), "ann", db => put_post(edit db, "new", struck(lamp()))) == rule
}

fn struck(post: Post) -> Post { Post { ..post, strike_reason: "Never collected" } }

test "a line counts a removed post's gift, and none that's struck out" {
  var before = open_board()
  pickup = Turn { asker_id: "bo", at: posted }
  (kept, removed) = (lamp_at(:picked_up(pickup)), removed_after(pickup))
  for i, post in [removed, struck(removed), struck(kept)] { before.posts.put("{i}", post) }

  gifts = each(0..4)
  closed = ranked([cys_place, Place { ..bos_place, gifts }])
  broken = broken_rule(before, "", db => db.posts.put("lamp", closed), at: closing)
  expect (broken is none) == (gifts == 1)
}

test "nobody reports in someone else's name" {
  expect broken_rule(open_board(), "bo", db => db.reports.put(("lamp", "bo"), "Spam")) is none
  expect broken_rule(open_board(), "cy", db => db.reports.put(("lamp", "bo"), "Spam"))
    == "nobody reports in someone else's name"
}

test "only an organizer ends a report" {
  rule = "only an organizer ends a report"
  var before = open_board()
  before.reports.put(("lamp", "bo"), "Spam")
  expect broken_rule(before, "olga", db => db.reports.remove(("lamp", "bo")), role: :organizer)
    is none
  expect broken_rule(before, "ann", db => db.finish_post("lamp", :withdrawn)) is none
  expect broken_rule(before, "ann", db => db.reports.remove(("lamp", "bo"))) == rule
  expect broken_rule(before, "ann", db => withdraw_without_reports(edit db)) == rule

  before.finish_post("lamp", each(Stage.withdrawn, Stage.picked_up(turn("cy"))))
  expect broken_rule(before, each("ann", "bo"), db => db.reports.remove(("lamp", "bo"))) == rule
}

fn withdraw_without_reports(edit db: State) {
  db.finish_post("lamp", :withdrawn)
  _ = db.reports.remove_range(:under("lamp"))
}

test "an item that's posted again keeps its reports, and gains none" {
  var before = open_board()
  before.reports.put(("lamp", "bo"), "Spam")
  (lost, forged) =
    ("an item that's posted again keeps its reports", "nobody reports in someone else's name")
  expect broken_by_repost(before, "Lamp", [("bo", "Spam")]) is none
  expect broken_by_repost(before, "Lamp", []) == lost
  expect broken_by_repost(before, "Lamp", [("bo", "Lovely")]) == forged
  expect broken_by_repost(before, "Lamp", [("bo", "Spam"), ("cy", "Spam")]) == forged
  expect broken_by_repost(before, "Crib", [("bo", "Spam")]) == forged

  left_on_both = broken_rule(before, "ann", db => {
    db.finish_post("lamp", :withdrawn)
    put_post(edit db, "again", lamp())
    db.copy_reports("lamp", "again")
  })

  expect left_on_both == forged
}

fn broken_by_repost(before: State, title: Str, reports: [(Text, Text)]) -> Text? {
  broken_rule(before, "ann", db => {
    withdraw_without_reports(edit db)
    put_post(edit db, "again", Post { ..lamp(), item: Item { title } })
    for (reporter_id, reason) in reports { db.reports.put(("again", reporter_id), reason) }
  })
}

// ## Invariants

test "nobody erases an unfinished post's address, not even its giver" {
  user_id = each("ann", "bo", "")
  var before = open_board()
  before.posts.put("lamp", each(lamp(), lamp_at(:ranked), lamp_at(:offered(turn("cy")))))
  expect broken_rule(before, user_id, db => db.addresses.remove("lamp"), role: :admin)
    == "a post has its address until it's finished, and no longer"
}

test "a post isn't made without an address, or given one once it's finished" {
  rule = "a post has its address until it's finished, and no longer"
  var before = open_board()
  put_post(edit before, "lamp", lamp_at(:withdrawn))
  expect broken_rule(before, "ann", db => db.posts.put("another", lamp())) == rule
  expect broken_rule(before, "ann", db => db.addresses.put("lamp", home())) == rule
}

test "however a post is finished, its address and messages have to go" {
  ending = each(Stage.withdrawn, Stage.removed("Spam"), Stage.picked_up(turn("cy")))
  (before, finished) = (board_with_message(), lamp_at(ending))
  expect broken_rule(before, "ann", db => db.finish_post("lamp", ending), closing, :admin) is none
  expect broken_rule(before, "ann", db => db.posts.put("lamp", finished), closing, :admin)
    == "a post has its address until it's finished, and no longer"
  expect broken_rule(before, "ann", db => put_post(edit db, "lamp", finished), closing, :admin)
    == "a finished post has no messages"
}

// Other rules would refuse these changes first, so this asks the invariant itself.
test "a star counts in one line at a time" {
  var before = open_board()
  before.posts.put("lamp", lamp_at(:ranked))
  var doubled = copy before, moved = copy before, freed = copy before
  doubled.posts.put("crib", lamp_at(:ranked))
  moved.stars.put("cy", "crib")
  freed.stars.put("cy", "crib")
  freed.posts.put("lamp", lamp_at(:ranked, [("cy", :passed)]))
  expect not invariants.stars_match_lines(before, doubled)
  expect not invariants.stars_match_lines(before, moved)
  expect invariants.stars_match_lines(before, freed)
}

// ## Large changes

// Ann has 1,000 of the longest posts, each with every kind of row from 40 neighbors.
fn crowded_board() -> State {
  var db = State {}
  item = Item { title: "🪔".repeat(80), description: "🪔".repeat(2_000) }
  for number in 0..1_000 {
    id = "post {number}"
    put_post(edit db, id, Post { ..lamp(), item })
    for neighbor in List.filled_by(40, i => "neighbor {i}") {
      add_request(edit db, neighbor, post_id: id)
      db.reports.put((id, neighbor), "Spam")
      db.messages.put((id, neighbor), Private(neighbor, Message {
        author_id: neighbor,
        text: "Hi",
        sent_at: posted,
      }))
    }
  }

  db
}

// A rule that looks at each changed row once takes a moment here. One that looks at each pair of
// them runs past the test's time limit, as it would past the server's.
test "the rules are quick to pass a change to all of a giver's posts and their rows" {
  change = each("remove", "withdraw", "dismiss")
  broken = broken_rule(crowded_board(), "ann", db => {
    for id in db.posts.all().keys() {
      if change != "dismiss" {
        db.finish_post(id, if change == "remove" { :removed("Spam") } else { :withdrawn })
      }

      if change != "withdraw" { _ = db.reports.remove_range(:under(id)) }
    }
  }, role: :organizer)

  expect broken is none
}
