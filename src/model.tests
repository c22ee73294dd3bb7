// Four neighbors act on the real server and on a plain model of the brief. The two have to agree on
// what's refused, on each line, star, request and report, and on who sees each address and message.
import calls { Seen }
import random
import server/scenarios { TestClient, stored_rows, wait }
import ../share/address { PickupAddress }
import ../share/item { Item, Listing }
import ../share/progress { Standing, Status }
import ./activity
import ./askers
import ./board
import ./clear_out
import ./helpers { invited, put_star, rejoin_line }
import ./main { play }
import ./messages
import ./moderation
import ./offers
import ./organize
import ./pickups
import ./posts
import ./requests
import ./sharing { Pairing }
import ./stars

with scenarios

// People are positions in `names`.
const names: List<Text> = ["di", "bo", "cy", "ann"]
const organizer = 0

// A post closes during the wait after the next round, and an offer is held for two rounds.
const round_time = 12h
const time_open = 18h

type Action =
  | ask
  | take_back
  | star
  | take_star_off
  | offer
  | offer_everything
  | message
  | pass
  | rejoin
  | move_on
  | record_pickup
  | withdraw
  | remove
  | repost
  | report
  | dismiss
  | strike_out

// ## The model

data ModelPlace { person: Int, has_star: Bool, gifts: Int, asked: Int }

// `queue` is in the order of asking until the post closes. It's then ranked, with any offer's
// holder first, and people leave it for `decided`. `line` is the one that's shown, and `fixed_line`
// the one from closing or the last offer.
data ModelPost {
  title: Text,
  giver: Int,
  closing_round: Int,
  queue: List<Int> = [],
  decided: Map<Int, Standing> = Map(),
  left_while_waiting: Set<Int> = Set(),
  starred_by: List<Int> = [],
  line: List<ModelPlace> = [],
  fixed_line: List<ModelPlace> = [],
  is_open: Bool = true,
  offer_round: Int? = none,
  message_count: Int = 0,
  ending: Status? = none,
  reporters: Set<Text> = Set(),
}

fn ModelPost.is_offered_to(self, person: Int) -> Bool {
  @offer_round is not none and @queue[0] == person
}

fn ModelPost.is_in_offer(self, person: Int) -> Bool {
  @offer_round is not none and (person == @giver or person == @queue[0])
}

fn ModelPost.status(self) -> Status {
  if @ending is some(ending) { return ending }
  if @is_open { return :open }
  if @offer_round is not none { return :offered }
  if @queue.is_empty() { :unclaimed } else { :ranked }
}

fn ModelPost.standing(self, person: Int) -> Standing? {
  if not @queue.has(person) { return @decided.get(person) }
  if @is_open { :asked } else if @is_offered_to(person) { :offered } else { :waiting }
}

fn ModelPost.recipient(self) -> Int? {
  @decided.keys().first_where(person => @decided.get(person) == :received)
}

fn ModelPost.leave(edit self, person: Int, outcome: Standing?) {
  if @is_offered_to(person) {
    @offer_round = none
    @message_count = 0
  }

  @queue.retain(it => it != person)
  @starred_by.retain(it => it != person)
  if outcome is some(standing) { @decided[person] = standing }
}

fn ModelPost.may_rejoin(self, person: Int) -> Bool {
  @ending is none and @left_while_waiting.has(person)
}

fn ModelPost.had_star_at_closing(self, person: Int) -> Bool {
  @line.any(place => place.person == person and place.has_star)
}

fn ModelPost.rejoin(edit self, person: Int) {
  holder = @queue.first_where(it => @is_offered_to(it))
  _ = @decided.swap_remove(person)
  _ = @left_while_waiting.swap_remove(person)
  if @had_star_at_closing(person) { @starred_by.push(person) }
  @queue = @line.map(place => place.person).filter(it => not @decided.has(it))
  @queue.sort_by(it => it != holder)
}

fn ModelPost.finish(edit self, ending: Status, outcome: Standing) {
  for person in copy @queue { @leave(person, outcome) }
  @is_open = false
  @ending = ending
  @line = @fixed_line
}

fn ModelPost.rank(edit self, gifts: [Int]) {
  for edit place in @line { place.gifts = gifts[place.person] }
  @line.sort_by(place => place.asked + 10 * place.gifts + if place.has_star { 0 } else { 10_000 })
  @queue = @line.map(place => place.person).filter(person => not @decided.has(person))
}

// `pickups` counts each person's, apart from those that are struck out.
data Model { round: Int = 0, posts: List<ModelPost> = [], pickups: List<Int> = [0, 0, 0, 0] }

fn Model.add_post(edit self, title: Str, giver: Int) {
  @posts.push(ModelPost { title, giver, closing_round: @round + 1 })
}

fn Model.gifts(self) -> List<Int> {
  List.filled_by(
    names.size,
    person => @pickups[person] + @posts.count(it => it.is_offered_to(person)),
  )
}

fn Model.starred_post(self, person: Int) -> Int? {
  @posts.find_where(post => post.starred_by.has(person))
}

// The posts that Offer everything takes, in its order.
fn Model.posts_to_offer(self, giver: Int) -> List<Int> {
  var found = List<Int>()
  for is_starred in [true, false] {
    for waiting in 1..names.size {
      for index, post in @posts {
        is_ready = post.giver == giver and not post.is_open and post.offer_round is none
        if is_ready and post.starred_by.is_empty() != is_starred and post.queue.size == waiting {
          found.push(index)
        }
      }
    }
  }

  found
}

fn Model.allows(self, action: Action, person: Int, index: Int) -> Bool {
  post = @posts[index]
  (is_giver, has_asked) = (person == post.giver, post.queue.has(person))
  is_star_held = @starred_post(person) is some(starred) and not @posts[starred].is_open
  match action {
    :ask => post.is_open and not is_giver and not has_asked
    :take_back => post.is_open and has_asked
    :star => post.is_open and has_asked and not is_star_held
    :take_star_off => post.is_open or not post.starred_by.has(person)
    :offer => is_giver and post.status() is :ranked
    :offer_everything => not @posts_to_offer(person).is_empty()
    :message => post.is_in_offer(person)
    :pass => not post.is_open and has_asked
    :rejoin => post.may_rejoin(person) and not (post.had_star_at_closing(person) and is_star_held)
    :move_on => is_giver and post.offer_round is some(round) and @round >= round + 2
    :record_pickup => is_giver and post.status() is :offered
    :withdraw => is_giver and post.ending is none
    :remove => person == organizer and post.status() is not :removed
    :repost => is_giver and post.status() is :unclaimed
    :report => post.status() is not :withdrawn | :removed
    :dismiss => person == organizer
    :strike_out => person == organizer and post.recipient() is some(other) and other != person
  }
}

fn Model.carry_out(edit self, action: Action, person: Int, index: Int) {
  if action is :star or (action is :rejoin and @posts[index].had_star_at_closing(person)) {
    for edit other in @posts { other.starred_by.retain(it => it != person) }
  }

  if action is :offer_everything {
    for ready in @posts_to_offer(person) { @carry_out(:offer, person, ready) }
  }

  if action is :repost {
    @add_post(copy @posts[index].title, person)
    @posts[@posts.size - 1].reporters = @posts[index].reporters
  }

  edit post = @posts[index]
  if action is :dismiss | :remove | :repost { post.reporters = Set() }
  match action {
    :ask => post.queue.push(person)
    :take_back => post.leave(person, none)
    :star => post.starred_by.push(person)
    :take_star_off => post.starred_by.retain(it => it != person)
    :offer => {
      post.offer_round = @round
      post.fixed_line = post.line
    }
    :message => post.message_count += 1
    :pass => {
      if not post.is_offered_to(person) { post.left_while_waiting.add(person) }
      post.leave(person, :passed)
    }
    :rejoin => post.rejoin(person)
    :move_on => post.leave(post.queue[0], :missed)
    :record_pickup => {
      @pickups[post.queue[0]] += 1
      post.leave(post.queue[0], :received)
      post.finish(:picked_up, :went_to_another)
    }
    :withdraw | :repost => post.finish(:withdrawn, :called_off)
    :remove => post.finish(:removed, :called_off)
    :report => post.reporters.add(names[person])
    :dismiss | :offer_everything => {}
    :strike_out => {
      recipient = post.recipient() else panic("only a pickup is struck out")
      @pickups[recipient] -= 1
      post.decided[recipient] = :struck_out
    }
  }

  gifts = @gifts()
  for edit other in @posts {
    if other.status() is :ranked | :unclaimed { other.rank(gifts) }
  }
}

fn Model.end_round(edit self) {
  (gifts, round) = (@gifts(), @round)
  for edit post in @posts {
    if not post.is_open or post.closing_round != round { continue }
    for asked, person in copy post.queue {
      post.line.push(ModelPlace { person, has_star: post.starred_by.has(person), gifts: 0, asked })
    }

    post.rank(gifts)
    post.fixed_line = post.line
    post.is_open = false
  }

  @round += 1
}

// ## The server beside it

data Neighbor { client: TestClient, id: Text }

// `post_ids` has the server's id for each of the model's posts.
data World { people: List<Neighbor>, post_ids: List<Text> = [], model: Model = Model {} }

fn new_world() -> World {
  World {
    people: names.map(name => {
      (client, id) = invited(name, if name == names[organizer] { :organizer } else { :neighbor })
      Neighbor { client, id }
    }),
  }
}

fn address_of(title: Str) -> PickupAddress { PickupAddress { address: "{title} Street" } }

fn World.give(edit self, title: Str, giver: Int) {
  new_post = posts.NewPost { item: Item { title }, pickup: address_of(title) }
  @post_ids.push(@people[giver].client.send(Server.posts.add(new_post, Clock.now() + time_open)))
  @model.add_post(title, giver)
}

// Returns whether the action was allowed.
fn World.act(edit self, action: Action, person: Int, index: Int) -> Bool {
  is_allowed = @model.allows(action, person, index)
  if is_allowed {
    @send(action, person, index)
    @model.carry_out(action, person, index)
  } else {
    expect @send(action, person, index) fails e and e.kind is :invalid | :forbidden | :not_found
  }

  is_allowed
}

// The arguments come from the model, so that a call is sent even if its screen would be hidden.
fn World.send(edit self, action: Action, person: Int, index: Int) {
  (client, id, post) = (@people[person].client, copy @post_ids[index], @model.posts[index])
  asker_id = @people[post.queue.first() else post.line.last()?.person else person].id
  candidate = Seen.of(offers.Candidate { post_id: id, asker_id, name: "" })
  listing = Seen.of(Listing { item: Item { title: post.title } })
  match action {
    :ask => client.send(Server.requests.ask(id, listing, ""))
    :take_back => client.send(Server.requests.take_back(id))
    :star => put_star(client, id)
    :take_star_off => client.send(Server.stars.take_off(id))
    :offer => client.send(Server.offers.offer(candidate))
    :offer_everything => client.send(Server.clear_out.confirm(Seen.of(@pairings(person))))
    :message => client.send(Server.messages.send(id, asker_id, "Hello"))
    :pass => client.send(Server.offers.pass(id, Seen.of(post.standing(person) else :waiting)))
    :rejoin => {
      star = if post.had_star_at_closing(person) { client.send(Server.stars.mine()) } else { none }
      rejoin_line(client, id, star_to_move: star)
    }
    :move_on => client.send(Server.offers.move_on(candidate))
    :record_pickup => client.send(Server.offers.record_pickup(candidate))
    :withdraw => client.send(Server.posts.withdraw(id, Seen.of(post.status())))
    :remove => client.send(Server.moderation.remove(id, listing, "Unsuitable"))
    :repost => @post_ids.push(client.send(Server.posts.repost(id, Clock.now() + time_open)))
    :report => client.send(Server.moderation.report(id, "Unsuitable"))
    :dismiss => client.send(Server.moderation.dismiss(id, Seen.of(@as_reported(index))))
    :strike_out => client.send(Server.moderation.strike_out(id, "Never collected"))
  }
}

// Who would get what, found by making the offers one at a time on a copy of the model.
fn World.pairings(self, giver: Int) -> List<Pairing> {
  var after = copy @model
  after.carry_out(:offer_everything, giver, 0)
  @model.posts_to_offer(giver).map(index => Pairing {
    post_id: @post_ids[index],
    asker_id: @people[after.posts[index].queue[0]].id,
  })
}

// The post as the organizers' list should have it.
fn World.as_reported(self, index: Int) -> organize.ReportedPost {
  post = @model.posts[index]
  organize.ReportedPost {
    id: @post_ids[index],
    item: Item { title: post.title },
    photo_version: none,
    giver: names[post.giver],
    ending: post.ending,
    reports: names
      .filter(name => post.reporters.has(name))
      .map(reporter => organize.Report { reporter, reason: "Unsuitable" }),
  }
}

fn World.end_round(edit self) {
  wait(round_time)
  @model.end_round()
  @compare()
}

fn World.compare(self) {
  for index, post in @model.posts { @compare_post(post, @post_ids[index]) }
  for person in 0..names.size { @compare_view_of(person) }
  expect stored_rows("pickups").size == @model.posts.count(post => post.ending is none)
  @check_no_star_counts_twice()

  all_posts = List.filled_by(@post_ids.size, index => @as_reported(index))
  expect @people[organizer].client.send(Server.moderation.reported()).posts
    == all_posts.filter(post => not post.reports.is_empty())
}

fn World.compare_post(self, post: ModelPost, id: Str) {
  giver = @people[post.giver].client
  expect giver.send(Server.posts.one(id)).status == post.status()
  expect giver.send(Server.askers.line(id)).map(it => (it.name, it.has_star, it.gifts))
    == post.line.map(place => (some(names[place.person]), place.has_star, place.gifts))
  next = if post.is_open { none } else { post.queue.first().map(person => @people[person].id) }
  expect giver.send(Server.offers.handover(id))?.candidate.asker_id == next

  listed = giver.send(Server.activity.my_giveaways()).first_where(row => row.post.id == id)
  named = if post.is_open { none } else { post.recipient() else post.queue.first() }
  if named is some(person) { expect listed?.neighbor == names[person] }
}

fn World.compare_view_of(self, person: Int) {
  client = @people[person].client
  starred_id = @model.starred_post(person).map(index => @post_ids[index])
  expect client.send(Server.stars.mine())?.post_id == starred_id
  expect client.send(Server.clear_out.preview()).map(it => it.pairing) == @pairings(person)

  cards = client.send(Server.board.list()).cards
  own_requests = client.send(Server.activity.my_requests())
  for index, post in @model.posts {
    id = @post_ids[index]
    expect cards.any(card => card.id == id) == post.is_open
    request = own_requests.first_where(row => row.post.id == id)
    expect request?.standing == post.standing(person)
    if post.standing(person) == :waiting {
      ahead = post.queue.find(person).map(position => Int(position))
      expect request?.ahead == ahead and client.send(Server.requests.mine(id))?.ahead == ahead
    }

    if post.standing(person) is not none and post.status() is not :withdrawn | :removed {
      expect client.send(Server.requests.mine(id))?.may_rejoin == post.may_rejoin(person)
    }

    sees_address = post.is_offered_to(person) or (person == post.giver and post.ending is none)
    expect client.send(Server.pickups.for_post(id))
      == if sees_address { some(address_of(post.title)) } else { none }
    expect client.send(Server.messages.for_post(id)).map(it => Int(it.messages.size))
      == if post.is_in_offer(person) { some(post.message_count) } else { none }
  }
}

// This asks only the server, in case the model shares a mistake with it.
fn World.check_no_star_counts_twice(self) {
  var places = List<askers.RankedAsker>()
  for index, post in @model.posts {
    places += @people[post.giver].client.send(Server.askers.line(@post_ids[index]))
  }

  for name in names {
    expect places.count(it => it.name == name and it.has_star and it.standing.is_open) <= 1
  }
}

// ## The tests

// Left to chance, most posts would end before they had a line. So each has its own way to end.
type Fate = taken | never_collected | unwanted | withdrawn | removed

const fates: List<Fate> = [
  :taken, :never_collected, :taken, :unwanted, :withdrawn, :taken, :removed,
]

fn Model.suits_post(self, action: Action, index: Int) -> Bool {
  fate = fates[index % fates.size]
  match action {
    :ask => fate is not :unwanted
    :pass => fate is not :never_collected
    :record_pickup => fate is :taken
    :withdraw => fate is :withdrawn
    :remove => fate is :removed or (@posts[index].ending is not none and index % 2 == 0)
    :strike_out => index % 3 == 0
    else => true
  }
}

// Returns a person and a post. Most pairs would be refused, so it often looks for one that isn't.
// It always does if the action `is_untried`, so that no run misses one by chance.
fn Model.choose_target(self, action: Action, is_untried: Bool, edit rng: random.Rng) -> (Int, Int) {
  var allowed = List<(Int, Int)>()
  for index in 0..@posts.size {
    for person in 0..names.size {
      if @allows(action, person, index) { allowed.push((person, index)) }
    }
  }

  is_aimed = is_untried or (action is not :pass | :take_back and rng.below(3) == 0)
  if is_aimed and not allowed.is_empty() { return allowed[rng.below(allowed.size)] }
  (rng.below(names.size), @posts.size - 1 - rng.below(min(@posts.size, 5)))
}

test "the server agrees with a plain model of the brief" {
  set_time_limit(5m)
  seed = each(0..6)

  // Giving up is rarer than the rest, so that lines get long and gifts add up.
  var actions: List<Action> = [:ask, :ask, :ask, :star, :offer, :record_pickup]
  actions.extend(Action.all)

  play(() => {
    var world = new_world(), rng = random.new(seed), done = Set<Action>()
    for round in 0..12 {
      world.give("Thing {round}", rng.below(4))
      for _ in 0..5 * actions.size {
        action = actions[rng.below(actions.size)]
        (person, index) = world.model.choose_target(action, not done.has(action), edit rng)
        if world.model.allows(action, person, index) and not world.model.suits_post(action, index) {
          continue
        }

        if world.act(action, person, index) { done.add(action) }
      }

      world.end_round()
    }

    // Otherwise the run was too shallow to say much.
    expect world.model.pickups.sum() >= 2
    expect Action.all.filter(action => not done.has(action)) == []
  })
}

test "the two agree after each step of two clear-outs that close together" {
  set_time_limit(5m)
  seed = each(0..6)
  actions = [
    Action.offer_everything,
    :offer_everything,
    :offer,
    :pass,
    :pass,
    :record_pickup,
    :strike_out,
    :withdraw,
  ]

  play(() => {
    var world = new_world(), rng = random.new(seed)
    for index in 0..10 {
      world.give("Thing {index}", if index % 3 == 0 { cy } else { ann })
    }

    for _ in 0..60 { _ = world.act(:ask, rng.below(names.size), rng.below(10)) }
    for person in 0..names.size { _ = world.act(:star, person, rng.below(10)) }
    for _ in 0..2 { world.end_round() }
    expect world.pairings(ann).size >= 5

    for _ in 0..20 {
      action = actions[rng.below(actions.size)]
      (person, index) = world.model.choose_target(action, true, edit rng)
      if world.act(action, person, index) { world.compare() }
    }
  })
}

test "the two agree after each step while neighbors leave, move their stars and rejoin" {
  set_time_limit(5m)
  seed = each(0..6)
  actions = [Action.pass, :pass, :pass, :rejoin, :rejoin, :star, :star, :offer, :record_pickup]
  play(() => {
    var world = new_world(), rng = random.new(seed), rejoinings = 0
    for round in 0..6 {
      world.give("Thing {round}", ann)
      for action in [Action.ask, :star] { world.let_everyone_try(action, round) }
      for _ in 0..12 {
        action = actions[rng.below(actions.size)]
        (person, index) = world.model.choose_target(action, true, edit rng)
        if not world.act(action, person, index) { continue }
        if action is :rejoin { rejoinings += 1 }
        world.compare()
      }

      world.end_round()
    }

    expect rejoinings >= 3
    for index in 0..6 { world.let_everyone_try(:rejoin, index) }
    world.compare()
  })
}

// How far the lamp has got, in order.
type Progress = open | ranked | offered | overdue | left | rejoined | moved_on | unclaimed

const bo = 1
const cy = 2
const ann = 3

// Ann gives a lamp, which Cy and then Bo ask for and star.
fn world_with_lamp(progress: Progress) -> World {
  var world = new_world()
  world.give("Lamp", ann)
  for asker in [cy, bo] {
    expect world.act(:ask, asker, 0) and world.act(:star, asker, 0)
  }

  for step in Progress.all[..Int(progress) + 1] {
    match step {
      :open => {}
      :ranked | :overdue => for _ in 0..2 { world.end_round() }
      :offered => expect world.act(:offer, ann, 0) and world.act(:message, cy, 0)
      :left => expect world.act(:pass, bo, 0)
      :rejoined => expect world.act(:rejoin, bo, 0)
      :moved_on => expect world.act(:move_on, ann, 0)
      :unclaimed => expect world.act(:pass, bo, 0)
    }
  }

  world
}

// Chance seldom ends a post just when it holds both a star and an offer.
test "the two agree on every action, by everyone, at every stage" {
  set_time_limit(5m)
  (progress, action) = (each(Progress.all), each(Action.all))
  play(() => {
    var world = world_with_lamp(progress)
    world.let_everyone_try(action, 0)
    world.compare()

    // A star that this freed has to count in another line, and one that's still held mustn't.
    world.give("Crib", organizer)
    for next in [Action.ask, :star] { world.let_everyone_try(next, world.post_ids.size - 1) }
    for _ in 0..2 { world.end_round() }

    // If that finished the lamp, it stays finished.
    for next in Action.all { world.let_everyone_try(next, 0) }
    world.compare()
  })
}

test "the two agree on whatever is done after a pickup, in any order" {
  set_time_limit(5m)
  afterwards = [Action.report, :dismiss, :remove, :strike_out]
  (first, second) = (each(afterwards), each(afterwards))
  play(() => {
    var world = world_with_lamp(:offered)
    for action in [Action.report, :record_pickup, first, second] {
      world.let_everyone_try(action, 0)
      world.compare()
    }

    // This line shows whether the gift still counts.
    world.give("Crib", organizer)
    world.let_everyone_try(:ask, 1)
    for _ in 0..2 { world.end_round() }

    for next in Action.all { world.let_everyone_try(next, 0) }
    world.compare()
  })
}

// Those who should be refused go first, while there's still something to get wrong.
fn World.let_everyone_try(edit self, action: Action, index: Int) {
  in_order = [organizer, bo, cy, ann].sorted_by(person => @model.allows(action, person, index))
  for person in in_order { _ = @act(action, person, index) }
}
