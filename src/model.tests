// Four neighbors act at random, on the real server and on a plain model of the brief. The two have
// to agree on what's refused, on every line, on every star and on who sees each address.
import calls { Seen }
import random
import server/scenarios { TestClient, wait }
import ./account { joined }
import ./askers
import ./closing { names_in_line }
import ./main { play }
import ./offers
import ./offers { sees_address }
import ./posts { give }
import ./requests
import ./requests { ask_for }
import ./stars
import ./stars { put_star }

const names: List<Text> = ["di", "bo", "cy", "ann"]

type Action = ask | take_back | star | offer | pass | record_pickup

// People are positions in `names`. `queue` is in the order of asking until the post closes. It's
// then ranked, and people leave it.
data ModelPost {
  id: Text,
  giver: Int,
  closing_round: Int,
  queue: List<Int> = [],
  starred_by: List<Int> = [],
  line: List<Int> = [],
  is_open: Bool = true,
  is_offered: Bool = false,
}

data Model { posts: List<ModelPost> = [], gifts: List<Int> = [0, 0, 0, 0] }

fn Model.starred_post(self, person: Int) -> Int? {
  @posts.find_where(post => post.starred_by.has(person) and post.queue.has(person))
}

// Returns whether the action is allowed.
fn Model.apply(edit self, action: Action, person: Int, index: Int) -> Bool {
  post = copy @posts[index]
  is_allowed = match action {
    :ask => post.is_open and person != post.giver and not post.queue.has(person)
    :take_back => post.is_open and post.queue.has(person)
    :star => {
      is_held = @starred_post(person) is some(starred) and not @posts[starred].is_open
      post.is_open and post.queue.has(person) and not is_held
    }
    :offer =>
      person == post.giver and not (post.is_open or post.is_offered or post.queue.is_empty())
    :pass => not post.is_open and post.queue.has(person)
    :record_pickup => person == post.giver and post.is_offered
  }

  if is_allowed { @carry_out(action, person, index) }
  is_allowed
}

fn Model.carry_out(edit self, action: Action, person: Int, index: Int) {
  if action is :star {
    for edit other in @posts { other.starred_by.retain(it => it != person) }
  }

  edit post = @posts[index]
  match action {
    :ask => post.queue.push(person)
    :star => post.starred_by.push(person)
    :offer => post.is_offered = true
    :take_back | :pass => {
      if post.queue[0] == person { post.is_offered = false }
      post.queue.retain(it => it != person)
      post.starred_by.retain(it => it != person)
    }
    :record_pickup => {
      @gifts[post.queue[0]] += 1
      post.queue.clear()
      post.is_offered = false
    }
  }
}

fn Model.close_posts(edit self, round: Int) {
  gifts = copy @gifts
  for edit post in @posts {
    if post.closing_round != round { continue }
    starred_by = copy post.starred_by
    post.queue.sort_by(person => gifts[person] + if starred_by.has(person) { 0 } else { 1_000 })
    post.line = post.queue
    post.is_open = false
  }
}

fn send(client: TestClient, action: Action, id: Str) {
  match action {
    :ask => ask_for(client, id)
    :take_back => client.send(Server.requests.take_back(id))
    :star => put_star(client, id)
    :pass => {
      standing = client.send(Server.requests.mine(id))?.standing else :waiting
      client.send(Server.offers.pass(id, Seen.of(standing)))
    }
    :offer => client.send(Server.offers.offer(shown_candidate(client, id)))
    :record_pickup => client.send(Server.offers.record_pickup(shown_candidate(client, id)))
  }
}

fn shown_candidate(client: TestClient, id: Str) -> Seen<offers.Candidate> {
  nobody = offers.Candidate { post_id: id, asker_id: "", name: "" }
  Seen.of(client.send(Server.offers.handover(id))?.candidate else nobody)
}

fn compare(model: Model, clients: [TestClient]) {
  for post in model.posts {
    expect names_in_line(clients[post.giver], post.id) == post.line.map(person => names[person])
    for person, client in clients {
      if person == post.giver { continue }
      expect sees_address(client, post.id) == (post.is_offered and post.queue[0] == person)
    }
  }

  for person, client in clients {
    expected = model.starred_post(person).map(index => model.posts[index].id)
    expect client.send(Server.stars.mine())?.post_id == expected
  }
}

// This asks only the server, in case the model shares a mistake with it.
fn check_no_star_counts_twice(model: Model, clients: [TestClient]) {
  lines = model.posts.flat_map(post => clients[post.giver].send(Server.askers.line(post.id)))
  for name in names {
    expect lines.count(it => it.name == name and it.has_star and it.standing.is_open) <= 1
  }
}

test "the server agrees with a plain model of the brief" with scenarios {
  set_time_limit(5m)
  seed = each(0..6)

  // Giving up is rarer than the rest, so that lines get long and gifts add up.
  actions: List<Action> = [
    :ask, :ask, :ask, :ask, :star, :star, :offer, :offer, :record_pickup, :record_pickup, :pass,
    :take_back,
  ]

  play(() => {
    clients = names.map(name => joined(name))
    var model = Model {}, rng = random.new(seed)
    for round in 0..8 {
      giver = rng.below(4)
      id = give(clients[giver], "Thing {round}", 90m)
      model.posts.push(ModelPost { id, giver, closing_round: round + 1 })
      for _ in 0..80 {
        action = actions[rng.below(actions.size)]
        index = round - rng.below(min(round + 1, 5))
        is_by_giver = action is :offer | :record_pickup and rng.below(2) == 0
        person = if is_by_giver { model.posts[index].giver } else { rng.below(4) }
        is_refused =
          send(clients[person], action, model.posts[index].id) fails e and e.kind is not :failed
        is_allowed = model.apply(action, person, index)
        expect is_refused != is_allowed
      }

      wait(1h)
      model.close_posts(round)
      compare(model, clients)
      check_no_star_counts_twice(model, clients)
    }

    expect model.gifts.sum() >= 2  // Otherwise the run was too shallow to say much.
  })
}
