// What the scenes share: neighbors, the steps that they take, what they see, and streets to start
// from. A helper that only one file uses stays in that file.
//
// `Server.FILE.NAME(…)` makes the call that the page would. A client's `send` sends it and returns
// the result, or fails as it would on the page. `post_call` returns the whole reply.
import calls { Seen }
import test_tabs { BrowserTab }
import server/scenarios {
  Checkpoint, Reply, TestClient, anonymous, as_user, becomes_true, checkpoint, last_as_reply, wait,
}
import ../share/address { PickupAddress }
import ../share/item { Item, Listing }
import ../share/joining { anyone_may_join }
import ./account
import ./activity
import ./askers
import ./clear_out
import ./moderation
import ./offers { Candidate }
import ./people
import ./photos
import ./pickups
import ./posts { NewPost }
import ./rejoining
import ./requests
import ./reset
import ./roles { Role }
import ./sharing { Pairing }
import ./stars { Star }

// ## Accounts

pub fn joined(name: Str) -> TestClient {
  if not anyone_may_join { return invited(name).0 }
  since = checkpoint()
  _ = post_join(name, none)
  as_user(name).with_login(post_join(name, mailed_code(name, since)))
}

pub fn post_join(name: Str, code: Text?) -> Reply {
  anonymous().post_call(Server.account.join(name, "{name}@example.com", "a-password", code))
}

// Returns the code in the newest mail to them, which starts with that or with a link that ends in
// it.
pub fn mailed_code(name: Str, since: Checkpoint) -> Text {
  to_them: Text = "MAIL {name.lower_ascii()}@example.com"
  expect becomes_true(20s, () => not since.outgoing_calls(to_them).is_empty())
  line = copy last_as_reply(since.outgoing_calls(to_them)).body.lines()[0]
  Text(line.cut('#').1 else line)
}

// The settings in `play` add an admin, who is `signed_in("admin")`.
pub fn signed_in(name: Str) -> TestClient {
  signing_in = Server.account.sign_in("{name}@example.com", "a-password")
  as_user(name).with_login(anonymous().post_call(signing_in))
}

pub fn sign_in_by_form(tab: BrowserTab, name: Str, password: Str) {
  tab.type("Email", "{name}@example.com")
  tab.type("Password", password)
  tab.click("Sign in")
}

// Returns someone whom the admin has invited, and their account's id.
pub fn invited(name: Str, role: Role = :neighbor) -> (TestClient, Text) {
  (admin, since) = (signed_in("admin"), checkpoint())
  admin.send(Server.people.invite(name, "{name}@example.com", role))
  anonymous().send(Server.reset.set_password(mailed_code(name, since), "a-password"))
  (signed_in(name), id_of(admin, name))
}

pub fn id_of(staff: TestClient, name: Str) -> Text {
  everyone = staff.send(Server.people.list())
  copy (everyone.first_where(it => it.email == "{name}@example.com") else panic("not listed")).id
}

// ## Posts

pub const home = PickupAddress { address: "12 Elm Street", directions: "Side door" }

pub fn new_post(item: Item) -> NewPost { NewPost { item, pickup: home } }

// Posts a thing, and returns its id.
pub fn give(giver: TestClient, title: Str, open_for: Duration = 2h) -> Text {
  giver.send(Server.posts.add(new_post(Item { title }), Clock.now() + open_for))
}

// The post as this neighbor's screen would show it now.
pub fn as_seen_by(neighbor: TestClient, id: Str) -> Seen<Listing> {
  post = neighbor.send(Server.posts.one(id))
  Seen.of(Listing { item: post.item, photo_version: post.photo_version })
}

// Waits out `give`'s usual two hours, and then a moment for the job that ranks the askers.
pub fn wait_for_closing() { wait(2h + 2s) }

pub fn take_down(organizer: TestClient, id: Str, reason: Str) {
  organizer.send(Server.moderation.remove(id, as_seen_by(organizer, id), reason))
}

// ## Photos

// Its metadata says "Taken at 12 Elm Street".
pub const lamp_png: [u8] = embed "../test/samples/lamp.png"

pub fn add_photo(giver: TestClient, id: Str, bytes: [u8] = lamp_png) {
  giver.send(Server.photos.set(id, upload(bytes)))
}

// This is how the page sends one.
pub fn add_photo_by_ticket(giver: TestClient, id: Str) {
  giver.send(Server.photos.set(id, upload(lamp_png), giver.send(Server.photos.take_ticket(id))))
}

pub fn upload(bytes: [u8]) -> calls.Upload<3_000_000> {
  calls.Upload { client_file_name: "a.png", client_content_type: "image/png", bytes }
}

// ## Requests and lines

pub fn ask_for(asker: TestClient, id: Str, note: Str = "") {
  asker.send(Server.requests.ask(id, as_seen_by(asker, id), note))
}

pub fn put_star(asker: TestClient, id: Str) {
  asker.send(Server.stars.place(id, Seen.of(asker.send(Server.stars.mine()))))
}

pub fn starred_title(asker: TestClient) -> Text? { asker.send(Server.stars.mine())?.title }

pub fn leave_line(asker: TestClient, id: Str) {
  asker.send(Server.offers.pass(id, Seen.of(:waiting)))
}

pub fn rejoin_line(asker: TestClient, id: Str, star_to_move: Star? = none) {
  asker.send(Server.rejoining.rejoin(id, Seen.of(star_to_move)))
}

// The line as its giver sees it, as in "bo 1 (starred), cy 0 (passed), di 0".
pub fn line_of(giver: TestClient, id: Str) -> Text {
  places = giver.send(Server.askers.line(id)).map(asker => {
    star = if asker.has_star { " (starred)" } else { "" }
    exit = if asker.standing is :passed { " (passed)" } else { "" }
    "{asker.name else "?"} {asker.gifts}{star}{exit}"
  })

  places.join(", ")
}

// The count of gifts that this asker has in a line that's made from now.
pub fn gifts_in_next_line(giver: TestClient, asker: TestClient) -> Int {
  id = give(giver, "Chair")
  ask_for(asker, id)
  wait_for_closing()
  giver.send(Server.askers.line(id))[0].gifts
}

// ## Offers

pub fn candidate(giver: TestClient, id: Str) -> Seen<Candidate> {
  Seen.of((giver.send(Server.offers.handover(id)) else panic("nobody is next")).candidate)
}

pub fn offer_next(giver: TestClient, id: Str) {
  giver.send(Server.offers.offer(candidate(giver, id)))
}

pub fn turn_down(holder: TestClient, id: Str) {
  holder.send(Server.offers.pass(id, Seen.of(:offered)))
}

pub fn record_the_pickup(giver: TestClient, id: Str) {
  giver.send(Server.offers.record_pickup(candidate(giver, id)))
}

pub fn hand_over(giver: TestClient, id: Str) {
  offer_next(giver, id)
  record_the_pickup(giver, id)
}

pub fn sees_address(neighbor: TestClient, id: Str) -> Bool {
  neighbor.send(Server.pickups.for_post(id)) is not none
}

// ## Offer everything

pub const has_changed = "Who would get what has changed, so nothing was offered."

pub fn listed(giver: TestClient) -> List<Text> {
  giver.send(Server.clear_out.preview()).map(it => "{it.title} to {it.name}")
}

pub fn shown_to(giver: TestClient) -> Seen<List<Pairing>> {
  Seen.of(giver.send(Server.clear_out.preview()).map(it => it.pairing))
}

pub fn offer_everything(giver: TestClient) { giver.send(Server.clear_out.confirm(shown_to(giver))) }

pub fn offer_count(giver: TestClient) -> Int {
  giver.send(Server.activity.my_giveaways()).count(row => row.status is :offered)
}

// ## Email

pub fn emails_to(name: Str, since: Checkpoint) -> List<Text> {
  wait(20s)
  since.outgoing_calls("MAIL {name}@example.com").map(call => last_as_reply([call]).body)
}

pub fn headlines(name: Str, since: Checkpoint) -> List<Text> {
  emails_to(name, since).map(body => Text(body.lines()[0]))
}

// ## Streets to start from

pub type Name = ann | bo | cy | di | ed

// Five neighbors, and the ids of their posts by title. Every street has Ann's lamp.
pub data Street {
  ann: TestClient,
  bo: TestClient,
  cy: TestClient,
  di: TestClient,
  ed: TestClient,
  lamp: Text,
  posts: Map<Text, Text>,
}

pub fn Street.post(self, title: Str) -> Text { @posts.get(title) else panic("nobody posted that") }

// `askers` are in the order that they ask.
pub data Plan { title: Text, giver: Name = :ann, askers: List<Name> = [], starred_by: Name? = none }

// Makes these posts, in order, and waits until they've closed and the mail about that has gone.
// Only Bo writes a note.
pub fn closed_street(plans: [Plan]) -> Street {
  people = Name.all.map(it => joined(it.name))
  var ids = Map<Text, Text>()
  for plan in plans {
    id = give(people[Int(plan.giver)], plan.title)
    for asker in plan.askers {
      ask_for(people[Int(asker)], id, if asker is :bo { "For my desk" } else { "" })
    }

    if plan.starred_by is some(asker) { put_star(people[Int(asker)], id) }
    ids[plan.title] = id
  }

  wait_for_closing()
  wait(20s)
  [ann, bo, cy, di, ed] = people else never
  lamp = ids.get("Lamp") else panic("every street has a lamp")
  Street { ann, bo, cy, di, ed, lamp, posts: ids }
}

// Ann's lamp has closed. Bo is first in line, with his star, and Cy is second.
pub fn closed_lamp() -> Street {
  closed_street([Plan { title: "Lamp", askers: [:cy, :bo], starred_by: :bo }])
}

// The same, once Ann has offered the lamp to Bo and the mail about that has gone.
pub fn offered_lamp() -> Street {
  street = closed_lamp()
  offer_next(street.ann, street.lamp)
  wait(20s)
  street
}

pub type OfferEnding =
  | turned_down
  | offered_to_next  // It's turned down, and the next in line then gets it.
  | moved_on         // This is refused until the offer is a day old.
  | picked_up
  | withdrawn
  | removed
  | giver_disabled

// Ends Ann's offer of the lamp to Bo.
pub fn Street.end_offer(self, ending: OfferEnding) {
  match ending {
    :turned_down => turn_down(@bo, @lamp)
    :offered_to_next => {
      turn_down(@bo, @lamp)
      offer_next(@ann, @lamp)
    }
    :moved_on => @ann.send(Server.offers.move_on(candidate(@ann, @lamp)))
    :picked_up => record_the_pickup(@ann, @lamp)
    :withdrawn => @ann.send(Server.posts.withdraw(@lamp, Seen.of(:offered)))
    :removed => take_down(signed_in("admin"), @lamp, "Unsafe")
    :giver_disabled => {
      admin = signed_in("admin")
      admin.send(Server.people.set_disabled(id_of(admin, "ann"), true))
    }
  }
}
