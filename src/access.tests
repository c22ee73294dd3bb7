import calls { Edit, Seen }
import server/access_test { Customer }
import server/scenarios { TestClient, anonymous, wait }
import server/two_worlds
import ../share/address { PickupAddress }
import ../share/item { Item }
import ./helpers {
  add_photo, add_photo_by_ticket, ask_for, candidate, give, hand_over, invited, joined, leave_line,
  offer_everything, put_star, rejoin_line, signed_in, take_down, wait_for_closing,
}
import ./main { play }
import ./messages
import ./moderation
import ./offers
import ./people
import ./pickups
import ./posts { NewPost }
import ./requests

// This fails if a user can see or change what's another's, or use what's only for organizers. It
// finds each export by itself. What the app is meant to share is listed here.
test "each route keeps users apart" with scenarios {
  set_time_limit(5m)
  access_test.run(play, set_up_users, [
    :shared("/_calls/account/join"),
    :shared("/_calls/reset/*"),
    :shared("/_calls/board/list"),
    :shared("/_calls/posts/one"),
    :shared("/_calls/requests/ask"),
    :shared("/photos/*"),
    :shared("/_calls/moderation/report"),

    // Every post's screen calls these, whoever is looking. Their replies are still checked.
    :shared_input("POST /_calls/askers/*", "id"),
    :shared_input("POST /_calls/messages/for_post", "id"),
    :shared_input("POST /_calls/pickups/for_post", "id"),
    :shared_input("POST /_calls/offers/handover", "id"),
  ])
}

// The test above lets a `:shared` route send anything. This one plays a scene twice, changing only
// a secret, and fails if any route then sends an outsider something different.
test "only organizers can tell what a neighbor's email address is" with scenarios {
  set_time_limit(5m)
  two_worlds.run(play, worlds => {
    (admin, (bo, _)) = (signed_in("admin"), invited("bo"))
    _ = worlds.secretly_either(
      owner: admin,
      outsiders: [bo, anonymous()],
      () => admin.post_call(Server.people.invite("Ann", "ann@example.com", :neighbor)),
      () => admin.post_call(Server.people.invite("Ann", "amy@example.com", :neighbor)),
    )
  })
}

// List what a lower role may use after `except`, so that a route that's added later is refused too.
const only_for_admins = """
  /_calls/people/* except /_calls/people/list /_calls/people/invite /_calls/people/withdraw
  /_calls/people/set_disabled
  """

// This is called for each of two users, on one server. If the test can't make an export work, it
// prints a line to add here, and a release waits for that.
fn set_up_users(name: Str) -> Customer {
  (user, signed_out, admin) = (joined(name), joined("old-{name}"), signed_in("admin"))
  expect signed_out.post("/_calls/sign_out", "").status() == 204
  ((clerk, _), (leaver, leaver_id)) =
    (invited("clerk-{name}", :organizer), invited("left-{name}", :organizer))
  next_door = joined("next-door-{name}")
  give_and_ask(name, user, next_door)
  hand_things_over(user, next_door, clerk)
  moderate(user, clerk)
  Customer {
    people: [user],
    staff: [copy admin, copy clerk],  // They may see every user's data.
    staff_only: ["/_calls/people/*", "/_calls/moderation/* except /_calls/moderation/report"],
    refused: [(signed_out, "/_calls/account/my_name"), (clerk, only_for_admins)],
    leavers: [(leaver, admin.new_call(Server.people.set_disabled(leaver_id, true)))],
  }
}

// Makes the calls that the test can't make up by itself.
fn give_and_ask(name: Str, user: TestClient, next_door: TestClient) {
  address = PickupAddress { address: "1 {name} Lane" }
  lamp = user.send(
    Server.posts.add(NewPost { item: Item { title: "Lamp" }, pickup: address }, Clock.now() + 100h)
  )
  _ = user.send(Server.pickups.update(lamp, Edit.of(address, address)))
  add_photo(user, lamp)
  add_photo_by_ticket(user, lamp)
  ask_for(next_door, lamp, "Dear {name}")
  crib = give(next_door, "Crib", 100h)
  ask_for(user, crib)
  put_star(user, crib)
  _ = user.send(Server.requests.update_note(crib, Edit.of("", "From {name}")))
}

fn hand_things_over(user: TestClient, next_door: TestClient, organizer: TestClient) {
  (taken, missed, passed) = (give(user, "Desk"), give(user, "Sofa"), give(next_door, "Bike"))
  for id in [taken, missed] { ask_for(next_door, id) }
  ask_for(user, passed)
  wait_for_closing()
  hand_over(user, taken)
  organizer.send(Server.moderation.strike_out(taken, "Never collected"))
  leave_line(user, passed)
  rejoin_line(user, passed)
  leave_line(user, passed)
  offer_everything(user)
  user.send(Server.messages.send(missed, candidate(user, missed).value.asker_id, "Any time"))
  wait(24h)
  user.send(Server.offers.move_on(candidate(user, missed)))
  again = user.send(Server.posts.repost(missed, Clock.now() + 100h))
  user.send(Server.posts.withdraw(again, Seen.of(:open)))
}

fn moderate(user: TestClient, organizer: TestClient) {
  id = give(user, "Fireworks")
  take_down(organizer, id, "Unsafe")
}
