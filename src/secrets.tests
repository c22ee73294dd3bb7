// Each test plays a scene twice, changing only a secret, and fails if any route then sends an
// outsider something different.
import calls { Edit, Seen }
import server/scenarios { TestClient, anonymous, wait }
import server/two_worlds
import ../share/address { PickupAddress }
import ../share/item { Item }
import ./activity
import ./helpers {
  Street, add_photo, as_seen_by, ask_for, candidate, closed_lamp, give, hand_over, home, joined,
  leave_line, line_of, offer_everything, offer_next, put_star, signed_in, turn_down,
  wait_for_closing,
}
import ./main { play }
import ./messages
import ./moderation
import ./offers
import ./pickups
import ./posts { NewPost }
import ./requests
import ./stars

with scenarios

test "the address is kept from those ahead of the offer and behind it, and from an admin" {
  set_time_limit(5m)
  has_passed = each(false, true)
  two_worlds.run(play, worlds => {
    Street { ann, bo, cy, lamp, .. } = closed_lamp()
    offer_next(ann, lamp)
    if has_passed {
      turn_down(bo, lamp)
      offer_next(ann, lamp)
    }

    outsiders = [if has_passed { bo } else { cy }, signed_in("admin"), anonymous()]
    _ = worlds.secretly_either(
      owner: ann,
      outsiders: outsiders,
      () => ann.post_call(Server.pickups.update(lamp, Edit.of(home, PickupAddress {
        address: "1 Oak Road",
      }))),
      () => ann.post_call(Server.pickups.update(lamp, Edit.of(home, PickupAddress {
        address: "2 Ash Lane",
      }))),
    )

    // two_worlds can't make up these calls.
    for outsider in outsiders {
      expect add_photo(outsider, lamp) fails _
      expect outsider.send(Server.offers.move_on(candidate(ann, lamp))) fails _
    }
  })
}

// Ann posts a lamp from a different address in each world, so a copy that's made on the way in is
// noticed too. Bo and then Cy ask for it, and `carry_on` is given Ann, those two and the lamp's id.
fn check_address_is_hidden(carry_on: concurrent fn(TestClient, [TestClient], Str)) {
  two_worlds.run(play, worlds => {
    (ann, bo, cy) = (joined("ann"), joined("bo"), joined("cy"))
    closes_at = Clock.now() + 2h
    _ = worlds.secretly_either(
      owner: ann,
      outsiders: [bo, cy, signed_in("admin"), anonymous()],
      () => ann.post_call(Server.posts.add(lamp_from("1 Oak Road", "Ring twice"), closes_at)),
      () => ann.post_call(Server.posts.add(lamp_from("22 Ash Lane", ""), closes_at)),
    )

    lamp = ann.send(Server.activity.my_giveaways())[0].post.id
    _ = ann.send(Server.pickups.for_post(lamp))  // It may be erased by the end of the scene.
    for asker in [bo, cy] { ask_for(asker, lamp) }
    put_star(bo, lamp)
    cy.send(Server.moderation.report(lamp, "It's ugly"))  // So that it's in the organizers' list.
    carry_on(ann, [bo, cy], lamp)
  })
}

fn lamp_from(address: Str, directions: Str) -> NewPost {
  NewPost { item: Item { title: "Lamp" }, pickup: PickupAddress { address, directions } }
}

fn leave_unclaimed(askers: [TestClient], id: Str) {
  wait_for_closing()
  for asker in askers { leave_line(asker, id) }
}

test "the address is hidden while the post is open" {
  set_time_limit(5m)
  check_address_is_hidden((_, _, _) => {})
}

test "the address is hidden once the line is ranked, even from whoever is first" {
  set_time_limit(5m)
  check_address_is_hidden((_, _, _) => wait_for_closing())
}

test "the address is hidden from someone whom the giver has moved on from, and from the next" {
  set_time_limit(5m)
  check_address_is_hidden((ann, _, lamp) => {
    wait_for_closing()
    offer_next(ann, lamp)
    wait(24h)
    ann.send(Server.offers.move_on(candidate(ann, lamp)))
  })
}

test "the address is hidden when nobody is left in line" {
  set_time_limit(5m)
  check_address_is_hidden((_, askers, lamp) => leave_unclaimed(askers, lamp))
}

test "the address is hidden when it's carried over to a new post" {
  set_time_limit(5m)
  check_address_is_hidden((ann, askers, lamp) => {
    leave_unclaimed(askers, lamp)
    ask_for(askers[0], ann.send(Server.posts.repost(lamp, Clock.now() + 2h)))
  })
}

test "the address is hidden after the pickup, even from whoever came" {
  set_time_limit(5m)
  check_address_is_hidden((ann, _, lamp) => {
    wait_for_closing()
    hand_over(ann, lamp)
  })
}

test "nobody else can tell that a message was sent" {
  set_time_limit(5m)
  two_worlds.run(play, worlds => {
    Street { ann, cy, lamp, .. } = closed_lamp()
    offer_next(ann, lamp)
    sending = Server.messages.send(lamp, candidate(ann, lamp).value.asker_id, "The code is 4711")
    _ = worlds.secretly(
      owner: ann,
      outsiders: [cy, signed_in("admin")],
      () => ann.post_call(sending),
    )
  })
}

test "until closing, not even the giver can tell where a star is" {
  set_time_limit(5m)
  two_worlds.run(play, worlds => {
    (ann, bo, cy) = (joined("ann"), joined("bo"), joined("cy"))
    lamp = give(ann, "Lamp")
    for asker in [bo, cy] { ask_for(asker, lamp) }
    _ = worlds.secretly(
      owner: bo,
      outsiders: [ann, cy],
      () => bo.post_call(Server.stars.place(lamp, Seen.of(none))),
    )
  })
}

test "only the giver reads an asker's note, before closing or after" {
  set_time_limit(5m)
  has_closed = each(false, true)
  two_worlds.run(play, worlds => {
    (bo, cy, lamp) = (joined("bo"), joined("cy"), give(joined("ann"), "Lamp"))
    for asker in [bo, cy] { ask_for(asker, lamp) }
    writing = Server.requests.update_note(lamp, Edit.of("", "Money is tight"))
    _ = worlds.secretly(owner: bo, outsiders: [cy, signed_in("admin")], () => bo.post_call(writing))
    if has_closed { wait_for_closing() }
  })
}

test "a giver can't tell that their post was reported, even by posting it again" {
  set_time_limit(5m)
  is_posted_again = each(false, true)
  two_worlds.run(play, worlds => {
    (ann, bo) = (joined("ann"), joined("bo"))
    lamp = give(ann, "Lamp")
    reporting = Server.moderation.report(lamp, "The cord is frayed")
    _ = worlds.secretly(owner: signed_in("admin"), outsiders: [ann], () => bo.post_call(reporting))
    if is_posted_again {
      wait_for_closing()
      _ = ann.send(Server.posts.repost(lamp, Clock.now() + 2h))
    }
  })
}

test "other neighbors aren't told that a pickup was struck out, or why" {
  set_time_limit(5m)
  two_worlds.run(play, worlds => {
    (Street { ann, cy, di, lamp, .. }, admin) = (closed_lamp(), signed_in("admin"))
    hand_over(ann, lamp)
    _ = worlds.secretly(
      owner: admin,
      outsiders: [cy, di],
      () => admin.post_call(Server.moderation.strike_out(lamp, "Never collected")),
    )
  })
}

test "a line doesn't tell which post someone's gift is, or whether it's only an offer" {
  set_time_limit(5m)
  two_worlds.run(play, worlds => {
    (ann, ed, bo, cy, di) = (joined("ann"), joined("ed"), joined("bo"), joined("cy"), joined("di"))
    (lamp, crib, desk, vase) =
      (give(ann, "Lamp"), give(ann, "Crib"), give(ed, "Desk"), give(ed, "Vase"))
    for asker in [bo, cy] {
      for id in [desk, vase] { ask_for(asker, id) }
    }

    (for_lamp, for_crib) = (
      Server.requests.ask(lamp, as_seen_by(bo, lamp), ""),
      Server.requests.ask(crib, as_seen_by(bo, crib), ""),
    )

    _ = worlds.secretly_either(
      owner: bo,
      outsiders: [ed, cy],
      () => {
        _ = di.post_call(for_crib)
        bo.post_call(for_lamp)
      },
      () => {
        _ = di.post_call(for_lamp)
        bo.post_call(for_crib)
      },
    )

    wait_for_closing()
    hand_over(ann, lamp)
    offer_next(ann, crib)
    expect line_of(ed, desk) == "cy 0, bo 1"

    // This leaves one line that's fixed, and one that moves.
    offer_everything(ed)
    turn_down(cy, desk)
  })
}
