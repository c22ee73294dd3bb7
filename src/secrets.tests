// Each test plays a scene twice, changing only a secret, and fails if any route then sends an
// outsider something different.
import calls { Edit, Seen }
import server/scenarios { anonymous }
import server/two_worlds
import ../share/pickup { Pickup }
import ./account { joined, signed_in }
import ./main { play }
import ./messages
import ./moderation
import ./offers
import ./offers { Street, candidate, closed_lamp, offer_next }
import ./pickups
import ./posts { give, home, wait_for_closing }
import ./requests
import ./requests { ask_for }
import ./stars

with scenarios

test "the address is kept from those ahead of the offer and behind it, and from an admin" {
  set_time_limit(5m)
  has_passed = each(false, true)
  two_worlds.run(play, worlds => {
    Street { ann, bo, cy, lamp } = closed_lamp()
    offer_next(ann, lamp)
    if has_passed {
      bo.send(Server.offers.pass(lamp, Seen.of(:offered)))
      offer_next(ann, lamp)
    }

    _ = worlds.secretly_either(
      owner: ann,
      outsiders: [if has_passed { bo } else { cy }, signed_in("admin"), anonymous()],
      () => ann.post_call(Server.pickups.update(lamp, Edit.of(home, Pickup {
        address: "1 Oak Road",
      }))),
      () => ann.post_call(Server.pickups.update(lamp, Edit.of(home, Pickup {
        address: "2 Ash Lane",
      }))),
    )
  })
}

test "nobody else can tell that a message was sent" {
  set_time_limit(5m)
  two_worlds.run(play, worlds => {
    Street { ann, cy, lamp, .. } = closed_lamp()
    offer_next(ann, lamp)
    sending = Server.messages.send(lamp, candidate(ann, lamp).value.asker_id, "The code is 4711")
    _ = worlds.secretly(
      owner: ann,
      outsiders: [cy, signed_in("admin")],
      () => ann.post_call(sending),
    )
  })
}

test "until closing, not even the giver can tell where a star is" {
  set_time_limit(5m)
  two_worlds.run(play, worlds => {
    (ann, bo, cy) = (joined("ann"), joined("bo"), joined("cy"))
    lamp = give(ann, "Lamp")
    for asker in [bo, cy] { ask_for(asker, lamp) }
    _ = worlds.secretly(
      owner: bo,
      outsiders: [ann, cy],
      () => bo.post_call(Server.stars.place(lamp, Seen.of(none))),
    )
  })
}

test "only the giver reads an asker's note" {
  set_time_limit(5m)
  two_worlds.run(play, worlds => {
    (bo, cy, lamp) = (joined("bo"), joined("cy"), give(joined("ann"), "Lamp"))
    for asker in [bo, cy] { ask_for(asker, lamp) }
    writing = Server.requests.update_note(lamp, Edit.of("", "Money is tight"))
    _ = worlds.secretly(owner: bo, outsiders: [cy, signed_in("admin")], () => bo.post_call(writing))
    wait_for_closing()
  })
}

test "a giver can't tell that their post was reported" {
  set_time_limit(5m)
  two_worlds.run(play, worlds => {
    (ann, bo) = (joined("ann"), joined("bo"))
    reporting = Server.moderation.report(give(ann, "Lamp"), "The cord is frayed")
    _ = worlds.secretly(owner: signed_in("admin"), outsiders: [ann], () => bo.post_call(reporting))
  })
}
