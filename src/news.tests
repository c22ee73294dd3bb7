import calls { Edit }
import server/scenarios { Checkpoint, checkpoint, set_peer, wait }
import ../share/address { PickupAddress }
import ./helpers {
  OfferEnding, Street, candidate, closed_lamp, emails_to, give, headlines, home, joined, offer_next,
  offered_lamp, record_the_pickup, signed_in, take_down, turn_down, wait_for_closing,
}
import ./main { play }
import ./messages
import ./moderation
import ./offers
import ./pickups

with scenarios

test "a giver hears that their post has closed, with a link to it" {
  play(() => {
    (lamp, since) = (give(joined("ann"), "Lamp"), checkpoint())
    wait_for_closing()
    expect headlines("ann", since) == ["Your post has closed: Lamp"]
    expect emails_to("ann", since)[0].contains("https://app.example/posts/{lamp}")
  })
}

test "an offer, a run of messages and a pass each send one email, with no address in it" {
  play(() => {
    Street { ann, bo, lamp, .. } = closed_lamp()
    (since, bo_id) = (checkpoint(), candidate(ann, lamp).value.asker_id)
    offer_next(ann, lamp)
    expect headlines("bo", since) == ["You've been offered something: Lamp"]
    for _ in 0..3 {
      ann.send(Server.messages.send(lamp, bo_id, "It's 12 Elm Street"))
    }

    expect headlines("bo", since)[1..] == ["You have a message about a pickup: Lamp"]
    turn_down(bo, lamp)
    expect headlines("ann", since) == ["A neighbor has passed on your offer: Lamp"]
    expect headlines("cy", since).is_empty()
    expect since.places_reached("Elm Street").is_empty()
  })
}

test "a run of messages ends with a reply, or with a gap of over 15 minutes since the last" {
  play(() => {
    Street { ann, bo, lamp, .. } = offered_lamp()
    (sending, started) =
      (Server.messages.send(lamp, candidate(ann, lamp).value.asker_id, "Hi"), Clock.now())
    var emailed = List<Text>()
    for (sender, time) in [(ann, 0m), (ann, 14m), (ann, 28m), (ann, 44m), (bo, 45m), (ann, 46m)] {
      wait(started + time - Clock.now())
      since = checkpoint()
      sender.send(sending)
      for name in ["ann", "bo"] {
        for headline in headlines(name, since) {
          expect headline == "You have a message about a pickup: Lamp"
          emailed.push("{name} at {time.ms() / 60_000}")
        }
      }
    }

    expect emailed == ["bo at 0", "bo at 44", "ann at 45", "bo at 46"]
  })
}

test "whoever has the offer hears that it has ended, however that happens" {
  play(() => {
    street = offered_lamp()
    wait(24h)
    (since, ending) = (checkpoint(), each(OfferEnding.moved_on, :withdrawn, :removed))
    street.end_offer(ending)
    if ending is :removed {
      expect headlines("ann", since) == ["An organizer has removed your post: Lamp"]
    }

    expect headlines("bo", since) == ["An offer to you has ended: Lamp"]
  })
}

test "a delayed email doesn't tell of a message that can't be read any more" {
  play(() => {
    Street { ann, lamp, .. } = closed_lamp()
    offer_next(ann, lamp)
    wait(24h)
    since = checkpoint()
    set_peer("smtp", :down)
    ann.send(Server.messages.send(lamp, candidate(ann, lamp).value.asker_id, "Are you coming?"))
    ann.send(Server.offers.move_on(candidate(ann, lamp)))
    wait(1m)
    set_peer("smtp", :ok)
    wait(20m)
    expect headlines("bo", since) == ["An offer to you has ended: Lamp"]
  })
}

// With none, the offer is still running when the outage ends.
const endings_during_outage: List<OfferEnding?> = [
  none, :turned_down, :offered_to_next, :picked_up, :withdrawn,
]

test "after an outage, everyone hears of an offer or its messages only if it's still running" {
  ending = each(endings_during_outage)
  play(() => {
    street = closed_lamp()
    Street { ann, bo, lamp, .. } = street
    wait(1m)
    (since, first) = (checkpoint(), candidate(ann, lamp))
    set_peer("smtp", :down)
    offer_next(ann, lamp)
    for sender in [ann, bo] {
      sender.send(Server.messages.send(lamp, first.value.asker_id, "Hi"))
    }

    wait(1m)
    if ending is some(how) { street.end_offer(how) }
    set_peer("smtp", :ok)
    wait(20m)

    (offered, messaged): (List<Text>, List<Text>) = match ending {
      none => (["bo"], ["ann", "bo"])
      some(:offered_to_next) => (["cy"], [])
      else => ([], [])
    }

    expect who_heard(:offered, since) == offered and who_heard(:messaged, since) == messaged
  })
}

fn who_heard(news: News, since: Checkpoint) -> List<Text> {
  names: List<Text> = ["ann", "bo", "cy"]
  names.filter(name => headlines(name, since).has("{news.subject}: Lamp"))
}

fn change_address(street: Street, was: PickupAddress, edited: PickupAddress) {
  _ = street.ann.send(Server.pickups.update(street.lamp, Edit.of(was, edited)))
}

test "each real change of address or directions is emailed to whoever has the offer, without either" {
  play(() => {
    (street, since) = (offered_lamp(), checkpoint())
    headline: Text = "The pickup details have changed: Lamp"
    moved = PickupAddress { ..home, address: "9 Oak Road" }
    change_address(street, home, moved)
    expect headlines("bo", since) == [headline]
    change_address(street, moved, moved)
    expect headlines("bo", since) == [headline]
    change_address(street, moved, PickupAddress { ..moved, directions: "Ring twice" })
    expect headlines("bo", since) == [headline, headline]

    for name in ["ann", "cy"] { expect headlines(name, since).is_empty() }
    for secret in ["Elm Street", "Oak Road", "Side door", "Ring twice"] {
      expect since.places_reached(secret).is_empty()
    }
  })
}

test "a change of address just before an offer isn't emailed" {
  play(() => {
    (street, since) = (closed_lamp(), checkpoint())
    change_address(street, home, PickupAddress { address: "9 Oak Road" })
    offer_next(street.ann, street.lamp)
    expect who_heard(:address_changed, since).is_empty()
  })
}

test "after an outage, a change of address is emailed only if its offer is still running" {
  ending = each(endings_during_outage)
  play(() => {
    (street, since) = (offered_lamp(), checkpoint())
    set_peer("smtp", :down)
    change_address(street, home, PickupAddress { ..home, directions: "Ring twice" })
    wait(1m)
    if ending is some(how) { street.end_offer(how) }
    set_peer("smtp", :ok)
    wait(20m)

    expected: List<Text> = if ending is none { ["bo"] } else { [] }
    expect who_heard(:address_changed, since) == expected
  })
}

test "only the giver hears that a finished post was removed" {
  play(() => {
    street = offered_lamp()
    street.end_offer(each(OfferEnding.picked_up, :withdrawn))
    wait(1m)
    since = checkpoint()
    take_down(signed_in("admin"), street.lamp, "Unsafe")
    expect headlines("ann", since) == ["An organizer has removed your post: Lamp"]
    for name in ["bo", "cy"] { expect headlines(name, since).is_empty() }
  })
}

test "a recipient hears that their pickup counts as a gift, and that they can report it" {
  play(() => {
    (Street { ann, lamp, .. }, since) = (offered_lamp(), checkpoint())
    record_the_pickup(ann, lamp)
    expect headlines("bo", since) == ["Your pickup now counts as a gift: Lamp"]
    expect emails_to("bo", since)[0].contains("If it didn't happen, you can report the post.")
    for name in ["ann", "cy"] { expect headlines(name, since).is_empty() }
  })
}

test "a delayed email about a pickup leaves out a title that's been removed" {
  play(() => {
    (Street { ann, lamp, .. }, since) = (offered_lamp(), checkpoint())
    set_peer("smtp", :down)
    record_the_pickup(ann, lamp)
    wait(1m)
    take_down(signed_in("admin"), lamp, "Rude")
    set_peer("smtp", :ok)
    wait(20m)
    expect headlines("bo", since) == ["Your pickup now counts as a gift: A removed post"]
  })
}

test "a delayed email doesn't say that a struck-out pickup counts, or link to a hidden post" {
  is_removed = each(false, true)
  play(() => {
    (Street { ann, lamp, .. }, admin, since) = (offered_lamp(), signed_in("admin"), checkpoint())
    set_peer("smtp", :down)
    record_the_pickup(ann, lamp)
    wait(1m)
    if is_removed { take_down(admin, lamp, "Rude") }
    admin.send(Server.moderation.strike_out(lamp, "Never collected"))
    set_peer("smtp", :ok)
    wait(20m)

    (title, path): (Text, Text) = if is_removed {
      ("A removed post", "/requests")
    } else {
      ("Lamp", "/posts/{lamp}")
    }

    expect headlines("bo", since) == ["An organizer has struck out a pickup: {title}"]
    expect emails_to("bo", since)[0].contains("https://app.example{path}")
  })
}
