import calls { Seen }
import tasks
import test_tabs { css }
import server/scenarios { checkpoint, kill, start, wait }
import ../share/item { Item }
import ./helpers {
  Name, OfferEnding, Plan, Street, candidate, closed_street, hand_over, id_of, invited, line_of,
  offer_next, record_the_pickup, sees_address, signed_in, turn_down,
}
import ./main { play }
import ./moderation
import ./offers
import ./post { Turn }
import ./posts

with scenarios

// Bo, Cy and Di asked, in that order, for Ann's lamp and for Ed's desk, and both have closed.
// Returns the desk's id too.
fn two_givers(desk_starred_by: Name? = none) -> (Street, Text) {
  street = closed_street([
    Plan { title: "Lamp", askers: [:bo, :cy, :di] },
    Plan { title: "Desk", giver: :ed, askers: [:bo, :cy, :di], starred_by: desk_starred_by },
  ])

  (street, street.post("Desk"))
}

test "an offer moves someone down another line, until its pickup is struck out" with test_tabs {
  play(() => {
    (Street { ann, ed, bo, lamp, .. }, desk) = two_givers()
    (old_screen, since) = (candidate(ed, desk), checkpoint())
    offer_next(ann, lamp)
    expect line_of(ed, desk) == "cy 0, di 0, bo 1"
    expect ed.open_tab("/giving").is_visible("3 requests · cy is next")
    expect ed.open_tab("/posts/{desk}").is_visible("Offer it to cy")
    expect bo.open_tab("/requests").is_visible("From ed · 2 neighbors ahead of you")
    expect bo.open_tab("/posts/{desk}").is_visible("2 neighbors ahead of you")
    expect ed.send(Server.offers.offer(old_screen)) fails e
      and e.message == "They aren't next in line."

    record_the_pickup(ann, lamp)
    expect line_of(ed, desk) == "cy 0, di 0, bo 1"
    invited("olga", :organizer).0.send(Server.moderation.strike_out(lamp, "Never collected"))
    expect line_of(ed, desk) == "bo 0, cy 0, di 0"
    wait(20s)
    expect since.places_reached("Desk").is_empty() and not since.places_reached("Lamp").is_empty()
  })
}

test "an offer counts past its 24 hours, and leaves nothing if it ends without a pickup" {
  ending = each(OfferEnding.turned_down, :moved_on, :withdrawn, :removed, :giver_disabled)
  play(() => {
    (street, desk) = two_givers()
    Street { ann, ed, lamp, .. } = street
    offer_next(ann, lamp)
    wait(25h)
    expect line_of(ed, desk) == "cy 0, di 0, bo 1"
    street.end_offer(ending)
    expect line_of(ed, desk) == "bo 0, cy 0, di 0"
  })
}

test "an offer fixes its line until it ends, and a pickup fixes it for good" {
  is_picked_up = each(false, true)
  play(() => {
    (Street { ann, ed, bo, cy, lamp, .. }, desk) = two_givers()
    offer_next(ann, lamp)
    offer_next(ed, desk)
    turn_down(bo, lamp)
    expect sees_address(cy, desk) and not sees_address(bo, desk)
    expect line_of(ed, desk) == "cy 0, di 0, bo 1"
    expect line_of(ann, lamp) == "bo 0 (passed), di 0, cy 1"
    expect candidate(ann, lamp).value.name == "di"

    if is_picked_up {
      record_the_pickup(ed, desk)
      hand_over(ann, lamp)
      kill()
      start([])
      expect line_of(ed, desk) == "cy 0, di 0, bo 1"
    } else {
      turn_down(cy, desk)
      expect line_of(ed, desk) == "bo 0, cy 0 (passed), di 0"
    }
  })
}

test "a withdrawn post keeps the line of its last offer, or else the one from closing" {
  had_offer = each(false, true)
  play(() => {
    (Street { ann, ed, bo, cy, lamp, .. }, desk) = two_givers()
    offer_next(ann, lamp)
    if had_offer {
      offer_next(ed, desk)
      turn_down(cy, desk)
      turn_down(bo, lamp)
    }

    ed.send(Server.posts.withdraw(desk, Seen.of(:ranked)))
    expect line_of(ed, desk)
      == if had_offer { "cy 0 (passed), di 0, bo 1" } else { "bo 0, cy 0, di 0" }
  })
}

test "a star still beats fewer gifts" {
  play(() => {
    (Street { ann, ed, bo, lamp, .. }, desk) = two_givers(desk_starred_by: :bo)
    offer_next(ann, lamp)
    expect line_of(ed, desk) == "bo 1 (starred), cy 0, di 0"
    to_cy = offers.Candidate {
      post_id: desk,
      asker_id: id_of(signed_in("admin"), "cy"),
      name: "cy",
    }

    expect ed.send(Server.offers.offer(Seen.of(to_cy))) fails e
      and e.message == "They aren't next in line."
    offer_next(ed, desk)
    expect sees_address(bo, desk)
  })
}

test "the screens say that offers count and places can change, and when a line is fixed"
    with test_tabs {
  play(() => {
    Street { ann, bo, lamp, .. } = two_givers().0
    tab = bo.open_tab("/how-it-works")
    expect tab.screen().contains("Offers count as gifts, so places can change")
    for address in ["/requests", "/posts/{lamp}"] {
      tab.visit(address)
      expect tab.screen().contains("You're next in line")
      expect tab.is_visible("Offers count as gifts, so your place in a line can change.")
    }

    about_line = css("section[aria-label='The line'] hgroup p")
    expect tab.texts(about_line)[0].ends_with("Offers count as gifts, so places can change.")
    offer_next(ann, lamp)
    wait(4s)
    expect tab.has_text(about_line, "This line is fixed until its offer ends.")
    record_the_pickup(ann, lamp)
    wait(4s)
    expect tab.has_text(about_line, "This line is final.")
  })
}

test "if two givers offer to the same neighbor at once, the second is refused" {
  play(() => {
    (Street { ann, ed, bo, lamp, .. }, desk) = two_givers()
    racing = [
      ann.new_call(Server.offers.offer(candidate(ann, lamp))),
      ed.new_call(Server.offers.offer(candidate(ed, desk))),
    ]

    simulate(only: [], () => {
      worked = tasks.map_index(2, i => racing[i].send().status() == 200)
      expect worked[0] != worked[1] and worked == [lamp, desk].map(id => sees_address(bo, id))
    })
  })
}

test "of the lines that were saved before offers counted, only one that's waiting for an offer moves" {
  (names, at) = (["bo", "cy", "di"], Moment.epoch())
  line = List.filled_by(3, i => Place { asker_id: names[i], has_star: false, gifts: 0, number: i })
  item = Item { title: "Desk" }
  desk = Post { giver_id: "ed", item, posted_at: at, closes_at: at, stage: :ranked, line }
  lamp = Post { ..desk, giver_id: "ann", stage: :offered(Turn { asker_id: "bo", at }) }
  var db = State {}
  db.posts.insert("desk", desk)
  db.posts.insert("lamp", lamp)
  expect current(db, lamp) == line and current(db, Post { ..desk, stage: :withdrawn }) == line
  expect current(db, desk).map(it => "{it.asker_id} {it.gifts}") == ["cy 0", "di 0", "bo 1"]
}

test "whoever has the offer is ahead of everyone, wherever they are in its line" {
  (names, at, db) = (["bo", "cy", "di"], Moment.epoch(), State {})
  line = List.filled_by(3, i => Place { asker_id: names[i], has_star: false, gifts: 0, number: i })
  (holder, ahead) = each(("bo", [0, 1, 2]), ("cy", [1, 0, 2]), ("di", [1, 2, 0]))
  (item, turn) = (Item { title: "Lamp" }, Turn { asker_id: holder, at })
  lamp = Post { giver_id: "ann", item, posted_at: at, closes_at: at, stage: :offered(turn), line }
  for i, name in names { expect count_ahead_of(db, lamp, name) == ahead[i] }
  expect first(db, lamp) == holder and first(db, Post { ..lamp, stage: :picked_up(turn) }) == holder
}
