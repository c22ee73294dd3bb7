import tasks
import test_tabs { css }
import server/saved_state
import server/scenarios { TestClient, checkpoint, kill, start, stored_rows, wait }
import ../share/item { Item }
import ./activity
import ./askers
import ./clear_out
import ./helpers {
  Name, Plan, Street, ask_for, candidate, closed_street, give, hand_over, has_changed, headlines,
  invited, leave_line, line_of, listed, offer_count, offer_next, put_star, record_the_pickup,
  rejoin_line, sees_address, shown_to, signed_in, starred_title, take_down, turn_down,
  wait_for_closing,
}
import ./main { play }
import ./messages
import ./offers
import ./posts
import ./ranking { Place }
import ./requests
import ./stars
import ./state { Request }

with scenarios

// Bo, Cy and Di asked, in that order, for Ann's lamp, and it has closed.
fn line_of_three(starred_by: Name? = none) -> Street {
  closed_street([Plan { title: "Lamp", askers: [:bo, :cy, :di], starred_by }])
}

fn named_in_list(giver: TestClient) -> Text {
  giver.send(Server.activity.my_giveaways())[0].neighbor
}

fn ahead_of(asker: TestClient, id: Str) -> Int? { asker.send(Server.requests.mine(id))?.ahead }

fn expect_refusal(asker: TestClient, id: Str, why: Str) {
  rows = (stored_rows("posts"), stored_rows("stars"))
  expect rejoin_line(asker, id) fails e and e.message == why
  expect (stored_rows("posts"), stored_rows("stars")) == rows
}

test "I come back as if I'd never left, as often as I like, and nobody is emailed" {
  play(() => {
    Street { ann, bo, cy, lamp, .. } = line_of_three()
    (line, since) = (ann.send(Server.askers.line(lamp)), checkpoint())
    leave_line(bo, lamp)
    expect named_in_list(ann) == "cy" and line_of(ann, lamp) == "bo 0 (passed), cy 0, di 0"
    old_screen = candidate(ann, lamp)

    wait(1m)
    rejoin_line(bo, lamp)
    expect line_of(ann, lamp) == "bo 0, cy 0, di 0" and ahead_of(cy, lamp) == 1
    expect ann.send(Server.askers.line(lamp)) == line and line[0].note == "For my desk"
    expect ann.send(Server.offers.offer(old_screen)) fails e
      and e.message == "They aren't next in line."

    leave_line(bo, lamp)
    kill()
    start([])
    rejoin_line(bo, lamp)
    expect ann.send(Server.askers.line(lamp)) == line
    expect ["ann", "bo", "cy", "di"].flat_map(name => headlines(name, since)).is_empty()
  })
}

test "an offer stays with its holder when someone rejoins above them" {
  is_picked_up = each(false, true)
  play(() => {
    Street { ann, bo, cy, di, lamp, .. } = line_of_three()
    leave_line(bo, lamp)
    offer_next(ann, lamp)
    ann.send(Server.messages.send(lamp, candidate(ann, lamp).value.asker_id, "Any time"))
    (handover, request) =
      (ann.send(Server.offers.handover(lamp)), cy.send(Server.requests.mine(lamp)))

    wait(1h)
    rejoin_line(bo, lamp)
    expect ann.send(Server.offers.handover(lamp)) == handover
    expect cy.send(Server.requests.mine(lamp)) == request and request?.held_until is not none
    expect [bo, cy, di].map(it => sees_address(it, lamp)) == [false, true, false]
    expect bo.send(Server.messages.for_post(lamp)) is none
    expect cy.send(Server.messages.for_post(lamp))?.messages.size == 1
    expect line_of(ann, lamp) == "bo 0, cy 0, di 0" and named_in_list(ann) == "cy"
    expect ann.send(Server.askers.line(lamp)).map(it => it.standing)
      == [:waiting, :offered, :waiting]
    expect ahead_of(bo, lamp) == 1 and ahead_of(di, lamp) == 2

    if is_picked_up {
      record_the_pickup(ann, lamp)
      expect named_in_list(ann) == "cy"
      expect bo.send(Server.requests.mine(lamp))?.standing == :went_to_another
    } else {
      turn_down(cy, lamp)
      expect named_in_list(ann) == "bo" and ahead_of(bo, lamp) == 0
    }
  })
}

test "my gifts count as they are when I'm back" {
  play(() => {
    Street { ann, bo, ed, lamp, .. } = line_of_three()
    leave_line(bo, lamp)
    desk = give(ed, "Desk")
    ask_for(bo, desk)
    wait_for_closing()
    offer_next(ed, desk)
    rejoin_line(bo, lamp)
    expect line_of(ann, lamp) == "cy 0, di 0, bo 1"
  })
}

test "an item with nobody in line is ready to offer again, unless it has been posted again" {
  is_posted_first = each(false, true)
  play(() => {
    Street { ann, bo, cy, di, lamp, .. } = line_of_three()
    for asker in [bo, cy, di] { leave_line(asker, lamp) }
    expect ann.send(Server.activity.my_giveaways())[0].status is :unclaimed
    reposting = Server.posts.repost(lamp, Clock.now() + 2h)
    if is_posted_first {
      again = ann.send(reposting)
      expect_refusal(cy, lamp, "This post has been withdrawn.")
      expect_refusal(cy, again, "You haven't asked for this.")
      expect ann.send(Server.posts.one(again)).request_count == 0
    } else {
      rejoin_line(cy, lamp)
      expect ann.send(Server.activity.my_giveaways())[0].status is :ranked
      expect listed(ann) == ["Lamp to cy"]
      expect ann.send(reposting) fails e
        and e.message == "You can post it again if it closes and nobody takes it."
    }
  })
}

test "Offer everything offers nothing if someone has rejoined ahead of whom it showed" {
  play(() => {
    Street { ann, bo, lamp, .. } = line_of_three()
    leave_line(bo, lamp)
    seen = shown_to(ann)
    expect listed(ann) == ["Lamp to cy"]
    rejoin_line(bo, lamp)
    expect ann.send(Server.clear_out.confirm(seen)) fails e and e.message == has_changed
    expect offer_count(ann) == 0 and listed(ann) == ["Lamp to bo"]
  })
}

const turned_down = "You turned down the offer, so you can't rejoin."

table Ending      | refusal: Str {
  declines        | turned_down
  is_moved_on     | "The giver moved on from you, so you can't rejoin."
  declines_second | turned_down
  picked_up       | "This has already been picked up."
  withdrawn       | "This post has been withdrawn."
  removed         | "An organizer has removed this post."
}

// Ends Bo's chance of the lamp.
fn Street.play_out(self, ending: Ending) {
  if ending is not :declines | :is_moved_on { leave_line(@bo, @lamp) }
  if ending is :declines_second { rejoin_line(@bo, @lamp) }
  match ending {
    :declines | :declines_second => {
      offer_next(@ann, @lamp)
      turn_down(@bo, @lamp)
    }
    :is_moved_on => {
      offer_next(@ann, @lamp)
      wait(24h)
      @end_offer(:moved_on)
    }
    :picked_up => hand_over(@ann, @lamp)
    :withdrawn => @ann.send(Server.posts.withdraw(@lamp, Seen.of(:ranked)))
    :removed => take_down(signed_in("admin"), @lamp, "Unsafe")
  }
}

test "I can't rejoin after having the offer, or once the post is finished" {
  ending = each(Ending.all)
  play(() => {
    street = line_of_three()
    street.play_out(ending)
    expect_refusal(street.bo, street.lamp, ending.refusal)
  })
}

test "nobody else puts me back, and nobody rejoins a line that they haven't left" {
  play(() => {
    Street { ann, bo, cy, ed, lamp, .. } = line_of_three()
    leave_line(bo, lamp)
    for other in [ann, invited("olga", :organizer).0, ed] {
      expect_refusal(other, lamp, "You haven't asked for this.")
    }

    expect_refusal(cy, lamp, "You're already in this line.")
    crib = give(ann, "Crib")
    ask_for(bo, crib)
    expect_refusal(bo, crib, "There's no line until the post closes.")
  })
}

test "someone who left before rejoining was added is still shown as passed, and can't rejoin" {
  (names, at) = (["bo", "cy", "di"], Moment.epoch())
  line = List.filled_by(3, i => Place { asker_id: names[i], has_star: false, gifts: 0, number: i })
  item = Item { title: "Lamp" }
  var lamp = Post { giver_id: "ann", item, posted_at: at, closes_at: at, stage: :ranked, line }
  lamp.exits["bo"] = :passed
  var db = State {}
  db.posts.insert("lamp", lamp)
  for number, name in names {
    db.requests.insert(("lamp", name), Request { note: "", asked_at: at, number })
  }

  var bo = saved_state.fake_tx("bo", at, 0), cy = saved_state.fake_tx("cy", at, 0)
  expect rejoin(edit db, edit bo, "lamp", Seen.of(none)) fails calls.CallError(e)
    and e.message
      == "You can't rejoin, since you left before we recorded whether you had the offer."
  offers.pass(edit db, edit cy, "lamp", Seen.of(:waiting))
  rejoin(edit db, edit cy, "lamp", Seen.of(none))
  expect db.posts.get("lamp") == lamp
  expect lamp.standing_of("bo") is :passed and not lamp.may_rejoin("bo")
}

test "if I rejoin just as the giver posts it again, only one of the two happens" {
  play(() => {
    Street { ann, bo, cy, di, lamp, .. } = line_of_three()
    for asker in [bo, cy, di] { leave_line(asker, lamp) }
    racing = [
      cy.new_call(Server.rejoining.rejoin(lamp, Seen.of(none))),
      ann.new_call(Server.posts.repost(lamp, Clock.now() + 2h)),
    ]

    simulate(only: [], () => {
      worked = tasks.map_index(2, i => racing[i].send().status() == 200)
      expect worked[0] != worked[1]
      expect ann.send(Server.posts.one(lamp)).status == if worked[0] { :ranked } else { :withdrawn }
    })
  })
}

test "if I rejoin just as it's offered to the next, I'm back, and any offer stands" {
  play(() => {
    Street { ann, bo, cy, lamp, .. } = line_of_three()
    leave_line(bo, lamp)
    racing = [
      bo.new_call(Server.rejoining.rejoin(lamp, Seen.of(none))),
      ann.new_call(Server.offers.offer(candidate(ann, lamp))),
    ]

    simulate(only: [], () => {
      worked = tasks.map_index(2, i => racing[i].send().status() == 200)
      expect worked[0] and not sees_address(bo, lamp) and sees_address(cy, lamp) == worked[1]
      expect ahead_of(bo, lamp) == if worked[1] { 1 } else { 0 }
    })
  })
}

// ## Stars

test "my star comes back with me" {
  play(() => {
    Street { ann, bo, di, lamp, .. } = line_of_three(starred_by: :di)
    leave_line(di, lamp)
    to_bo = candidate(ann, lamp)
    expect starred_title(di) is none
    wait(1m)
    rejoin_line(di, lamp)
    expect line_of(ann, lamp) == "di 0 (starred), bo 0, cy 0"
    expect di.send(Server.activity.my_requests())[0].has_star and starred_title(di) == "Lamp"
    expect ann.send(Server.offers.offer(to_bo)) fails e and e.message == "They aren't next in line."
    offer_next(ann, lamp)
    expect sees_address(di, lamp) and not sees_address(bo, lamp)
  })
}

// The asker leaves the lamp's line, and puts their star on Ann's new desk. Returns its id.
fn Street.leave_for_desk(self, asker: TestClient) -> Text {
  leave_line(asker, @lamp)
  desk = give(@ann, "Desk")
  ask_for(asker, desk)
  put_star(asker, desk)
  desk
}

test "rejoining takes my star back from a post that's still open, if I was shown that" {
  play(() => {
    street = line_of_three(starred_by: :di)
    (Street { ann, di, lamp, .. }, desk) = (street, street.leave_for_desk(street.di))
    expect_refusal(di, lamp, "Your star has moved since you saw it. Try again.")
    rejoin_line(di, lamp, star_to_move: di.send(Server.stars.mine()))
    wait_for_closing()
    expect line_of(ann, lamp) == "di 0 (starred), bo 0, cy 0" and line_of(ann, desk) == "di 0"
  })
}

fn held_on(title: Str) -> Text {
  "You'd rejoin with your star, but it stays on “{title}” until that's decided, or you leave its line."
}

test "I can't rejoin with my star while it's held in another line" {
  is_picked_up = each(false, true)
  play(() => {
    street = line_of_three(starred_by: :di)
    (Street { ann, di, lamp, .. }, desk) = (street, street.leave_for_desk(street.di))
    wait_for_closing()
    expect_refusal(di, lamp, held_on("Desk"))
    if is_picked_up {
      offer_next(ann, desk)
      expect_refusal(di, lamp, held_on("Desk"))
      record_the_pickup(ann, desk)
    } else {
      leave_line(di, desk)
    }

    rejoin_line(di, lamp)
    expect line_of(ann, lamp).starts_with("di {if is_picked_up { 1 } else { 0 }} (starred), ")
    expect starred_title(di) == "Lamp"
    if not is_picked_up { expect_refusal(di, desk, held_on("Lamp")) }
  })
}

test "if my star wasn't there at closing, rejoining leaves it where it is" {
  has_desk_closed = each(false, true)
  play(() => {
    street = line_of_three()
    _ = street.leave_for_desk(street.di)
    if has_desk_closed { wait_for_closing() }
    rejoin_line(street.di, street.lamp)
    expect line_of(street.ann, street.lamp) == "bo 0, cy 0, di 0"
    expect starred_title(street.di) == "Desk"
  })
}

test "if I rejoin two starred lines at once, I'm back in just one" {
  play(() => {
    street = line_of_three(starred_by: :di)
    (di, ids) = (street.di, [street.lamp, street.leave_for_desk(street.di)])
    wait_for_closing()
    leave_line(di, ids[1])
    racing = ids.map(id => di.new_call(Server.rejoining.rejoin(id, Seen.of(none))))
    simulate(only: [], () => {
      worked = tasks.map_index(2, i => racing[i].send().status() == 200)
      expect worked[0] != worked[1]
      expect starred_title(di) == if worked[0] { "Lamp" } else { "Desk" }
    })
  })
}

// ## Through the page

test "a neighbor leaves, rejoins behind an offer, and sees it go to another home" with test_tabs {
  play(() => {
    Street { ann, bo, di, lamp, .. } = line_of_three()
    (tab, giving) = (bo.open_tab("/posts/{lamp}"), ann.open_tab("/giving"))
    expect not tab.is_visible("Rejoin the line")
    tab.click("Leave the line")
    expect tab.is_visible(
      "You can rejoin until the item is gone. Passing doesn't count against you."
    )

    tab.click("Give it up")
    wait(4s)
    expect tab.is_visible("You left this line") and giving.is_visible("3 requests · cy is next")

    offer_next(ann, lamp)
    wait(4s)
    tab.click("Rejoin the line")
    wait(4s)
    expect tab.is_visible("1 neighbor ahead of you") and not tab.is_visible("Rejoin the line")
    expect tab.texts(css(".people .badge")) == ["Offered"]
    expect not tab.received_text().contains("Elm Street")
    expect bo.open_tab("/requests").is_visible("From ann · 1 neighbor ahead of you")
    expect di.open_tab("/requests").is_visible("From ann · 2 neighbors ahead of you")
    expect giving.is_visible("3 requests · Offered to cy")
    expect ann.open_tab("/posts/{lamp}").is_visible("You've offered it to cy")

    record_the_pickup(ann, lamp)
    wait(4s)
    expect giving.is_visible("3 requests · Went to cy")
    expect tab.is_visible("This one went to another home")
  })
}

test "there's no button after having the offer, or once the post is finished" with test_tabs {
  ending = each(Ending.all)
  play(() => {
    street = line_of_three()
    street.play_out(ending)
    tab = street.bo.open_tab("/posts/{street.lamp}")
    expect not tab.is_visible("Rejoin the line")
    expect tab.is_visible(match ending {
      :declines | :declines_second | :picked_up => "You passed on this"
      :is_moved_on => "It wasn't picked up, so ann moved on"
      :withdrawn | :removed => ending.refusal
    })
  })
}

test "an offer that comes while I'm leaving isn't turned down under the wrong warning"
    with test_tabs {
  has_page_heard = each(false, true)
  play(() => {
    Street { ann, bo, lamp, .. } = line_of_three()
    tab = bo.open_tab("/posts/{lamp}")
    tab.click("Leave the line")
    offer_next(ann, lamp)
    if not has_page_heard { tab.click("Give it up") }
    wait(10s)
    expect sees_address(bo, lamp) and not tab.is_visible("Give it up")
    tab.click("I no longer need it")
    expect tab.has_text(css("dialog"), "It goes to the next in line, and you can't rejoin.")
  })
}

test "the page says what rejoining does with my star" with test_tabs {
  play(() => {
    street = line_of_three(starred_by: :di)
    (di, lamp, panel) = (street.di, street.lamp, css(".panel"))
    tab = di.open_tab("/posts/{lamp}")
    tab.click("Leave the line")
    expect tab.has_text(css("dialog"), "so you can't while it's held in another line.")
    tab.click("Give it up")
    expect tab.is_visible("You'd come back with your star.")
    tab.click("Rejoin the line")
    expect di.open_tab("/requests").texts(css(".stats .star dd")) == ["Lamp"]

    desk = street.leave_for_desk(di)
    tab.reload()
    expect tab.has_text(panel, "which is now on Desk. Rejoining takes it off that request.")
    tab.click("Rejoin the line")
    expect tab.is_visible("You're next in line") and starred_title(di) == "Lamp"

    leave_line(di, lamp)
    put_star(di, desk)
    wait_for_closing()
    wait(4s)
    expect tab.has_text(panel, "which is now on Desk. It stays there until that's decided")
    expect tab.is_disabled("Rejoin the line")
  })
}

test "a star that wasn't there at closing isn't mentioned, or in the way" with test_tabs {
  play(() => {
    street = line_of_three()
    _ = street.leave_for_desk(street.di)
    tab = street.di.open_tab("/posts/{street.lamp}")
    wait_for_closing()
    wait(4s)
    expect not tab.has_text(css(".panel"), "star")
    tab.click("Rejoin the line")
    expect tab.is_visible("2 neighbors ahead of you") and starred_title(street.di) == "Desk"
  })
}

test "a rejoining whose reply is lost is made once, with no complaint" with test_tabs {
  play(() => {
    Street { bo, lamp, .. } = line_of_three()
    leave_line(bo, lamp)
    tab = bo.open_tab("/posts/{lamp}")
    tab.set_network(:lost_reply(1))
    tab.click("Rejoin the line")
    wait(45s)
    expect tab.is_visible("You're next in line") and not tab.has_text(css("body"), "already in")
  })
}
