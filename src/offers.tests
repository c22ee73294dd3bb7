import tasks
import test_tabs { css }
import server/scenarios { wait }
import ./askers
import ./helpers {
  Street, ask_for, candidate, closed_lamp, give, leave_line, line_of, offer_next, put_star,
  record_the_pickup, sees_address, signed_in, starred_title, turn_down, wait_for_closing,
}
import ./main { play }

with scenarios

test "the address follows the offer down the line, and is gone after the pickup" {
  play(() => {
    Street { ann, bo, cy, lamp, .. } = closed_lamp()
    everyone = [ann, bo, cy, signed_in("admin")]
    expect everyone.map(it => sees_address(it, lamp)) == [true, false, false, false]
    offer_next(ann, lamp)
    expect everyone.map(it => sees_address(it, lamp)) == [true, true, false, false]
    turn_down(bo, lamp)
    expect everyone.map(it => sees_address(it, lamp)) == [true, false, false, false]
    offer_next(ann, lamp)
    expect everyone.map(it => sees_address(it, lamp)) == [true, false, true, false]
    record_the_pickup(ann, lamp)
    expect not everyone.any(it => sees_address(it, lamp))
  })
}

test "an offer counts as a gift, and its pickup takes its place" with test_tabs {
  play(() => {
    Street { ann, bo, cy, lamp, .. } = closed_lamp()
    (crib, sofa) = (give(ann, "Crib", 2h), give(ann, "Sofa", 4h))
    for asker in [bo, cy] {
      for id in [crib, sofa] { ask_for(asker, id) }
    }

    offer_next(ann, lamp)
    wait_for_closing()
    expect line_of(ann, crib) == "cy 0, bo 1"
    record_the_pickup(ann, lamp)
    wait_for_closing()
    for id in [crib, sofa] { expect line_of(ann, id) == "cy 0, bo 1" }
    expect ann.open_tab("/posts/{sofa}").texts(css(".gifts")) == ["0 gifts", "1 gift"]
  })
}

test "a star comes back once its request is decided" {
  play(() => {
    Street { ann, bo, lamp, .. } = closed_lamp()
    crib = give(ann, "Crib", 72h)
    ask_for(bo, crib)
    offer_next(ann, lamp)
    expect starred_title(bo) == "Lamp"
    if each(true, false) { record_the_pickup(ann, lamp) } else { turn_down(bo, lamp) }

    expect starred_title(bo) is none
    put_star(bo, crib)
  })
}

test "a giver can move on only after a day, and the person they left can't come back" {
  play(() => {
    Street { ann, bo, lamp, .. } = closed_lamp()
    first = candidate(ann, lamp)
    ann.send(Server.offers.offer(first))
    wait(24h - 1m)
    expect ann.send(Server.offers.move_on(first)) fails e
      and e.message == "Give them 24 hours before you move on."
    wait(1m)
    ann.send(Server.offers.move_on(first))
    expect not sees_address(bo, lamp) and starred_title(bo) is none
    expect ann.send(Server.offers.offer(first)) fails e and e.message == "They aren't next in line."
    offer_next(ann, lamp)
    expect ann.send(Server.offers.record_pickup(first)) fails e
      and e.message == "They don't have the offer right now."
  })
}

test "only the giver hands an item over, and only one step at a time" {
  play(() => {
    Street { ann, bo, lamp, .. } = closed_lamp()
    first = candidate(ann, lamp)
    (offering, recording) = (Server.offers.offer(first), Server.offers.record_pickup(first))
    for other in [bo, signed_in("admin")] {
      for call in [offering, recording, Server.offers.move_on(first)] {
        expect other.send(call) fails e and e.message == "Only the giver can do that."
      }
    }

    early = Seen.of(Candidate { ..first.value, post_id: give(ann, "Crib") })
    expect ann.send(Server.offers.offer(early)) fails e
      and e.message == "You can offer it once the post has closed."
    expect ann.send(recording) fails e and e.message == "They don't have the offer right now."
    ann.send(offering)
    expect ann.send(offering) fails e and e.message == "You've already offered it to someone."
    ann.send(recording)
    expect ann.send(recording) fails e and e.message == "This has already been picked up."
  })
}

test "if someone passes just as their pickup is recorded, only one of the two happens" {
  play(() => {
    Street { ann, bo, lamp, .. } = closed_lamp()
    first = candidate(ann, lamp)
    ann.send(Server.offers.offer(first))
    racing = [
      ann.new_call(Server.offers.record_pickup(first)),
      bo.new_call(Server.offers.pass(lamp, Seen.of(:offered))),
    ]

    simulate(only: [], () => {
      worked = tasks.map_index(2, i => racing[i].send().status() == 200)
      expected: Standing = if worked[0] { :received } else { :passed }
      expect worked[0] != worked[1] and ann.send(Server.askers.line(lamp))[0].standing == expected
    })
  })
}

test "a pickup counts as one gift, even if the server crashes or its disk fails" {
  set_time_limit(5m)
  play(() => {
    Street { ann, bo, lamp, .. } = closed_lamp()
    offer_next(ann, lamp)
    same_call = ann.with_header("idempotency-key", "the-pickup")
    recording = Server.offers.record_pickup(candidate(ann, lamp))
    _ = simulate(() => same_call.post_call(recording))
    same_call.send(recording)

    crib = give(ann, "Crib")
    ask_for(bo, crib)
    wait_for_closing()
    expect ann.send(Server.askers.line(crib))[0].gifts == 1
  })
}

// ## Through the page

test "an item is offered, turned down, offered again and picked up" with test_tabs {
  play(() => {
    street = closed_lamp()
    address: Text = "/posts/{street.lamp}"
    (ann, bo, cy) =
      (street.ann.open_tab(address), street.bo.open_tab(address), street.cy.open_tab(address))
    expect bo.is_visible("You're next in line") and cy.is_visible("1 neighbor ahead of you")

    ann.click("Offer it to bo")
    wait(2s)
    expect bo.is_visible("12 Elm Street") and bo.is_visible("Side door")
    expect bo.has_text(css(".panel"), "held for you until Mar 2, 11:00")
    expect not cy.received_text().contains("Elm Street")
    expect not ann.is_visible("They didn't come")

    bo.click("I no longer need it")
    bo.click("Give it up")
    wait(4s)
    expect bo.is_visible("You passed on this") and not bo.is_visible("12 Elm Street")
    expect cy.is_visible("You're next in line")

    ann.click("Offer it to cy")
    wait(2s)
    ann.click("Record the pickup")
    ann.click("Yes, they did")
    wait(2s)
    expect ann.texts(css(".people .badge")) == ["Passed", "Picked up"]
    expect ann.is_visible("It found a good home") and cy.is_visible("It's yours")
  })
}

test "a giver moves on from someone who hasn't come" with test_tabs {
  play(() => {
    Street { ann, bo, lamp, .. } = closed_lamp()
    offer_next(ann, lamp)
    wait(24h)
    tab = ann.open_tab("/posts/{lamp}")
    tab.click("They didn't come")
    tab.click("Move on")
    expect tab.is_visible("cy is next in line")
    expect bo.open_tab("/posts/{lamp}").is_visible("It wasn't picked up, so ann moved on")
  })
}

test "a slow offer to someone who has just left doesn't go to the next person" with test_tabs {
  play(() => {
    Street { ann, bo, cy, lamp, .. } = closed_lamp()
    tab = ann.open_tab("/posts/{lamp}")
    tab.set_network(:late_request(2s))
    tab.click("Offer it to bo")
    leave_line(bo, lamp)
    wait(8s)
    expect tab.is_visible("They aren't next in line.") and not sees_address(cy, lamp)
  })
}

test "an offer whose reply is lost is made once, with no complaint" with test_tabs {
  play(() => {
    Street { ann, lamp, .. } = closed_lamp()
    tab = ann.open_tab("/posts/{lamp}")
    tab.set_network(:lost_reply(1))
    tab.click("Offer it to bo")
    wait(45s)
    expect tab.is_visible("You've offered it to bo")
    expect not tab.has_text(css("body"), "already offered")
  })
}
