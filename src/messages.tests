import tasks
import test_tabs { css }
import server/scenarios { stored_rows, wait }
import ./helpers {
  Street, candidate, closed_lamp, offer_next, record_the_pickup, signed_in, turn_down,
}
import ./main { play }

with scenarios

test "a giver and the neighbor who has the offer arrange a time" with test_tabs {
  play(() => {
    Street { ann, bo, lamp, .. } = closed_lamp()
    offer_next(ann, lamp)
    (giver, asker) = (ann.open_tab("/posts/{lamp}"), bo.open_tab("/posts/{lamp}"))
    expect giver.is_visible("Arrange a time with bo")
      and asker.is_visible("Arrange a time with ann")
    asker.type("Message", "Is six all right?")
    asker.click("Send")
    wait(3s)
    giver.type("Message", "See you then")
    giver.click("Send")
    wait(3s)
    expect asker.texts(css(".messages p")) == ["Is six all right?", "See you then"]
    expect asker.texts(css(".mine p")) == ["Is six all right?"]
  })
}

test "nobody else reads or joins a conversation, not even the next to get the offer" {
  play(() => {
    Street { ann, bo, cy, lamp, .. } = closed_lamp()
    sending = Server.messages.send(lamp, candidate(ann, lamp).value.asker_id, "The code is 4711")
    refusal = "You can only send messages while the offer lasts."
    offer_next(ann, lamp)
    ann.send(sending)
    for other in [cy, signed_in("admin")] {
      expect other.send(Server.messages.for_post(lamp)) is none
      expect other.send(sending) fails e and e.message == refusal
    }

    turn_down(bo, lamp)
    offer_next(ann, lamp)
    expect bo.send(Server.messages.for_post(lamp)) is none
    for late in [ann, bo] { expect late.send(sending) fails e and e.message == refusal }
    expect cy.send(Server.messages.for_post(lamp)) is some(fresh) and fresh.messages.is_empty()
  })
}

test "a finished post's address and messages are erased" {
  play(() => {
    Street { ann, lamp, .. } = closed_lamp()
    offer_next(ann, lamp)
    ann.send(Server.messages.send(lamp, candidate(ann, lamp).value.asker_id, "The code is 4711"))
    expect stored_rows("messages").size == 1 and stored_rows("pickups").size == 1
    record_the_pickup(ann, lamp)
    expect stored_rows("messages").is_empty() and stored_rows("pickups").is_empty()
  })
}

test "each side of each offer gets 100 messages, whatever anyone else has sent" {
  set_time_limit(2m)
  is_giver_first = each(true, false)
  play(() => {
    Street { ann, bo, cy, lamp, .. } = closed_lamp()
    for asker in [bo, cy] {
      offer_next(ann, lamp)
      sending = Server.messages.send(lamp, candidate(ann, lamp).value.asker_id, "Hello?")
      for sender in if is_giver_first { [ann, asker] } else { [asker, ann] } {
        for _ in 0..99 { sender.send(sending) }
        racing = tasks.map_index(3, _ => sender.post_call(sending).status())
        expect racing.sorted() == [200, 400, 400]
      }

      expect asker.send(Server.messages.for_post(lamp))?.messages.size == 200
      turn_down(asker, lamp)
    }
  })
}
