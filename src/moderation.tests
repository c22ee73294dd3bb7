import calls { Edit }
import json
import tasks
import test_tabs { css }
import server/scenarios { TestClient, checkpoint, wait }
import ../share/item { Item }
import ./activity
import ./board
import ./helpers {
  Street, add_photo, as_seen_by, ask_for, candidate, closed_lamp, gifts_in_next_line, give,
  hand_over, headlines, id_of, invited, joined, line_of, offer_next, offered_lamp,
  record_the_pickup, sees_address, signed_in, starred_title, take_down, wait_for_closing,
}
import ./main { play }
import ./offers
import ./organize { Report }
import ./posts
import ./requests

with scenarios

const lamp_as_seen = Item { title: "Lamp" }

test "a removal ends the offer, frees the star, and hides the post from all but its giver" {
  play(() => {
    Street { ann, bo, lamp, .. } = closed_lamp()
    (olga, _) = invited("olga", :organizer)
    offer_next(ann, lamp)
    first = candidate(ann, lamp)
    take_down(olga, lamp, "It's been recalled.")

    expect not sees_address(bo, lamp) and starred_title(bo) is none
    removed = "An organizer has removed this post."
    expect bo.send(Server.posts.one(lamp)) fails e and e.message == removed
    expect bo.send(Server.activity.my_requests()).map(it => it.post.title) == ["A removed post"]
    expect ann.send(Server.posts.one(lamp)).removal_reason == "It's been recalled."
    expect ann.send(Server.offers.record_pickup(first)) fails e and e.message == removed
    expect ann.send(Server.posts.repost(lamp, Clock.now() + 2h)) fails e and e.message == removed
  })
}

test "a neighbor can't read reports, dismiss them or remove a post" {
  play(() => {
    (bo, lamp) = (joined("bo"), give(joined("ann"), "Lamp"))
    expect bo.send(Server.moderation.reported()) fails e and e.kind is :forbidden
    bo.send(Server.moderation.report(lamp, "It's ugly"))
    seen = Seen.of(signed_in("admin").send(Server.moderation.reported()).posts[0])
    expect bo.send(Server.moderation.dismiss(lamp, seen)) fails e and e.kind is :forbidden
    expect take_down(bo, lamp, "No") fails e and e.kind is :forbidden
  })
}

test "a report that an organizer hasn't read isn't dismissed" {
  play(() => {
    (lamp, (olga, _)) = (give(joined("ann"), "Lamp"), invited("olga", :organizer))
    joined("bo").send(Server.moderation.report(lamp, "It's ugly"))
    seen = Seen.of(olga.send(Server.moderation.reported()).posts[0])
    joined("cy").send(Server.moderation.report(lamp, "The cord is frayed"))
    expect olga.send(Server.moderation.dismiss(lamp, seen)) fails e
      and e.code == "changed_elsewhere"
    expect olga.send(Server.moderation.reported()).posts.map(it => it.reports.size) == [2]
  })
}

test "an organizer removes one reported post, and keeps another" with test_tabs {
  play(() => {
    (ann, bo, (olga, _)) = (joined("ann"), joined("bo"), invited("olga", :organizer))
    (lamp, rockets) = (give(ann, "Lamp"), give(ann, "Rockets"))
    reporter = bo.open_tab("/posts/{rockets}")
    expect not reporter.is_visible("Remove Rockets") and not reporter.is_visible("Organize")
    reporter.click("Report this post")
    reporter.type("Reason", "These explode")
    reporter.click("Send report")
    expect reporter.is_visible("Thank you. An organizer will take a look.")
    bo.send(Server.moderation.report(lamp, "It's ugly"))
    olga.send(Server.moderation.report(rockets, "Agreed"))

    tab = olga.open_tab("/organize")
    expect tab.texts(css(".count")) == ["2"]
    expect tab.texts(css(".note")) == ["bo: It's ugly", "bo: These explode", "olga: Agreed"]
    tab.click("Keep Lamp")
    tab.click("Remove Rockets")
    tab.type("Reason", "No fireworks, please.")
    tab.click("Remove post")
    expect tab.is_visible("No reports are waiting.")
    tab.click("All posts")
    expect tab.texts(css("td a")) == ["Rockets", "Lamp"]
    expect tab.texts(css("td .badge")) == ["Removed", "Taking requests"]

    expect bo.send(Server.board.list()).cards.map(it => it.item.title) == ["Lamp"]
    expect ann.open_tab("/posts/{rockets}").is_visible("No fireworks, please.")
  })
}

test "a report is still waiting after its item is posted again" {
  play(() => {
    (ann, (olga, _)) = (joined("ann"), invited("olga", :organizer))
    rockets = give(ann, "Rockets")
    joined("bo").send(Server.moderation.report(rockets, "These explode"))
    wait_for_closing()
    again = ann.send(Server.posts.repost(rockets, Clock.now() + 2h))
    waiting = olga.send(Server.moderation.reported()).posts
    expect waiting.map(it => it.id) == [again]
    expect waiting[0].reports == [Report { reporter: "bo", reason: "These explode" }]
  })
}

test "Keep doesn't clear a post that was rewritten after the organizer read it" with test_tabs {
  play(() => {
    (ann, (olga, _)) = (joined("ann"), invited("olga", :organizer))
    lamp = give(ann, "Lamp")
    joined("bo").send(Server.moderation.report(lamp, "It was fireworks an hour ago"))
    tab = olga.open_tab("/organize")
    tab.set_network(:late_request(2s))
    tab.click("Keep Lamp")
    _ = ann.send(Server.posts.update(lamp, Edit.of(lamp_as_seen, Item { title: "Rockets" })))
    wait(8s)
    expect olga.send(Server.moderation.reported()).posts.map(it => it.id) == [lamp]
  })
}

test "no decision about a post is saved if its words or photo have just changed" with test_tabs {
  (decision, change) = (each("ask", "keep", "remove"), each("nothing", "words", "photo"))
  play(() => {
    (ann, (olga, _)) = (joined("ann"), invited("olga", :organizer))
    lamp = give(ann, "Lamp")
    add_photo(ann, lamp)
    olga.send(Server.moderation.report(lamp, "It's ugly"))
    tab = olga.open_tab(if decision == "keep" { "/organize" } else { "/posts/{lamp}" })
    tab.set_network(:late_request(2s))
    match decision {
      "ask" => tab.click("Ask for this")
      "keep" => tab.click("Keep Lamp")
      else => {
        tab.click("Remove Lamp")
        tab.type("Reason", "Unsafe")
        tab.click("Remove post")
      }
    }

    rewriting = Edit.of(lamp_as_seen, Item { title: "Lamp", description: "It sparks" })
    if change == "words" { _ = ann.send(Server.posts.update(lamp, rewriting)) }
    if change == "photo" { add_photo(ann, lamp) }
    wait(8s)
    is_saved = olga.send(Server.requests.mine(lamp)) is not none
      or olga.send(Server.moderation.reported()).posts.is_empty()
    expect is_saved == (change == "nothing")
  })
}

test "a post that's removed after its pickup is hidden, and its gift still counts" with test_tabs {
  play(() => {
    (ann, bo, cy, (olga, _)) =
      (joined("ann"), joined("bo"), joined("cy"), invited("olga", :organizer))
    lamp = give(ann, "Lamp")
    add_photo(ann, lamp)
    for asker in [bo, cy] { ask_for(asker, lamp) }
    wait_for_closing()
    hand_over(ann, lamp)
    expect cy.get("/photos/{lamp}").status() == 200

    tab = olga.open_tab("/posts/{lamp}")
    tab.click("Remove Lamp")
    tab.type("Reason", "A rude photo")
    tab.click("Remove post")
    expect tab.is_visible("A rude photo") and not tab.is_visible("Remove Lamp")

    for (asker, standing) in [(bo, "Picked up"), (cy, "Went to another home")] {
      expect asker.send(Server.posts.one(lamp)) fails e and e.kind is :not_found
      expect asker.get("/photos/{lamp}").status() == 404
      list = asker.open_tab("/requests")
      expect list.texts(css(".list a")) == ["A removed post"]
      expect list.texts(css(".list .badge")) == [standing]
      list.close()
    }

    expect gifts_in_next_line(ann, bo) == 1
  })
}

test "a withdrawn post can be removed, once, and its askers then lose its title" {
  play(() => {
    (Street { ann, cy, lamp, .. }, (olga, _)) = (offered_lamp(), invited("olga", :organizer))
    ann.send(Server.posts.withdraw(lamp, Seen.of(:offered)))
    expect titles_asked_for(cy) == ["Lamp"]
    take_down(olga, lamp, "Rude")
    expect titles_asked_for(cy) == ["A removed post"]
    expect take_down(olga, lamp, "Very rude") fails e
      and e.message == "An organizer has removed this post."
  })
}

fn titles_asked_for(asker: TestClient) -> List<Text> {
  asker.send(Server.activity.my_requests()).map(it => it.post.title)
}

test "a report outlasts a withdrawal or a pickup, until an organizer decides" with test_tabs {
  (ending, is_removed) = (each("Withdrawn", "Picked up"), each(false, true))
  play(() => {
    (Street { ann, cy, lamp, .. }, (olga, _)) = (offered_lamp(), invited("olga", :organizer))
    cy.send(Server.moderation.report(lamp, "It sparks"))
    if ending == "Withdrawn" {
      ann.send(Server.posts.withdraw(lamp, Seen.of(:offered)))
    } else {
      record_the_pickup(ann, lamp)
    }

    tab = olga.open_tab("/organize")
    expect tab.texts(css("article .note")) == ["cy: It sparks"]
    expect tab.texts(css("article .badge")) == [ending] and tab.texts(css(".count")) == ["1"]
    expect tab.screen().contains("open the post to strike it out") == (ending == "Picked up")
    if is_removed {
      tab.click("Remove Lamp")
      tab.type("Reason", "Unsafe")
      tab.click("Remove post")
    } else {
      tab.click("Keep Lamp")
    }

    expect tab.is_visible("No reports are waiting.")
    expect titles_asked_for(cy) == [if is_removed { "A removed post" } else { "Lamp" }]
  })
}

test "a recipient reports a pickup that didn't happen" with test_tabs {
  play(() => {
    Street { ann, bo, lamp, .. } = closed_lamp()
    hand_over(ann, lamp)
    tab = bo.open_tab("/posts/{lamp}")
    tab.click("Report this post")
    tab.type("Reason", "I never got it")
    tab.click("Send report")
    expect signed_in("admin").send(Server.moderation.reported()).posts[0].reports
      == [Report { reporter: "bo", reason: "I never got it" }]
  })
}

// ## Striking out a pickup

fn strike(organizer: TestClient, id: Str) {
  organizer.send(Server.moderation.strike_out(id, "Never collected"))
}

// Bo and then Cy ask for a new item, with no stars. Returns its id, once it has closed.
fn ranked_item(street: Street, title: Str) -> Text {
  id = give(street.ann, title)
  for asker in [street.bo, street.cy] { ask_for(asker, id) }
  wait_for_closing()
  id
}

test "a struck-out pickup counts in no waiting or later line, and leaves reports alone" {
  play(() => {
    (street, (olga, _)) = (closed_lamp(), invited("olga", :organizer))
    Street { ann, bo, lamp, .. } = street
    hand_over(ann, lamp)
    crib = ranked_item(street, "Crib")
    expect line_of(ann, crib) == "cy 0, bo 1"

    bo.send(Server.moderation.report(lamp, "I never got it"))
    since = checkpoint()
    strike(olga, lamp)
    for name in ["ann", "bo"] {
      expect headlines(name, since) == ["An organizer has struck out a pickup: Lamp"]
    }

    expect headlines("cy", since).is_empty()
    expect olga.send(Server.moderation.reported()).posts.map(it => it.id) == [lamp]
    expect line_of(ann, crib) == "bo 0, cy 0"
    expect line_of(ann, ranked_item(street, "Desk")) == "bo 0, cy 0"
  })
}

test "only an organizer strikes out a pickup, once, with a reason, and the post stays finished" {
  play(() => {
    (Street { ann, bo, cy, lamp, .. }, (olga, _)) = (offered_lamp(), invited("olga", :organizer))
    expect strike(olga, lamp) fails e and e.message == "No pickup has been recorded."
    record_the_pickup(ann, lamp)
    for other in [ann, bo, cy] { expect strike(other, lamp) fails e and e.kind is :forbidden }
    blank = olga.post("/_calls/moderation/strike_out", json.fill(`{"id": ?, "reason": " "}`, lamp))
    expect blank.contains("Give a reason")
    strike(olga, lamp)
    expect strike(olga, lamp) fails e and e.message == "This pickup is already struck out."

    finished = "This has already been picked up."
    next = Seen.of(offers.Candidate { post_id: lamp, asker_id: id_of(olga, "cy"), name: "cy" })
    expect ann.send(Server.offers.offer(next)) fails e and e.message == finished
    expect ann.send(Server.posts.repost(lamp, Clock.now() + 2h)) fails e and e.message == finished
    expect not [ann, bo, cy, olga].any(it => sees_address(it, lamp))
  })
}

test "an organizer can't shed their own gift, even by removing its post, but another can strike it" {
  play(() => {
    (cy, (olga, _), (pat, _)) =
      (joined("cy"), invited("olga", :organizer), invited("pat", :organizer))
    kettle = give(cy, "Kettle")
    ask_for(olga, kettle)
    wait_for_closing()
    hand_over(cy, kettle)
    expect [olga, pat].map(it => it.send(Server.posts.one(kettle)).recipient_to_strike else "")
      == ["", "olga"]
    refusal = "You can't strike out your own pickup."
    expect strike(olga, kettle) fails e and e.message == refusal
    take_down(olga, kettle, "It leaks")
    expect strike(olga, kettle) fails e and e.message == refusal
    expect gifts_in_next_line(cy, olga) == 1
    strike(pat, kettle)
    expect gifts_in_next_line(cy, olga) == 0
  })
}

test "if two strikes and a removal race, the pickup is struck out once, and the post is removed" {
  play(() => {
    (Street { ann, bo, lamp, .. }, (olga, _)) = (closed_lamp(), invited("olga", :organizer))
    hand_over(ann, lamp)
    (admin, striking) = (signed_in("admin"), Server.moderation.strike_out(lamp, "Never collected"))
    removing = Server.moderation.remove(lamp, as_seen_by(olga, lamp), "Rude")
    racing = [olga.new_call(striking), admin.new_call(striking), olga.new_call(removing)]

    simulate(only: [], () => {
      worked = tasks.map_index(3, i => racing[i].send().status() == 200)
      expect worked[0] != worked[1] and worked[2]
      row = bo.send(Server.activity.my_requests())[0]
      expect row.standing is :struck_out and row.post.title == "A removed post"
    })
  })
}

test "an organizer sees whose pickup they strike out, and only those concerned see why"
    with test_tabs {
  play(() => {
    (Street { ann, bo, cy, lamp, .. }, (olga, _)) = (closed_lamp(), invited("olga", :organizer))
    hand_over(ann, lamp)
    page: Text = "/posts/{lamp}"
    (organizer, giver, recipient, other) =
      (olga.open_tab(page), ann.open_tab(page), bo.open_tab(page), cy.open_tab(page))
    for tab in [giver, recipient, other] { expect not tab.is_visible("Strike out the pickup") }

    organizer.click("Strike out the pickup")
    expect organizer.is_visible("Strike out the pickup by bo?")
    organizer.type("Reason", "Never collected")
    organizer.click("Strike it out")
    wait(4s)
    heading: Text = "An organizer struck out the pickup"
    expect organizer.texts(css(".panel h2")) == [heading, "This is no longer taking requests"]
    for tab in [giver, recipient] { expect tab.texts(css(".panel h2")) == [heading] }
    for tab in [organizer, giver, recipient] {
      expect tab.is_visible("Never collected") and not tab.is_visible("Strike out the pickup")
      expect not tab.is_visible("Found a home") and not tab.is_visible("Picked up")
    }

    expect giver.texts(css(".people .badge")) == ["Pickup struck out"]
    expect not other.received_text().contains("Never collected")

    giver.visit("/giving")
    expect giver.texts(css(".list small")) == ["2 requests · Struck out: Never collected"]
    recipient.visit("/requests")
    expect recipient.texts(css(".stats dd")) == ["0", "0", "0", "Free"]
    for tab in [giver, recipient] {
      expect tab.texts(css(".list .badge")) == ["Pickup struck out"]
    }
  })
}

test "a pickup is struck out before or after a removal, and its recipient's list says why"
    with test_tabs {
  is_removed_first = each(false, true)
  play(() => {
    (Street { ann, bo, lamp, .. }, (olga, _)) = (closed_lamp(), invited("olga", :organizer))
    hand_over(ann, lamp)
    if is_removed_first { take_down(olga, lamp, "Rude") }
    tab = olga.open_tab("/posts/{lamp}")
    tab.click("Strike out the pickup")
    tab.type("Reason", "Never collected")
    tab.click("Strike it out")
    if not is_removed_first { take_down(olga, lamp, "Rude") }

    expect ann.open_tab("/posts/{lamp}").texts(css(".panel .note")) == ["Never collected", "Rude"]
    expect bo.send(Server.posts.one(lamp)) fails e and e.kind is :not_found
    expect bo.open_tab("/requests").texts(css(".list a, .list small, .list .badge"))
      == ["A removed post", "From ann · Struck out: Never collected", "Pickup struck out"]
  })
}
