import calls { Edit }
import test_tabs { css }
import server/scenarios { TestClient, wait }
import ./account { joined, signed_in }
import ./activity
import ./board
import ./main { play }
import ./offers {
  Street, candidate, closed_lamp, gifts_in_next_line, hand_over, offer_next, offered_lamp,
  sees_address,
}
import ./people { invited }
import ./photos { add_photo }
import ./posts
import ./requests
import ./posts { as_seen_by, give, wait_for_closing }
import ./requests { ask_for }
import ./stars { starred_title }

with scenarios

const lamp_as_seen = Item { title: "Lamp" }

pub fn take_down(organizer: TestClient, id: Str, reason: Str) {
  organizer.send(Server.moderation.remove(id, as_seen_by(organizer, id), reason))
}

test "a removal ends the offer, frees the star, and hides the post from all but its giver" {
  play(() => {
    Street { ann, bo, lamp, .. } = closed_lamp()
    (olga, _) = invited("olga", :organizer)
    offer_next(ann, lamp)
    first = candidate(ann, lamp)
    take_down(olga, lamp, "It's been recalled.")

    expect not sees_address(bo, lamp) and starred_title(bo) is none
    removed = "An organizer has removed this post."
    expect bo.send(Server.posts.one(lamp)) fails e and e.message == removed
    expect bo.send(Server.activity.my_requests()).map(it => it.post.title) == ["A removed post"]
    expect ann.send(Server.posts.one(lamp)).removal_reason == "It's been recalled."
    expect ann.send(Server.offers.record_pickup(first)) fails e and e.message == removed
    expect ann.send(Server.posts.repost(lamp, Clock.now() + 2h)) fails e and e.message == removed
  })
}

test "a neighbor can't read reports, dismiss them or remove a post" {
  play(() => {
    (bo, lamp) = (joined("bo"), give(joined("ann"), "Lamp"))
    expect bo.send(Server.moderation.reported()) fails e and e.kind is :forbidden
    bo.send(Server.moderation.report(lamp, "It's ugly"))
    seen = Seen.of(signed_in("admin").send(Server.moderation.reported())[0])
    expect bo.send(Server.moderation.dismiss(lamp, seen)) fails e and e.kind is :forbidden
    expect take_down(bo, lamp, "No") fails e and e.kind is :forbidden
  })
}

test "a report that an organizer hasn't read isn't dismissed" {
  play(() => {
    (lamp, (olga, _)) = (give(joined("ann"), "Lamp"), invited("olga", :organizer))
    joined("bo").send(Server.moderation.report(lamp, "It's ugly"))
    seen = Seen.of(olga.send(Server.moderation.reported())[0])
    joined("cy").send(Server.moderation.report(lamp, "The cord is frayed"))
    expect olga.send(Server.moderation.dismiss(lamp, seen)) fails e
      and e.code == "changed_elsewhere"
    expect olga.send(Server.moderation.reported()).map(it => it.reports.size) == [2]
  })
}

test "an organizer removes one reported post, and keeps another" with test_tabs {
  play(() => {
    (ann, bo, (olga, _)) = (joined("ann"), joined("bo"), invited("olga", :organizer))
    (lamp, rockets) = (give(ann, "Lamp"), give(ann, "Rockets"))
    reporter = bo.open_tab("/posts/{rockets}")
    expect not reporter.is_visible("Remove Rockets") and not reporter.is_visible("Organize")
    reporter.click("Report this post")
    reporter.type("Reason", "These explode")
    reporter.click("Send report")
    expect reporter.is_visible("Thank you. An organizer will take a look.")
    bo.send(Server.moderation.report(lamp, "It's ugly"))
    olga.send(Server.moderation.report(rockets, "Agreed"))

    tab = olga.open_tab("/organize")
    expect tab.texts(css(".count")) == ["2"]
    expect tab.texts(css(".note")) == ["bo: It's ugly", "bo: These explode", "olga: Agreed"]
    tab.click("Keep Lamp")
    tab.click("Remove Rockets")
    tab.type("Reason", "No fireworks, please.")
    tab.click("Remove post")
    expect tab.is_visible("No reports are waiting.")
    tab.click("All posts")
    expect tab.texts(css("td a")) == ["Rockets", "Lamp"]
    expect tab.texts(css("td .badge")) == ["Removed", "Taking requests"]

    expect bo.send(Server.board.list()).cards.map(it => it.item.title) == ["Lamp"]
    expect ann.open_tab("/posts/{rockets}").is_visible("No fireworks, please.")
  })
}

test "a report is still waiting after its item is posted again" {
  play(() => {
    (ann, (olga, _)) = (joined("ann"), invited("olga", :organizer))
    rockets = give(ann, "Rockets")
    joined("bo").send(Server.moderation.report(rockets, "These explode"))
    wait_for_closing()
    again = ann.send(Server.posts.repost(rockets, Clock.now() + 2h))
    waiting = olga.send(Server.moderation.reported())
    expect waiting.map(it => it.id) == [again]
    expect waiting[0].reports == [Report { reporter: "bo", reason: "These explode" }]
  })
}

test "Keep doesn't clear a post that was rewritten after the organizer read it" with test_tabs {
  play(() => {
    (ann, (olga, _)) = (joined("ann"), invited("olga", :organizer))
    lamp = give(ann, "Lamp")
    joined("bo").send(Server.moderation.report(lamp, "It was fireworks an hour ago"))
    tab = olga.open_tab("/organize")
    tab.set_network(:late_request(2s))
    tab.click("Keep Lamp")
    _ = ann.send(Server.posts.update(lamp, Edit.of(lamp_as_seen, Item { title: "Rockets" })))
    wait(8s)
    expect olga.send(Server.moderation.reported()).map(it => it.id) == [lamp]
  })
}

test "no decision about a post is saved if its words or photo have just changed" with test_tabs {
  (decision, change) = (each("ask", "keep", "remove"), each("nothing", "words", "photo"))
  play(() => {
    (ann, (olga, _)) = (joined("ann"), invited("olga", :organizer))
    lamp = give(ann, "Lamp")
    add_photo(ann, lamp)
    olga.send(Server.moderation.report(lamp, "It's ugly"))
    tab = olga.open_tab(if decision == "keep" { "/organize" } else { "/posts/{lamp}" })
    tab.set_network(:late_request(2s))
    match decision {
      "ask" => tab.click("Ask for this")
      "keep" => tab.click("Keep Lamp")
      else => {
        tab.click("Remove Lamp")
        tab.type("Reason", "Unsafe")
        tab.click("Remove post")
      }
    }

    rewriting = Edit.of(lamp_as_seen, Item { title: "Lamp", description: "It sparks" })
    if change == "words" { _ = ann.send(Server.posts.update(lamp, rewriting)) }
    if change == "photo" { add_photo(ann, lamp) }
    wait(8s)
    is_saved = olga.send(Server.requests.mine(lamp)) is not none
      or olga.send(Server.moderation.reported()).is_empty()
    expect is_saved == (change == "nothing")
  })
}

test "a post that's removed after its pickup is hidden, and its gift still counts" with test_tabs {
  play(() => {
    (ann, bo, cy, (olga, _)) =
      (joined("ann"), joined("bo"), joined("cy"), invited("olga", :organizer))
    lamp = give(ann, "Lamp")
    add_photo(ann, lamp)
    for asker in [bo, cy] { ask_for(asker, lamp) }
    wait_for_closing()
    hand_over(ann, lamp)
    expect cy.get("/photos/{lamp}").status() == 200

    tab = olga.open_tab("/posts/{lamp}")
    tab.click("Remove Lamp")
    tab.type("Reason", "A rude photo")
    tab.click("Remove post")
    expect tab.is_visible("A rude photo") and not tab.is_visible("Remove Lamp")

    for (asker, standing) in [(bo, "Picked up"), (cy, "Went to another home")] {
      expect asker.send(Server.posts.one(lamp)) fails e and e.kind is :not_found
      expect asker.get("/photos/{lamp}").status() == 404
      list = asker.open_tab("/requests")
      expect list.texts(css(".list a")) == ["A removed post"]
      expect list.texts(css(".list .badge")) == [standing]
      list.close()
    }

    expect gifts_in_next_line(ann, bo) == 1
  })
}

test "a withdrawn post can be removed, once, and its askers then lose its title" {
  play(() => {
    (Street { ann, cy, lamp, .. }, (olga, _)) = (offered_lamp(), invited("olga", :organizer))
    ann.send(Server.posts.withdraw(lamp, Seen.of(:offered)))
    expect titles_asked_for(cy) == ["Lamp"]
    take_down(olga, lamp, "Rude")
    expect titles_asked_for(cy) == ["A removed post"]
    expect take_down(olga, lamp, "Very rude") fails e
      and e.message == "An organizer has removed this post."
  })
}

fn titles_asked_for(asker: TestClient) -> List<Text> {
  asker.send(Server.activity.my_requests()).map(it => it.post.title)
}

test "a report outlasts a withdrawal or a pickup, until an organizer decides" with test_tabs {
  (ending, is_removed) = (each("Withdrawn", "Picked up"), each(false, true))
  play(() => {
    (Street { ann, cy, lamp, .. }, (olga, _)) = (offered_lamp(), invited("olga", :organizer))
    cy.send(Server.moderation.report(lamp, "It sparks"))
    if ending == "Withdrawn" {
      ann.send(Server.posts.withdraw(lamp, Seen.of(:offered)))
    } else {
      ann.send(Server.offers.record_pickup(candidate(ann, lamp)))
    }

    tab = olga.open_tab("/organize")
    expect tab.texts(css("article .note")) == ["cy: It sparks"]
    expect tab.texts(css("article .badge")) == [ending] and tab.texts(css(".count")) == ["1"]
    if is_removed {
      tab.click("Remove Lamp")
      tab.type("Reason", "Unsafe")
      tab.click("Remove post")
    } else {
      tab.click("Keep Lamp")
    }

    expect tab.is_visible("No reports are waiting.")
    expect titles_asked_for(cy) == [if is_removed { "A removed post" } else { "Lamp" }]
  })
}

test "a recipient reports a pickup that didn't happen" with test_tabs {
  play(() => {
    Street { ann, bo, lamp, .. } = closed_lamp()
    hand_over(ann, lamp)
    tab = bo.open_tab("/posts/{lamp}")
    tab.click("Report this post")
    tab.type("Reason", "I never got it")
    tab.click("Send report")
    expect signed_in("admin").send(Server.moderation.reported())[0].reports
      == [Report { reporter: "bo", reason: "I never got it" }]
  })
}
