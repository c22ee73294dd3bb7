import test_tabs { css }
import server/scenarios { anonymous, kill, start, wait }
import ./board
import ./helpers {
  Street, closed_lamp, give, home, joined, new_post, offer_next, sees_address, signed_in,
  starred_title, take_down, wait_for_closing,
}
import ./main { play }
import ./pickups

with scenarios

test "a post is added once, even if it's sent again after the server is killed" {
  play(() => {
    ann = joined("ann")
    same_call = ann.with_header("idempotency-key", "k1")
    adding = Server.posts.add(new_post(Item { title: "Lamp" }), Clock.now() + 2h)
    id = same_call.send(adding)
    kill()
    start([])
    expect same_call.send(adding) == id
    expect ann.send(Server.board.list()).total == 1
    expect anonymous().send(adding) fails e and e.kind is :signed_out
  })
}

test "a post closes between an hour and 30 days from now" {
  play(() => {
    ann = joined("ann")
    for too_soon in [0s - 24h, 59m] {
      expect give(ann, "Lamp", too_soon) fails e
        and e.message == "Give your neighbors at least an hour to ask."
    }

    expect give(ann, "Lamp", 721h) fails e and e.message == "Choose a time within the next 30 days."
    for fine in [61m, 720h] { _ = give(ann, "Lamp", fine) }
  })
}

test "a neighbor posts a thing, after being told that its date has passed" with test_tabs {
  play(() => {
    tab = joined("ann").open_tab("/")
    tab.click("Give something")
    expect tab.value("Closing time") == "2027-03-04T18:00"
    tab.type("What is it?", "Crib")
    tab.type("Category", "Kids")
    tab.type("Pickup address", "12 Elm Street")
    tab.type("Closing time", "2027-02-27T10:00")
    tab.click("Post it")
    expect tab.is_visible("Give your neighbors at least an hour to ask.")
    tab.type("Closing time", "2027-03-05T10:30")
    tab.click("Post it")
    expect tab.texts(css("h1")) == ["Crib"] and tab.is_visible("Kids")
    expect tab.has_text(css(".facts"), "Closes Mar 5, 2027, 10:30")
    expect tab.is_visible("12 Elm Street")
  })
}

test "a giver edits their post and corrects its address" with test_tabs {
  play(() => {
    ann = joined("ann")
    tab = ann.open_tab("/posts/{give(ann, "Lamp")}")
    tab.click("Edit post")
    tab.type("What is it?", "Brass lamp")
    tab.click("Save")
    expect tab.texts(css("h1")) == ["Brass lamp"]
    tab.click("Edit the address")
    tab.type("Pickup address", "21 Elm Street")
    tab.click("Save")
    expect tab.texts(css(".address")) == ["21 Elm Street"]
  })
}

test "nobody else edits a post or its address, not even an admin" {
  play(() => {
    lamp = give(joined("ann"), "Lamp")
    renaming = Server.posts.update(lamp, Edit.of(Item { title: "Lamp" }, Item { title: "Junk" }))
    moving = Server.pickups.update(lamp, Edit.of(home, PickupAddress { address: "Elsewhere" }))
    for other in [joined("bo"), signed_in("admin")] {
      expect other.send(renaming) fails e and e.message == "Only the giver can do that."
      expect other.send(moving) fails e and e.message == "Only the giver can do that."
      expect other.send(Server.pickups.for_post(lamp)) is none
    }
  })
}

test "withdrawing a post ends its offer, and gives the star back" with test_tabs {
  play(() => {
    Street { ann, bo, lamp, .. } = closed_lamp()
    offer_next(ann, lamp)
    expect bo.send(Server.posts.withdraw(lamp, Seen.of(:offered))) fails e and e.kind is :forbidden
    expect ann.send(Server.posts.withdraw(lamp, Seen.of(:open))) fails e
      and e.code == "changed_elsewhere"
    tab = ann.open_tab("/posts/{lamp}")
    tab.click("Withdraw post")
    tab.click("Withdraw it")
    expect tab.is_visible("You withdrew this post")
    expect not sees_address(bo, lamp) and starred_title(bo) is none
    expect bo.open_tab("/posts/{lamp}").is_visible("This post has been withdrawn.")
  })
}

test "an item that nobody took is posted again, once" with test_tabs {
  play(() => {
    ann = joined("ann")
    lamp = give(ann, "Lamp")
    wait_for_closing()
    tab = ann.open_tab("/posts/{lamp}")
    expect tab.is_visible("Nobody asked this time")
    tab.click("Post it again")
    expect tab.is_visible("Taking requests") and tab.is_visible("12 Elm Street")
    expect ann.send(Server.posts.repost(lamp, Clock.now() + 2h)) fails e
      and e.message == "This post has been withdrawn."
    expect ann.send(Server.board.list()).total == 1
  })
}

test "a post can't start over while someone is in its line" {
  play(() => {
    Street { ann, lamp, .. } = closed_lamp()
    expect ann.send(Server.posts.repost(lamp, Clock.now() + 2h)) fails e
      and e.message == "You can post it again if it closes and nobody takes it."
  })
}

test "a neighbor gets 300 posts in any 30 days, however they're made or ended" with test_tabs {
  set_time_limit(5m)
  fate = each("left", "withdrawn", "removed", "posted again")
  play(() => {
    (ann, bo, admin) = (joined("ann"), joined("bo"), signed_in("admin"))
    oldest = give(ann, "Lamp")
    wait(240h)
    ids = List.filled_by(if fate == "posted again" { 150 } else { 299 }, _ => give(ann, "Junk"))
    wait_for_closing()
    for id in ids[1..] {
      match fate {
        "withdrawn" => ann.send(Server.posts.withdraw(id, Seen.of(:unclaimed)))
        "removed" => take_down(admin, id, "Junk")
        "posted again" => _ = ann.send(Server.posts.repost(id, Clock.now() + 2h))
        else => {}
      }
    }

    refusal = "You can make up to 300 posts in 30 days."
    expect give(ann, "Crib") fails e and e.message == refusal
    tab = ann.open_tab("/posts/{oldest}")
    tab.click("Post it again")
    expect tab.is_visible(refusal) and ann.send(Server.posts.one(oldest)).status is :unclaimed
    tab.close()
    _ = give(bo, "Crib")

    // Only the oldest post's 30 days run out.
    wait(477h)
    expect give(signed_in("ann"), "Crib") fails e and e.message == refusal
    wait(1h)
    _ = give(signed_in("ann"), "Crib")
    expect give(signed_in("ann"), "Crib") fails e and e.message == refusal
  })
}
