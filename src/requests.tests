import test_tabs { css }
import server/scenarios { becomes_true, wait }
import ../share/item { Item }
import ./askers
import ./helpers { ask_for, give, joined, signed_in }
import ./main { play }
import ./posts

with scenarios

test "a neighbor asks, edits their note and takes the request back" with test_tabs {
  play(() => {
    ann = joined("ann")
    lamp = give(ann, "Lamp")
    (giver, tab) = (ann.open_tab("/posts/{lamp}"), joined("bo").open_tab("/"))
    tab.click("Lamp")
    tab.type("A note, if you like", "For my desk")
    tab.click("Ask for this")
    expect tab.is_visible("You've asked for this") and tab.is_visible("1 neighbor asked")

    tab.click("Edit your note")
    tab.type("Your note", "For my son's desk")
    tab.click("Save")
    expect becomes_true(5s, () => giver.texts(css(".people .note")) == ["For my son's desk"])

    tab.click("Take back your request")
    tab.click("Take it back")
    expect tab.is_visible("Ask for this")
    expect becomes_true(5s, () => giver.is_visible("Nobody has asked yet"))
  })
}

test "each card counts its own requests, and marks the ones that I made" with test_tabs {
  play(() => {
    (ann, bo, cy) = (joined("ann"), joined("bo"), joined("cy"))
    (lamp, crib, _) = (give(ann, "Lamp", 2h), give(ann, "Crib", 3h), give(ann, "Sofa", 4h))
    ask_for(bo, lamp)
    ask_for(cy, lamp)
    ask_for(cy, crib)
    tab = bo.open_tab("/")
    expect tab.texts(css(".asked")) == ["2 asked", "1 asked", "None asked"]
    expect tab.texts(css(".post-card:has(.corner) h2")) == ["Lamp"] and tab.is_visible("You asked")
  })
}

test "editing a note keeps a request's turn, and asking again loses it" {
  play(() => {
    (ann, bo, cy) = (joined("ann"), joined("bo"), joined("cy"))
    lamp = give(ann, "Lamp")
    ask_for(bo, lamp)
    ask_for(cy, lamp)
    _ = bo.send(Server.requests.update_note(lamp, Edit.of("", "Please")))
    expect ann.send(Server.askers.so_far(lamp)).map(it => it.name) == ["bo", "cy"]
    bo.send(Server.requests.take_back(lamp))
    ask_for(bo, lamp)
    expect ann.send(Server.askers.so_far(lamp)).map(it => it.name) == ["cy", "bo"]
    for other in [bo, signed_in("admin")] {
      expect other.send(Server.askers.so_far(lamp)).is_empty()
    }
  })
}

test "nobody asks twice, for their own thing, or for one that has been edited unseen" {
  play(() => {
    (ann, bo) = (joined("ann"), joined("bo"))
    (lamp, as_it_was) = (give(ann, "Lamp"), Item { title: "Lamp" })
    expect ask_for(ann, lamp) fails e and e.message == "You can't ask for your own item."
    _ = ann.send(Server.posts.update(lamp, Edit.of(as_it_was, Item { title: "Broken lamp" })))
    expect bo.send(Server.requests.ask(lamp, Seen.of(Listing { item: as_it_was }), "")) fails e
      and e.code == "changed_elsewhere"
    ask_for(bo, lamp)
    expect ask_for(bo, lamp) fails e and e.message == "You've already asked for this."
  })
}

test "after the closing time, neither a post nor its requests can be changed" {
  play(() => {
    (ann, bo, cy) = (joined("ann"), joined("bo"), joined("cy"))
    lamp = give(ann, "Lamp")
    ask_for(bo, lamp)
    wait(2h)
    closed = "This post has closed."
    renaming = Edit.of(Item { title: "Lamp" }, Item { title: "Junk" })
    expect ask_for(cy, lamp) fails e and e.message == closed
    expect bo.send(Server.requests.take_back(lamp)) fails e and e.message == closed
    expect bo.send(Server.requests.update_note(lamp, Edit.of("", "Hi"))) fails e
      and e.message == closed
    expect ann.send(Server.posts.update(lamp, renaming)) fails e and e.message == closed
  })
}
