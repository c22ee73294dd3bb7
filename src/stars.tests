import tasks
import test_tabs { css }
import server/scenarios { wait }
import ./helpers { ask_for, give, joined, put_star, starred_title }
import ./main { play }
import ./requests

with scenarios

test "a neighbor places their star, moves it and takes it off" with test_tabs {
  play(() => {
    (ann, bo) = (joined("ann"), joined("bo"))
    (lamp, crib) = (give(ann, "Lamp", 2h), give(ann, "Crib", 3h))
    for id in [lamp, crib] { ask_for(bo, id) }
    tab = bo.open_tab("/posts/{lamp}")
    tab.click("Put my star here")
    expect tab.is_visible("Your star is on this")

    tab.visit("/posts/{crib}")
    expect tab.is_visible("Your star is on Lamp")
    tab.click("Move my star here")
    tab.visit("/")
    expect tab.texts(css(".corner")) == ["You asked", "Your star"]

    tab.click("Crib")
    tab.click("Take my star off")
    expect starred_title(bo) is none
  })
}

test "a star only goes on my own request, and comes back if I take that back" {
  play(() => {
    (bo, lamp) = (joined("bo"), give(joined("ann"), "Lamp"))
    expect put_star(bo, lamp) fails e and e.message == "You haven't asked for this."
    ask_for(bo, lamp)
    put_star(bo, lamp)
    bo.send(Server.requests.take_back(lamp))
    ask_for(bo, lamp)
    expect starred_title(bo) is none
  })
}

test "taking a star or a request off one post leaves my star on another" {
  play(() => {
    (ann, bo) = (joined("ann"), joined("bo"))
    (lamp, crib) = (give(ann, "Lamp"), give(ann, "Crib"))
    for id in [lamp, crib] { ask_for(bo, id) }
    put_star(bo, crib)
    bo.send(Server.stars.take_off(lamp))
    bo.send(Server.requests.take_back(lamp))
    expect starred_title(bo) == "Crib"
  })
}

test "after closing, a star can't be put on a request or taken from it" with test_tabs {
  play(() => {
    (ann, bo, cy) = (joined("ann"), joined("bo"), joined("cy"))
    (lamp, crib) = (give(ann, "Lamp", 2h), give(ann, "Crib", 9h))
    for id in [lamp, crib] { ask_for(bo, id) }
    ask_for(cy, lamp)
    put_star(bo, lamp)
    wait(2h)
    held = "Your star stays on “Lamp” until that's decided, or you leave its line."
    expect put_star(bo, crib) fails e and e.message == held
    expect bo.send(Server.stars.take_off(lamp)) fails e and e.message == held
    expect put_star(cy, lamp) fails e and e.message == "This post has closed."

    tab = bo.open_tab("/posts/{crib}")
    expect tab.is_visible("Your star is on Lamp") and not tab.is_visible("Move my star here")
  })
}

test "of three devices that place the same star at once, one succeeds" {
  play(() => {
    (ann, bo) = (joined("ann"), joined("bo"))
    titles: List<Text> = ["Lamp", "Crib", "Sofa"]
    ids = titles.map(title => give(ann, title))
    for id in ids { ask_for(bo, id) }
    simulate(only: [], () => {
      replies = tasks.map_index(3, i => bo.post_call(Server.stars.place(ids[i], Seen.of(none))))
      expect replies.count(reply => reply.status() == 200) == 1
      winner = replies.find_where(reply => reply.status() == 200) else never
      expect starred_title(bo) == titles[winner]
    })
  })
}
