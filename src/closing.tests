import test_tabs { css }
import server/scenarios { kill, start, wait }
import ../share/item { Item }
import ./board
import ./helpers { ask_for, give, joined, line_of, put_star, signed_in, wait_for_closing }
import ./main { play }
import ./post { Post, Turn }
import ./state { Request }

with scenarios

test "a post leaves the board at closing, and the last to ask is first with a star" with test_tabs {
  play(() => {
    (ann, bo, cy, di) = (joined("ann"), joined("bo"), joined("cy"), joined("di"))
    (lamp, crib) = (give(ann, "Lamp", 2h), give(ann, "Crib", 9h))
    for asker in [cy, bo, di] { ask_for(asker, lamp, "Please") }
    put_star(di, lamp)
    ask_for(bo, crib)
    put_star(bo, crib)  // A star on another post counts for nothing here.
    expect line_of(ann, lamp) == ""
    wait_for_closing()

    expect ann.send(Server.board.list()).cards.map(card => card.item.title) == ["Crib"]
    giver = ann.open_tab("/posts/{lamp}")
    expect giver.texts(css(".people strong")) == ["di", "cy", "bo"]
    expect giver.texts(css(".people li:has(.lit-star) strong")) == ["di"]
    expect giver.texts(css(".rank")) == ["1", "2", "3"]
    asker = cy.open_tab("/posts/{lamp}")
    expect asker.texts(css(".people strong")) == ["A neighbor", "You", "A neighbor"]
    expect asker.count(css(".people .note")) == 1
  })
}

test "someone who didn't ask isn't shown the line, even an admin" {
  play(() => {
    lamp = give(joined("ann"), "Lamp")
    ask_for(joined("bo"), lamp)
    wait_for_closing()
    for other in [joined("cy"), signed_in("admin")] { expect line_of(other, lamp) == "" }
  })
}

test "a post whose time came while the server was down is closed when it starts" {
  play(() => {
    ann = joined("ann")
    lamp = give(ann, "Lamp")
    for name in ["cy", "bo"] { ask_for(joined(name), lamp) }
    kill()
    wait(5h)
    start([])
    wait(2s)
    expect line_of(ann, lamp) == "cy 0, bo 0"
  })
}

test "a job that runs late counts even a gift that was picked up after closing" {
  (posted_at, closes_at) = (Moment.epoch(), Moment.epoch() + 2h)
  lamp = Post { giver_id: "ann", item: Item { title: "Lamp" }, posted_at, closes_at }
  var db = State {}, tx = saved_state.fake_tx("", closes_at + 1h)
  db.posts.insert("lamp", lamp)
  db.requests.insert(("lamp", "bo"), Request { note: "", asked_at: posted_at, number: 1 })
  for at in [closes_at - 1h, closes_at - 1s, closes_at + 1s] {
    db.posts.insert("{at}", Post { ..lamp, stage: :picked_up(Turn { asker_id: "bo", at }) })
  }

  close(edit db, edit tx, "lamp")
  expect db.posts.get("lamp") is some(closed) and closed.line[0].gifts == 3
}
