import server/scenarios { TestClient, anonymous, kill, start }
import ./account { joined }
import ./board
import ./main { play }

with scenarios

// Posts a thing, and returns its id.
pub fn give(giver: TestClient, title: Str, open_for: Duration = 2h) -> Text {
  giver.send(Server.posts.add(Item { title }, Clock.now() + open_for))
}

test "a post is added once, even if it's sent again after the server is killed" {
  play(() => {
    ann = joined("ann")
    same_call = ann.with_header("idempotency-key", "k1")
    adding = Server.posts.add(Item { title: "Lamp" }, Clock.now() + 2h)
    id = same_call.send(adding)
    kill()
    start([])
    expect same_call.send(adding) == id
    expect ann.send(Server.board.list()).total == 1
    expect anonymous().send(adding) fails e and e.kind is :signed_out
  })
}

test "a post closes between an hour and 30 days from now" {
  play(() => {
    ann = joined("ann")
    for too_soon in [0s - 24h, 59m] {
      expect give(ann, "Lamp", too_soon) fails e
        and e.message == "Give your neighbors at least an hour to ask."
    }

    expect give(ann, "Lamp", 721h) fails e and e.message == "Choose a time within the next 30 days."
    for fine in [61m, 720h] { _ = give(ann, "Lamp", fine) }
  })
}
