import tasks
import test_server
import test_tabs { BrowserTab, css }
import server/scenarios { TestClient, anonymous, becomes_true, wait }
import ./board
import ./helpers {
  add_photo, give, joined, lamp_png, signed_in, take_down, upload, wait_for_closing,
}
import ./main { play }
import ./pictures { gif, jpeg, png, png_start, webp }
import ./posts

with scenarios

test "a photo is posted without where it was taken, and can be removed" with test_tabs {
  play(() => {
    (ann, bo) = (joined("ann"), joined("bo"))
    tab = fill_in_give_form(ann)
    tab.click("Post it")
    expect becomes_true(10s, () => tab.count(css(".picture img")) == 1)

    id = bo.send(Server.board.list()).cards[0].id
    served = bo.get(tab.attribute(css(".picture img"), "src") else never)
    expect served.header("content-type") == "image/jpeg"
    expect lamp_png.contains("Elm Street") and not served.bytes().contains("Elm Street")

    tab.click("Edit post")
    tab.click("Remove the photo")
    expect bo.get("/photos/{id}").status() == 404
  })
}

test "a file that isn't a picture is refused, by the page and by the server" with test_tabs {
  play(() => {
    ann = joined("ann")
    tab = ann.open_tab("/give")
    tab.add_file("notes.png", "image/png", "Not a picture")
    tab.drop_files(css(".photo-field"), ["notes.png"])
    expect becomes_true(10s, () => tab.has_text(css("body"), "couldn't be read as a picture"))
    expect tab.is_enabled("Post it")
    expect add_photo(ann, give(ann, "Lamp"), "<script>") fails e
      and e.message == "Choose a picture."
  })
}

test "only the giver sets a photo, until closing, and it's seen by those who see the post" {
  play(() => {
    (ann, bo) = (joined("ann"), joined("bo"))
    lamp = give(ann, "Lamp")
    expect add_photo(bo, lamp) fails e and e.message == "Only the giver can do that."
    expect bo.send(Server.photos.take_ticket(lamp)) fails e and e.kind is :forbidden
    add_photo(ann, lamp)
    wait_for_closing()
    expect ann.send(Server.photos.remove(lamp)) fails e and e.message == "This post has closed."

    again = ann.send(Server.posts.repost(lamp, Clock.now() + 2h))
    expect bo.get("/photos/{again}").status() == 200
    expect anonymous().get("/photos/{again}").status() == 401
    take_down(signed_in("admin"), again, "No")
    for id in [lamp, again] { expect bo.get("/photos/{id}").status() == 404 }
  })
}

test "a photo that's over 1,200 pixels either way, or has no size, is refused and changes nothing" {
  play(() => {
    (ann, bo) = (joined("ann"), joined("bo"))
    lamp = give(ann, "Lamp")
    add_photo(ann, lamp)
    before = bo.send(Server.posts.one(lamp))
    too_large = [
      png(23_000, 23_000), png(1_201, 1), png(1, 1_201),
      jpeg(1_201, 900), gif(5_000, 5_000), webp(5_000, 5_000),
    ]

    for bytes in too_large {
      expect add_photo(ann, lamp, bytes) fails e
        and e.message == "A photo can be up to 1,200 pixels wide and high."
    }

    expect add_photo(ann, lamp, png_start) fails e
      and e.message == "That picture's size couldn't be read. Try another."
    expect bo.send(Server.posts.one(lamp)) == before
    expect bo.get("/photos/{lamp}").bytes() == lamp_png

    largest = [png(1_200, 1_200), jpeg(1_200, 1_200), gif(1_200, 1_200), webp(1_200, 1_200)]
    for bytes in largest {
      add_photo(ann, lamp, bytes)
      expect bo.get("/photos/{lamp}").bytes() == bytes
    }
  })
}

test "a photo that arrives after the page gave up on it doesn't undo its removal" with test_tabs {
  play(() => {
    ann = joined("ann")
    lamp = give(ann, "Lamp")
    add_photo(ann, lamp)
    tab = ann.open_tab("/posts/{lamp}/edit")
    tab.add_file("lamp.png", "image/png", lamp_png)
    tab.set_network(:late_request(5m), only: "POST /_calls/photos/set")
    tab.drop_files(css(".photo-field"), ["lamp.png"])
    expect becomes_true(3m, () => tab.screen().contains("may or may not have been saved"))
    tab.click("Remove the photo")
    expect becomes_true(1m, () => tab.is_visible("Add a photo"))
    wait(5m)
    expect ann.get("/photos/{lamp}").status() == 404
  })
}

test "a later choice wins over an upload, whichever of them reaches the server first" {
  later_choice = each("removal", "photo with a ticket", "photo without one")
  play(() => {
    ann = joined("ann")
    (lamp, first, second) = (give(ann, "Lamp"), upload(png(1, 1)), upload(png(2, 2)))
    ticket = ann.send(Server.photos.take_ticket(lamp))
    later = match later_choice {
      "removal" => Server.photos.remove(lamp)
      "photo with a ticket" =>
        Server.photos.set(lamp, second, ann.send(Server.photos.take_ticket(lamp)))
      else => Server.photos.set(lamp, second)
    }

    racing = [
      ann.with_slow_body(each(0s, 1s)).new_call(Server.photos.set(lamp, first, ticket)),
      ann.new_call(later),
    ]

    simulate(only: [], () => {
      expect tasks.map_index(2, i => racing[i].send().status())[1] == 200
      served = ann.get("/photos/{lamp}")
      expect if later_choice == "removal" {
        served.status() == 404
      } else {
        served.bytes() == second.bytes
      }
    })
  })
}

const not_saved = "Your photo wasn't saved. Edit the post to add it."

// Returns the Give screen, with a lamp and its photo ready to post.
fn fill_in_give_form(giver: TestClient) -> BrowserTab {
  tab = giver.open_tab("/give")
  tab.add_file("lamp.png", "image/png", lamp_png)
  tab.drop_files(css(".photo-field"), ["lamp.png"])
  expect becomes_true(10s, () => tab.is_visible("Change the photo"))
  tab.type("What is it?", "Lamp")
  tab.type("Pickup address", "12 Elm Street")
  tab
}

test "a new post whose photo is lost is saved without it, and its giver is told" with test_tabs {
  lost_call = each("POST /_calls/photos/set", "POST /_calls/photos/take_ticket")
  play(() => {
    ann = joined("ann")
    tab = fill_in_give_form(ann)
    tab.set_network(:lost_request(test_server.every_time), only: lost_call)
    tab.click("Post it")
    expect becomes_true(3m, () => tab.texts(css("h1")) == ["Lamp"])
    expect tab.is_visible(not_saved)
    wait(2m)
    expect tab.is_visible(not_saved)
    [card] = ann.send(Server.board.list()).cards else panic("the board should have one post")
    expect card.photo_version is none and tab.address() == "/posts/{card.id}"
  })
}

test "a giver who has left the Give screen is still told that its photo was lost" with test_tabs {
  play(() => {
    tab = fill_in_give_form(joined("ann"))
    tab.set_network(:lost_request(test_server.every_time), only: "POST /_calls/photos/set")
    tab.click("Post it")
    tab.click("How it works")
    expect becomes_true(3m, () => tab.is_visible(not_saved))
    expect tab.address() == "/how-it-works"
  })
}

test "nothing is said of a new post's lost photo if its giver has removed it" with test_tabs {
  play(() => {
    tab = fill_in_give_form(joined("ann"))
    tab.set_network(:lost_request(test_server.every_time), only: "POST /_calls/photos/set")
    tab.click("Post it")
    expect tab.is_disabled("Posting…")
    wait(1s)
    tab.click("Remove the photo")
    expect tab.is_visible("Add a photo")
    expect becomes_true(3m, () => tab.texts(css("h1")) == ["Lamp"])
    expect not tab.is_visible(not_saved) and tab.count(css(".picture img")) == 0
  })
}

test "a new post gets its photo even if its giver leaves before the post is saved" with test_tabs {
  play(() => {
    ann = joined("ann")
    tab = fill_in_give_form(ann)
    tab.set_network(:late_reply(1500ms), only: "POST /_calls/posts/add")
    tab.click("Post it")
    tab.click("How it works")
    expect not tab.is_visible("It's on the board.")
    expect becomes_true(10s, () => tab.is_visible("It's on the board."))
    expect tab.address() == "/how-it-works"
    expect ann.send(Server.board.list()).cards.map(it => it.photo_version is not none) == [true]
  })
}
