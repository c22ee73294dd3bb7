import test_tabs { BrowserTab, css }
import server/scenarios { anonymous, wait }
import ./helpers { give, joined, new_post }
import ./main { play }
import ./posts

with scenarios

fn titles(tab: BrowserTab) -> List<Text> {
  wait(1s)  // A search waits for a pause in the typing.
  tab.texts(css(".post-card h2"))
}

test "the board lists what closes soonest first, and a visitor can't see it" with test_tabs {
  play(() => {
    (ann, bo) = (joined("ann"), joined("bo"))
    tab = bo.open_tab("/")
    expect tab.has_text(css(".empty"), "Nothing is up for asking")
    _ = (give(ann, "Lamp", 5h), give(bo, "Crib", 3h), give(ann, "Sofa", 72h))
    expect titles(tab) == ["Crib", "Lamp", "Sofa"]
    expect tab.is_visible("3 things, closing soonest first")
    expect tab.texts(css(".post-card:has(.corner) h2")) == ["Crib"]
    expect anonymous().send(Server.board.list()) fails e and e.kind is :signed_out
  })
}

test "a search and a category narrow the board together" with test_tabs {
  play(() => {
    ann = joined("ann")
    for item in [
      Item { title: "Café table", description: "Solid oak", category: :furniture },
      Item { title: "Oak blocks", category: :kids },
      Item { title: "Stroller", category: :kids, area: "Near the library" },
    ] {
      _ = ann.send(Server.posts.add(new_post(item), Clock.now() + 2h))
    }

    tab = ann.open_tab("/")
    tab.type("Search", "oak CAFE")
    expect titles(tab) == ["Café table"]
    tab.type("Search", "library")
    expect titles(tab) == ["Stroller"]
    tab.type("Search", "oak")
    tab.click("Kids")
    expect titles(tab) == ["Oak blocks"]
    tab.click("Kitchen")
    expect titles(tab).is_empty() and tab.has_text(css(".empty"), "Nothing matches.")
  })
}

test "the second page starts where the first one ends" with test_tabs {
  play(() => {
    ann = joined("ann")
    for number in 1..=26 { _ = give(ann, "{number}", 2h + 1m * number) }
    first = ann.send(Server.board.list("", none, each(1, -4)))
    expect (first.cards.size, first.total, first.page, first.page_count) == (24, 26, 1, 2)
    for page in [2, Int.max_value()] {
      last = ann.send(Server.board.list("", none, page))
      expect last.cards.map(it => it.item.title) == ["25", "26"]
    }

    tab = ann.open_tab("/")
    tab.click(css("nav button", text: "2"))
    expect titles(tab) == ["25", "26"]
  })
}

test "a search of thousands of words is refused" {
  play(() => {
    ann = joined("ann")
    _ = give(ann, "Lamp")
    expect ann.post("/_calls/board/list", "\{\"search\": \"{"a ".repeat(30_000)}\"}").status()
      == 400
  })
}

test "the longest search works, and any kind of space parts its words" with test_tabs {
  play(() => {
    ann = joined("ann")
    _ = (give(ann, "Brass lamp"), give(ann, "Brass bell"))
    for space in ["\t", "\u{a0}", "\u{3000}"] {
      expect ann.send(Server.board.list("lamp{space}brass")).total == 1
    }

    tab = ann.open_tab("/")
    tab.type("Search", "lámp ".repeat(40))
    expect titles(tab) == ["Brass lamp"]
    tab.visit("/?search={"a".repeat(201)}")
    expect titles(tab) == ["Brass lamp", "Brass bell"]
  })
}
