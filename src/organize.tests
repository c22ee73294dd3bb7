// The Organize screen's two lists, once they have more than a page.
import calls { Seen }
import test_tabs { BrowserTab, css, open_blank_tab }
import extra/data_table { Query }
import server/scenarios { TestClient, wait }
import ./helpers {
  ask_for, give, hand_over, invited, joined, offer_next, sign_in_by_form, signed_in, take_down,
  wait_for_closing,
}
import ./main { play }
import ./moderation
import ./posts

with scenarios, test_tabs

// Posts "Box 1", "Box 2" and so on, and returns their ids.
fn give_boxes(giver: TestClient, count: Size) -> List<Text> {
  List.filled_by(count, i => give(giver, "Box {i + 1}"))
}

fn boxes(first: Int, last: Int) -> List<Text> {
  List.filled_by(last - first + 1, i => "Box {first + i}")
}

test "reports come ten posts at a time, oldest first, and each is on just one page" {
  play(() => {
    (ann, bo, cy) = (joined("ann"), joined("bo"), joined("cy"))
    ids = give_boxes(ann, 22)
    for id in reverse ids[1..] {
      for reporter in [bo, cy] { reporter.send(Server.moderation.report(id, "Spam")) }
    }

    tab = signed_in("admin").open_tab("/organize")
    expect tab.texts(css("article h2")) == boxes(2, 11) and tab.count(css(".note")) == 20
    expect tab.texts(css(".count")) == ["21"]
    tab.click("Next page")
    expect tab.texts(css("article h2")) == boxes(12, 21)
    tab.click("Next page")
    expect tab.texts(css("article :is(h2, .note)")) == ["Box 22", "bo: Spam", "cy: Spam"]

    // The last page goes with its last post.
    tab.click("Keep Box 22")
    expect tab.texts(css("article h2")) == boxes(12, 21) and tab.texts(css(".count")) == ["20"]
  })
}

test "any page of either list can be asked for, but only by an organizer" {
  page = each(Int.min_value(), 0, 1, 2, Int.max_value())
  play(() => {
    (admin, bo) = (signed_in("admin"), joined("bo"))
    lamp = give(joined("ann"), "Lamp")
    bo.send(Server.moderation.report(lamp, "It sparks"))
    odd = Query { sort: "-price", page, page_size: page }
    expect admin.send(Server.moderation.reported(page)).posts.map(it => it.id) == [lamp]
    expect admin.send(Server.moderation.all_posts(odd, "Nowhere")).rows.map(it => it.id) == [lamp]
    expect bo.send(Server.moderation.reported(page)) fails e and e.kind is :forbidden
    expect bo.send(Server.moderation.all_posts(odd)) fails e and e.kind is :forbidden
  })
}

test "a page past the end of the board or of Reported is the last one, even if that's the first" {
  play(() => {
    (ann, bo, (olga, _)) = (joined("ann"), joined("bo"), invited("olga", :organizer))
    for id in give_boxes(ann, 24)[..10] { bo.send(Server.moderation.report(id, "Spam")) }
    (cards, reported) = (olga.open_tab("/?page=9"), olga.open_tab("/organize?page=9"))
    expect cards.texts(css(".post-card h2")) == boxes(1, 24)
    expect reported.texts(css("article h2")) == boxes(1, 10)
    for tab in [cards, reported] { expect tab.count(css("main nav")) == 0 }

    bo.send(Server.moderation.report(give(ann, "Rug", 3h), "Spam"))
    cards.visit("/?page=9")
    reported.visit("/organize?page=9")
    expect cards.texts(css(".post-card h2")) == ["Rug"]
    expect reported.texts(css("article h2")) == ["Rug"]
    for tab in [cards, reported] { expect tab.count(css("main nav")) == 1 }
  })
}

test "a reworded report has to be read again, and goes to the end if its item is posted again" {
  play(() => {
    (ann, bo, (olga, _)) = (joined("ann"), joined("bo"), invited("olga", :organizer))
    (lamp, desk) = (give(ann, "Lamp"), give(ann, "Desk"))
    for id in [desk, lamp] { bo.send(Server.moderation.report(id, "It's ugly")) }
    as_read = Seen.of(olga.send(Server.moderation.reported()).posts[0])
    bo.send(Server.moderation.report(lamp, "It sparks"))
    expect olga.send(Server.moderation.dismiss(lamp, as_read)) fails e
      and e.code == "changed_elsewhere"
    (tab, shown) = (olga.open_tab("/organize"), css("article :is(h2, .note)"))
    expect tab.texts(shown) == ["Lamp", "bo: It sparks", "Desk", "bo: It's ugly"]

    wait_for_closing()
    _ = ann.send(Server.posts.repost(lamp, Clock.now() + 2h))
    tab.reload()
    expect tab.texts(shown) == ["Desk", "bo: It's ugly", "Lamp", "bo: It sparks"]
  })
}

// Zoë's éclair tin and Bo's crib are the oldest posts, and so are on the second page.
fn open_all_posts() -> BrowserTab {
  (admin, ann, bo, zoe) = (signed_in("admin"), joined("ann"), joined("bo"), joined("zoe"))
  take_down(admin, give(zoe, "Éclair tin"), "Stale")
  bo.send(Server.posts.withdraw(give(bo, "crib"), Seen.of(:open)))
  wait(20h)
  _ = give_boxes(ann, 25)
  admin.open_tab("/organize?show=posts")
}

fn titles(tab: BrowserTab) -> List<Text> { tab.texts(css("td a")) }

test "All posts has the newest first, and sorts the posts of every page" {
  play(() => {
    tab = open_all_posts()
    expect titles(tab) == boxes(1, 25).reversed() and tab.is_visible("1–25 of 27")
    tab.click("Next page")
    expect titles(tab) == ["crib", "Éclair tin"]

    for column in ["Item", "Giver", "Status"] {
      tab.click(column)
      expect titles(tab) == boxes(1, 25)
      tab.click(column)
      expect titles(tab)[..2] == ["Éclair tin", "crib"]
    }

    tab.click("Posted")
    expect titles(tab)[..3] == ["Éclair tin", "crib", "Box 1"]

    // With Shift held, a second column settles the first one's ties.
    tab.click("Giver")
    tab.key_down("shift")
    for _ in 0..2 { tab.click("Item") }
    expect titles(tab) == boxes(1, 25).reversed()
  })
}

test "sorting by Status goes from open to finished, and not by the alphabet" {
  play(() => {
    (ann, bo, (olga, _)) = (joined("ann"), joined("bo"), invited("olga", :organizer))
    [taken, ranked, removed, _, offered, withdrawn] = give_boxes(ann, 6) else never
    _ = give(ann, "Lamp", 9h)
    for id in [taken, ranked, offered] { ask_for(bo, id) }
    ann.send(Server.posts.withdraw(withdrawn, Seen.of(:open)))
    take_down(olga, removed, "Rude")
    wait_for_closing()
    hand_over(ann, taken)
    offer_next(ann, offered)

    tab = olga.open_tab("/organize?show=posts")
    tab.click("Status")
    expect tab.texts(css("td .badge")) == [
      "Taking requests", "Ready to offer", "Waiting for pickup", "Nobody in line",
      "Found a home", "Withdrawn", "Removed",
    ]
  })
}

test "All posts filters the posts of every page, and searches what each column shows" {
  play(() => {
    tab = open_all_posts()
    searches: List<(Text, List<Text>)> = [
      ("eclair", ["Éclair tin"]),
      ("ZOE tin", ["Éclair tin"]),
      ("withdrawn", ["crib"]),
      ("crib Mar 1, 2027", ["crib"]),
      ("crib ann", []),
    ]

    for (search, found) in searches {
      tab.type("Search", search)
      wait(1s)
      expect titles(tab) == found
    }

    tab.click("Reset")
    tab.click("Filter by Status")
    tab.click("Withdrawn")
    expect titles(tab) == ["crib"]
    tab.click("Removed")
    expect titles(tab) == ["crib", "Éclair tin"] and tab.is_visible("1–2 of 2")
  })
}

test "a search for a day goes by the reader's time zone, as the table does" {
  play(() => {
    _ = give(joined("ann"), "Lamp")
    tab = open_blank_tab()
    tab.set_time_zone("Pacific/Honolulu")
    tab.visit("/organize?show=posts")
    sign_in_by_form(tab, "admin", "a-password")
    tab.type("Search", "Feb 28")
    wait(1s)
    expect tab.texts(css("td")) == ["Lamp", "ann", "Taking requests", "Feb 28, 2027"]
  })
}
