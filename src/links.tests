// Getting from one screen to another.
import test_tabs { css }
import server/scenarios { TestClient }
import ./helpers { Street, give, invited, joined, offered_lamp, signed_in }
import ./main { play }
import ./moderation

with scenarios, test_tabs

test "the Board tab opens the board, by mouse, touch or keyboard" {
  way = each("mouse", "touch", "keyboard")
  play(() => {
    (bo, (olga, _)) = (joined("bo"), invited("olga", :organizer))
    lamp: Text = "/posts/{give(joined("ann"), "Lamp")}"
    starts: List<Text> = ["/requests", "/giving", "/how-it-works", lamp, "/organize"]
    for start in starts {
      tab = (if start == "/organize" { olga } else { bo }).open_tab(start)
      match way {
        "mouse" => tab.click("Board")
        "touch" => {
          tab.resize(390, 800)
          tab.tap("Board")
        }
        else => {
          tab.focus(css(".brand"))
          tab.press("tab")
          expect tab.is_focused("Board")
          tab.press("enter")
        }
      }

      expect tab.address() == "/" and tab.texts(css("h1")) == ["Looking for a good home"]
      expect tab.texts(css("nav [aria-current=page]")) == ["Board"]
      tab.close()
    }
  })
}

test "each tab opens its own screen, and is then the current one" {
  tabs = [
    ("Board", "Looking for a good home"),
    ("My requests", "My requests"),
    ("My giveaways", "My giveaways"),
    ("How it works", "How it works"),
    ("Organize", "Organize"),
  ]

  play(() => {
    tab = signed_in("admin").open_tab("/account")
    expect tab.texts(css("header nav a")) == tabs.map(it => Text(it.0))
    for (label, heading) in tabs {
      tab.click(label)
      expect tab.texts(css("h1")) == [heading]
      expect tab.texts(css("header nav [aria-current=page]")) == [label]
    }
  })
}

// A link to a new screen fails this until that screen is listed, and so has its own links tested.
test "every link that a giver, an asker or an organizer is shown leads to a screen" {
  person = each("giver", "asker", "organizer")
  play(() => {
    Street { ann, bo, lamp, .. } = offered_lamp()
    crib = give(ann, "Crib")
    bo.send(Server.moderation.report(lamp, "It sparks"))
    (client, own_screens): (TestClient, List<Text>) = match person {
      "giver" => (ann, ["/posts/{crib}/edit"])
      "asker" => (bo, [])
      else => (signed_in("admin"), ["/organize", "/organize?show=posts", "/people"])
    }

    screens = own_screens
      + ["/", "/requests", "/giving", "/how-it-works", "/account", "/give"]
      + ["/posts/{lamp}", "/posts/{crib}"]
    leading_elsewhere = css("a:not({screens.map(it => "[href='{it}']").join(", ")})")
    for screen in screens {
      tab = client.open_tab(screen)
      expect tab.is_visible("Account menu")  // The error page doesn't have this.
      expect tab.count(css("a")) > 0 and tab.texts(leading_elsewhere) == []
      tab.close()
    }
  })
}
