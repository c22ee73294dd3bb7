// Getting from one screen to another.
import test_tabs { css }
import server/scenarios
import ./account { joined }
import ./main { play }
import ./people { invited }
import ./posts { give }

with scenarios, test_tabs

test "the Board tab opens the board, by mouse, touch or keyboard" {
  way = each("mouse", "touch", "keyboard")
  play(() => {
    (bo, (olga, _)) = (joined("bo"), invited("olga", :organizer))
    lamp: Text = "/posts/{give(joined("ann"), "Lamp")}"
    starts: List<Text> = ["/requests", "/giving", "/how-it-works", lamp, "/organize"]
    for start in starts {
      tab = (if start == "/organize" { olga } else { bo }).open_tab(start)
      match way {
        "mouse" => tab.click("Board")
        "touch" => {
          tab.resize(390, 800)
          tab.tap("Board")
        }
        else => {
          tab.focus(css(".brand"))
          tab.press("tab")
          expect tab.is_focused("Board")
          tab.press("enter")
        }
      }

      expect tab.address() == "/" and tab.texts(css("h1")) == ["Looking for a good home"]
      expect tab.texts(css("nav [aria-current=page]")) == ["Board"]
      tab.close()
    }
  })
}
