import test_tabs { BrowserTab, css }
import server/scenarios
import ./helpers {
  Street, ask_for, closed_lamp, give, hand_over, joined, leave_line, offer_next, put_star,
  wait_for_closing,
}
import ./main { play }

with scenarios, test_tabs

// Bo passed on the lamp, which Cy picked up. Bo has been offered the crib, is behind Cy's star for
// the desk, and has starred the sofa, which is still open.
fn busy_street() -> Street {
  street = closed_lamp()
  Street { ann, bo, cy, lamp, .. } = street
  leave_line(bo, lamp)
  hand_over(ann, lamp)
  (crib, desk, sofa) = (give(ann, "Crib"), give(ann, "Desk"), give(ann, "Sofa", 80h))
  for id in [crib, desk, sofa] { ask_for(bo, id) }
  ask_for(cy, desk)
  put_star(cy, desk)
  put_star(bo, sofa)
  wait_for_closing()
  offer_next(ann, crib)
  street
}

fn group(tab: BrowserTab, heading: Str, part: Str = "a") -> List<Text> {
  tab.texts(css("section[aria-label='{heading}'] {part}"))
}

test "my requests are grouped by where I stand" {
  play(() => {
    Street { bo, cy, .. } = busy_street()
    tab = bo.open_tab("/requests")
    expect tab.texts(css(".stats dd")) == ["3", "0", "1", "Sofa"]
    expect tab.texts(css("a[href='/requests'] .count")) == ["1"]
    expect group(tab, "Offered to you") == ["Crib"]
    expect group(tab, "Waiting to hear") == ["Sofa", "Desk"]
    expect group(tab, "Waiting to hear", ".badge") == ["Your star", "Asked", "In line"]
    expect tab.is_visible("From ann · 1 neighbor ahead of you")
    expect group(tab, "Earlier", ".badge") == ["Passed"]
    expect cy.open_tab("/requests").texts(css(".stats dd")) == ["1", "1", "0", "Desk"]
  })
}

test "my giveaways say what's waiting for me" {
  play(() => {
    tab = busy_street().ann.open_tab("/giving")
    expect tab.texts(css("a[href='/giving'] .count")) == ["2"]
    expect group(tab, "Waiting for you", "small")
      == ["2 requests · cy is next", "1 request · Offered to bo"]
    expect group(tab, "On the board") == ["Sofa"]
    expect group(tab, "Earlier", "small") == ["2 requests · Went to cy"]
  })
}

test "a newcomer's lists say how to begin" {
  play(() => {
    tab = joined("ann").open_tab("/requests")
    expect tab.texts(css(".stats dd")) == ["0", "0", "0", "Free"] and tab.count(css(".count")) == 0
    expect tab.has_text(css(".empty"), "You haven't asked for anything yet.")
    tab.click("My giveaways")
    expect tab.has_text(css(".empty"), "You haven't posted anything yet.")
  })
}

test "on a phone, a row's badges come right under its words" {
  play(() => {
    Street { ann, bo, .. } = busy_street()
    for tab in [bo.open_tab("/requests"), ann.open_tab("/giving")] {
      tab.resize(390, 800)
      (lines, badges) = (tab.bounding_boxes(css("li small")), tab.bounding_boxes(css(".badges")))
      expect lines.size == 4 and badges.size == 4
      for i, line in lines { expect (badges[i].y - line.y - line.height).abs() < 1.0 }
    }
  })
}
