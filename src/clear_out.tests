import tasks
import test_tabs { css }
import server/scenarios { Checkpoint, TestClient, checkpoint, stored_rows, wait }
import ./helpers {
  Plan, Street, ask_for, candidate, closed_street, give, has_changed, headlines, invited,
  leave_line, line_of, listed, offer_count, offer_everything, offer_next, sees_address, shown_to,
  turn_down, wait_for_closing,
}
import ./main { play }
import ./offers
import ./posts

with scenarios

// Ann's five posts have closed. Bo, Cy and Di asked for the lamp, the desk and the crib, Bo and Cy
// for the vase, and nobody for the rug. Bo's star is on the crib.
fn attic() -> Street {
  closed_street([
    Plan { title: "Lamp", askers: [:bo, :cy, :di] },
    Plan { title: "Desk", askers: [:bo, :cy, :di] },
    Plan { title: "Vase", askers: [:bo, :cy] },
    Plan { title: "Crib", askers: [:bo, :cy, :di], starred_by: :bo },
    Plan { title: "Rug" },
  ])
}

const first_list: List<Text> = ["Crib to bo", "Vase to cy", "Lamp to di", "Desk to bo"]
const has_nothing = "You have nothing to offer right now."

// Di is alone in the line for Ed's kettle. Returns its id.
fn closed_kettle(ed: TestClient, di: TestClient) -> Text {
  kettle = give(ed, "Kettle")
  ask_for(di, kettle)
  wait_for_closing()
  kettle
}

test "looking changes nothing, and confirming makes an ordinary offer of each item" {
  play(() => {
    street = attic()
    Street { ann, bo, cy, di, lamp, .. } = street
    (desk, vase, crib) = (street.post("Desk"), street.post("Vase"), street.post("Crib"))
    (rows, since, seen) = (stored_rows("posts"), checkpoint(), shown_to(ann))
    expect listed(ann) == first_list and stored_rows("posts") == rows

    wait(1h)
    confirmed_at = Moment.from_ms(Clock.now().ms())  // A reply has only whole milliseconds.
    ann.send(Server.clear_out.confirm(seen))
    offered = "You've been offered something"
    expect headlines("bo", since).sorted() == ["{offered}: Crib", "{offered}: Desk"]
    expect headlines("cy", since) == ["{offered}: Vase"]
    expect headlines("di", since) == ["{offered}: Lamp"]
    for (id, holder) in [(crib, 0), (vase, 1), (lamp, 2), (desk, 0)] {
      for i, asker in [bo, cy, di] { expect sees_address(asker, id) == (i == holder) }
      expect ann.send(Server.offers.handover(id))?.held_until is some(end)
        and confirmed_at + 24h <= end < confirmed_at + 24h + 1s
    }

    expect line_of(ann, lamp) == "di 0, bo 1, cy 1" and line_of(ann, desk) == "bo 1, cy 1, di 1"
    expect ann.send(Server.clear_out.confirm(seen)) fails e and e.message == has_nothing
    expect offer_everything(ann) fails e and e.message == has_nothing

    turn_down(di, lamp)
    turn_down(bo, desk)
    expect listed(ann) == ["Lamp to bo", "Desk to di"]
  })
}

test "nothing is offered if another giver's offer has changed who would get what" {
  play(() => {
    Street { ann, di, ed, .. } = attic()
    kettle = closed_kettle(ed, di)
    (seen, since) = (shown_to(ann), checkpoint())
    offer_next(ed, kettle)
    expect ann.send(Server.clear_out.confirm(seen)) fails e and e.message == has_changed
    expect offer_count(ann) == 0
    expect ["bo", "cy", "di"].flat_map(name => headlines(name, since))
      == ["You've been offered something: Kettle"]
    expect listed(ann) == ["Crib to bo", "Vase to cy", "Lamp to bo", "Desk to cy"]
    offer_everything(ann)
    expect offer_count(ann) == 4
  })
}

test "nothing is offered if a post has joined the list or left it" {
  has_joined = each(false, true)
  play(() => {
    street = attic()
    (Street { ann, ed, .. }, desk) = (street, street.post("Desk"))
    ask_for(ed, give(ann, "Sofa"))
    seen = shown_to(ann)
    if has_joined {
      wait_for_closing()
    } else {
      ann.send(Server.posts.withdraw(desk, Seen.of(:ranked)))
    }

    expect ann.send(Server.clear_out.confirm(seen)) fails e and e.message == has_changed
    expect offer_count(ann) == 0
  })
}

test "only the giver confirms, and a change that moves nobody's item doesn't stop them" {
  play(() => {
    street = attic()
    (Street { ann, bo, di, .. }, crib) = (street, street.post("Crib"))
    confirming = Server.clear_out.confirm(shown_to(ann))
    for other in [bo, invited("olga", :organizer).0] {
      expect other.send(confirming) fails e and e.message == has_nothing
    }

    expect offer_count(ann) == 0
    leave_line(di, crib)
    ann.send(confirming)
    expect offer_count(ann) == 4
  })
}

test "a change of order alone doesn't stop a confirmation" {
  play(() => {
    Street { ann, cy, lamp, .. } = attic()
    seen = shown_to(ann)
    leave_line(cy, lamp)
    expect listed(ann) == ["Crib to bo", "Lamp to di", "Vase to cy", "Desk to bo"]
    ann.send(Server.clear_out.confirm(seen))
    expect line_of(ann, lamp) == "cy 0 (passed), di 0, bo 1"
  })
}

test "the star of someone who has left doesn't put their post first" {
  play(() => {
    street = attic()
    (Street { ann, bo, .. }, crib) = (street, street.post("Crib"))
    leave_line(bo, crib)
    expect listed(ann) == ["Vase to bo", "Crib to cy", "Lamp to di", "Desk to bo"]
    offer_everything(ann)
  })
}

test "two confirmations and a single offer race, and just one of them is saved" {
  play(() => {
    Street { ann, lamp, .. } = attic()
    confirming = Server.clear_out.confirm(shown_to(ann))
    racing = [
      ann.new_call(confirming),
      ann.new_call(confirming),
      ann.new_call(Server.offers.offer(candidate(ann, lamp))),
    ]

    simulate(only: [], () => {
      worked = tasks.map_index(3, i => racing[i].send().status() == 200)
      expect worked.count(it => it) == 1 and offer_count(ann) == if worked[2] { 1 } else { 4 }
    })
  })
}

// Returns how many offers were made.
fn check_all_or_none(ann: TestClient, since: Checkpoint) -> Int {
  wait(20m)

  // A crash can have an email sent twice.
  emails = ["bo", "cy", "di"].map(name => Int(Set.of(headlines(name, since)).size))
  made = offer_count(ann)
  expect (made == 0 and emails == [0, 0, 0]) or (made == 4 and emails == [2, 1, 1])
  made
}

test "all of the offers and their emails follow or none, even if the server crashes" {
  set_time_limit(5m)
  play(() => {
    ann = attic().ann
    (confirming, since) = (Server.clear_out.confirm(shown_to(ann)), checkpoint())
    _ = simulate(() => ann.post_call(confirming))
    _ = check_all_or_none(ann, since)
  })
}

// The test above tries a sample of the faults, which may have none that comes this early.
test "no offer or email follows if the server crashes before the offers are saved" {
  play(() => {
    ann = attic().ann
    (confirming, since) = (Server.clear_out.confirm(shown_to(ann)), checkpoint())
    _ = simulate(replay: "crash(Disk.write_at, 1)", () => ann.post_call(confirming))
    expect check_all_or_none(ann, since) == 0
  })
}

// ## Through the page

test "a giver looks, cancels and confirms, and the button comes back after a pass" with test_tabs {
  play(() => {
    street = attic()
    (Street { ann, bo, di, lamp, .. }, desk) = (street, street.post("Desk"))
    tab = ann.open_tab("/giving")
    tab.click("Offer everything")
    expect tab.texts(css("dialog li")) == first_list
    tab.click("Cancel")
    expect offer_count(ann) == 0 and tab.count(css("dialog")) == 0

    tab.click("Offer everything")
    tab.click("Make 4 offers")
    expect tab.is_visible("You've made 4 offers.") and not tab.is_visible("Offer everything")
    expect offer_count(ann) == 4 and tab.count(css("dialog")) == 0
    expect bo.open_tab("/requests").texts(css(".stats dt, .stats dd"))[2..]
      == ["Gifts received", "0", "Offers you hold", "2", "Your star", "Crib"]

    turn_down(di, lamp)
    turn_down(bo, desk)
    wait(4s)
    tab.click("Offer everything")
    expect tab.texts(css("dialog li")) == ["Lamp to bo", "Desk to di"]
  })
}

test "a giver whose list is out of date is told so, and shown the new one" with test_tabs {
  play(() => {
    Street { ann, di, ed, .. } = attic()
    kettle = closed_kettle(ed, di)
    tab = ann.open_tab("/giving")
    tab.click("Offer everything")
    offer_next(ed, kettle)
    wait(4s)
    expect tab.texts(css("dialog li")) == first_list
    tab.click("Make 4 offers")
    expect tab.is_visible(has_changed) and offer_count(ann) == 0
    expect tab.texts(css("dialog li")) == ["Crib to bo", "Vase to cy", "Lamp to bo", "Desk to cy"]
    tab.click("Make 4 offers")
    expect offer_count(ann) == 4
  })
}

test "an old screen says that there's nothing left to offer" with test_tabs {
  play(() => {
    ann = attic().ann
    tab = ann.open_tab("/giving")
    tab.click("Offer everything")
    offer_everything(ann)
    wait(4s)
    tab.click("Make 4 offers")
    expect tab.is_visible(has_nothing) and tab.texts(css("dialog li, dialog button")) == ["Cancel"]
  })
}

test "a confirmation whose reply is lost is made once, with no complaint" with test_tabs {
  play(() => {
    ann = attic().ann
    tab = ann.open_tab("/giving")
    tab.click("Offer everything")
    tab.set_network(:lost_reply(1))
    tab.click("Make 4 offers")
    wait(45s)
    expect offer_count(ann) == 4 and tab.count(css("dialog")) == 0
  })
}
