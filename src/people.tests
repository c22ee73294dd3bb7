import calls { Seen }
import tasks
import test_tabs { css }
import server/scenarios { anonymous, checkpoint, stored_rows, wait }
import ../share/item { Item }
import ./account
import ./board
import ./helpers {
  Street, ask_for, candidate, closed_lamp, gifts_in_next_line, give, hand_over, headlines, id_of,
  invited, joined, mailed_code, new_post, offered_lamp, put_star, sees_address, signed_in,
  starred_title, take_down, wait_for_closing,
}
import ./main { play }
import ./moderation
import ./offers
import ./people
import ./posts
import ./requests
import ./reset

test "an admin invites someone as an organizer, demotes them, and disables them"
    with scenarios, test_tabs {
  play(() => {
    (office, since) = (signed_in("admin").open_tab("/people"), checkpoint())
    office.type("Their name", "ann")
    office.type("Their email", "ann@example.com")
    office.type("Their role", "organizer")
    office.click("Invite")
    anonymous().send(Server.reset.set_password(mailed_code("ann", since), "a-password"))

    ann = signed_in("ann")
    expect ann.send(Server.people.list()).size == 2
    office.click("Change ann@example.com")
    office.click("Make neighbor")
    expect ann.send(Server.people.list()) fails e and e.kind is :forbidden
    office.click("Change ann@example.com")
    office.click("Disable")
    office.click("Disable and remove posts")
    expect ann.send(Server.people.list()) fails e and e.kind is :signed_out
  })
}

test "withdrawing an invitation ends its link, and frees its address" with scenarios, test_tabs {
  play(() => {
    (office, since) = (invited("olga", :organizer).0.open_tab("/people"), checkpoint())
    office.type("Their name", "di")
    office.type("Their email", "di@example.com")
    office.click("Invite")
    code = mailed_code("di", since)
    expect office.texts(css("tr:has(.badge) :is(td:first-child, .badge)")) == ["di", "Invited"]

    office.click("Change di@example.com")
    office.click("Withdraw invitation")
    expect office.texts(css("td:first-child")) == ["Admin", "olga"]
    expect anonymous().send(Server.reset.set_password(code, "a-password")) fails e
      and e.kind is :invalid
    expect joined("di").send(Server.account.my_name()) == "di"
  })
}

test "organizers can't give a role, or change their equals or an admin" with scenarios {
  play(() => {
    ((ann, _), _) = (invited("ann", :organizer), invited("bo", :organizer))
    inviting = Server.people.invite("cy", "cy@example.com", :organizer)
    expect ann.send(inviting) fails e and e.kind is :forbidden
    for person in ann.send(Server.people.list()) {
      expect ann.send(Server.people.set_disabled(person.id, true)) fails e and e.kind is :forbidden
    }
  })
}

test "an admin can disable another, even the first, but not themselves" with scenarios {
  play(() => {
    ((ann, ann_id), first) = (invited("ann", :admin), signed_in("admin"))
    ann.send(Server.people.set_disabled(id_of(ann, "admin"), true))
    expect first.send(Server.people.list()) fails e and e.kind is :signed_out
    expect ann.send(Server.people.set_disabled(ann_id, true)) fails e and e.kind is :forbidden
  })
}

test "disabling a giver ends their offers and frees their askers' stars, for good" with scenarios {
  play(() => {
    (Street { ann, bo, cy, lamp, .. }, (olga, _)) = (offered_lamp(), invited("olga", :organizer))
    (crib, vase, desk) = (give(ann, "Crib", 90h), give(ann, "Vase"), give(bo, "Desk", 90h))
    for id in [crib, vase] { ask_for(cy, id) }
    put_star(cy, crib)
    ask_for(ann, desk)
    wait_for_closing()
    hand_over(ann, vase)

    since = checkpoint()
    olga.send(Server.people.set_disabled(id_of(olga, "ann"), true))
    expect headlines("bo", since) == ["An offer to you has ended: Lamp"]
    expect not sees_address(bo, lamp) and starred_title(bo) is none and starred_title(cy) is none
    expect gifts_in_next_line(bo, cy) == 1

    olga.send(Server.people.set_disabled(id_of(olga, "ann"), false))
    ann_again = signed_in("ann")
    expect ann_again.send(Server.requests.mine(desk))?.standing == :asked
    for id in [lamp, crib] {
      expect ann_again.send(Server.posts.one(id)).removal_reason
        == "The giver's account was disabled"
    }
  })
}

test "disabling removes each unfinished post with its reports, and leaves finished ones"
    with scenarios {
  play(() => {
    (Street { ann, bo, lamp, .. }, admin) = (offered_lamp(), signed_in("admin"))
    [ranked, unclaimed, taken, withdrawn, removed] =
      List.filled_by(5, _ => give(ann, "Vase")) else never
    ids = [lamp, ranked, unclaimed, give(ann, "Crib", 90h), taken, withdrawn, removed]
    for id in ids { bo.send(Server.moderation.report(id, "It's ugly")) }
    for id in [ranked, taken] { ask_for(bo, id) }
    ann.send(Server.posts.withdraw(withdrawn, Seen.of(:open)))
    take_down(admin, removed, "Rude")
    wait_for_closing()
    hand_over(ann, taken)

    admin.send(Server.people.set_disabled(id_of(admin, "ann"), true))
    expect ids.map(id => admin.send(Server.posts.one(id)).status)
      == [:removed, :removed, :removed, :removed, :picked_up, :withdrawn, :removed]
    expect admin.send(Server.posts.one(removed)).removal_reason == "Rude"
    expect admin.send(Server.moderation.reported()).posts.map(it => it.id) == [taken, withdrawn]
    expect stored_rows("pickups").is_empty()
  })
}

test "a disabled asker keeps their place and can be offered the item, but isn't emailed"
    with scenarios {
  play(() => {
    (Street { ann, lamp, .. }, (olga, _)) = (closed_lamp(), invited("olga", :organizer))
    since = checkpoint()
    olga.send(Server.people.set_disabled(id_of(olga, "bo"), true))
    first = candidate(ann, lamp)
    expect first.value.name == "bo"
    ann.send(Server.offers.offer(first))
    wait(23h)
    expect ann.send(Server.offers.move_on(first)) fails e
      and e.message == "Give them 24 hours before you move on."
    wait(1h)
    ann.send(Server.offers.move_on(first))
    expect candidate(ann, lamp).value.name == "cy"
    expect headlines("bo", since).is_empty()
  })
}

test "a disabling that's refused removes no post" with scenarios {
  play(() => {
    ((olga, _), (pat, pat_id)) = (invited("olga", :organizer), invited("pat", :organizer))
    lamp = give(pat, "Lamp")
    expect olga.send(Server.people.set_disabled(pat_id, true)) fails e and e.kind is :forbidden
    expect pat.send(Server.posts.one(lamp)).status is :open
  })
}

test "the People screen warns that disabling removes posts" with scenarios, test_tabs {
  is_confirmed = each(false, true)
  play(() => {
    (lamp, admin) = (give(joined("ann"), "Lamp"), signed_in("admin"))
    tab = admin.open_tab("/people")
    tab.click("Change ann@example.com")
    tab.click("Disable")
    expect tab.screen().contains("This also removes all of their unfinished posts.")
    tab.click(if is_confirmed { "Disable and remove posts" } else { "Cancel" })
    expect tab.is_visible("Disabled") == is_confirmed
    expect (admin.send(Server.posts.one(lamp)).status is :removed) == is_confirmed
  })
}

test "all of a disabling happens or none, even if the server crashes or its disk fails"
    with scenarios {
  set_time_limit(5m)
  play(() => {
    (Street { ann, lamp, .. }, admin) = (offered_lamp(), signed_in("admin"))
    (crib, ann_id, since) = (give(ann, "Crib"), id_of(admin, "ann"), checkpoint())
    _ = simulate(() => admin.post_call(Server.people.set_disabled(ann_id, true)))
    wait(20m)

    is_disabled = admin.send(Server.people.list()).any(it => it.is_disabled)
    for id in [lamp, crib] {
      expect (admin.send(Server.posts.one(id)).status is :removed) == is_disabled
    }

    expect headlines("bo", since).has("An offer to you has ended: Lamp") == is_disabled
  })
}

test "a post that's made just as its giver is disabled doesn't stay on the board" with scenarios {
  play(() => {
    (ann, admin) = (joined("ann"), signed_in("admin"))
    racing = [
      admin.new_call(Server.people.set_disabled(id_of(admin, "ann"), true)),
      ann.with_slow_body(each(0s, 1s))
        .new_call(Server.posts.add(new_post(Item { title: "Lamp" }), Clock.now() + 2h)),
    ]

    simulate(only: [], () => {
      expect tasks.map_index(2, i => racing[i].send().status())[0] == 200
      expect admin.send(Server.board.list()).total == 0
    })
  })
}
