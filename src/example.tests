// README.md's example, step by step. If this has to change, so does that.
import test_tabs { BrowserTab, css, open_tab }
import server/scenarios { checkpoint, wait }
import ./helpers { mailed_code }
import ./main { play }

// Returns their own browser's tab, once they're signed in.
fn join_by_form(name: Str) -> BrowserTab {
  (tab, since) = (open_tab("/", browser: name), checkpoint())
  tab.click("Create an account")
  tab.type("Email", "{name.lower_ascii()}@example.com")
  tab.type("Name", name)
  tab.type("Password", "a-password")
  tab.click("Join")
  tab.type("Code", mailed_code(name, since))
  tab.click("Join")
  tab
}

test "Ann and Bo join, and she gives him a lamp" with scenarios, test_tabs {
  play(() => {
    ann = join_by_form("Ann")
    ann.click("Give something")
    ann.type("What is it?", "Lamp")
    ann.type("Closing time", "2027-03-01T10:05")
    ann.type("Pickup address", "12 Elm Street")
    ann.click("Post it")

    bo = join_by_form("Bo")
    bo.click("Lamp")
    bo.click("Ask for this")
    bo.click("Put my star here")
    wait(66m)
    expect ann.is_visible("Bo is next in line") and not bo.is_visible("12 Elm Street")

    ann.click("Offer it to Bo")
    wait(4s)
    expect bo.is_visible("12 Elm Street")
    ann.click("Record the pickup")
    ann.click("Yes, they did")
    expect ann.is_visible("It found a good home")
    bo.click("My requests")
    expect bo.texts(css(".stats dt, .stats dd"))[2..4] == ["Gifts received", "1"]
  })
}
