import test_tabs { BrowserTab, open_tab }
import server/scenarios { anonymous, checkpoint }
import ./helpers { joined, mailed_code, post_join, sign_in_by_form }
import ./main { play }

fn join_by_form(tab: BrowserTab, name: Str) {
  tab.click("Create an account")
  tab.type("Email", "{name}@example.com")
  tab.type("Name", name)
  tab.type("Password", "a-password")
  since = checkpoint()
  tab.click("Join")
  tab.type("Code", mailed_code(name, since))
  tab.click("Join")
}

test "signing in takes the right password, which its owner can change" with scenarios, test_tabs {
  play(() => {
    (_, tab) = (joined("ann"), open_tab("/"))
    sign_in_by_form(tab, "ann", "a-wrong-one")
    expect tab.is_visible("Those details don't match an account.")
    sign_in_by_form(tab, "ann", "a-password")
    tab.visit("/account")
    tab.type("Current password", "a-password")
    tab.type("New password", "another-password")
    tab.click("Change password")
    expect tab.is_visible("Your password has been changed.")
  })
}

test "nobody joins without the code that was mailed to their address" with scenarios {
  play(() => {
    since = checkpoint()
    _ = post_join("ann", "ann@example.com", none)
    code = mailed_code("ann", since)
    expect post_join("bo", "bo@example.com", code).contains("That code is wrong")
    expect anonymous().send(Server.account.sign_in("bo@example.com", "a-password")) fails _
  })
}

test "an address that doesn't exist says so, once a visitor has signed in"
    with scenarios, test_tabs {
  play(() => {
    tab = open_tab("/nowhere")
    join_by_form(tab, "ann")
    expect tab.is_visible("See all hikes")
    tab.click("Your account")
    tab.click("Sign out")
    expect tab.is_visible("Sign in")
  })
}
