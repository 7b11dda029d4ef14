// Scenes run the real main on a simulated network, disk and clock. helpers.tests has what they
// share.
import test_tabs { css, open_tab }
import server/scenarios { checkpoint, wait }
import ./helpers { joined }  // so that stet eval has it
import ./helpers { mail_to, mailed_code, sign_in_by_form }

// Starts the server and runs a scene.
pub fn play(scene: fn()) {
  scenarios.run(main, settings: scene_settings().map(it => it[..]), scene)
}

// These add an admin, and send the mail to a fake relay.
pub fn scene_settings() -> List<Text> {
  [
    "ADMIN_EMAIL=admin@example.com",
    "ADMIN_PASSWORD=a-password",
    "SMTP={scenarios.mail_relay_address("smtp")}",
    "MAIL_FROM=app@example.com",
    "SITE_URL=https://app.example",
  ]
}

test "the example in README.md goes as it says" with scenarios, test_tabs {
  play(() => {
    (tab, since) = (open_tab("/"), checkpoint())
    sign_in_by_form(tab, "admin", "a-password")
    tab.click("People")
    guests = [("Ann", "ann"), ("Bo", "bo"), ("Cy", "cy")]
    for (name, login) in guests {
      tab.click("Invite someone")
      tab.type("Their name", name)
      tab.type("Their email", "{login}@example.com")
      tab.click("Invite")
    }

    tab.click("Hikes")
    tab.click("Post a hike")
    tab.type("Name of the hike", "Ridge Walk")
    tab.type("Cars leave at", "2027-03-09T08:00")
    tab.type("Meeting place", "Station car park")
    tab.type("Group limit, with drivers", "6")
    tab.click("Post hike")
    expect tab.is_visible("You're 1st on the waiting list")

    for (_, login) in guests {
      tab.visit("/reset#{mailed_code(login, since)}")
      tab.type("Password", "a-password")
      tab.click("Set password")
      tab.click("Sign in with it")
      sign_in_by_form(tab, login, "a-password")
      tab.click("Ridge Walk")
      if login == "cy" {
        expect tab.texts(css(".waiting .name")) == ["Admin", "Ann", "Bo"]
        tab.click("I can drive")
        tab.type("Spare seats, not counting yours", "2")
        expect tab.screen().contains("You'd bring Admin and Ann along.")
      }

      tab.click("Sign up")
    }

    expect tab.texts(css(".car .name")) == ["Cy", "Admin", "Ann"]
    expect tab.texts(css(".waiting .name")) == ["Bo"]
    wait(1m)
    for rider in ["admin", "ann"] {
      expect mail_to(rider, since).count(it => it.contains("You're in Cy's car.")) == 1
    }
  })
}
