import test_tabs { css }
import server/scenarios { wait }
import ./helpers {
  cancel_hike, invited, lees_hike, member, ride, ridge_walk, seating_of, signed_in, signing_up,
  update_hike, withdraw,
}
import ./hikes
import ./main { play }

with scenarios

test "a leader posts a hike, once its mistakes are put right" with test_tabs {
  play(() => {
    tab = invited("lee", :leader).0.open_tab("/")
    expect tab.is_visible("No hikes are planned yet.")
    tab.click("Post a hike")
    tab.type("Name of the hike", "Ridge Walk")
    tab.type("Cars leave at", "2027-02-27T08:00")
    tab.type("Meeting place", "Station car park")
    tab.type("Group limit, with drivers", "1")
    tab.click("Post hike")
    expect tab.texts(css(".field-error")) == ["Choose a limit from 2 to 60 people."]

    tab.type("Group limit, with drivers", "8")
    tab.click("Post hike")
    expect tab.texts(css(".field-error")) == ["That time has already passed."]

    tab.type("Cars leave at", "2027-03-06T08:00")
    tab.click("I can drive")
    tab.type("Spare seats, not counting yours", "3")
    tab.click("Post hike")
    expect tab.is_visible("Ridge Walk") and tab.is_visible("You're going, and driving")
    expect tab.texts(css(".stats dd")) == ["1 of 8", "1", "3", "0"]
  })
}

test "a member can't post a hike" with test_tabs {
  play(() => {
    (ann, _) = invited("ann")
    expect not ann.open_tab("/").is_visible("Post a hike")
    expect ann.open_tab("/post").is_visible("Only a leader can post a hike.")
    expect ann.send(Server.leading.post(NewHike { details: ridge_walk() })) fails e
      and e.kind is :forbidden
  })
}

test "a leader is told who a new limit would move" with test_tabs {
  play(() => {
    (lee, hike) = lees_hike(limit: 3, travel: :driver(4))
    for name in ["ann", "bo", "cy"] { ride(member(name), hike) }
    tab = lee.open_tab("/hikes/{hike}")
    tab.click("Edit hike")
    tab.type("Group limit, with drivers", "9")
    expect tab.texts(css(".forecast")) == ["cy would get a place."]
    tab.type("Group limit, with drivers", "2")
    expect tab.texts(css(".forecast")) == ["bo would go back to the waiting list."]
    tab.click("Save")
    expect tab.address() == "/hikes/{hike}" and seating_of(lee, hike) == "[lee ann] bo cy"
  })
}

test "only its own leader or an admin can edit or cancel a hike" with test_tabs {
  play(() => {
    (_, hike) = lees_hike()
    for other in [member("ann"), invited("max", :leader).0] {
      expect not other.open_tab("/hikes/{hike}").is_visible("Edit hike")
      expect not other.open_tab("/hikes/{hike}/edit").is_visible("Save")
      expect update_hike(other, hike, ridge_walk(limit: 2)) fails e and e.kind is :forbidden
      expect cancel_hike(other, hike) fails e and e.kind is :forbidden
    }

    update_hike(signed_in("admin"), hike, ridge_walk(limit: 2))
    cancel_hike(signed_in("admin"), hike)
  })
}

test "a canceled hike shows nobody as going, and takes no more changes" with test_tabs {
  play(() => {
    (lee, hike) = lees_hike(travel: :driver(2))
    tab = lee.open_tab("/hikes/{hike}/edit")
    tab.type("Reason, for those who have signed up", "Ice on the ridge.")
    tab.click("Cancel hike")
    tab.click("Yes, cancel it")
    expect tab.texts(css(".alert")) == ["This hike has been canceled: Ice on the ridge."]
    expect tab.count(css(".car, .own-place")) == 0 and not tab.is_visible("Edit hike")

    canceled = "This hike has been canceled."
    expect ride(member("ann"), hike) fails e and e.message == canceled
    expect withdraw(lee, hike) fails e and e.message == canceled
    expect update_hike(lee, hike, ridge_walk(day: 7)) fails e and e.message == canceled
  })
}

test "a hike can't be moved into the past, or out of it" {
  play(() => {
    (lee, hike) = lees_hike()
    expect update_hike(lee, hike, ridge_walk(day: 1)) fails e and e.message == has_passed
    update_hike(lee, hike, ridge_walk(day: 2))
    wait(23h)
    closed = "This hike has already set off."
    expect update_hike(lee, hike, ridge_walk(day: 9)) fails e and e.message == closed
    expect cancel_hike(lee, hike) fails e and e.message == closed
  })
}

test "a screen that shows a hike's old date can't sign up, save or cancel" {
  play(() => {
    ((lee, hike), ann) = (lees_hike(), member("ann"))
    (joining, seen) = (signing_up(ann, hike, :rider), lee.send(Server.hikes.one(hike)))
    update_hike(signed_in("admin"), hike, ridge_walk(day: 7))

    saving = Server.leading.update(hike, Edit.of(seen.details, ridge_walk(limit: 4)))
    canceling = Server.leading.cancel(Seen.of(seen.meeting), "Rain on Saturday.")
    expect ann.send(joining) fails e and e.message.contains("has just changed")
    expect lee.send(saving) fails e and e.code == "changed_elsewhere"
    expect lee.send(canceling) fails e and e.code == "changed_elsewhere"
  })
}
