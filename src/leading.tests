import calls { ExportCall }
import test_tabs { css }
import server/scenarios { TestClient, wait }
import ./helpers {
  Line, anns_hike, at_the_pub, cancel_hike, invited, lees_hike, lines_of, mail_after, member,
  own_sign_up, ride, ridge_walk, seating_of, signed_in, signing_up, update_hike, withdraw,
}
import ./hikes
import ./main { play }

with scenarios

test "a leader posts a hike, once its mistakes are put right" with test_tabs {
  play(() => {
    tab = invited("lee", :leader).0.open_tab("/")
    expect tab.is_visible("No hikes are planned yet.")
    tab.click("Post a hike")
    tab.type("Name of the hike", "Ridge Walk")
    tab.type("Cars leave at", "2027-02-27T08:00")
    tab.type("Meeting place", "Station car park")
    tab.type("Group limit, with drivers", "1")
    tab.click("Post hike")
    expect tab.texts(css(".field-error")) == ["Choose a limit from 2 to 60 people."]

    tab.type("Group limit, with drivers", "8")
    tab.click("Post hike")
    expect tab.texts(css(".field-error")) == ["That time has already passed."]

    tab.type("Cars leave at", "2027-03-06T08:00")
    tab.click("I can drive")
    tab.type("Spare seats, not counting yours", "3")
    tab.click("Post hike")
    expect tab.is_visible("Ridge Walk") and tab.is_visible("You're going, and driving")
    expect tab.texts(css(".stats dd")) == ["1 of 8", "1", "3", "0"]
  })
}

test "a member can't post a hike" with test_tabs {
  play(() => {
    (ann, _) = invited("ann")
    expect not ann.open_tab("/").is_visible("Post a hike")
    expect ann.open_tab("/post").is_visible("Only a leader can post a hike.")
    expect ann.send(Server.leading.post(NewHike { details: ridge_walk() })) fails e
      and e.kind is :forbidden
  })
}

test "a leader is told who a new limit would move" with test_tabs {
  play(() => {
    (lee, hike) = lees_hike(limit: 3, travel: :driver(4))
    for name in ["ann", "bo", "cy"] { ride(member(name), hike) }
    tab = lee.open_tab("/hikes/{hike}")
    tab.click("Edit hike")
    tab.type("Group limit, with drivers", "9")
    expect tab.texts(css(".forecast")) == ["cy would get a place."]
    tab.type("Group limit, with drivers", "2")
    expect tab.texts(css(".forecast")) == ["bo would go back to the waiting list."]
    tab.click("Save")
    expect tab.address() == "/hikes/{hike}" and seating_of(lee, hike) == "[lee ann] bo cy"
  })
}

test "only its own leader or an admin can edit or cancel a hike" with test_tabs {
  play(() => {
    (_, hike) = lees_hike()
    for other in [member("ann"), invited("max", :leader).0] {
      expect not other.open_tab("/hikes/{hike}").is_visible("Edit hike")
      expect not other.open_tab("/hikes/{hike}/edit").is_visible("Save")
      expect update_hike(other, hike, ridge_walk(limit: 2)) fails e and e.kind is :forbidden
      expect cancel_hike(other, hike) fails e and e.kind is :forbidden
    }

    update_hike(signed_in("admin"), hike, ridge_walk(limit: 2))
    cancel_hike(signed_in("admin"), hike)
  })
}

test "a canceled hike shows nobody as going, and takes no more changes" with test_tabs {
  play(() => {
    (lee, hike) = lees_hike(travel: :driver(2))
    tab = lee.open_tab("/hikes/{hike}/edit")
    tab.type("Reason, for those who have signed up", "Ice on the ridge.")
    tab.click("Cancel hike")
    tab.click("Yes, cancel it")
    expect tab.texts(css(".alert")) == ["This hike has been canceled: Ice on the ridge."]
    expect tab.count(css(".car, .own-place")) == 0 and not tab.is_visible("Edit hike")

    canceled = "This hike has been canceled."
    expect ride(member("ann"), hike) fails e and e.message == canceled
    expect withdraw(lee, hike) fails e and e.message == canceled
    expect update_hike(lee, hike, ridge_walk(day: 7)) fails e and e.message == canceled
  })
}

test "a hike can't be moved into the past, or out of it" {
  play(() => {
    (lee, hike) = lees_hike()
    expect update_hike(lee, hike, ridge_walk(day: 1)) fails e and e.message == has_passed
    update_hike(lee, hike, ridge_walk(day: 2))
    wait(23h)
    closed = "This hike has already set off."
    expect update_hike(lee, hike, ridge_walk(day: 9)) fails e and e.message == closed
    expect cancel_hike(lee, hike) fails e and e.message == closed
  })
}

test "a screen that shows a hike's old date can't sign up, save or cancel" {
  play(() => {
    ((lee, hike), ann) = (lees_hike(), member("ann"))
    (joining, seen) = (signing_up(ann, hike, :rider), lee.send(Server.hikes.one(hike)))
    update_hike(signed_in("admin"), hike, ridge_walk(day: 7))

    saving = Server.leading.update(hike, Edit.of(seen.details, ridge_walk(limit: 4)))
    canceling = Server.leading.cancel(Seen.of(seen.meeting), "Rain on Saturday.")
    expect ann.send(joining) fails e and e.message.contains("has just changed")
    expect lee.send(saving) fails e and e.code == "changed_elsewhere"
    expect lee.send(canceling) fails e and e.code == "changed_elsewhere"
  })
}

test "a new title, grade, length and description are shown, with no mail and no line"
    with test_tabs {
  play(() => {
    (lee, hike) = anns_hike()
    scramble = Details {
      ..ridge_walk(limit: 4),
      title: "Summit Scramble",
      grade: :strenuous,
      length: "30 km",
      description: "Bring crampons.",
    }

    expect mail_after(hike, () => update_hike(lee, hike, scramble)).is_empty()
    expect lines_of(lee, hike).size == 5

    tab = signed_in("ann").open_tab("/hikes/{hike}")
    for text in ["Summit Scramble", "Strenuous", "30 km", "Bring crampons."] {
      expect tab.screen().contains(text)
    }
  })
}

test "a new limit and a new meeting place in one save each get their line and their mail" {
  play(() => {
    (lee, hike) = anns_hike()
    mail = mail_after(hike, () => update_hike(lee, hike, Details { ..at_the_pub(), limit: 3 }))
    expect seating_of(lee, hike) == "[lee bo cy] ann dee"
    expect lines_of(lee, hike, after: 5) == [
      Line { actor: "lee", deed: :changed_limit(3), bumped: ["ann"] },
      Line { actor: "lee", deed: :changed_meeting },
    ]
    expect mail.sorted() == [
      "ann lost_place", "ann new_meeting", "bo new_meeting", "cy new_meeting", "dee new_meeting",
    ]
  })
}

// The call has a text of `limit` characters. A longer one wouldn't fit its type, so that's written
// into the request.
fn check_limit<T: Owned>(client: TestClient, limit: Int, call: ExportCall<T>) {
  longest = "é".repeat(limit)
  expect call.body.contains(longest)
  expect client.post(call.path, call.body.replace(longest, "{longest}é")).status() == 400
  expect client.post(call.path, call.body).status() == 200
}

test "limits count characters, not bytes" {
  play(() => {
    (lee, hike) = anns_hike()
    (seen, own) = (lee.send(Server.hikes.one(hike)), own_sign_up(lee, hike))
    for (limit, details) in [
      (80, Details { ..seen.details, title: "é".repeat(80) }),
      (120, Details { ..seen.details, meeting_place: "é".repeat(120) }),
      (40, Details { ..seen.details, length: "é".repeat(40) }),
      (4_000, Details { ..seen.details, description: "é".repeat(4_000) }),
    ] {
      check_limit(lee, limit, Server.leading.update(hike, Edit.of(seen.details, details)))
      expect lee.send(Server.hikes.one(hike)).details == details
      update_hike(lee, hike, seen.details)
    }

    noting = Edit.of(own.choice, Choice { ..own.choice, note: "é".repeat(120) })
    check_limit(lee, 120, Server.sign_ups.change(hike, own.turn, noting))
    check_limit(lee, 200, Server.leading.cancel(Seen.of(seen.meeting), "é".repeat(200)))
  })
}
