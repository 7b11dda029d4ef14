import test_tabs { css }
import unicode
import server/scenarios { wait }
import ./account
import ./helpers {
  cancel_hike, drive, id_of, invited, joined, lees_hike, member, phones_seen, rename, ride,
  setting_phone, signed_in, withdraw,
}
import ./hikes
import ./main { play }
import ./people
import ./roles { Role }

with scenarios

test "a member gives a name and a number, which their driver sees until they remove it"
    with test_tabs {
  play(() => {
    ((lee, hike), ann) = (lees_hike(travel: :driver(2)), member("ann"))
    ride(ann, hike)
    tab = ann.open_tab("/account")
    tab.type("Name", "Ann Park")
    tab.type("Phone (optional)", "ask me")
    tab.click("Save details")
    expect tab.is_visible("Enter a phone number, such as 07700 900123.")
    tab.type("Phone (optional)", "+44 7700 900123")
    tab.click("Save details")

    drivers_tab = lee.open_tab("/hikes/{hike}")
    expect drivers_tab.texts(css(".car li .name, .car li .phone"))
      == ["Ann Park", "+44 7700 900123"]
    expect drivers_tab.attribute(css(".phone"), "href") == "tel:+447700900123"

    for unsure in ["07700 900123 / 01632 960123", "555-1234 555-9876", "+44 (020) 7946 0000"] {
      tab.type("Phone (optional)", unsure)
      tab.click("Save details")
      drivers_tab.reload()
      expect drivers_tab.texts(css(".phone:not([href])")) == [unsure]
    }

    tab.type("Phone (optional)", "")
    tab.click("Save details")
    expect phones_seen(lee, hike).is_empty()
  })
}

test "numbers are shared within a car and with the leader, until a day after the hike" {
  play(() => {
    (lee, hike) = lees_hike(travel: :driver(1))
    (ann, bo, cy, di) = (member("ann"), member("bo"), member("cy"), member("di"))
    for i, person in [lee, ann, bo, cy, di] { _ = person.send(setting_phone(person, "5550{i}")) }
    ride(ann, hike)
    drive(bo, hike, 1)
    ride(cy, hike)
    ride(di, hike)
    expect phones_seen(lee, hike) == ["55501", "55502", "55503", "55504"]
    expect phones_seen(ann, hike) == ["55500"]
    expect phones_seen(bo, hike) == ["55500", "55503"]
    expect phones_seen(di, hike).is_empty() and phones_seen(signed_in("admin"), hike).is_empty()

    withdraw(cy, hike)
    expect phones_seen(cy, hike).is_empty() and phones_seen(di, hike) == ["55500", "55502"]

    wait(142h)
    expect phones_seen(lee, hike).size == 3
    wait(1h)
    expect phones_seen(lee, hike).is_empty() and phones_seen(ann, hike).is_empty()
  })
}

test "a canceled hike shares no numbers" {
  play(() => {
    ((lee, hike), ann) = (lees_hike(travel: :driver(1)), member("ann"))
    _ = lee.send(setting_phone(lee, "55500"))
    ride(ann, hike)
    cancel_hike(lee, hike)
    expect phones_seen(ann, hike).is_empty()
  })
}

test "a leader who withdraws still sees the numbers, but not once they're demoted" {
  play(() => {
    ((lee, hike), ann) = (lees_hike(), member("ann"))
    for i, person in [lee, ann] { _ = person.send(setting_phone(person, "5550{i}")) }
    drive(ann, hike, 1)
    withdraw(lee, hike)
    expect phones_seen(lee, hike) == ["55501"] and phones_seen(ann, hike).is_empty()

    lee_id = lee.send(Server.hikes.one(hike)).viewer_id
    signed_in("admin").send(Server.people.set_role(lee_id, :member))
    expect phones_seen(lee, hike).is_empty()
  })
}

// ## Names

test "a member can't take another's name, but a newcomer can, and keeps it" {
  play(() => {
    (bo, cy, nia, admin) = (member("bo"), member("cy"), joined("nia"), signed_in("admin"))
    expect rename(cy, "Cy")
    expect not rename(bo, " cY ") and bo.send(Server.account.my_name()) == "bo"
    expect rename(bo, "BO") and rename(bo, "Cy B")

    expect rename(nia, "Cy")
    admin.send(Server.people.let_in(id_of(admin, "nia")))
    for person in [nia, cy] {
      expect person.send(setting_phone(person, "55501")) == Profile { name: "Cy", phone: "55501" }
    }
  })
}

// README.md gives this limit.
test "the check doesn't pair Turkish capitals" {
  play(() => {
    expect rename(member("ann"), "Işık") and rename(member("bo"), "IŞIK")
  })
}

test "the form says that a name is taken, and saves neither it nor the number" with test_tabs {
  play(() => {
    (bo, _) = (member("bo"), member("cy"))
    tab = bo.open_tab("/account")
    tab.type("Name", "Cy")
    tab.type("Phone (optional)", "55501")
    tab.click("Save details")
    expect tab.texts(css(".field-error"))
      == ["Someone in the club already has that name. Add a surname or an initial."]
    expect bo.send(Server.profile.mine()) == Profile { name: "bo", phone: none }
  })
}

test "someone can still be invited under a member's name" {
  play(() => {
    (admin, _) = (signed_in("admin"), member("cy"))
    admin.send(Server.people.invite("cy", "cyrus@example.com", :member))
    expect admin.send(Server.people.list()).count(it => it.name == "cy") == 2
  })
}

table Name    | words: Str {
  ann_park    | "Ann Park"
  annpark     | "AnnPark"
  zoe         | "Zoë Ås"
  plain_zoe   | "Zoe As"
  of_disabled | "Di Left"
  of_invited  | "Ivy New"
}

type Spelling = plain | capitals | small | padded | spread | odd_spaces

fn spelled(name: Name, spelling: Spelling) -> Text {
  match spelling {
    :plain => name.words
    :capitals => unicode.upper(name.words)
    :small => unicode.lower(name.words)
    :padded => "  {name.words} "
    :spread => name.words.replace(" ", "   ")
    :odd_spaces => name.words.replace(" ", "\u{a0}\t")
  }
}

type Renamings = List<(Role, Name, Spelling)> where 40 <= it.size <= 50

test "a change of name is refused just when it would give two of the club one name" (
  renamings: Renamings,
) {
  play(() => {
    (admin, (di, di_id)) = (signed_in("admin"), invited("di"))
    expect rename(di, Name.of_disabled.words)
    admin.send(Server.people.set_disabled(di_id, true))
    admin.send(Server.people.invite(Name.of_invited.words, "ivy@example.com", :member))

    // There's one person of each role.
    clients = [joined("nia"), member("bo"), invited("lee", :leader).0, admin]
    var names = Map<Role, Name>()
    for (role, name, spelling) in renamings {
      is_taken = name is :of_disabled | :of_invited
        or names.any((other, theirs) => other != :newcomer and theirs == name)
      is_allowed = role == :newcomer or names.get(role) == name or not is_taken

      (client, typed) = (clients[Int(role)], spelled(name, spelling))
      old_name = client.send(Server.account.my_name())
      expect rename(client, typed) == is_allowed
      expect client.send(Server.account.my_name()) == if is_allowed { typed } else { old_name }
      if is_allowed { names[role] = name }
    }
  })
}
