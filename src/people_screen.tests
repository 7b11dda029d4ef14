// What People shows on screens of any size. These tests need Chromium.
import test_tabs { BoundingBox, BrowserTab, css, in_row }
import server/scenarios
import ./helpers { id_of, invited, joined_at, signed_in }
import ./main { play }
import ./people
import ./roles { Role }

with scenarios, test_tabs

test "on a phone, a leader tells newcomers apart by their whole addresses" {
  set_time_limit(2m)
  play(() => {
    addresses = [
      "sarah.jones@example.com",
      "sarah.jones@stranger.example",
      "{"s".repeat(58)}@example.com",
    ]
    for address in addresses { _ = joined_at("Sarah Jones", address) }
    office = invited("lee", :leader).0.open_tab("/people")
    for width in [320, 360, 390] {
      office.resize(width, 800)
      expect office.texts(css(".list small")) == addresses
      expect not office.overflows_horizontally(css("html, main, .list small"))
    }

    office.click("Let sarah.jones@example.com in")
    expect office.texts(css(".list small")) == addresses[1..]
  })
}

// Names go up to 100 characters and addresses up to 254, with or without a place to break them.
type Fill = Text where it is "w" | "i" | "ab-"
type NameSize = Int where 1 <= it <= 100
type PartSize = Int where 1 <= it <= 59
type Width = Int where 320 <= it <= 1_400

fn word(fill: Fill, size: Int) -> Text { "{fill.repeat(size).first_bytes(size - 1)}x" }

fn address_of(first: Str, fill: Fill, size: Int) -> Text {
  part = word(fill, size)
  "{first}{part}@{part}.{part}.{part}.example"
}

// Nothing is cut off, or has to be scrolled sideways. The table lets a menu's button overhang its
// cell, so that only has to be inside the window.
fn check_is_whole(office: BrowserTab, width: Int) {
  holders = css("html, main, main :is(li, li *, td:not(:has(button)), td *)")
  expect not office.overflows_horizontally(holders)
  for box in office.bounding_boxes(css("main :is(li, li *, td, td *)")) {
    expect box.x >= 0.0 and box.x + box.width <= F64(width)
  }
}

test "at any width, a leader can read a newcomer's whole address and press either button" (
  fill: Fill,
  name_size: NameSize,
  part_size: PartSize,
  drawn_width: Width,
) {
  set_time_limit(5m)
  play(() => {
    (name, lee) = (word(fill, name_size), invited("lee", :leader).0)
    addresses = [address_of("nia", fill, part_size), address_of("oscar", fill, 59)]
    for address in addresses { _ = joined_at(name, address) }
    office = lee.open_tab("/people")
    widths = [320, drawn_width, 800]
    for width in widths {
      office.resize(width, 800)
      expect office.texts(css(".list small")) == addresses
      check_is_whole(office, width)

      parts = office.bounding_boxes(css(".list small, .list button"))
      for i, part in parts { expect not parts[..i].any(it => it.overlaps(part)) }
      for button in office.bounding_boxes(css(".list button")) {
        expect button.width >= 44.0 and button.height >= if width <= 800 { 44.0 } else { 24.0 }
      }
    }

    // Someone who was turned away is in the table, and can still be let in from there.
    for address in addresses { office.click("Turn {address} away") }
    for width in widths {
      office.resize(width, 800)
      expect addresses.all(address => office.is_visible(address))
      check_is_whole(office, width)
    }
  })
}

// ## Roles and badges

fn are_apart(a: BoundingBox, b: BoundingBox) -> Bool {
  not a.overlaps(BoundingBox {
    x: b.x - 2.0,
    y: b.y - 2.0,
    width: b.width + 4.0,
    height: b.height + 4.0,
  })
}

// Someone's row has each of these words on one line, and none touches another.
fn check_role_and_badges(office: BrowserTab, address: Str, words: [Text]) {
  boxes = words.map(it => office.bounding_box(in_row(address, css("td *", text: it))))
  for i, box in boxes {
    expect box.height < 30.0 and boxes[..i].all(other => are_apart(box, other))
  }
}

test "on a phone, a role is shown whole, with its badges clear of it" {
  set_time_limit(2m)
  play(() => {
    (admin, (_, cy)) = (signed_in("admin"), invited("cy"))
    admin.send(Server.people.set_disabled(cy, true))
    admin.send(Server.people.invite("Pat", "pat@example.com", :leader))
    office = admin.open_tab("/people")
    for width in [320, 360, 390] {
      office.resize(width, 800)
      check_role_and_badges(office, "cy@example.com", ["member", "disabled"])
      check_role_and_badges(office, "pat@example.com", ["leader", "invited"])
      check_is_whole(office, width)
    }

    office.click("Change pat@example.com")
    office.click("Disable")
    for width in [320, 360, 390] {
      office.resize(width, 800)
      check_role_and_badges(office, "pat@example.com", ["leader", "invited", "disabled"])
      check_is_whole(office, width)
    }
  })
}

const badge_sets: List<List<Text>> = [["disabled"], ["invited"], ["invited", "disabled"]]

test "at any width, every role is whole and clear of any badges, whatever else is in the table" (
  fill: Fill,
  name_size: NameSize,
  part_size: PartSize,
  drawn_width: Width,
) {
  set_time_limit(5m)
  play(() => {
    admin = signed_in("admin")
    var rows = List<(Text, List<Text>)>()
    for role in Role.all {
      for badges in badge_sets {
        // Unless they're disabled, a newcomer waits above the table.
        if role is :newcomer and not badges.has("disabled") { continue }
        (login, is_invited) = ("{role.name}{rows.size}", badges.has("invited"))
        if is_invited {
          admin.send(Server.people.invite(word(fill, name_size), "{login}@example.com", role))
        } else {
          _ = invited(login, role)
        }

        admin.send(Server.people.set_disabled(id_of(admin, login), badges.has("disabled")))
        rows.push(("{login}@example.com", [Text(role.name)] + badges))
      }
    }

    admin.send(Server.people.invite("Nia", address_of("nia", fill, part_size), :member))
    office = admin.open_tab("/people")
    for width in [320, drawn_width] {
      office.resize(width, 800)
      for (address, words) in rows { check_role_and_badges(office, address, words) }
      check_is_whole(office, width)
    }
  })
}
