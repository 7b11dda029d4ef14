// What happens to people's sign-ups while they're out of the club.
import calls { Edit }
import test_tabs { BrowserTab, css }
import server/members
import server/saved_state
import server/scenarios { TestClient, kill, start, wait }
import ../share/hike { CarChange, Choice }
import ./helpers {
  AccountChange, Line, anns_hike, cancel_hike, change_account, changing, disable, drive, enable,
  id_of, invited, lees_hike, lines_of, mail_after, member, own_sign_up, phones_seen, ride,
  ridge_walk, seating_of, setting_phone, signed_in, three_car_hike, wait_until_it_sets_off,
}
import ./hikes
import ./leading { NewHike }
import ./main { play, scene_settings }
import ./people
import ./sign_ups { OwnSignUp }

with scenarios

const at_first = "[ann lee bo cy] dee eve"
const without_ann = "[dee lee bo] cy eve"
const full_hike_lines = 6  // of history, one for each sign-up

// Returns Lee, who leads it, and the hike's id.
fn full_hike() -> (TestClient, Text) {
  (lee, hike) = lees_hike(limit: 4)
  drive(member("ann"), hike, 3)
  for name in ["bo", "cy"] { ride(member(name), hike) }
  drive(member("dee"), hike, 2)
  ride(member("eve"), hike)
  wait(1m)  // for the mail about those
  expect seating_of(lee, hike) == at_first
  (lee, hike)
}

const ann_left = Line {
  actor: "lee",
  deed: :put_on_hold("ann"),
  promoted: ["dee"],
  bumped: ["cy"],
  car_changes: [CarChange { driver: "dee", riders: ["lee", "bo"] }],
}

test "a disabled driver's places go to a car that can come, and those who move are told" {
  play(() => {
    (lee, hike) = full_hike()
    (ann, bo, dee) = (signed_in("ann"), signed_in("bo"), signed_in("dee"))
    for i, driver in [ann, dee] { _ = driver.send(setting_phone(driver, "5550{i}")) }
    expect phones_seen(lee, hike) == ["55500", "55501"] and phones_seen(bo, hike) == ["55500"]

    mail = mail_after(hike, () => disable(lee, "ann"))
    expect seating_of(lee, hike) == without_ann
    expect mail
      == ["lee new_driver dee", "bo new_driver dee", "cy lost_place", "dee got_place lee bo"]
    expect phones_seen(lee, hike) == ["55501"] and phones_seen(bo, hike) == ["55501"]

    expect mail_after(hike, () => disable(lee, "ann")).is_empty()
    expect lines_of(lee, hike, after: full_hike_lines) == [ann_left]
  })
}

test "a driver who's enabled after a restart has her turn, her offer and her note" {
  play(() => {
    ((lee, hike), ann) = (full_hike(), signed_in("ann"))
    own = own_sign_up(ann, hike)
    choice = Choice { ..own.choice, note: "Red van" }
    _ = ann.send(Server.sign_ups.change(hike, own.turn, Edit.of(own.choice, choice)))
    _ = mail_after(hike, () => disable(lee, "ann"))
    kill()
    start([])
    expect seating_of(lee, hike) == without_ann

    expect mail_after(hike, () => enable(lee, "ann")) == [
      "lee new_driver ann",
      "ann got_place lee bo cy",
      "bo new_driver ann",
      "cy got_place ann",
      "dee lost_place",
    ]
    expect seating_of(lee, hike) == at_first
    expect own_sign_up(signed_in("ann"), hike) == OwnSignUp { ..own, choice }
    expect lines_of(lee, hike, after: full_hike_lines) == [
      ann_left,
      Line {
        actor: "lee",
        deed: :took_off_hold("ann"),
        promoted: ["cy"],
        bumped: ["dee"],
        car_changes: [CarChange { driver: "ann", riders: ["lee", "bo"] }],
      },
    ]
  })
}

test "a rider who's made a newcomer again is on hold until he's let in" {
  play(() => {
    (lee, hike) = full_hike()
    change_account(signed_in("admin"), id_of(lee, "bo"), :demote)
    expect seating_of(lee, hike) == "[ann lee cy] [dee] eve"

    disable(lee, "bo")
    enable(lee, "bo")
    expect seating_of(lee, hike) == "[ann lee cy] [dee] eve"
    expect lines_of(lee, hike, after: full_hike_lines)
      == [Line { actor: "Admin", deed: :put_on_hold("bo"), promoted: ["dee"] }]

    change_account(lee, id_of(lee, "bo"), :let_in)
    expect seating_of(lee, hike) == at_first
  })
}

test "a leader may enable someone whom an admin disabled, and each line names who did it" {
  play(() => {
    (lee, hike) = anns_hike()
    disable(signed_in("admin"), "ann")
    enable(lee, "ann")
    expect seating_of(lee, hike) == "[lee bo cy ann] dee"
    expect lines_of(lee, hike, after: 5) == [
      Line { actor: "Admin", deed: :put_on_hold("ann"), promoted: ["dee"] },
      Line { actor: "lee", deed: :took_off_hold("ann"), bumped: ["dee"] },
    ]
  })
}

test "a hike that has set off or been canceled stays as it stood, whoever leaves or returns" {
  (is_canceled, was_out) = (each(false, true), each(false, true))
  play(() => {
    (lee, hike) = full_hike()
    if was_out { disable(lee, "ann") }
    _ = mail_after(hike, () => if is_canceled {
      cancel_hike(lee, hike)
    } else {
      wait_until_it_sets_off()
    })

    lines = lines_of(lee, hike, after: full_hike_lines)

    mail = mail_after(hike, () => if was_out { enable(lee, "ann") } else { disable(lee, "ann") })
    expect seating_of(lee, hike) == if was_out { without_ann } else { at_first }
    expect mail == if is_canceled and was_out { ["ann canceled"] } else { [] }
    expect lines_of(lee, hike, after: full_hike_lines) == lines
  })
}

test "a leader who disables one of their own riders is told of their car like anyone else" {
  play(() => {
    (lee, hike) = three_car_hike()
    expect mail_after(hike, () => disable(lee, "ann"))
      == ["lee new_riders bo hal", "hal got_place lee"]
    expect seating_of(lee, hike) == "[lee bo hal] [cy dee eve] [fay gus]"
  })
}

test "a leader who loses or gets a place by what they do to an account is told" {
  play(() => {
    (lee, hike) = lees_hike()
    drive(member("ann"), hike, 1)
    wait(1m)  // for the mail about that
    expect mail_after(hike, () => disable(lee, "ann")) == ["lee lost_place"]
    expect mail_after(hike, () => enable(lee, "ann")) == ["lee got_place ann", "ann got_place lee"]
  })
}

test "a disabled driver's riders change car, and stay there when he's back" {
  play(() => {
    (lee, hike) = three_car_hike()
    expect mail_after(hike, () => disable(lee, "cy"))
      == ["dee new_driver fay", "eve new_driver fay", "fay new_riders dee eve gus"]
    expect seating_of(lee, hike) == "[lee ann bo] [fay dee eve gus] hal"

    expect mail_after(hike, () => enable(lee, "cy")) == ["cy got_place"]
    expect seating_of(lee, hike) == "[lee ann bo] [cy] [fay dee eve gus] hal"
  })
}

test "holds don't count toward anyone's 20 changes" {
  play(() => {
    (lee, hike) = full_hike()
    for _ in 0..20 {
      disable(lee, "ann")
      enable(lee, "ann")
    }

    for person in [lee, signed_in("ann")] {
      expect person.send(changing(person, hike, :driver(4))).travel == :driver(4)
    }
  })
}

test "an account is never disabled without its hold, even if the server crashes or its disk fails" {
  set_time_limit(5m)
  play(() => {
    (lee, hike) = full_hike()
    call = Server.people.set_disabled(id_of(lee, "ann"), true)
    _ = simulate(() => lee.post_call(call))
    if lee.send(Server.people.list()).any(it => it.is_disabled) {
      expect seating_of(lee, hike) == without_ann
        and lines_of(lee, hike, after: full_hike_lines) == [ann_left]
    } else {
      expect seating_of(lee, hike) == at_first
        and lines_of(lee, hike, after: full_hike_lines).is_empty()
    }
  })
}

test "someone who's invited as a newcomer, and then again as a member, is in the club" {
  play(() => {
    (lee, hike) = lees_hike()
    signed_in("admin").send(Server.people.invite("ann", "ann@example.com", :newcomer))
    wait(1h)
    ann = member("ann")
    _ = ann.send(setting_phone(ann, "55500"))
    drive(ann, hike, 1)
    expect seating_of(lee, hike) == "[ann lee]" and phones_seen(lee, hike) == ["55500"]
  })
}

// ## Data from before there were holds

fn main_on_old_data() -> u8 {
  if Env.get("LEAVER") is some(id) {
    disable_without_holds(id) catch _ { return 1 }
  }

  main.main()
}

fn disable_without_holds(id: Str) {
  with saved_state.Store = database.open(state.store_options) {
    database.change(rules.no_caller(), (_, tx) => {
      members.disable(edit tx, id, members.allowed_by_app(), database)
    })

    database.close()
  }
}

test "someone who was already out goes on hold as the server starts, on open hikes alone"
    with test_tabs {
  has_set_off = each(false, true)
  scenarios.run(main_on_old_data, settings: scene_settings().map(it => it[..]), () => {
    ((lee, hike), ann) = (full_hike(), signed_in("ann"))
    _ = ann.send(setting_phone(ann, "55500"))
    if has_set_off { wait_until_it_sets_off() }

    mail = mail_after(hike, () => start(["LEAVER={id_of(lee, "ann")}"]))
    expect mail_after(hike, () => start([])).is_empty()
    expect phones_seen(lee, hike).is_empty()
    if has_set_off {
      expect seating_of(lee, hike) == at_first
        and mail.is_empty()
        and lines_of(lee, hike, after: full_hike_lines).is_empty()
    } else {
      expect seating_of(lee, hike) == without_ann
      expect mail
        == ["lee new_driver dee", "bo new_driver dee", "cy lost_place", "dee got_place lee bo"]
      expect lines_of(lee, hike, after: full_hike_lines) == [Line { ..ann_left, actor: "" }]
      expect lee.open_tab("/hikes/{hike}").is_visible("The app put ann's sign-up on hold.")
    }

    enable(lee, "ann")
    expect seating_of(lee, hike) == at_first and phones_seen(lee, hike) == ["55500"]
  })
}

// ## On the page

fn on_hold(tab: BrowserTab) -> List<Text> {
  tab.texts(css(".on-hold .name, .on-hold small, .on-hold .badge"))
}

test "an open screen lists those on hold apart, and counts and forecasts without them"
    with test_tabs {
  play(() => {
    ((lee, hike), ann) = (full_hike(), signed_in("ann"))
    _ = ann.send(setting_phone(ann, "55500"))
    tab = lee.open_tab("/hikes/{hike}")
    expect not tab.is_visible("On hold")

    for name in ["eve", "ann"] { disable(lee, name) }
    wait(15s)
    expect tab.is_visible("On hold") and on_hold(tab) == ["ann", "Offers 3 seats", "eve"]
    expect tab.texts(css(".car .name")) == ["dee", "lee", "bo"]
    expect tab.texts(css(".waiting .name")) == ["cy"]
    expect tab.texts(css(".stats dd")) == ["3 of 4", "1", "0", "1"]
    expect tab.is_visible("There's one place left, and the driver would take it.")
    expect member("fay").open_tab("/hikes/{hike}").is_visible("You'd be 2nd on the waiting list.")

    for name in ["eve", "ann"] { enable(lee, name) }
    wait(15s)
    expect not tab.is_visible("On hold")
    expect tab.texts(css(".history p"))[..10] == [
      "lee took ann's sign-up off hold.",
      "cy got a place.",
      "dee went back to the waiting list.",
      "lee and bo moved to ann's car.",
      "lee took eve's sign-up off hold.",
      "lee put ann's sign-up on hold.",
      "dee got a place.",
      "cy went back to the waiting list.",
      "lee and bo moved to dee's car.",
      "lee put eve's sign-up on hold.",
    ]
  })
}

test "a member who's back after a hike has closed finds it among hers, with herself on hold"
    with test_tabs {
  is_canceled = each(false, true)
  play(() => {
    (lee, hike) = full_hike()
    disable(lee, "ann")
    if is_canceled { cancel_hike(lee, hike) } else { wait_until_it_sets_off() }
    enable(lee, "ann")

    tab = signed_in("ann").open_tab("/")
    tab.click("Mine")
    tab.click("Ridge Walk")
    expect on_hold(tab) == ["ann", "You", "Offers 3 seats"]
    expect tab.is_visible("They were out of the club when this list closed.")
    expect tab.texts(css(".car .name")).join(" ") == if is_canceled { "" } else { "dee lee bo" }
  })
}

// ## Whatever is done to the accounts

type Who = ann | bo | cy

type AccountChanges = List<(Who, AccountChange)> where 20 <= it.size <= 30

test "a coming hike lists just those who are in the club, and a closed one keeps its lists" (
  changes: AccountChanges,
) {
  set_time_limit(5m)
  play(() => {
    (admin, (lee, _)) = (signed_in("admin"), invited("lee", :leader))
    hike_ids = [2, 3, 6, 7].map(day => {
      lee.send(Server.leading.post(NewHike { details: ridge_walk(limit: 3, day) }))
    })

    accounts = Who.all.map(who => invited(who.name))
    for seats, (client, _) in accounts {
      _ = client.send(setting_phone(client, "55501"))
      for hike in hike_ids {
        if seats == 0 { ride(client, hike) } else { drive(client, hike, seats) }
      }
    }

    cancel_hike(lee, hike_ids[1])
    wait(23h)  // The first has now set off.
    first_pages = hike_ids.map(hike => lee.send(Server.hikes.one(hike)))
    for (who, change) in changes {
      change_account(admin, accounts[Int(who)].1, change)
      everyone = admin.send(Server.people.list())
      in_club = everyone.filter(it => not it.is_disabled and it.role != :newcomer).map(it => it.id)
      for first in first_pages {
        page = lee.send(Server.hikes.one(first.id))
        expect page.contacts == first.contacts.filter(it => in_club.has(it.member_id))
        if page.status is :open {
          listed = page.lineup.plan.drivers + page.lineup.plan.riders + page.lineup.plan.waiting
          expect listed.sorted_by(it => it.turn) == first.queue.filter(it => in_club.has(it.id))
          expect page.lineup.cars().flat_map(car => car.riders).sorted_by(it => it.turn)
            == page.lineup.plan.riders
        } else {
          expect page.lineup.plan == first.lineup.plan
            and page.queue == first.queue
            and page.lineup.rides == first.lineup.rides
        }
      }
    }
  })
}
