// These read back what a hike's screen and the lists of hikes show.
import test_tabs { BrowserTab, css, open_blank_tab }
import server/scenarios { becomes_true, wait }
import ./helpers {
  cancel_hike, drive, invited, lees_hike, member, ride, ridge_walk, sign_in_by_form, signed_in,
  update_hike, withdraw,
}
import ./leading { NewHike }
import ./main { play }
import ./people

with scenarios

// Gives the number going, the cars, the free seats and the number waiting.
fn figures(tab: BrowserTab) -> List<Text> { tab.texts(css(".stats dd")) }

fn meter(tab: BrowserTab) -> List<Int> {
  ["driver", "rider", "free", "seatless"].map(kind => tab.count(css(".places .place-{kind}")))
}

fn driver_wanted(tab: BrowserTab) -> List<Text> {
  tab.texts(css(".driver-wanted strong, .driver-wanted p"))
}

test "a hike shows its cars, its waiting list, and who one more driver would bring" with test_tabs {
  play(() => {
    (_, hike) = lees_hike(limit: 8, travel: :driver(1))
    riders = ["zoe", "ann", "bo", "cy", "di", "ed"].map(member)
    for rider in riders { ride(rider, hike) }
    drive(member("flo"), hike, 2)

    tab = riders[1].open_tab("/hikes/{hike}")
    expect figures(tab) == ["5 of 8", "2", "0", "3"] and meter(tab) == [2, 3, 0, 3]
    expect tab.texts(css(".car:not(.own) .name")) == ["lee", "zoe"]
    expect tab.texts(css(".car.own .name")) == ["flo", "ann", "bo"]
    expect tab.texts(css(".who:has(.badge)")) == ["ann You"]
    expect tab.texts(css(".seats-taken")) == ["1 of 1 seat taken", "2 of 2 seats taken"]
    expect tab.texts(css(".waiting .position, .waiting .name")).join(" ") == "1 cy 2 di 3 ed"
    expect tab.is_visible("There's room in the group, but the cars are full.")
    expect driver_wanted(tab) == [
      "One more driver could bring 2 more people along",
      "With 2 spare seats, that's cy and di.",
    ]
  })
}

test "seats beyond the limit aren't shown as free" with test_tabs {
  play(() => {
    (lee, hike) = lees_hike(limit: 3, travel: :driver(4))
    tab = lee.open_tab("/hikes/{hike}")
    expect figures(tab) == ["1 of 3", "1", "2", "0"] and meter(tab) == [1, 0, 2, 0]
    expect driver_wanted(tab)[1] == "Nobody is waiting for a seat."

    ride(member("ann"), hike)
    tab.reload()
    expect driver_wanted(tab)[1] == "There's one place left, and the driver would take it."

    ride(member("bo"), hike)
    drive(member("cy"), hike, 3)
    tab.reload()
    expect figures(tab) == ["3 of 3", "1", "0", "1"] and meter(tab) == [1, 2, 0, 0]
    expect tab.is_visible("2 of 4 seats taken") and tab.is_visible("Offers 3 seats")
    expect tab.is_visible("The group has reached its limit.")
    expect driver_wanted(tab)[1] == "The group is full."
  })
}

test "an open screen follows a driver's withdrawal" with test_tabs {
  play(() => {
    ((lee, hike), ann) = (lees_hike(), member("ann"))
    drive(ann, hike, 2)
    tab = lee.open_tab("/hikes/{hike}")
    expect figures(tab) == ["2 of 8", "1", "1", "0"] and meter(tab) == [1, 1, 1, 5]

    withdraw(ann, hike)
    expect becomes_true(15s, () => tab.is_visible("Nobody can go until someone offers a car."))
    expect figures(tab) == ["0 of 8", "0", "0", "1"]
    expect driver_wanted(tab)[0] == "One more driver could bring 1 more person along"
  })
}

test "a hike's time is shown in the reader's zone" with test_tabs {
  play(() => {
    (lee, hike) = lees_hike()
    expect lee.open_tab("/hikes/nowhere").is_visible("There's no such hike.")

    tab = open_blank_tab()
    tab.set_time_zone("Europe/Berlin")
    tab.visit("/hikes/{hike}")
    sign_in_by_form(tab, "lee", "a-password")
    expect tab.texts(css(".facts li"))
      == ["Saturday, March 6, 2027 at 9:00 AM", "Station car park", "Led by lee", "Moderate"]
  })
}

test "each screen promises a seat just while its driver is in the club" with test_tabs {
  (is_list, is_disabled) = (each(true, false), each(true, false))
  play(() => {
    ((lee, hike), (ann, ann_id), admin) = (lees_hike(), invited("ann"), signed_in("admin"))
    drive(ann, hike, 2)
    tab = lee.open_tab(if is_list { "/" } else { "/hikes/{hike}" })
    for is_out in [false, true, false] {
      if is_disabled {
        admin.send(Server.people.set_disabled(ann_id, is_out))
      } else {
        admin.send(Server.people.set_role(ann_id, if is_out { :newcomer } else { :member }))
      }

      wait(15s)
      expect tab.is_visible("You're going, in ann's car") != is_out
      expect tab.is_visible("You're 1st on the waiting list") == is_out
      expect tab.count(css(".alert")) == 0
    }
  })
}

// ## The lists of hikes

test "the list is in order of date, with the reader's standing and what each hike needs"
    with test_tabs {
  play(() => {
    ((lee, no_car), ann) = (lees_hike(), member("ann"))
    [full, roomy, canceled] = [(2, 20), (8, 3), (8, 13)].map(((limit, day)) => {
      lee.send(Server.leading.post(NewHike { details: ridge_walk(limit, day), travel: :driver(3) }))
    }) else panic("three were posted")

    for hike in [no_car, full, copy canceled] { ride(ann, hike) }
    cancel_hike(lee, canceled)

    tab = ann.open_tab("/")
    expect tab.texts(css(".date-tile strong")) == ["3", "6", "13", "20"]
    expect tab.texts(css(".need"))
      == ["3 free seats", "A driver could bring 2 more", "Canceled", "Full"]
    expect tab.texts(css(".tally")) == ["1 of 8 going", "0 of 8 going, 2 waiting", "2 of 2 going"]
    expect tab.texts(css(".standing"))
      == ["You're 2nd on the waiting list", "You're going, in lee's car"]

    tab.click("Mine")
    expect tab.texts(css(".date-tile strong")) == ["6", "13", "20"]
    expect tab.count(css("a[href='/hikes/{roomy}']")) == 0
  })
}

test "a card has the hike's facts, and says when only a driver could take the last place"
    with test_tabs {
  play(() => {
    (lee, hike) = lees_hike(travel: :driver(1))
    update_hike(lee, hike, Details { ..ridge_walk(limit: 3), grade: :strenuous, length: "9 km" })
    for name in ["ann", "bo"] { ride(member(name), hike) }
    tab = lee.open_tab("/")
    expect tab.texts(css(".facts li")) == ["8:00 AM", "Strenuous", "9 km", "Led by lee"]
    expect tab.texts(css(".need, .tally")) == ["Room for a driver", "2 of 3 going, 1 waiting"]
  })
}

test "a hike moves to the past a day after it sets off, and those come in pages" with test_tabs {
  play(() => {
    (lee, _) = lees_hike()
    for _ in 0..20 {
      _ = lee.send(Server.leading.post(NewHike { details: ridge_walk(day: 2) }))
    }

    wait(142h)
    tab = signed_in("lee").open_tab("/")
    expect tab.texts(css(".need")) == ["Set off"]

    wait(1h)
    tab.reload()
    expect tab.is_visible("No hikes are planned yet.")
    tab.click("Past hikes")
    days = tab.texts(css(".date-tile strong"))
    expect days.size == 20 and days[..2] == ["6", "2"]
    tab.click("Earlier hikes")
    expect tab.texts(css(".date-tile strong")) == ["2"] and not tab.is_visible("Earlier hikes")
  })
}

test "the largest group and a long name fit on a phone" with test_tabs {
  set_time_limit(2m)
  play(() => {
    (lee, hike) = lees_hike(limit: 60)
    drive(member("wolfeschlegelsteinhausenbergerdorff"), hike, 8)
    tab = lee.open_tab("/")
    tab.resize(360, 800)
    expect not tab.overflows_horizontally(css("main"))
    tab.click("Ridge Walk")
    expect not tab.overflows_horizontally(css("main"))
  })
}
