import calls { Edit, ExportCall }
import test_tabs { BrowserTab, css }
import server/scenarios { TestClient, kill, start, wait }
import ../share/hike { CarChange, Choice }
import ./helpers {
  Line, ask_to_swap, cancel_hike, changing, drive, joined, leave_car, leaving_car, lees_hike,
  lines_of, mail_after, member, move_into, own_sign_up, phones_seen, ride, seating_of,
  setting_phone, signed_in, update_hike, wait_until_it_sets_off, withdraw,
}
import ./main { play }
import ./seats
import ./hikes
import ./people

with scenarios

const at_first = "[lee ann bo dee] [cy eve] [fay] gus"
const with_fay_riding = "[lee ann bo dee] [cy eve fay] gus"

// A full group, in which Fay's car is empty. Returns Lee, who leads it, Fay and the hike's id.
fn hike_with_an_empty_car() -> (TestClient, TestClient, Text) {
  (lee, hike) = lees_hike(limit: 7, travel: :driver(3))
  for name in ["ann", "bo"] { ride(member(name), hike) }
  drive(member("cy"), hike, 2)
  for name in ["dee", "eve"] { ride(member(name), hike) }
  fay = member("fay")
  drive(fay, hike, 3)
  ride(member("gus"), hike)
  wait(1m)  // for the mail about those
  expect seating_of(lee, hike) == at_first
  (lee, fay, hike)
}

// Returns the reason, having checked that the call changed nothing and mailed nobody.
fn refusal_of(person: TestClient, hike: Str, call: ExportCall<()>) -> Text {
  (page, lines) = (person.send(Server.hikes.one(hike)), lines_of(person, hike))
  var reason = "it was accepted"
  mail = mail_after(hike, () => {
    _ = person.send(call) catch refusal { reason = refusal.message }
  })

  expect mail.is_empty() and lines_of(person, hike) == lines
  expect person.send(Server.hikes.one(hike)) == page
  reason
}

test "a driver rides instead in a full group, keeps her turn and note, and can drive again" {
  play(() => {
    (lee, fay, hike) = hike_with_an_empty_car()
    for i, name in ["lee", "ann", "cy", "eve", "gus"] {
      person = signed_in(name)
      _ = person.send(setting_phone(person, "5550{i}"))
    }

    own = own_sign_up(fay, hike)
    with_note = Choice { travel: :driver(3), note: "Bringing cake" }
    _ = fay.send(Server.sign_ups.change(hike, own.turn, Edit.of(own.choice, with_note)))

    expect mail_after(hike, () => leave_car(fay, hike, "cy")) == ["cy new_riders eve fay"]
    for _ in 0..2 {
      expect seating_of(lee, hike) == with_fay_riding
      car_changes = [CarChange { driver: "cy", riders: ["fay"] }]
      expect lines_of(lee, hike, after: 8)
        == [Line { actor: "fay", deed: :left_car("cy"), car_changes }]
      expect own_sign_up(fay, hike).turn == own.turn
      expect own_sign_up(fay, hike).choice == Choice { travel: :rider, note: "Bringing cake" }
      expect phones_seen(fay, hike) == ["55500", "55502", "55503"]
      expect mail_after(hike, () => {
        kill()
        start([])
      }).is_empty()
    }

    _ = fay.send(changing(fay, hike, :driver(3)))
    expect seating_of(lee, hike) == at_first
  })
}

test "a driver gets the car that he chose, and is then a rider at his old turn" {
  play(() => {
    (lee, fay, hike) = hike_with_an_empty_car()
    move_into(signed_in("eve"), hike, "fay")
    expect mail_after(hike, () => leave_car(signed_in("cy"), hike, "fay"))
      == ["fay new_riders cy eve"]
    expect seating_of(lee, hike) == "[lee ann bo dee] [fay cy eve] gus"

    withdraw(lee, hike)
    expect seating_of(fay, hike) == "[fay ann bo cy] dee eve gus"
  })
}

test "a driver may choose a later car while an earlier one has room" {
  play(() => {
    (lee, _, hike) = hike_with_an_empty_car()
    for name in ["ann", "eve"] { move_into(signed_in(name), hike, "fay") }
    leave_car(signed_in("cy"), hike, "fay")
    expect seating_of(lee, hike) == "[lee bo dee] [fay ann cy eve] gus"
  })
}

test "a leader who leaves his car at home still leads, and other people's requests stand" {
  play(() => {
    (lee, _, hike) = hike_with_an_empty_car()
    for name in ["ann", "bo", "dee"] { move_into(signed_in(name), hike, "fay") }
    request = ask_to_swap(signed_in("eve"), hike, "ann")
    leave_car(lee, hike, "cy")
    expect seating_of(lee, hike) == "[cy lee eve] [fay ann bo dee] gus"
    page = lee.send(Server.hikes.one(hike))
    expect page.leader == "lee" and page.may_manage

    signed_in("ann").send(Server.seats.accept(hike, request))
    expect seating_of(lee, hike) == "[cy lee ann] [fay bo dee eve] gus"
  })
}

test "only a driver who's going alone can do it, and only for an empty seat in another car" {
  play(() => {
    (lee, fay, hike) = hike_with_an_empty_car()
    (cy, gus) = (signed_in("cy"), signed_in("gus"))
    expect refusal_of(cy, hike, leaving_car(cy, hike, "fay")) == has_riders
    for rider in [signed_in("ann"), copy gus] {
      expect refusal_of(rider, hike, leaving_car(rider, hike, "cy")) == only_drivers
    }

    _ = gus.send(changing(gus, hike, :driver(4)))
    expect refusal_of(gus, hike, leaving_car(gus, hike, "cy")) == only_drivers
    expect refusal_of(fay, hike, leaving_car(fay, hike, "fay")) == own_car
    for driver in ["lee", "eve", "gus", "zed"] {
      expect refusal_of(fay, hike, leaving_car(fay, hike, driver)) == seat_has_gone
    }

    fays_call = leaving_car(fay, hike, "cy")
    expect refusal_of(lee, hike, fays_call) == sign_ups.signed_up_again
    expect refusal_of(signed_in("admin"), hike, fays_call) == sign_ups.not_signed_up
    expect joined("mal").send(fays_call) fails e and e.kind is :forbidden
    expect seating_of(lee, hike) == at_first
  })
}

test "a driver is refused once the seat has gone, or a rider has joined her" {
  (anns_driver, reason, seating) = each(
    ("cy", seat_has_gone, "[lee bo dee] [cy ann eve] [fay] gus"),
    ("fay", has_riders, "[lee bo dee] [cy eve] [fay ann] gus"),
  )
  play(() => {
    (lee, fay, hike) = hike_with_an_empty_car()
    call = leaving_car(fay, hike, "cy")
    move_into(signed_in("ann"), hike, anns_driver)
    expect refusal_of(fay, hike, call) == reason and seating_of(lee, hike) == seating
    expect own_sign_up(fay, hike).choice.travel == :driver(3)
  })
}

test "a call that arrives late doesn't touch a newer sign-up" {
  play(() => {
    (_, fay, hike) = hike_with_an_empty_car()
    late = leaving_car(fay, hike, "cy")
    for leaver in [signed_in("gus"), copy fay] { withdraw(leaver, hike) }
    drive(fay, hike, 3)
    expect refusal_of(fay, hike, late) == sign_ups.signed_up_again
  })
}

test "a driver who's put out of the club can't do it, and comes back with the same offer" {
  is_disabled = each(true, false)
  play(() => {
    ((lee, fay, hike), admin) = (hike_with_an_empty_car(), signed_in("admin"))
    (fay_id, call) = (fay.send(Server.hikes.one(hike)).viewer_id, leaving_car(fay, hike, "cy"))
    admin.send(
      if is_disabled {
        Server.people.set_disabled(fay_id, true)
      } else {
        Server.people.set_role(fay_id, :newcomer)
      }
    )
    expect fay.send(call) fails e and e.kind == if is_disabled { :signed_out } else { :forbidden }

    admin.send(Server.people.set_disabled(fay_id, false))
    admin.send(Server.people.let_in(fay_id))
    expect seating_of(lee, hike) == at_first
  })
}

// Cy and Dee have both passed Bo, who's waiting. Returns Cy, whose car is empty, and the hike's id.
fn hike_with_a_driver_who_moved_ahead() -> (TestClient, Text) {
  (lee, hike) = lees_hike(limit: 4)
  for name in ["ann", "bo"] { ride(member(name), hike) }
  cy = member("cy")
  drive(cy, hike, 1)
  drive(member("dee"), hike, 4)
  move_into(lee, hike, "dee")
  expect seating_of(lee, hike) == "[cy] [dee lee ann] bo"
  (cy, hike)
}

test "a driver can't become a rider while someone who signed up earlier is waiting" {
  play(() => {
    (cy, hike) = hike_with_a_driver_who_moved_ahead()
    expect refusal_of(cy, hike, leaving_car(cy, hike, "dee")) == moved_ahead

    update_hike(signed_in("lee"), hike, helpers.ridge_walk(limit: 5))
    move_into(signed_in("bo"), hike, "dee")
    leave_car(cy, hike, "dee")
    expect seating_of(cy, hike) == "[dee lee ann bo cy]"
  })
}

// With her sign-up, these make `count` changes, and leave Fay offering 3 seats.
fn make_changes(fay: TestClient, hike: Str, count: Int) {
  for left in reverse 0..count - 1 {
    _ = fay.send(changing(fay, hike, :driver(if left == 0 { 3 } else { 4 + left % 2 })))
  }
}

test "it may be the 20th change of the day, and counts as one" {
  made = each(18, 19)
  play(() => {
    (_, fay, hike) = hike_with_an_empty_car()
    make_changes(fay, hike, made)
    leave_car(fay, hike, "cy")
    if made == 18 { _ = ask_to_swap(fay, hike, "ann") }
    expect ask_to_swap(fay, hike, "bo") fails e and e.message == sign_ups.too_many_changes
  })
}

test "after 20 changes it's refused, but the Change form still works" {
  play(() => {
    (lee, fay, hike) = hike_with_an_empty_car()
    make_changes(fay, hike, 20)
    expect refusal_of(fay, hike, leaving_car(fay, hike, "cy")) == sign_ups.too_many_changes
    _ = fay.send(changing(fay, hike, :rider))
    expect seating_of(lee, hike) == with_fay_riding
  })
}

test "it's refused once the hike has set off or been canceled" {
  is_canceled = each(false, true)
  play(() => {
    (lee, fay, hike) = hike_with_an_empty_car()
    if is_canceled { cancel_hike(lee, hike) } else { wait_until_it_sets_off() }
    expect refusal_of(fay, hike, leaving_car(fay, hike, "cy"))
      == if is_canceled { "This hike has been canceled." } else { "This hike has already set off." }
  })
}

test "it's saved whole or not at all, even if the server crashes or its disk fails" {
  set_time_limit(5m)
  play(() => {
    (lee, fay, hike) = hike_with_an_empty_car()

    // Lee's is then the first empty seat, which Fay would get if just her sign-up were saved.
    withdraw(signed_in("gus"), hike)
    withdraw(signed_in("dee"), hike)
    call = leaving_car(fay, hike, "cy")
    wait(1m)
    _ = simulate(() => fay.post_call(call))
    if lines_of(lee, hike).size == 10 {
      expect seating_of(lee, hike) == "[lee ann bo] [cy eve] [fay]"
      expect own_sign_up(fay, hike).choice.travel == :driver(3)
    } else {
      expect seating_of(lee, hike) == "[lee ann bo] [cy eve fay]" and lines_of(lee, hike).size == 11
    }
  })
}

// ## On the page

const ride_with_cy = "Ride here instead, in cy's car"
const confirm = "Yes, leave it at home"

fn offers_in(tab: BrowserTab) -> Int { tab.count(css(".car button", text: "Ride here instead")) }

test "a driver with no riders is offered each other car that has a seat, and has to confirm"
    with test_tabs {
  play(() => {
    (lee, fay, hike) = hike_with_an_empty_car()
    for name in ["lee", "cy", "ann", "gus", "admin"] {
      other = signed_in(name).open_tab("/hikes/{hike}")
      expect offers_in(other) == 0 and not other.screen().contains("at home")
      other.close()
    }

    tab = fay.open_tab("/hikes/{hike}")
    expect offers_in(tab) == 1
    tab.click(ride_with_cy)
    expect tab.is_visible("Leave your car at home?")
      and tab.screen().contains("Your seat offer will end, and you'll ride in cy's car.")
    expect mail_after(hike, () => tab.click("Keep driving")).is_empty()
    expect seating_of(lee, hike) == at_first and lines_of(lee, hike).size == 8

    tab.click(ride_with_cy)
    tab.click(confirm)
    expect tab.texts(css(".car .name")).join(" ") == "lee ann bo dee cy eve fay"
    expect tab.count(css(".car")) == 2 and tab.texts(css(".waiting .name")) == ["gus"]
    expect tab.is_visible("You're going, in cy's car") and offers_in(tab) == 0
    expect tab.texts(css(".history li:first-child p"))
      == ["fay left their car at home, and joined cy's."]

    tab.click("Change")
    tab.click("I can drive")
    tab.type("Spare seats, not counting yours", "3")
    tab.click("Save")
    expect seating_of(lee, hike) == at_first

    move_into(signed_in("ann"), hike, "cy")
    wait(15s)
    expect offers_in(tab) == 1 and tab.is_visible("Ride here instead, in lee's car")
    withdraw(signed_in("gus"), hike)
    withdraw(signed_in("eve"), hike)
    wait(15s)
    expect offers_in(tab) == 2

    tab.close()
    wait_until_it_sets_off()
    expect offers_in(fay.open_tab("/hikes/{hike}")) == 0
  })
}

type Mishap = seat_taken | rider_joins | driver_withdraws | signs_up_again

test "a driver who confirms after the cars have changed is told why she's refused" with test_tabs {
  (mishap, reason) = each(
    (Mishap.seat_taken, seat_has_gone),
    (Mishap.rider_joins, has_riders),
    (Mishap.driver_withdraws, seat_has_gone),
    (Mishap.signs_up_again, sign_ups.signed_up_again),
  )
  play(() => {
    (_, fay, hike) = hike_with_an_empty_car()
    withdraw(signed_in("gus"), hike)
    tab = fay.open_tab("/hikes/{hike}")
    tab.click(ride_with_cy)
    match mishap {
      :seat_taken => move_into(signed_in("ann"), hike, "cy")
      :rider_joins => move_into(signed_in("ann"), hike, "fay")
      :driver_withdraws => {
        for name in ["eve", "cy"] { withdraw(signed_in(name), hike) }
      }
      :signs_up_again => {
        withdraw(fay, hike)
        drive(fay, hike, 3)
      }
    }

    wait(15s)  // for her screen to follow
    tab.click(confirm)
    expect tab.screen().contains(reason)
    expect own_sign_up(fay, hike).choice.travel == :driver(3)
  })
}

test "the question goes with the cars when the hike is canceled, and the page says so"
    with test_tabs {
  play(() => {
    (lee, fay, hike) = hike_with_an_empty_car()
    tab = fay.open_tab("/hikes/{hike}")
    tab.click(ride_with_cy)
    cancel_hike(lee, hike)
    wait(15s)
    expect not tab.is_visible(confirm) and tab.screen().contains("This hike has been canceled")
  })
}

test "a driver who's ahead of the waiting list is told why it isn't offered" with test_tabs {
  play(() => {
    (cy, hike) = hike_with_a_driver_who_moved_ahead()
    tab = cy.open_tab("/hikes/{hike}")
    expect offers_in(tab) == 0
      and tab.is_visible(
        "You can't leave your car at home while someone who signed up before you is waiting."
      )
  })
}

test "the offer and its question fit on a phone" with test_tabs {
  set_time_limit(2m)
  play(() => {
    (_, fay, hike) = hike_with_an_empty_car()
    tab = fay.open_tab("/hikes/{hike}")
    tab.resize(320, 640)
    expect not tab.overflows_horizontally(css("main"))
    expect not tab.overflows_horizontally(css(".car:nth-child(2)"))
    tab.click(ride_with_cy)
    expect not tab.overflows_horizontally(css("dialog"))
    tab.click(confirm)
    expect tab.is_visible("You're going, in cy's car")
  })
}
