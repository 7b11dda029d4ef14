// The first scenes use the page. The rest call the server directly, as anyone could.
import tasks
import test_tabs { BrowserTab, css }
import server/scenarios { TestClient, anonymous, kill, start, wait }
import ../share/seating { Travel }
import ./helpers {
  changing, drive, joined, lees_hike, member, own_sign_up, ride, ridge_walk, seating_of, signed_in,
  signing_up, three_car_hike, wait_until_it_sets_off,
}
import ./hikes
import ./leading { NewHike }
import ./main { play }
import ./paper_list { Action, Person, club, send }

with scenarios

// ## Through the page

test "a member is told where they'd stand, and then stands there" with test_tabs {
  play(() => {
    (lee, hike) = lees_hike()
    for name in ["ann", "bo"] { ride(member(name), hike) }
    tab = member("cy").open_tab("/hikes/{hike}")
    expect tab.texts(css(".forecast")) == ["You'd be 4th on the waiting list."]

    tab.click("I can drive")
    tab.type("Spare seats, not counting yours", "9")
    tab.click("Sign up")
    expect tab.is_visible("Offer from 1 to 8 seats.")

    tab.type("Spare seats, not counting yours", "2")
    tab.type("Note for the group (optional)", "Blue van")
    expect tab.texts(css(".forecast"))
      == ["You'd be going, and driving. You'd bring lee and ann along."]
    tab.click("Sign up")
    expect tab.is_visible("You're going, and driving") and tab.is_visible("Blue van")
    expect tab.is_visible("You've offered 2 spare seats.")
    expect lee.open_tab("/hikes/{hike}").is_visible("You're going, in cy's car")
    expect signed_in("bo").open_tab("/hikes/{hike}").is_visible("You're 1st on the waiting list")
  })
}

test "a driver is told who'd lose a seat before offering fewer or withdrawing" with test_tabs {
  play(() => {
    (lee, hike) = lees_hike(travel: :driver(3))
    for name in ["ann", "bo", "cy"] { ride(member(name), hike) }
    tab = lee.open_tab("/hikes/{hike}")
    tab.click("Change")
    tab.click("I need a seat")
    expect tab.texts(css(".forecast"))
      == ["You'd lose your place. ann, bo, and cy would go back to the waiting list."]

    tab.click("I can drive")
    tab.type("Spare seats, not counting yours", "2")
    expect tab.texts(css(".forecast")) == ["cy would go back to the waiting list."]
    tab.click("Save")
    expect seating_of(lee, hike) == "[lee ann bo] cy"

    tab.click("Withdraw")
    expect tab.has_text(css("dialog"), "ann and bo would go back to the waiting list.")
    tab.click("Stay on the list")
    expect seating_of(lee, hike) == "[lee ann bo] cy"
    tab.click("Withdraw")
    tab.click("Yes, withdraw")
    expect seating_of(lee, hike) == "ann bo cy" and tab.is_visible("Join this hike")
  })
}

test "each forecast says who'd change car, and the history says who did" with test_tabs {
  play(() => {
    (lee, hike) = three_car_hike()
    tab = signed_in("cy").open_tab("/hikes/{hike}")
    tab.click("Withdraw")
    expect tab.has_text(css("dialog"), "line. dee and eve would move to fay's car.")
    tab.click("Stay on the list")
    tab.click("Change")
    tab.click("I need a seat")
    expect forecast_in(tab)
      == ["gus would go back to the waiting list. You, dee, and eve would move to fay's car."]

    tab.click("I can drive")
    tab.type("Spare seats, not counting yours", "1")
    expect forecast_in(tab) == ["eve would move to fay's car."]
    tab.click("Save")
    expect tab.texts(css(".history li:first-child p"))
      == ["cy changed to offering 1 seat.", "eve moved to fay's car."]

    expect forecast_after(tab, hike, "Change", "Spare seats, not counting yours").join("") == ""
    tab.click("Save")
    expect tab.texts(css(".history li:first-child p")) == ["cy changed to offering 2 seats."]

    office = lee.open_tab("/hikes/{hike}/edit")
    office.type("Group limit, with drivers", "6")
    expect forecast_in(office)
      == ["fay and gus would go back to the waiting list. eve would move to cy's car."]
    office.click("Save")
    expect seating_of(lee, hike) == "[lee ann bo] [cy dee eve] fay gus hal"
  })
}

test "a driver who's about to withdraw hears of a rider who has just joined" with test_tabs {
  play(() => {
    (lee, hike) = lees_hike(travel: :driver(2))
    tab = lee.open_tab("/hikes/{hike}")
    tab.click("Withdraw")
    ride(member("ann"), hike)
    wait(15s)
    expect tab.has_text(css("dialog"), "ann would go back to the waiting list.")
  })
}

test "a forecast that's left open says what a new one would" with test_tabs {
  (name, button, field) = each(
    ("bo", "I can drive", some("Spare seats, not counting yours")),
    ("lee", "Change", some("Spare seats, not counting yours")),
    ("lee", "Edit hike", some("Group limit, with drivers")),
    ("lee", "Withdraw", none),
  )

  play(() => {
    ((_, hike), _) = (lees_hike(travel: :driver(3)), member("bo"))
    (early, late) = (signed_in(name).open_tab("/"), signed_in(name).open_tab("/", browser: "phone"))
    opened = forecast_after(early, hike, button, field)
    for rider in ["ann", "cy", "di", "ed"] { ride(member(rider), hike) }
    wait(15s)

    fresh = forecast_after(late, hike, button, field)
    expect fresh != opened and forecast_in(early) == fresh
  })
}

fn forecast_in(tab: BrowserTab) -> List<Text> { tab.texts(css(".forecast, dialog")) }

fn forecast_after(tab: BrowserTab, hike_id: Str, button: Str, field: Str?) -> List<Text> {
  tab.visit("/hikes/{hike_id}")
  tab.click(button)
  if field is some(label) { tab.type(label, "2") }
  forecast_in(tab)
}

test "a waiting rider who finds a car keeps their turn, and brings others" with test_tabs {
  play(() => {
    (lee, hike) = lees_hike()
    for name in ["ann", "bo"] { ride(member(name), hike) }
    tab = lee.open_tab("/hikes/{hike}")
    tab.click("Change")
    tab.click("I can drive")
    tab.type("Spare seats, not counting yours", "1")
    expect tab.texts(css(".forecast")) == ["You'd be going. ann would get a place."]
    tab.click("Save")
    expect seating_of(lee, hike) == "[lee ann] bo" and own_sign_up(lee, hike).turn == 0
  })
}

test "of two people who both see the last seat, the second is told that they're waiting"
    with test_tabs {
  play(() => {
    (_, hike) = lees_hike(travel: :driver(1))
    (ann, bo) = (member("ann").open_tab("/hikes/{hike}"), member("bo").open_tab("/hikes/{hike}"))
    expect ann.is_visible("You'd be going, in lee's car.")
    ann.set_network(:late_request(2s))
    ann.click("Sign up")
    bo.click("Sign up")
    wait(10s)
    expect bo.is_visible("You're going, in lee's car")
    expect ann.is_visible("You're 1st on the waiting list")
  })
}

test "a member is signed up once, whatever the network does" with test_tabs {
  play(() => {
    (lee, hike) = lees_hike()
    tab = member("ann").open_tab("/hikes/{hike}")
    tab.set_network(each(:lost_request(1), :lost_reply(1), :repeat(5s)))
    tab.click("Sign up")
    wait(45s)
    expect seating_of(lee, hike) == "lee ann"
    expect tab.is_visible("You're 2nd on the waiting list") and not tab.screen().contains("already")
  })
}

// ## Without the page

test "each driver lets more riders in, and the latest wait again when one withdraws" {
  play(() => {
    (lee, hike) = lees_hike(limit: 6)
    for name in ["ann", "bo", "cy", "di"] { ride(member(name), hike) }
    expect seating_of(lee, hike) == "lee ann bo cy di"

    (ed, flo) = (member("ed"), member("flo"))
    drive(ed, hike, 2)
    expect seating_of(lee, hike) == "[ed lee ann] bo cy di"
    drive(flo, hike, 2)
    expect seating_of(lee, hike) == "[ed lee ann] [flo bo cy] di"
    helpers.withdraw(ed, hike)
    expect seating_of(lee, hike) == "[flo lee ann] bo cy di"
  })
}

test "riders keep their cars, and a forecast of signing up names the one with the empty seat"
    with test_tabs {
  play(() => {
    (lee, hike) = three_car_hike()
    for name in ["hal", "ann"] { helpers.withdraw(signed_in(name), hike) }
    expect seating_of(lee, hike) == "[lee bo] [cy dee eve] [fay gus]"

    tab = signed_in("hal").open_tab("/hikes/{hike}")
    expect forecast_in(tab) == ["You'd be going, in lee's car."]
    tab.click("Sign up")
    expect tab.texts(css(".car .name")).join(" ") == "lee bo hal cy dee eve fay gus"
    expect tab.is_visible("You're going, in lee's car")
  })
}

test "changing a sign-up keeps its turn, and signing up again doesn't" {
  play(() => {
    (lee, hike) = lees_hike(travel: :driver(1))
    (ann, bo) = (member("ann"), member("bo"))
    ride(bo, hike)
    ride(ann, hike)
    _ = lee.send(changing(lee, hike, :rider))
    expect seating_of(lee, hike) == "lee bo ann"

    expect ride(bo, hike) fails e and e.message == "You've already signed up for this hike."
    helpers.withdraw(bo, hike)
    ride(bo, hike)
    expect seating_of(lee, hike) == "lee ann bo"
  })
}

test "a waiting rider can't take an earlier rider's place with a car that isn't needed"
    with test_tabs {
  play(() => {
    ((lee, hike), bo) = (lees_hike(limit: 3), member("bo"))
    ride(member("ann"), hike)
    ride(bo, hike)
    drive(member("cy"), hike, 8)
    expect seating_of(lee, hike) == "[cy lee ann] bo"

    expect bo.send(changing(bo, hike, :driver(1))) fails e
      and e.message.contains("has enough seats")
    expect seating_of(lee, hike) == "[cy lee ann] bo"

    tab = bo.open_tab("/hikes/{hike}")
    tab.click("Change")
    tab.click("I can drive")
    tab.type("Spare seats, not counting yours", "1")
    expect tab.texts(css(".forecast"))
      == ["Your car isn't needed, so you can't take a place from ann."]

    helpers.withdraw(signed_in("cy"), hike)
    tab.click("Save")
    expect seating_of(lee, hike) == "[bo lee] ann"
  })
}

test "a rider who's waiting for a full group can't get in by offering a car of any size"
    with test_tabs {
  play(() => {
    ((lee, hike), dee, fay) =
      (lees_hike(limit: 5, travel: :driver(1)), member("dee"), member("fay"))
    for name in ["ann", "bo", "cy"] { ride(member(name), hike) }
    ride(dee, hike)
    drive(member("eve"), hike, 3)
    ride(fay, hike)
    before = lee.send(Server.hikes.one(hike))
    expect seating_of(lee, hike) == "[lee ann] [eve bo cy] dee fay"

    for seats in 1..=8 {
      expect dee.send(changing(dee, hike, :driver(seats))) fails e
        and e.message.contains("has enough seats")
    }

    expect lee.send(Server.hikes.one(hike)) == before
    expect fay.send(changing(fay, hike, :driver(4))).travel == :driver(4)
    expect seating_of(lee, hike) == "[lee ann] [eve bo cy] dee fay"

    expect forecast_of_offer(dee, hike, seats: 3)
      == ["Your car isn't needed, so you can't take a place from eve."]
  })
}

fn forecast_of_offer(rider: TestClient, hike: Str, seats: Int) -> List<Text> {
  tab = rider.open_tab("/hikes/{hike}")
  tab.click("Change")
  tab.click("I can drive")
  tab.type("Spare seats, not counting yours", "{seats}")
  forecast_in(tab)
}

test "while there are empty places, a waiting rider's car is taken, even over a later driver's"
    with test_tabs {
  play(() => {
    ((lee, hike), dee) = (lees_hike(limit: 5, travel: :driver(1)), member("dee"))
    for name in ["ann", "bo", "cy"] { ride(member(name), hike) }
    ride(dee, hike)
    drive(member("eve"), hike, 1)
    expect seating_of(lee, hike) == "[lee ann] [eve bo] cy dee"

    expect forecast_of_offer(dee, hike, seats: 3) == [
      "You'd be going. cy would get a place. eve would go back to the waiting list. bo would move to dee's car.",
    ]
    _ = dee.send(changing(dee, hike, :driver(3)))
    expect seating_of(lee, hike) == "[lee ann] [dee bo cy] eve"
  })
}

// The seats that someone offers in turn. For 0 they ask for a seat.
type Offer = Int where 0 <= it <= 3
type Series = List<Offer> where 7 <= it.size <= 9

fn travel_with(seats: Int) -> Travel {
  if seats == 0 { :rider } else { :driver(seats) }
}

test "no series of a waiting member's changes costs anyone earlier their place" (series: Series) {
  set_time_limit(5m)
  play(() => {
    clients = club()
    for limit in 3..=5 {
      // Each has a driver at the back, who may have moved ahead.
      for offers in [[0, 0, 0, 0, 1], [0, 0, 0, 0, 2], [0, 0, 0, 0, 3], [0, 0, 0, 1, 1]] {
        for person in [Person.bo, Person.cy] {
          try_series(clients[Int(person)], person, hike_with(clients, limit, offers), series)
        }
      }
    }
  })
}

fn hike_with(clients: [TestClient], limit: Int, offers: [Int]) -> Text {
  new_hike = NewHike { details: ridge_walk(limit), travel: travel_with(offers[0]) }
  hike = clients[0].send(Server.leading.post(new_hike))
  for i in 1..clients.size {
    clients[i].send(signing_up(clients[i], hike, travel_with(offers[i])))
  }

  hike
}

// Someone who's waiting makes each offer, withdraws, and makes them again from the back.
fn try_series(client: TestClient, person: Person, hike: Str, series: Series) {
  first = client.send(Server.hikes.one(hike))
  if first.lineup.plan.is_going(first.viewer_id) { return }

  earlier = first.queue[..Int(person)].filter(it => first.lineup.plan.is_going(it.id))
  offers = series.map(seats => Action.change(person, travel_with(seats)))
  var page = copy first
  for action in offers + [Action.withdraw(person), Action.sign_up(person, :rider)] + offers {
    _ = send(client, page, action)
    page = client.send(Server.hikes.one(hike))
    expect earlier.all(it => page.lineup.plan.is_going(it.id))
  }
}

test "nobody can change another member's seat offer, not even the leader or an admin" {
  play(() => {
    ((lee, hike), ann) = (lees_hike(), member("ann"))
    drive(ann, hike, 3)
    offer = own_sign_up(ann, hike)
    for other in [member("bo"), lee, signed_in("admin")] {
      expect other.send(Server.sign_ups.withdraw(Seen.of(offer))) fails _
      expect other.send(changing(ann, hike, :rider)) fails _
    }

    expect own_sign_up(ann, hike) == offer
  })
}

test "a stranger can't see a hike or sign up for it" {
  play(() => {
    ((lee, hike), newcomer) = (lees_hike(), joined("mal"))
    call = signing_up(lee, hike, :driver(4))
    expect anonymous().send(Server.hikes.one(hike)) fails e and e.kind is :signed_out
    expect anonymous().send(call) fails e and e.kind is :signed_out
    expect newcomer.send(Server.hikes.one(hike)) fails e and e.kind is :forbidden
    expect newcomer.send(call) fails e and e.kind is :forbidden
  })
}

test "a withdrawal that arrives late doesn't remove a newer sign-up" {
  play(() => {
    (lee, hike) = lees_hike()
    late = Server.sign_ups.withdraw(Seen.of(own_sign_up(lee, hike)))
    helpers.withdraw(lee, hike)
    expect lee.send(late) fails e and e.message == "You aren't signed up for this hike."
    ride(lee, hike)
    expect lee.send(late) fails e and e.code == "changed_elsewhere"
  })
}

test "a change that arrives late doesn't undo a newer offer" {
  play(() => {
    (lee, hike) = lees_hike(travel: :driver(2))
    late = changing(lee, hike, :rider)
    helpers.withdraw(lee, hike)
    drive(lee, hike, 2)
    ride(member("ann"), hike)
    expect lee.send(late) fails e and e.kind is :invalid
    expect seating_of(lee, hike) == "[lee ann]"
  })
}

test "after 20 changes in a day, a member can only offer less or withdraw" {
  play(() => {
    ((lee, hike), bo) = (lees_hike(), member("bo"))
    ride(bo, hike)
    for i in 0..19 { _ = bo.send(changing(bo, hike, :driver(3 + i % 2))) }
    expect bo.send(changing(bo, hike, :driver(4))) fails e and e.message == too_many_changes

    _ = bo.send(changing(bo, hike, :driver(2)))
    _ = bo.send(changing(bo, hike, :rider))
    helpers.withdraw(bo, hike)
    expect ride(bo, hike) fails e and e.message == too_many_changes

    // That doesn't hold up another member, or another hike.
    ride(member("ann"), hike)
    ride(bo, lee.send(Server.leading.post(NewHike { details: ridge_walk(day: 7) })))

    wait(23h)
    expect ride(signed_in("bo"), hike) fails e and e.message == too_many_changes
    wait(1h)
    ride(signed_in("bo"), hike)
  })
}

test "the list is closed once the hike has set off" with test_tabs {
  play(() => {
    (_, hike) = lees_hike()
    wait_until_it_sets_off()
    lee = signed_in("lee")
    closed = "This hike has already set off."
    offering = changing(lee, hike, :driver(2))
    expect ride(member("ann"), hike) fails e and e.message == closed
    expect lee.send(offering) fails e and e.message == closed
    expect helpers.withdraw(lee, hike) fails e and e.message == closed

    tab = lee.open_tab("/hikes/{hike}")
    expect tab.is_visible("This hike has set off, so its list is closed.")
    expect not tab.is_visible("Withdraw")
  })
}

test "of four riders who race for two seats, two go and two wait" {
  play(() => {
    (lee, hike) = lees_hike(travel: :driver(2))
    (riders, call) = (["ann", "bo", "cy", "di"].map(member), signing_up(lee, hike, :rider))
    simulate(only: [], () => {
      replies = tasks.map_index(riders.size, i => riders[i].post_call(call))
      expect replies.all(reply => reply.status() == 200)

      page = lee.send(Server.hikes.one(hike))
      expect page.queue.map(it => it.turn) == [0, 1, 2, 3, 4]
      expect page.lineup.plan.riders == page.queue[1..3]
        and page.lineup.plan.waiting == page.queue[3..]
    })
  })
}

test "a sign-up is saved once, even if the server crashes or its disk fails" {
  play(() => {
    (lee, hike) = lees_hike()
    ann = member("ann").with_header("idempotency-key", "anns-offer")
    call = signing_up(lee, hike, :driver(2))
    _ = simulate(() => ann.post_call(call))
    ann.send(call)
    expect seating_of(lee, hike) == "[ann lee]"
  })
}

test "the queue keeps its order through a restart" {
  play(() => {
    ((lee, hike), ann, bo) = (lees_hike(), member("ann"), member("bo"))
    ride(bo, hike)
    kill()
    start([])
    ride(ann, hike)
    expect seating_of(lee, hike) == "lee bo ann"
  })
}
