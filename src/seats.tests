import calls { ExportCall }
import tasks
import test_tabs { BrowserTab, css }
import server/saved_state
import server/scenarios { kill, start, wait }
import ../share/hike { CarChange, Choice }
import ../share/seating { queue_of }
import ./helpers {
  Line, ask_to_swap, asking, cancel_hike, changing, held_mail_after, id_on, joined, lines_of,
  mail_after, move_into, moving, phones_seen, ride, seating_of, setting_phone, signed_in,
  swaps_seen, three_car_hike, three_car_lines, three_cars, wait_until_it_sets_off, withdraw,
}
import ./hikes
import ./main { play }
import ./people
import ./state { Hike, SignUp }

with scenarios

// The ways to end a request.
fn endings(hike: Str, id: Str) -> List<ExportCall<()>> {
  [Server.seats.accept(hike, id), Server.seats.decline(hike, id), Server.seats.take_back(hike, id)]
}

const only_riders = "Only a rider who's going can change car."
const seat_has_gone = "That seat has gone, so you've kept your own."

// ## Data from before cars were kept

fn saved_cars(db: State) -> List<Text> {
  cars = db.seat("ridge", seating.plan(db.queue("ridge"), 8)).cars()
  cars.map(car => ([car.driver] + car.riders).map(it => it.id).join(" "))
}

test "a hike that has no saved cars shows the ones that it did, and keeps them from then on" {
  var db = State {}, tx = saved_state.fake_tx("bo", helpers.march(1), 1)
  ridge = Hike { leader_id: "lee", details: helpers.ridge_walk() }
  db.hikes.insert("ridge", ridge)
  ids = ["lee", "bo", "cy", "dee", "eve", "fay", "gus", "hal"]
  for turn, walker in queue_of([2, 0, 2, 0, 0, 3, 0, 0]) {
    db.sign_ups.insert(("ridge", ids[turn]), SignUp {
      turn,
      choice: Choice { travel: walker.travel },
    })
  }

  expect saved_cars(db) == ["lee bo dee", "cy eve gus", "fay hal"]

  before = db.lineup("ridge", ridge)
  db.sign_ups.remove(("ridge", "bo"))
  after = before.with_plan(db.plan("ridge", ridge))
  outcomes.save(edit db, edit tx, "ridge", :withdrew(:rider), before, after)
  expect saved_cars(db) == ["lee dee", "cy eve gus", "fay hal"]
  expect db.events.all().values().map(it => it.car_changes.size) == [0]
}

// ## Moving

test "a rider moves in a full group, which lets nobody in, and stays there through a restart" {
  play(() => {
    ((lee, hike), bo) = (three_car_hike(), signed_in("bo"))
    for i, name in ["lee", "ann", "cy", "fay", "gus"] {
      person = signed_in(name)
      _ = person.send(setting_phone(person, "5550{i}"))
    }

    expect phones_seen(bo, hike) == ["55500", "55501"]
    expect mail_after(hike, () => move_into(bo, hike, "fay"))
      == ["lee new_riders ann", "fay new_riders bo gus"]
    expect move_into(signed_in("hal"), hike, "lee") fails e and e.message == only_riders
    expect seating_of(lee, hike) == "[lee ann] [cy dee eve] [fay bo gus] hal"
    car_changes = [CarChange { driver: "fay", riders: ["bo"] }]
    expect lines_of(lee, hike, after: three_car_lines)
      == [Line { actor: "bo", deed: :moved("fay"), car_changes }]
    expect phones_seen(bo, hike) == ["55500", "55503", "55504"]

    kill()
    start([])
    withdraw(signed_in("dee"), hike)
    expect seating_of(lee, hike) == "[lee ann hal] [cy eve] [fay bo gus]"
  })
}

test "only a rider who's going moves, and only to an empty seat in another car that's going" {
  play(() => {
    ((lee, hike), ann, hal) = (three_car_hike(), signed_in("ann"), signed_in("hal"))
    _ = hal.send(changing(hal, hike, :driver(4)))
    for driver in ["cy", "hal", "gus", "zed"] {
      expect move_into(ann, hike, driver) fails e and e.message == seat_has_gone
    }

    expect move_into(signed_in("gus"), hike, "fay") fails e and e.message == already_there
    anns_move = moving(ann, hike, "fay")
    for other in [lee, hal, signed_in("admin")] {
      expect other.send(anns_move) fails e and e.message == only_riders
    }

    expect joined("mal").send(anns_move) fails e and e.kind is :forbidden
    expect seating_of(lee, hike) == three_cars
  })
}

test "a move that arrives late doesn't touch a newer sign-up" {
  play(() => {
    ((lee, hike), ann) = (three_car_hike(), signed_in("ann"))
    late = moving(ann, hike, "fay")
    for leaver in [signed_in("hal"), copy ann] { withdraw(leaver, hike) }
    ride(ann, hike)
    expect ann.send(late) fails e and e.message == sign_ups.signed_up_again
    expect seating_of(lee, hike) == "[lee bo ann] [cy dee eve] [fay gus]"
  })
}

test "of two riders who try for the last seat at once, one gets it and the other stays" {
  set_time_limit(5m)
  play(() => {
    ((lee, hike), riders) = (three_car_hike(), ["bo", "dee"].map(signed_in))
    move_into(signed_in("ann"), hike, "fay")
    tries = riders.map(rider => moving(rider, hike, "fay"))
    simulate(only: [], () => {
      replies = tasks.map_index(2, i => riders[i].post_call(tries[i]))
      winner = replies.find_where(it => it.status() == 200) else panic("neither got it")
      expect replies[1 - winner].contains("That seat has gone")
      expect seating_of(lee, hike)
        == [
          "[lee] [cy dee eve] [fay ann bo gus] hal",
          "[lee bo] [cy eve] [fay ann dee gus] hal",
        ][winner]
    })
  })
}

// ## Swapping

test "two riders swap, which nobody else sees coming or can do for them, and keep their turns" {
  play(() => {
    ((lee, hike), ann, gus) = (three_car_hike(), signed_in("ann"), signed_in("gus"))
    id = ask_to_swap(ann, hike, "gus")
    expect swaps_seen(gus, hike) == [id] and lines_of(lee, hike, after: three_car_lines).is_empty()
    for other in ["lee", "bo", "fay", "admin"].map(signed_in) {
      expect swaps_seen(other, hike).is_empty()
      for call in endings(hike, id) { expect other.send(call) fails e and e.message == has_ended }
    }

    for call in endings(hike, id)[..2] { expect ann.send(call) fails e and e.message == not_asked }
    expect gus.send(Server.seats.take_back(hike, id)) fails e and e.message.contains("who asked")

    gus.send(Server.seats.accept(hike, id))
    expect seating_of(lee, hike) == "[lee bo gus] [cy dee eve] [fay ann] hal"
    car_changes = [
      CarChange { driver: "lee", riders: ["gus"] },
      CarChange { driver: "fay", riders: ["ann"] },
    ]
    expect lines_of(lee, hike, after: three_car_lines)
      == [Line { actor: "gus", deed: :swapped("ann"), car_changes }]

    withdraw(signed_in("fay"), hike)
    expect seating_of(lee, hike) == "[lee ann bo] [cy dee eve] gus hal"
  })
}

test "a request ends when it's declined, and for good when its rider accepts another's" {
  play(() => {
    (lee, hike) = three_car_hike()
    (ann, bo, dee) = (signed_in("ann"), signed_in("bo"), signed_in("dee"))
    signed_in("eve").send(Server.seats.decline(hike, ask_to_swap(ann, hike, "eve")))
    expect swaps_seen(ann, hike).is_empty() and seating_of(lee, hike) == three_cars

    (anns, bos) = (ask_to_swap(ann, hike, "dee"), ask_to_swap(bo, hike, "dee"))
    expect swaps_seen(dee, hike) == [anns, bos]
    dee.send(Server.seats.accept(hike, bos))
    expect seating_of(lee, hike) == "[lee ann dee] [cy bo eve] [fay gus] hal"
    expect swaps_seen(ann, hike).is_empty()

    bo.send(Server.seats.accept(hike, ask_to_swap(dee, hike, "bo")))
    expect dee.send(Server.seats.accept(hike, anns)) fails e and e.message == has_ended
    expect seating_of(lee, hike) == three_cars
  })
}

test "a request that's been replaced or taken back can't be answered" {
  play(() => {
    ((lee, hike), ann, gus) = (three_car_hike(), signed_in("ann"), signed_in("gus"))
    ids = ["gus", "dee", "gus"].map(other => ask_to_swap(ann, hike, other))
    expect swaps_seen(ann, hike) == [ids[2]] and swaps_seen(signed_in("dee"), hike).is_empty()
    expect gus.send(Server.seats.accept(hike, ids[0])) fails e and e.message == has_ended

    ann.send(Server.seats.take_back(hike, ids[2]))
    expect gus.send(Server.seats.accept(hike, ids[2])) fails e and e.message == has_ended
    expect seating_of(lee, hike) == three_cars
  })
}

test "a request is between riders in two cars, as the asker's screen showed them" {
  play(() => {
    ((lee, hike), ann) = (three_car_hike(), signed_in("ann"))
    for other in ["ann", "bo"] {
      expect ask_to_swap(ann, hike, other) fails e and e.message == already_there
    }

    for asker in [lee, signed_in("hal")] {
      expect ask_to_swap(asker, hike, "gus") fails e and e.message == only_riders
    }

    stale = ["dee", "fay", "hal"].map(other => asking(ann, hike, other))
    move_into(signed_in("dee"), hike, "fay")
    for call in stale {
      expect ann.send(call) fails e and e.message.contains("no longer riding")
    }
  })
}

test "a rider who's put out of the club can do none of this, and her requests end for good" {
  is_disabled = each(true, false)
  play(() => {
    ((lee, hike), ann, admin) = (three_car_hike(), signed_in("ann"), signed_in("admin"))
    ann_id = ann.send(Server.hikes.one(hike)).viewer_id
    ids = [ask_to_swap(signed_in("dee"), hike, "ann"), ask_to_swap(ann, hike, "gus")]
    tries =
      ids.flat_map(id => endings(hike, id)) + [moving(ann, hike, "fay"), asking(ann, hike, "eve")]
    admin.send(
      if is_disabled {
        Server.people.set_disabled(ann_id, true)
      } else {
        Server.people.set_role(ann_id, :newcomer)
      }
    )
    for call in tries {
      expect ann.send(call) fails e and e.kind == if is_disabled { :signed_out } else { :forbidden }
    }

    admin.send(Server.people.set_disabled(ann_id, false))
    admin.send(Server.people.let_in(ann_id))
    expect seating_of(lee, hike) == three_cars and swaps_seen(signed_in("ann"), hike).is_empty()
  })
}

test "a hike that closes keeps its cars, and ends its requests" {
  is_canceled = each(false, true)
  play(() => {
    (lee, hike) = three_car_hike()
    cy_id = id_on(lee.send(Server.hikes.one(hike)), "cy")
    for is_disabled in [true, false] { lee.send(Server.people.set_disabled(cy_id, is_disabled)) }
    dee = signed_in("dee")
    move_into(dee, hike, "cy")
    id = ask_to_swap(signed_in("ann"), hike, "dee")

    if is_canceled { cancel_hike(lee, hike) } else { wait_until_it_sets_off() }
    closed = if is_canceled {
      "This hike has been canceled."
    } else {
      "This hike has already set off."
    }

    expect dee.send(Server.seats.accept(hike, id)) fails e and e.message == closed
    expect move_into(signed_in("eve"), hike, "cy") fails e and e.message == closed
    expect swaps_seen(dee, hike).is_empty()
      and not dee.send(Server.hikes.upcoming())[0].is_asked_to_swap

    lee.send(Server.people.set_disabled(cy_id, true))
    expect seating_of(lee, hike) == "[lee ann bo] [cy dee] [fay eve gus] hal"
  })
}

test "moves and requests count toward the 20 changes, and answering and taking back don't" {
  play(() => {
    ((_, hike), ann, dee) = (three_car_hike(), signed_in("ann"), signed_in("dee"))
    for _ in 0..2 {
      ann.send(Server.seats.accept(hike, ask_to_swap(dee, hike, "ann")))
    }

    ann.send(Server.seats.decline(hike, ask_to_swap(dee, hike, "ann")))

    // With her sign-up, these make 20.
    for _ in 0..6 {
      for driver in ["fay", "lee"] { move_into(ann, hike, driver) }
      ann.send(Server.seats.take_back(hike, ask_to_swap(ann, hike, "gus")))
    }

    last = ask_to_swap(ann, hike, "gus")
    kill()
    start([])
    expect move_into(ann, hike, "fay") fails e and e.message == sign_ups.too_many_changes
    expect ask_to_swap(ann, hike, "eve") fails e and e.message == sign_ups.too_many_changes
    expect ann.send(changing(ann, hike, :driver(1))) fails e
      and e.message == sign_ups.too_many_changes

    ann.send(Server.seats.take_back(hike, last))
    ann.send(Server.seats.decline(hike, ask_to_swap(dee, hike, "ann")))
    ann.send(Server.seats.accept(hike, ask_to_swap(dee, hike, "ann")))

    wait(23h)
    expect move_into(ann, hike, "fay") fails e and e.message == sign_ups.too_many_changes
    wait(1h)
    for _ in 0..20 { _ = ask_to_swap(ann, hike, "gus") }
    expect move_into(ann, hike, "fay") fails e and e.message == sign_ups.too_many_changes
  })
}

test "a swap is saved whole or not at all, even if the server crashes or its disk fails" {
  set_time_limit(5m)
  play(() => {
    ((lee, hike), gus) = (three_car_hike(), signed_in("gus"))
    id = ask_to_swap(signed_in("ann"), hike, "gus")
    wait(1m)
    _ = simulate(() => gus.post_call(Server.seats.accept(hike, id)))
    if lines_of(lee, hike, after: three_car_lines).is_empty() {
      expect seating_of(lee, hike) == three_cars and swaps_seen(gus, hike) == [id]
    } else {
      expect seating_of(lee, hike) == "[lee bo gus] [cy dee eve] [fay ann] hal"
      expect swaps_seen(gus, hike).is_empty()
    }
  })
}

// ## Mail

test "a request is told to the rider who's asked, and its answer to the others whom it affects" {
  play(() => {
    (_, hike) = three_car_hike()
    (ann, eve, gus) = (signed_in("ann"), signed_in("eve"), signed_in("gus"))
    expect mail_after(hike, () => ann.send(asking(ann, hike, "eve"))) == ["eve swap_asked ann"]
    declining = Server.seats.decline(hike, swaps_seen(eve, hike)[0])
    expect mail_after(hike, () => eve.send(declining)) == ["ann swap_declined eve"]

    expect mail_after(hike, () => ann.send(asking(ann, hike, "gus"))) == ["gus swap_asked ann"]
    accepting = Server.seats.accept(hike, swaps_seen(gus, hike)[0])
    expect mail_after(hike, () => gus.send(accepting))
      == ["lee new_riders bo gus", "ann new_driver fay", "fay new_riders ann"]
  })
}

test "mail that was held up names just the requests that still stand" {
  play(() => {
    (_, hike) = three_car_hike()
    (ann, bo, dee) = (signed_in("ann"), signed_in("bo"), signed_in("dee"))
    mail = held_mail_after(hike, () => {
      for other in ["eve", "gus", "gus"] { _ = ask_to_swap(ann, hike, other) }
      bo.send(Server.seats.take_back(hike, ask_to_swap(bo, hike, "eve")))
      _ = ask_to_swap(dee, hike, "bo")
      move_into(dee, hike, "fay")
    })

    expect mail == ["cy new_riders eve", "fay new_riders dee gus", "gus swap_asked ann"]
  })
}

test "a decline that was held up is dropped once it could pass for a later request's answer" {
  (next, is_accepted) = (each("gus", "eve"), each(false, true))
  play(() => {
    ((_, hike), ann) = (three_car_hike(), signed_in("ann"))
    mail = held_mail_after(hike, () => {
      signed_in("eve").send(Server.seats.decline(hike, ask_to_swap(ann, hike, "eve")))
      id = ask_to_swap(ann, hike, next)
      if is_accepted { signed_in(next).send(Server.seats.accept(hike, id)) }
    })

    expect mail.has("ann swap_declined eve") == (next == "gus" and not is_accepted)
  })
}

test "no mail about a car or a request follows a cancellation" {
  play(() => {
    ((lee, hike), ann) = (three_car_hike(), signed_in("ann"))
    mail = held_mail_after(hike, () => {
      signed_in("gus").send(Server.seats.accept(hike, ask_to_swap(ann, hike, "gus")))
      signed_in("eve").send(Server.seats.decline(hike, ask_to_swap(ann, hike, "eve")))
      _ = ask_to_swap(ann, hike, "dee")
      cancel_hike(lee, hike)
    })

    expect mail.size == 8 and mail.all(it => it.ends_with(" canceled"))
  })
}

// ## On the page

fn cars_in(tab: BrowserTab) -> Text { tab.texts(css(".car .name")).join(" ") }

test "the car lists offer a rider each other car that has an empty seat" with test_tabs {
  play(() => {
    (_, hike) = three_car_hike()
    for name in ["lee", "gus", "hal", "admin"] {
      expect signed_in(name).open_tab("/hikes/{hike}").count(css(".car footer button")) == 0
    }

    tab = signed_in("bo").open_tab("/hikes/{hike}")
    expect tab.count(css(".car footer button")) == 1
    tab.click("Move here, to fay's car")
    expect cars_in(tab) == "lee ann cy dee eve fay bo gus"
    expect tab.is_visible("You're going, in fay's car")
      and tab.is_visible("Move here, to lee's car")
    expect tab.texts(css(".history li:first-child p")) == ["bo moved to fay's car."]
    tab.visit("/")
    expect tab.is_visible("You're going, in fay's car")
  })
}

fn requests_in(tab: BrowserTab) -> List<Text> { tab.texts(css(".own-place .swap p")) }

fn is_flagged(name: Str) -> Bool {
  signed_in(name).open_tab("/").is_visible("A request to swap seats awaits your answer")
}

test "a request shows to its two riders, and is flagged for the one who has to answer"
    with test_tabs {
  play(() => {
    (lee, hike) = three_car_hike()
    (ann, gus) =
      (signed_in("ann").open_tab("/hikes/{hike}"), signed_in("gus").open_tab("/hikes/{hike}"))
    expect ann.texts(css(".walker:has(button) .name")) == ["dee", "eve", "gus"]
    ann.click("Ask to swap with dee")
    ann.click("Ask to swap with gus")
    wait(15s)
    expect requests_in(ann) == ["You've asked gus to swap seats. You'd move to fay's car."]
    expect requests_in(gus) == ["ann has asked to swap seats. You'd move to lee's car."]
    expect gus.texts(css(".car li:has(.swap) .name")) == ["ann"]
    expect lee.open_tab("/hikes/{hike}").count(css(".swap, .car button")) == 0
    expect ["gus", "ann", "lee"].map(is_flagged) == [true, false, false]

    gus.click(css(".own-place button", text: "Accept"))
    wait(15s)
    expect cars_in(ann) == "lee bo gus cy dee eve fay ann"
      and ann.is_visible("You're going, in fay's car")
    expect ann.count(css(".swap")) == 0 and not is_flagged("gus")
    expect gus.texts(css(".history li:first-child p")) == [
      "gus agreed to swap seats with ann.",
      "gus moved to lee's car.",
      "ann moved to fay's car.",
    ]
  })
}

test "a request is declined or taken back on the car lists, which offer nothing once closed"
    with test_tabs {
  play(() => {
    (lee, hike) = three_car_hike()
    for name in ["ann", "bo"] { _ = ask_to_swap(signed_in(name), hike, "dee") }
    tab = signed_in("dee").open_tab("/hikes/{hike}")
    tab.click("Ask to swap with gus")
    expect tab.texts(css(".car .swap p"))
      == ["Wants to swap", "Wants to swap", "You've asked to swap"]

    tab.click(css(".car button", text: "Take back"))
    tab.click(css(".car li:first-child button", text: "Decline"))
    expect requests_in(tab) == ["bo has asked to swap seats. You'd move to lee's car."]
    expect seating_of(lee, hike) == three_cars

    tab.close()
    wait_until_it_sets_off()
    expect signed_in("dee").open_tab("/hikes/{hike}").count(css(".swap, .car button")) == 0
  })
}

test "a rider whose seat or request has gone meanwhile is told so" with test_tabs {
  (button, refusal) = each(("Move here", seat_has_gone), ("Accept", has_ended))
  play(() => {
    (_, hike) = three_car_hike()
    _ = ask_to_swap(signed_in("ann"), hike, "dee")
    tab = signed_in("dee").open_tab("/hikes/{hike}")
    tab.set_network(:late_request(5s))
    tab.click(css(".car button", text: button))
    tab.set_network(:ok)
    for name in ["ann", "bo"] { move_into(signed_in(name), hike, "fay") }
    wait(6s)
    expect tab.screen().contains(refusal) and tab.is_visible("You're going, in cy's car")
  })
}

test "a request and a long name fit on a phone" with test_tabs {
  set_time_limit(2m)
  play(() => {
    ((_, hike), long) = (three_car_hike(), helpers.member("wolfeschlegelsteinhausenbergerdorff"))
    ride(long, hike)
    for name in ["hal", "gus"] { withdraw(signed_in(name), hike) }
    _ = ask_to_swap(long, hike, "ann")
    for name in ["ann", "bo"] {
      tab = signed_in(name).open_tab("/hikes/{hike}")
      tab.resize(360, 800)
      expect not tab.overflows_horizontally(css("main"))
      expect not tab.overflows_horizontally(css(".car:last-child"))
    }
  })
}
