import calls { ExportCall }
import tasks
import test_tabs { BrowserTab, css }
import server/scenarios { TestClient, kill, start, wait }
import ../share/hike { CarChange }
import ./account { joined, signed_in }
import ./helpers { changing, ride, seating_of, setting_phone, three_car_hike, three_cars, withdraw }
import ./hike_mail { mail_after }
import ./hikes { HikePage }
import ./main { play }
import ./paper_list { Line, lines_of }
import ./profile { phones_seen }

with scenarios

pub fn id_on(page: HikePage, name: Str) -> Text {
  page.queue.first_where(it => it.name == name)?.id else "nobody"
}

// The call that this person's screen would make now.
fn moving(person: TestClient, hike: Str, driver: Str) -> ExportCall<()> {
  page = person.send(Server.hikes.one(hike))
  Server.seats.move_to(hike, page.own?.turn else 0, id_on(page, driver))
}

fn move_into(person: TestClient, hike: Str, driver: Str) {
  person.send(moving(person, hike, driver))
}

// The history since the nine signed up.
fn new_lines(client: TestClient, hike: Str) -> List<Line> { lines_of(client, hike)[9..] }

const only_riders = "Only a rider who's going can change car."
const seat_has_gone = "That seat has gone, so you've kept your own."

// ## Moving

test "a rider moves in a full group, which lets nobody in, and stays there through a restart" {
  play(() => {
    ((lee, hike), bo) = (three_car_hike(), signed_in("bo"))
    for i, name in ["lee", "ann", "cy", "fay", "gus"] {
      person = signed_in(name)
      _ = person.send(setting_phone(person, "5550{i}"))
    }

    expect phones_seen(bo, hike) == ["55500", "55501"]
    expect mail_after(hike, () => move_into(bo, hike, "fay"))
      == ["lee new_riders ann", "fay new_riders bo gus"]
    expect move_into(signed_in("hal"), hike, "lee") fails e and e.message == only_riders
    expect seating_of(lee, hike) == "[lee ann] [cy dee eve] [fay bo gus] hal"
    car_changes = [CarChange { driver: "fay", riders: ["bo"] }]
    expect new_lines(lee, hike) == [Line { actor: "bo", deed: :moved("fay"), car_changes }]
    expect phones_seen(bo, hike) == ["55500", "55503", "55504"]

    kill()
    start([])
    withdraw(signed_in("dee"), hike)
    expect seating_of(lee, hike) == "[lee ann hal] [cy eve] [fay bo gus]"
  })
}

test "only a rider who's going moves, and only to an empty seat in another car that's going" {
  play(() => {
    ((lee, hike), ann, hal) = (three_car_hike(), signed_in("ann"), signed_in("hal"))
    _ = hal.send(changing(hal, hike, :driver(4)))
    for driver in ["cy", "hal", "gus", "zed"] {
      expect move_into(ann, hike, driver) fails e and e.message == seat_has_gone
    }

    expect move_into(signed_in("gus"), hike, "fay") fails e and e.message == already_there
    anns_move = moving(ann, hike, "fay")
    for other in [lee, hal, signed_in("admin")] {
      expect other.send(anns_move) fails e and e.message == only_riders
    }

    expect joined("mal").send(anns_move) fails e and e.kind is :forbidden
    expect seating_of(lee, hike) == three_cars
  })
}

test "a move that arrives late doesn't touch a newer sign-up" {
  play(() => {
    ((lee, hike), ann) = (three_car_hike(), signed_in("ann"))
    late = moving(ann, hike, "fay")
    for leaver in [signed_in("hal"), copy ann] { withdraw(leaver, hike) }
    ride(ann, hike)
    expect ann.send(late) fails e and e.message == sign_ups.signed_up_again
    expect seating_of(lee, hike) == "[lee bo ann] [cy dee eve] [fay gus]"
  })
}

test "of two riders who try for the last seat at once, one gets it and the other stays" {
  set_time_limit(5m)
  play(() => {
    ((lee, hike), riders) = (three_car_hike(), ["bo", "dee"].map(signed_in))
    move_into(signed_in("ann"), hike, "fay")
    tries = riders.map(rider => moving(rider, hike, "fay"))
    simulate(only: [], () => {
      replies = tasks.map_index(2, i => riders[i].post_call(tries[i]))
      winner = replies.find_where(it => it.status() == 200) else panic("neither got it")
      expect replies[1 - winner].contains("That seat has gone")
      expect seating_of(lee, hike)
        == [
          "[lee] [cy dee eve] [fay ann bo gus] hal",
          "[lee bo] [cy eve] [fay ann dee gus] hal",
        ][winner]
    })
  })
}

// ## On the page

fn cars_in(tab: BrowserTab) -> Text { tab.texts(css(".car .name")).join(" ") }

test "the car lists offer a rider each other car that has an empty seat" with test_tabs {
  play(() => {
    (_, hike) = three_car_hike()
    for name in ["lee", "gus", "hal", "admin"] {
      expect signed_in(name).open_tab("/hikes/{hike}").count(css(".car footer button")) == 0
    }

    tab = signed_in("bo").open_tab("/hikes/{hike}")
    expect tab.count(css(".car footer button")) == 1
    tab.click("Move here, to fay's car")
    expect cars_in(tab) == "lee ann cy dee eve fay bo gus"
    expect tab.is_visible("You're going, in fay's car")
      and tab.is_visible("Move here, to lee's car")
    expect tab.texts(css(".history li:first-child p")) == ["bo moved to fay's car."]
    tab.visit("/")
    expect tab.is_visible("You're going, in fay's car")
  })
}
