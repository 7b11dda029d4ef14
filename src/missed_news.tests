// What someone is told when they come back to the club.
import server/scenarios { TestClient, checkpoint, kill, start, wait }
import ../share/hike { Details }
import ./account { signed_in }
import ./helpers {
  cancel_hike, lees_hike, march, member, ride, ridge_walk, seating_of, update_hike,
}
import ./hike_mail { mail_after, mail_to }
import ./hikes
import ./holds { disable, enable }
import ./main { play }
import ./paper_list { lines_of }
import ./people { id_of }

with scenarios

// Returns Lee, who leads it, and the hike's id.
fn anns_hike() -> (TestClient, Text) {
  (lee, hike) = lees_hike(limit: 4, travel: :driver(3))
  for name in ["bo", "cy", "ann", "dee"] { ride(member(name), hike) }
  wait(1m)  // for the mail about those
  expect seating_of(lee, hike) == "[lee bo cy ann] dee"
  (lee, hike)
}

fn at_the_pub(day: Int = 6) -> Details {
  Details { ..ridge_walk(limit: 4, day), meeting_place: "The pub" }
}

fn ann_hears_nothing_of(act: fn()) {
  expect not mail_after("", act).any(it => it.starts_with("ann "))
}

// Ann takes her place back from Dee.
const ann_is_back: List<Text> = ["lee new_riders bo cy ann", "ann got_place lee", "dee lost_place"]

test "someone who's back is told of a cancellation once, and the hike stays as it stood" {
  play(() => {
    (lee, hike) = anns_hike()
    ann_hears_nothing_of(() => {
      disable(lee, "ann")
      cancel_hike(lee, hike)
    })

    lines = lines_of(lee, hike)
    kill()
    start([])
    expect mail_after(hike, () => enable(lee, "ann")) == ["ann canceled"]
    expect lee.send(Server.hikes.one(hike)).on_hold.map(it => it.name) == ["ann"]
    expect seating_of(lee, hike) == "[lee bo cy dee]" and lines_of(lee, hike) == lines

    expect mail_after(hike, () => disable(lee, "ann")).is_empty()
    expect mail_after(hike, () => enable(lee, "ann")).is_empty()
  })
}

test "someone who's back after a hike's time has passed is told nothing of it" {
  is_canceled = each(false, true)
  play(() => {
    (lee, hike) = anns_hike()
    disable(lee, "ann")
    if is_canceled { cancel_hike(lee, hike) } else { update_hike(lee, hike, at_the_pub()) }
    wait(119h)
    expect mail_after(hike, () => enable(lee, "ann")).is_empty()
  })
}

test "someone who's back is told once of a new time and place" {
  play(() => {
    (lee, hike) = anns_hike()
    ann_hears_nothing_of(() => {
      disable(lee, "ann")
      update_hike(lee, hike, ridge_walk(limit: 4, day: 4))
      update_hike(lee, hike, at_the_pub(day: 4))
    })

    expect mail_after(hike, () => enable(lee, "ann")).sorted()
      == (ann_is_back + ["ann new_meeting"]).sorted()

    ann_hears_nothing_of(() => disable(lee, "ann"))
    expect mail_after(hike, () => enable(lee, "ann")) == ann_is_back
  })
}

test "a change from before someone was out isn't told again" {
  play(() => {
    (lee, hike) = anns_hike()
    expect mail_after(hike, () => update_hike(lee, hike, at_the_pub())).has("ann new_meeting")
    ann_hears_nothing_of(() => disable(lee, "ann"))
    expect mail_after(hike, () => enable(lee, "ann")) == ann_is_back
  })
}

test "someone who comes back to the waiting list is told, whether or not they had a place" {
  play(() => {
    (lee, hike) = anns_hike()
    ann_hears_nothing_of(() => {
      disable(lee, "ann")
      update_hike(lee, hike, ridge_walk(limit: 3))
    })

    since = checkpoint()
    expect mail_after(hike, () => enable(lee, "ann")) == ["ann back_and_waiting"]
    expect seating_of(lee, hike) == "[lee bo cy] ann dee"
    expect mail_to("ann", since)[0].contains("you're on the waiting list")

    disable(lee, "dee")
    expect mail_after(hike, () => enable(lee, "dee")) == ["dee back_and_waiting"]
    expect mail_to("dee", since) == mail_to("ann", since)
  })
}

test "a newcomer again is told nothing until she's let in, and then only of the cancellation" {
  play(() => {
    (lee, hike) = anns_hike()
    ann_hears_nothing_of(() => {
      signed_in("admin").send(Server.people.set_role(id_of(lee, "ann"), :newcomer))
      update_hike(lee, hike, at_the_pub())
      cancel_hike(lee, hike)
    })

    expect mail_after(hike, () => disable(lee, "ann")).is_empty()
    expect mail_after(hike, () => enable(lee, "ann")).is_empty()
    expect mail_after(hike, () => lee.send(Server.people.let_in(id_of(lee, "ann"))))
      == ["ann canceled"]
  })
}
