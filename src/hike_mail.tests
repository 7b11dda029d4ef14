import calls { Edit }
import server/scenarios { checkpoint, set_peer, wait }
import ../share/hike { Choice, Title }
import ./helpers {
  ask_to_swap, asking, cancel_hike, changing, disable, drive, enable, held_mail_after, invited,
  lees_hike, mail_after, mail_to, march, member, ride, ridge_walk, seating_of, signed_in,
  three_car_hike, update_hike, withdraw,
}
import ./main { play }
import ./people
import ./profile { Profile }
import ./seats
import ./state { Hike, SignUp }

test "just the people whom a change affects are told" with scenarios {
  play(() => {
    ((lee, hike), ann, bo, cy) = (lees_hike(), member("ann"), member("bo"), member("cy"))
    expect mail_after(hike, () => ride(ann, hike)).is_empty()
    ride(bo, hike)
    expect mail_after(hike, () => drive(cy, hike, 2)) == ["lee got_place cy", "ann got_place cy"]
    expect mail_after(hike, () => update_hike(lee, hike, ridge_walk(limit: 2)))
      == ["ann lost_place", "cy new_riders lee"]
    expect mail_after(hike, () => withdraw(cy, hike)) == ["lee lost_place"]
    expect mail_after(hike, () => update_hike(lee, hike, ridge_walk(day: 7)))
      == ["ann new_meeting", "bo new_meeting"]
    expect mail_after(hike, () => cancel_hike(lee, hike)) == ["ann canceled", "bo canceled"]
  })
}

// Does something, and gives the subject and the first line of each mail that it sends Ann.
fn ann_reads(act: fn()) -> List<Text> {
  since = checkpoint()
  act()
  wait(1m)
  mails = since.outgoing_calls("MAIL ann@example.com")
  mails.flat_map(mail => [mail.header("Subject"), copy mail.body.lines()[0]])
}

test "each kind of news has its own subject and words" with scenarios {
  play(() => {
    ((lee, hike), ann, gus) = (three_car_hike(), signed_in("ann"), signed_in("gus"))
    expect ann_reads(() => gus.send(Server.seats.decline(hike, ask_to_swap(ann, hike, "gus"))))
      == ["Your swap was declined: Ridge Walk", "gus has declined to swap. You've kept your seat."]
    expect ann_reads(() => gus.send(asking(gus, hike, "ann"))) == [
      "Will you swap seats?: Ridge Walk",
      "gus has asked to swap seats with you. You can accept or decline on the hike's page.",
    ]
    expect ann_reads(() => withdraw(lee, hike))
      == ["You have a new driver: Ridge Walk", "You're still going, in a different car."]
    expect ann_reads(() => update_hike(lee, hike, ridge_walk(day: 7))) == [
      "New time or meeting place: Ridge Walk",
      "When or where we meet has changed. Please check that you can still come.",
    ]

    disable(lee, "fay")
    wait(1m)
    expect ann_reads(() => disable(lee, "cy")) == [
      "You're back on the waiting list: Ridge Walk",
      "There's no longer a place for you. You've kept your turn, and we'll write if that changes.",
    ]

    disable(lee, "ann")
    expect ann_reads(() => enable(lee, "ann")) == [
      "You're on the waiting list: Ridge Walk",
      "Your sign-up is no longer on hold, and you're on the waiting list. You've kept your turn, and we'll write if you get a place.",
    ]
    expect ann_reads(() => enable(lee, "cy")) == [
      "You have a place: Ridge Walk",
      "You're off the waiting list, and going. If you can't come, please withdraw.",
    ]

    ann_again = signed_in("ann")
    _ = ann_again.send(changing(ann_again, hike, :driver(1)))
    expect ann_reads(() => withdraw(signed_in("dee"), hike))
      == ["Your riders have changed: Ridge Walk", "There's a change to who's in your car."]
    expect ann_reads(() => cancel_hike(lee, hike))
      == ["Canceled: Ridge Walk", "This hike has been called off. Its page says why."]
  })
}

test "a rider's withdrawal changes one car, and is told to just its driver and its new rider"
    with scenarios {
  play(() => {
    ((lee, hike), since) = (three_car_hike(), checkpoint())
    mail = mail_after(hike, () => withdraw(signed_in("ann"), hike))
    expect seating_of(lee, hike) == "[lee bo hal] [cy dee eve] [fay gus]"
    expect mail == ["lee new_riders bo hal", "hal got_place lee"]
    expect mail_to("lee", since)[0].lines().has("You're driving bo and hal.")
    expect mail_to("hal", since)[0].lines().has("You're in lee's car.")
  })
}

test "a rider who leaves a car that has shrunk is told, and stays put when it grows"
    with scenarios {
  play(() => {
    ((lee, hike), cy) = (three_car_hike(), signed_in("cy"))
    expect mail_after(hike, () => { _ = cy.send(changing(cy, hike, :driver(1))) })
      == ["eve new_driver fay", "fay new_riders eve gus"]
    expect mail_after(hike, () => { _ = cy.send(changing(cy, hike, :driver(2))) }).is_empty()
    expect seating_of(lee, hike) == "[lee ann bo] [cy dee] [fay eve gus] hal"
  })
}

test "mail that was held up names just the cars that still stand" with scenarios {
  play(() => {
    (lee, hike) = three_car_hike()
    mail = held_mail_after(hike, () => {
      withdraw(signed_in("dee"), hike)
      expect seating_of(lee, hike) == "[lee ann bo] [cy eve hal] [fay gus]"
      withdraw(signed_in("cy"), hike)
      expect seating_of(lee, hike) == "[lee ann bo] [fay eve gus hal]"
      _ = lee.send(changing(lee, hike, :driver(5)))
      withdraw(signed_in("fay"), hike)
      withdraw(signed_in("ann"), hike)
    })

    expect mail.sorted() == [
      "eve new_driver lee",
      "gus new_driver lee",
      "hal got_place lee",
      "hal new_driver lee",
      "lee new_riders bo eve gus hal",
    ]
  })
}

test "a rider's name can't add lines to a driver's mail, or keep it from being sent"
    with scenarios {
  play(() => {
    ((_, hike), ann, since) = (lees_hike(travel: :driver(1)), member("ann"), checkpoint())
    seen = ann.send(Server.profile.mine())
    _ = ann.send(Server.profile.update(Edit.of(seen, Profile {
      ..seen,
      name: "Zoë\r\n.\r\nIt's off\u{0}",
    })))

    ride(ann, hike)
    wait(1m)
    expect mail_to("lee", since).map(it => it.contains("You're driving Zoë . It's off")) == [true]
  })
}

test "someone whose account is disabled hears no more" with scenarios {
  play(() => {
    ((lee, hike), (ann, ann_id)) = (lees_hike(), invited("ann"))
    ride(ann, hike)
    ride(member("bo"), hike)
    lee.send(Server.people.set_disabled(ann_id, true))
    expect mail_after(hike, () => cancel_hike(lee, hike)) == ["bo canceled"]
  })
}

test "a mail that was held up is dropped if its reader has been disabled since" with scenarios {
  play(() => {
    ((lee, hike), (ann, ann_id)) = (lees_hike(), invited("ann"))
    ride(ann, hike)
    ride(member("bo"), hike)
    sent = mail_after(hike, () => {
      set_peer("smtp", :down)
      cancel_hike(lee, hike)
      wait(1s)
      lee.send(Server.people.set_disabled(ann_id, true))
      set_peer("smtp", :ok)
      wait(1h)
    })

    expect sent == ["bo canceled"]
  })
}

test "someone who is made a newcomer again hears no more" with scenarios {
  play(() => {
    ((lee, hike), (ann, ann_id)) = (lees_hike(), invited("ann"))
    drive(ann, hike, 2)
    ride(member("bo"), hike)
    signed_in("admin").send(Server.people.set_role(ann_id, :newcomer))
    wait(1m)  // for the mail to those who were in her car
    expect mail_after(hike, () => update_hike(lee, hike, ridge_walk(day: 7))) == ["bo new_meeting"]
  })
}

test "a driver who keeps coming and going can't flood a rider's inbox" with scenarios {
  play(() => {
    ((_, hike), bo) = (lees_hike(), member("bo"))
    sent = mail_after(hike, () => {
      for _ in 0..100 {
        drive(bo, hike, 1) catch _ { return }
        withdraw(bo, hike)
      }
    })

    expect sent.size == 20
  })
}

fn news_for_ann(db: State, day: Int) -> List<News> {
  News.all.filter(
    news => is_still_true(db, Notice { member_id: "ann", hike_id: "ridge", news }, march(day))
  )
}

test "a mail that was held up is dropped once it's no longer true" {
  var db = State {}
  db.hikes.insert("ridge", Hike { leader_id: "lee", details: ridge_walk(day: 6) })
  expect news_for_ann(db, day: 1) == [:canceled]

  db.sign_ups.insert(("ridge", "ann"), SignUp { turn: 0, choice: Choice {} })
  expect news_for_ann(db, day: 1) == [:lost_place, :new_meeting, :canceled, :back_and_waiting]

  db.sign_ups.insert(("ridge", "bo"), SignUp { turn: 1, choice: Choice { travel: :driver(1) } })
  expect news_for_ann(db, day: 1) == [:got_place, :new_meeting, :canceled]
  expect news_for_ann(db, day: 7) == [:canceled]
}

test "a title can't break a mail's subject" {
  expect Title.of("Ridge Walk\r\nBcc: mal@example.com") is none
  expect Title.of("Sgùrr Dearg") is not none
}
