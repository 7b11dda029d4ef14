import server/scenarios { Checkpoint, checkpoint, kill, last_as_reply, set_peer, start, wait }
import ../share/hike { Choice, Title }
import ./account { signed_in }
import ./helpers {
  cancel_hike, drive, lees_hike, march, member, ride, ridge_walk, update_hike, withdraw,
}
import ./main { play }
import ./people { invited }
import ./state { Hike, SignUp }

// Does something, and gives the mail that it led to, as in "ann got_place".
pub fn mail_after(hike_id: Str, act: fn()) -> List<Text> {
  since = checkpoint()
  act()
  wait(1m)
  var sent = List<Text>()
  for name in ["lee", "ann", "bo", "cy", "di", "dee", "eve"] {
    to_them: Text = "MAIL {name}@example.com"
    for message in since.outgoing_calls(to_them) {
      body = last_as_reply([message]).body
      news = News.all.first_where(it => body.contains(it.text)) else panic("it has other news")
      expect body.contains("https://app.example/hikes/{hike_id}")
      sent.push("{name} {news.name}")
    }
  }

  sent
}

test "just the people whom a change affects are told" with scenarios {
  play(() => {
    ((lee, hike), ann, bo, cy) = (lees_hike(), member("ann"), member("bo"), member("cy"))
    expect mail_after(hike, () => ride(ann, hike)).is_empty()
    ride(bo, hike)
    expect mail_after(hike, () => drive(cy, hike, 2)) == ["lee got_place", "ann got_place"]
    expect mail_after(hike, () => update_hike(lee, hike, ridge_walk(limit: 2)))
      == ["ann lost_place"]
    expect mail_after(hike, () => withdraw(cy, hike)) == ["lee lost_place"]
    expect mail_after(hike, () => update_hike(lee, hike, ridge_walk(day: 7)))
      == ["ann new_meeting", "bo new_meeting"]
    expect mail_after(hike, () => cancel_hike(lee, hike)) == ["ann canceled", "bo canceled"]
  })
}

test "someone whose account is disabled hears no more" with scenarios {
  play(() => {
    ((lee, hike), (ann, ann_id)) = (lees_hike(), invited("ann"))
    ride(ann, hike)
    ride(member("bo"), hike)
    lee.send(Server.people.set_disabled(ann_id, true))
    expect mail_after(hike, () => cancel_hike(lee, hike)) == ["bo canceled"]
  })
}

test "a mail that was held up is dropped if its reader has been disabled since" with scenarios {
  play(() => {
    ((lee, hike), (ann, ann_id)) = (lees_hike(), invited("ann"))
    ride(ann, hike)
    ride(member("bo"), hike)
    sent = mail_after(hike, () => {
      set_peer("smtp", :down)
      cancel_hike(lee, hike)
      wait(1s)
      lee.send(Server.people.set_disabled(ann_id, true))
      set_peer("smtp", :ok)
      wait(1h)
    })

    expect sent == ["bo canceled"]
  })
}

test "someone who is made a newcomer again hears no more" with scenarios {
  play(() => {
    ((lee, hike), (ann, ann_id)) = (lees_hike(), invited("ann"))
    drive(ann, hike, 2)
    ride(member("bo"), hike)
    signed_in("admin").send(Server.people.set_role(ann_id, :newcomer))
    wait(1m)  // for the mail to those who were in her car
    expect mail_after(hike, () => update_hike(lee, hike, ridge_walk(day: 7))) == ["bo new_meeting"]
  })
}

test "a driver who keeps coming and going can't flood a rider's inbox" with scenarios {
  play(() => {
    ((_, hike), bo) = (lees_hike(), member("bo"))
    sent = mail_after(hike, () => {
      for _ in 0..100 {
        drive(bo, hike, 1) catch _ { return }
        withdraw(bo, hike)
      }
    })

    expect sent.size == 20
  })
}

fn news_for_ann(db: State, day: Int) -> List<News> {
  News.all.filter(
    news => is_still_true(db, Notice { member_id: "ann", hike_id: "ridge", news }, march(day))
  )
}

test "a mail that was held up is dropped once it's no longer true" {
  var db = State {}
  db.hikes.insert("ridge", Hike { leader_id: "lee", details: ridge_walk(day: 6) })
  expect news_for_ann(db, day: 1) == [:canceled]

  db.sign_ups.insert(("ridge", "ann"), SignUp { turn: 0, choice: Choice {} })
  expect news_for_ann(db, day: 1) == [:lost_place, :new_meeting, :canceled]

  db.sign_ups.insert(("ridge", "bo"), SignUp { turn: 1, choice: Choice { travel: :driver(1) } })
  expect news_for_ann(db, day: 1) == [:got_place, :new_meeting, :canceled]
  expect news_for_ann(db, day: 7) == [:canceled]
}

test "a title can't break a mail's subject" {
  expect Title.of("Ridge Walk\r\nBcc: mal@example.com") is none
  expect Title.of("Sgùrr Dearg") is not none
}
