import calls { Edit }
import test_tabs { css }
import server/scenarios
import ../share/hike { Choice }
import ../share/seating { Travel }
import ./helpers {
  Line, anns_hike, cancel_hike, changing, drive, lees_hike, lines_of, mail_after, member,
  own_sign_up, rename, ride, ridge_walk, signed_in, update_hike, withdraw,
}
import ./hikes
import ./leading { NewHike }
import ./main { play }
import ./paper_list { Action, send }
import ./sign_ups

test "a hike's history says who did what, and who moved because of it" with scenarios, test_tabs {
  play(() => {
    ((lee, hike), ann, bo) = (lees_hike(), member("ann"), member("bo"))
    ride(ann, hike)
    drive(bo, hike, 1)
    _ = bo.send(changing(bo, hike, :driver(3)))
    own = own_sign_up(bo, hike)
    new_note = Edit.of(own.choice, Choice { ..own.choice, note: "Red van" })
    _ = bo.send(Server.sign_ups.change(hike, own.turn, new_note))
    update_hike(lee, hike, ridge_walk(limit: 2, day: 7))
    withdraw(bo, hike)
    cancel_hike(lee, hike)
    _ = lee.send(Server.leading.post(NewHike { details: ridge_walk(day: 9) }))

    tab = ann.open_tab("/hikes/{hike}")
    expect tab.count(css(".history li")) == 5
    tab.click("Show earlier changes")
    expect tab.texts(css(".history p")) == [
      "lee canceled the hike.",
      "bo withdrew, along with 3 seats.",
      "lee went back to the waiting list.",
      "lee changed when or where to meet.",
      "lee changed the limit to 2.",
      "ann went back to the waiting list.",
      "bo changed to offering 3 seats.",
      "ann got a place.",
      "bo offered 1 seat.",
      "lee got a place.",
      "ann asked for a seat.",
      "lee posted the hike, and asked for a seat.",
    ]
  })
}

test "a line shows people's present names, and a new name adds none" with scenarios {
  play(() => {
    ((lee, hike), bo) = (anns_hike(), signed_in("bo"))
    withdraw(bo, hike)
    expect rename(bo, "Bo Lind") and rename(signed_in("dee"), "Dee Park")
    expect lines_of(lee, hike, after: 5)
      == [Line { actor: "Bo Lind", deed: :withdrew(:rider), promoted: ["Dee Park"] }]
  })
}

test "the history shows its latest 200 lines" with scenarios {
  play(() => {
    (lee, hike) = anns_hike()
    for i in 0..195 { update_hike(lee, hike, ridge_walk(limit: 5 - i % 2)) }
    full = lines_of(lee, hike)
    expect full.size == 200 and full[0] == Line { actor: "lee", deed: :posted(:driver(3)) }

    update_hike(lee, hike, ridge_walk(limit: 4))
    latest = lines_of(lee, hike)
    expect latest.size == 200 and latest[0] == Line { actor: "bo", deed: :signed_up(:rider) }
  })
}

// The ways to travel that someone goes round and round, with none for a withdrawal.
type Habit = List<Travel?> where 2 <= it.size <= 10

test "whatever a member does in a day makes under 30 lines, and under 30 mails for anyone" (
  habit: Habit,
) with scenarios {
  set_time_limit(2m)
  play(() => {
    ((lee, hike), bo) = (lees_hike(), member("bo"))
    sent = mail_after(hike, () => {
      for i in 0..60 {
        page = bo.send(Server.hikes.one(hike))
        action: Action = match habit[i % habit.size] {
          none => :withdraw(:bo)
          some(travel) if page.own is none => :sign_up(:bo, travel)
          some(travel) => :change(:bo, travel)
        }

        _ = send(bo, page, action)
      }
    })

    expect lines_of(lee, hike).count(it => it.actor == "bo") < 30 and sent.size < 30
  })
}
