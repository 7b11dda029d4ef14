// What someone is told when they come back to the club.
import calls { Seen }
import tasks
import server/scenarios {
  Checkpoint, TestClient, checkpoint, kill, set_disk_fault, set_peer, start, wait,
}
import ./helpers {
  AccountChange, anns_hike, at_the_pub, cancel_hike, change_account, disable, enable,
  held_mail_after, id_of, invited, lines_of, mail_after, mail_on_any_hike_after, mail_to, member,
  ride, ridge_walk, seating_of, signed_in, update_hike, wait_until_it_sets_off,
}
import ./hike_mail_words { stock_text }
import ./hikes
import ./leading { NewHike }
import ./main { play }
import ./people

with scenarios

fn ann_hears_nothing_of(act: fn()) {
  expect not mail_on_any_hike_after(act).any(it => it.starts_with("ann "))
}

// Ann takes her place back from Dee.
const ann_is_back: List<Text> = ["lee new_riders bo cy ann", "ann got_place lee", "dee lost_place"]

test "someone who's back is told of a cancellation once, and the hike stays as it stood" {
  play(() => {
    (lee, hike) = anns_hike()
    ann_hears_nothing_of(() => {
      disable(lee, "ann")
      cancel_hike(lee, hike)
    })

    lines = lines_of(lee, hike)
    kill()
    start([])
    expect mail_after(hike, () => enable(lee, "ann")) == ["ann canceled"]
    expect lee.send(Server.hikes.one(hike)).on_hold.map(it => it.name) == ["ann"]
    expect seating_of(lee, hike) == "[lee bo cy dee]" and lines_of(lee, hike) == lines

    expect mail_after(hike, () => disable(lee, "ann")).is_empty()
    expect mail_after(hike, () => enable(lee, "ann")).is_empty()
  })
}

test "someone who's back after a hike's time has passed is told nothing of it" {
  is_canceled = each(false, true)
  play(() => {
    (lee, hike) = anns_hike()
    disable(lee, "ann")
    if is_canceled { cancel_hike(lee, hike) } else { update_hike(lee, hike, at_the_pub()) }
    wait_until_it_sets_off()
    expect mail_after(hike, () => enable(lee, "ann")).is_empty()
  })
}

test "someone who's back is told once of a new time and place" {
  play(() => {
    (lee, hike) = anns_hike()
    ann_hears_nothing_of(() => {
      disable(lee, "ann")
      update_hike(lee, hike, ridge_walk(limit: 4, day: 4))
      update_hike(lee, hike, at_the_pub(day: 4))
    })

    expect mail_after(hike, () => enable(lee, "ann")).sorted()
      == (ann_is_back + ["ann new_meeting"]).sorted()

    ann_hears_nothing_of(() => disable(lee, "ann"))
    expect mail_after(hike, () => enable(lee, "ann")) == ann_is_back
  })
}

test "a change from before someone was out isn't told again" {
  play(() => {
    (lee, hike) = anns_hike()
    expect mail_after(hike, () => update_hike(lee, hike, at_the_pub())).has("ann new_meeting")
    ann_hears_nothing_of(() => disable(lee, "ann"))
    expect mail_after(hike, () => enable(lee, "ann")) == ann_is_back
  })
}

test "a mail that was still held up when its reader left is dropped for good" {
  play(() => {
    ((lee, hike), since) = (anns_hike(), checkpoint())
    _ = held_mail_after(hike, () => {
      update_hike(lee, hike, ridge_walk(limit: 4, day: 7))
      disable(lee, "ann")
    })

    expect mail_to("ann", since).is_empty() and news_of(hike, "bo", since) == ["new_meeting"]
    expect mail_after(hike, () => enable(lee, "ann")) == ann_is_back
  })
}

test "someone who comes back to the waiting list is told, whether or not they had a place" {
  play(() => {
    (lee, hike) = anns_hike()
    ann_hears_nothing_of(() => {
      disable(lee, "ann")
      update_hike(lee, hike, ridge_walk(limit: 3))
    })

    since = checkpoint()
    expect mail_after(hike, () => enable(lee, "ann")) == ["ann back_and_waiting"]
    expect seating_of(lee, hike) == "[lee bo cy] ann dee"
    expect mail_to("ann", since)[0].contains("you're on the waiting list")

    disable(lee, "dee")
    expect mail_after(hike, () => enable(lee, "dee")) == ["dee back_and_waiting"]
    expect mail_to("dee", since) == mail_to("ann", since)
  })
}

test "a newcomer again is told nothing until she's let in, and then only of the cancellation" {
  play(() => {
    (lee, hike) = anns_hike()
    ann_hears_nothing_of(() => {
      signed_in("admin").send(Server.people.set_role(id_of(lee, "ann"), :newcomer))
      update_hike(lee, hike, at_the_pub())
      cancel_hike(lee, hike)
    })

    expect mail_after(hike, () => disable(lee, "ann")).is_empty()
    expect mail_after(hike, () => enable(lee, "ann")).is_empty()
    expect mail_after(hike, () => lee.send(Server.people.let_in(id_of(lee, "ann"))))
      == ["ann canceled"]
  })
}

// ## Whatever happens while they're out

type Reader = ann | bo
type Which = Int where 0 <= it < 3

type Happening =
  | come_or_go(Reader)
  | change_account(Reader, AccountChange)
  | change_time(Which, is_earlier: Bool)
  | change_place(Which)
  | change_limit(Which)
  | change_title(Which)
  | cancel(Which)
  | next_day
  | restart

type Happenings = List<Happening> where 30 <= it.size <= 40

fn news_of(hike: Str, name: Str, since: Checkpoint) -> List<Text> {
  bodies = mail_to(name, since).filter(body => body.contains("/hikes/{hike}"))
  bodies.flat_map(
    body => News.all.filter(it => body.contains(stock_text(it))).map(it => Text(it.name))
  )
}

fn in_club(admin: TestClient) -> List<Text> {
  everyone = admin.send(Server.people.list())
  everyone.filter(it => not it.is_disabled and it.role != :newcomer).map(it => it.name)
}

// Places and limits go back and forth, so that some changes undo earlier ones.
fn make_happen(admin: TestClient, hike_ids: [Text], happening: Happening) {
  match happening {
    :come_or_go(reader) => {
      id = id_of(admin, reader.name)
      if in_club(admin).has(reader.name) { return change_account(admin, id, :disable) }
      change_account(admin, id, :enable)
      change_account(admin, id, :let_in)
    }
    :change_account(reader, change) => change_account(admin, id_of(admin, reader.name), change)
    :next_day => wait(24h)
    :restart => {
      kill()
      start([])
    }
    :change_time(which, _)
        | :change_place(which)
        | :change_limit(which)
        | :change_title(which)
        | :cancel(which) => {
      page = admin.send(Server.hikes.one(hike_ids[which]))
      if page.status is not :open { return }
      var details = copy page.details
      match happening {
        :change_time(_, is_earlier) => details.starts += if is_earlier { -24h } else { 24h }
        :change_place(_) => details.meeting_place = if details.meeting_place == "Pub" {
          "Inn"
        } else {
          "Pub"
        }
        :change_limit(_) => details.limit = if details.limit == 2 { 3 } else { 2 }
        :change_title(_) => details.title = if details.title == "Fell" { "Moor" } else { "Fell" }
        else => return cancel_hike(admin, page.id)
      }

      if details.starts > Clock.now() { update_hike(admin, page.id, details) }
    }
  }
}

// This goes only by what the hikes' pages show, so it knows nothing of how news is kept.
test "whoever comes back is told how each coming hike of theirs now stands, and no old news" (
  happenings: Happenings,
) {
  set_time_limit(5m)
  play(() => {
    (admin, (lee, _)) = (signed_in("admin"), invited("lee", :leader))
    hike_ids = [3, 5, 9].map(day => {
      lee.send(Server.leading.post(NewHike { details: ridge_walk(2, day), travel: :driver(2) }))
    })

    // Each reader has a hike that the other hasn't, and on the one that they share, Bo waits.
    for reader in Reader.all {
      client = member(reader.name)
      for hike in [hike_ids[Int(reader)], hike_ids[2]] { ride(client, hike) }
    }

    wait(1m)  // for the mail about those
    var unheard = Set<(Reader, Which)>()
    for happening in happenings {
      (was_in, since) = (in_club(admin), checkpoint())
      earlier = hike_ids.map(hike => admin.send(Server.hikes.one(hike)))
      make_happen(admin, hike_ids, happening)
      wait(1m)

      is_in = in_club(admin)
      for which, was in earlier {
        page = admin.send(Server.hikes.one(was.id))
        has_changed = page.details.starts != was.details.starts
          or page.details.meeting_place != was.details.meeting_place
          or (page.status is :canceled(_) and was.status is :open)

        for reader in Reader.all {
          told = news_of(page.id, reader.name, since)
          if not is_in.has(reader.name) {
            expect told.is_empty()
            if has_changed { unheard.add((reader, which)) }
          } else if not was_in.has(reader.name) {
            has_missed = unheard.has((reader, which))
            unheard.swap_remove((reader, which))
            expect told.sorted() == due_on_return(page, reader.name, has_missed)
          }
        }
      }
    }
  })
}

fn due_on_return(page: hikes.HikePage, name: Str, has_missed: Bool) -> List<Text> {
  is_theirs = (page.queue + page.on_hold).any(it => it.name == name)
  if not is_theirs or page.details.starts <= Clock.now() { return [] }
  if page.status is :canceled(_) {
    return if has_missed { ["canceled"] } else { [] }
  }

  is_waiting = page.lineup.plan.waiting.any(it => it.name == name)
  var due: List<Text> = [if is_waiting { "back_and_waiting" } else { "got_place" }]
  if has_missed { due.push("new_meeting") }
  due
}

type Upset = come_or_go | mail_stops_or_starts | restart
type Upsets = List<Upset> where it.size <= 8

test "missed news arrives once, even if its reader is out again before it can be sent" (
  upsets: Upsets,
) {
  set_time_limit(5m)
  is_canceled = each(false, true)
  play(() => {
    ((lee, hike), first) = (anns_hike(), checkpoint())
    disable(lee, "ann")
    if is_canceled { cancel_hike(lee, hike) } else { update_hike(lee, hike, at_the_pub()) }
    wait(1m)
    set_peer("smtp", :down)
    enable(lee, "ann")

    var is_out = false, is_down = true
    for upset in upsets {
      since = checkpoint()
      match upset {
        :come_or_go => {
          if is_out { enable(lee, "ann") } else { disable(lee, "ann") }
          is_out = not is_out
        }
        :mail_stops_or_starts => {
          set_peer("smtp", if is_down { :ok } else { :down })
          is_down = not is_down
        }
        :restart => {
          kill()
          start([])
        }
      }

      wait(30m)
      if is_out { expect mail_to("ann", since).is_empty() }
    }

    set_peer("smtp", :ok)
    enable(lee, "ann")
    wait(1h)
    expect news_of(hike, "ann", first).filter(it => it != "got_place")
      == [if is_canceled { "canceled" } else { "new_meeting" }]
  })
}

test "a cancellation arrives once, even if two people enable its reader just as it's made" {
  set_time_limit(5m)
  play(() => {
    ((lee, hike), admin, first) = (anns_hike(), signed_in("admin"), checkpoint())
    ann_id = id_of(lee, "ann")
    disable(lee, "ann")
    simulate(only: [], () => {
      _ = tasks.map_index(3, i => match i {
        0 => cancel_hike(lee, hike)
        1 => change_account(lee, ann_id, :enable)
        else => change_account(admin, ann_id, :enable)
      })
    })

    wait(1m)
    expect news_of(hike, "ann", first).filter(it => it != "got_place") == ["canceled"]
  })
}

// On a slow disk, the mail's turn can come while she's out, and be saved once she's back.
test "a cancellation arrives once, however soon its reader is disabled and enabled again" {
  last_delay = 100ms + 25ms * each(1..=24)
  play(() => {
    ((lee, hike), first) = (anns_hike(), checkpoint())
    (ann_id, meeting) = (id_of(lee, "ann"), lee.send(Server.hikes.one(hike)).meeting)
    disable(lee, "ann")
    wait(1m)
    set_disk_fault(:slow(300ms))
    delays = [0ms, 50ms, 100ms, last_delay]
    _ = tasks.map_index(delays.size, i => {
      wait(delays[i])
      lee.send(match i {
        0 => Server.leading.cancel(Seen.of(meeting), "Storms")
        else => Server.people.set_disabled(ann_id, i == 2)
      })
    })

    wait(1m)
    expect news_of(hike, "ann", first) == ["canceled"]
  })
}
