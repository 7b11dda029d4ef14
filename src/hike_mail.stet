// Tells people by email when someone else's change affects them.
import error
import json { Json }
import smtp
import unicode
import server/backend { Tx }
import server/jobs
import server/mail
import server/members
import ../share/lineups { Lineup, Swap }
import ../share/seating { Walker }
import ./account
import ./mail_settings { Mailer }
import ./people
import ./state { database, Hike, State }

pub table News     | subject: Str                      | text: Str {
  got_place        | "You have a place"                | "You're off the waiting list, and going. If you can't come, please withdraw."
  lost_place       | "You're back on the waiting list" | "There's no longer a place for you. You've kept your turn, and we'll write if that changes."
  new_meeting      | "New time or meeting place"       | "When or where we meet has changed. Please check that you can still come."
  canceled         | "Canceled"                        | "This hike has been called off. Its page says why."
  new_driver       | "You have a new driver"           | "You're still going, in a different car."
  new_riders       | "Your riders have changed"        | "There's a change to who's in your car."
  swap_asked       | "Will you swap seats?"            | "You can accept or decline on the hike's page."
  swap_declined    | "Your swap was declined"          | "You've kept your seat."
  back_and_waiting | "You're on the waiting list"      | "Your sign-up is no longer on hold, and you're on the waiting list. You've kept your turn, and we'll write if you get a place."
}

pub News is Json { is_saved = true }

// `companion_ids` has the reader's driver or riders, as the change left them. The next two are
// for news of a request to swap. `was_missed` marks news that waited for its reader to come back.
data Notice {
  member_id: Text,
  hike_id: Text,
  news: News,
  companion_ids: List<Text> = [],
  swap_id: Text = "",
  other_rider_id: Text = "",
  was_missed: Bool = false,
}

Notice is Json { is_saved = true }

data Notices {}

Notices is jobs.Queue {
  name = "hike_notices"
  Value = Notice
}

// The mail is queued as part of the change, so a crash can't save one without the other. Whoever
// made the change already knows, unless `tells_actor` says otherwise. News of a change of car needs
// the new `lineup`.
pub fn tell(
  edit tx: Tx,
  walkers: [Walker],
  hike_id: Str,
  news: News,
  lineup: Lineup? = none,
  tells_actor: Bool = false,
) {
  // Just these people get a notice, and it has this news.
  claim before queue_notice(_, notice) {
    notice.hike_id == hike_id
      and notice.news == news
      and (tells_actor or notice.member_id != old tx.user_id)
      and walkers.any(it => it.id == notice.member_id)
  }

  claim every walker in walkers {
    (walker.id == old tx.user_id and not tells_actor)
      or any queue_notice(_, notice) returned _ { notice.member_id == walker.id }
  }

  for walker in walkers {
    if tells_actor or walker.id != tx.user_id {
      companion_ids = lineup?.companion_ids(walker.id) else []
      queue_notice(edit tx, Notice { member_id: walker.id, hike_id, news, companion_ids })
    }
  }
}

// A request goes to the rider who's asked, and a decline to the asker.
pub fn tell_of_swap(edit tx: Tx, hike_id: Str, news: News, swap: Swap) {
  (reader, other) = if news is :swap_asked {
    (swap.asked, swap.asker)
  } else {
    (swap.asker, swap.asked)
  }

  queue_notice(edit tx, Notice {
    member_id: reader.rider_id,
    hike_id,
    news,
    companion_ids: [reader.driver_id],
    swap_id: swap.id,
    other_rider_id: other.rider_id,
  })
}

// Call this when a hike is moved or canceled, since those on hold can't be told yet.
pub fn keep_for_those_on_hold(edit db: State, hike_id: Str) {
  claim every id: Text {
    if db.is_on_hold(hike_id, id) { db.missed.row((id, hike_id)) is not none }
  }

  held = db.holds.all().under(hike_id).keys()
  for done, (_, member_id) in held {
    invariant every i in 0..done { db.missed.row((held[i].1, hike_id)) is not none }

    db.missed.put((member_id, hike_id), ())
  }
}

// For someone who has just come back to the club.
pub fn tell_missed(edit db: State, edit tx: Tx, member_id: Str) {
  // They're told all that they missed of the hikes that are still to come, and nothing else.
  claim every hike_id: Text {
    if missed_news(old db, member_id, hike_id, old tx.now) is some(due) {
      any queue_notice(_, notice) returned _ {
        notice.member_id == member_id and notice.hike_id == hike_id and notice.news == due
      }
    }
  }

  claim before queue_notice(_, notice) {
    notice.member_id == member_id
      and missed_news(old db, member_id, notice.hike_id, old tx.now) == notice.news
  }

  // None of it is left for their next return, and others keep theirs.
  claim every key: (Text, Text) {
    db.missed.row(key) == if key.0 == member_id { none } else { (old db).missed.row(key) }
  }

  // The proofs about holds need to know that nothing else changes.
  claim identical(db, State { ..old db, missed: db.missed })
  claim identical(tx.members, (old tx).members) and tx.now == old tx.now

  keys = db.missed.all().under(member_id).keys()
  for done, key in keys {
    invariant identical(tx.members, (old tx).members) and tx.now == old tx.now
    invariant every other: (Text, Text) {
      db.missed.row(other)
        == if keys[..done].has(other) { none } else { (old db).missed.row(other) }
    }

    invariant every i in 0..done {
      if missed_news(old db, member_id, keys[i].1, old tx.now) is some(due) {
        any queue_notice(_, notice) returned _ {
          notice.member_id == member_id and notice.hike_id == keys[i].1 and notice.news == due
        }
      }
    }

    db.missed.remove(key)
    hike_id = key.1
    if db.hikes.get(hike_id) is some(hike) and tx.now < hike.details.starts {
      news: News = if hike.cancel_reason is none { :new_meeting } else { :canceled }
      queue_notice(edit tx, Notice { member_id, hike_id, news, was_missed: true })
    }
  }
}

fn queue_notice(edit tx: Tx, notice: Notice) { Notices {}.add(edit tx, notice.member_id, notice) }

// Whether the mutation that asks has given this news to these people, and to nobody else.
pub spec fn has_told_just(walkers: [Walker], hike_id: Str, news: News) -> Bool {
  (any tell(_, told, id, given) returned _ { given == news and told == walkers and id == hike_id })
    and every tell(_, told, id, given, _, tells_actor) returned _ {
      if given == news and not told.is_empty() {
        told == walkers and id == hike_id and not tells_actor
      }
    }
}

spec fn missed_news(db: State, member_id: Str, hike_id: Str, now: Moment) -> News? {
  hike = try db.hikes.row(hike_id)
  if db.missed.row((member_id, hike_id)) is none { return none }
  if hike.is_open(now) { return :new_meeting }
  if hike.details.starts > now { :canceled } else { none }
}

// Runs until the server stops. account_mail logs what's wrong with the settings.
pub fn send_queued() {
  (mailer, site_url) = (mail_settings.mailer(), mail_settings.site_url()) catch _ { return }
  Notices {}.run(
    database,
    :one_peer,
    job => send(mailer, site_url, job.value),
    keep_if_missed_again,
  )
}

// Missed news is still owed if its reader was out again by the time that it could be sent. They
// may even have come back since then.
fn keep_if_missed_again(edit db: State, edit tx: Tx, notice: Notice, was_sent: Bool) {
  if was_sent or not notice.was_missed or not is_still_true(db, notice, tx.now) { return }
  if people.is_out(tx.members, notice.member_id) {
    db.missed.put((notice.member_id, notice.hike_id), ())
  } else {
    queue_notice(edit tx, notice)
  }
}

// Returns false if the mail was dropped. If this fails, it's called again later.
fn send(mailer: Mailer, site_url: Href, notice: Notice) -> Bool {
  // Nothing is sent to someone who has left the club, or once it's out of date.
  claim before mail.try_send(_, _) {
    last people.is_out(_, id) returned false
      and id == notice.member_id
      and last is_still_true(_, checked, _) returned true
      and checked == notice
  }

  // No other account is looked up, so no other member's address can get into the mail.
  claim before members.Members.get(_, id) { id == notice.member_id }

  (db, accounts) = (database.state(), database.members())
  recipient = accounts.get(notice.member_id) else return false
  hike = db.hikes.get(notice.hike_id) else return false
  if people.is_out(accounts, notice.member_id) or not is_still_true(db, notice, Clock.now()) {
    return false
  }

  address = smtp.Address.parse_international(recipient.name)
    else fail jobs.give_up(error.other("a member's address isn't valid"))
  link: Href = "{site_url}/hikes/{notice.hike_id}"
  message = smtp.Mail {
    sender: smtp.Mailbox { name: "Club Hikes", address: mailer.sender },
    to: [smtp.Mailbox { name: "", address }],
    subject: "{notice.news.subject}: {hike.details.title}",
    text: "{describe(db, notice, hike)}\n\n{link}\n",
  }

  with mail.Transport = mailer.relay { jobs.require_sent(mail.try_send("", message)) }
  true
}

fn describe(db: State, notice: Notice, hike: Hike) -> Text {
  (text, other_rider) = (notice.news.text, on_one_line(account.name_of(db, notice.other_rider_id)))
  match notice.news {
    :got_place | :new_driver | :new_riders =>
      "{text}\n\n{describe_car(db.lineup(notice.hike_id, hike), notice.member_id)}"
    :lost_place | :back_and_waiting | :new_meeting | :canceled => text
    :swap_asked => "{other_rider} has asked to swap seats with you. {text}"
    :swap_declined => "{other_rider} has declined to swap. {text}"
  }
}

fn describe_car(lineup: Lineup, member_id: Str) -> Text {
  companions = lineup.companions(member_id)
  if lineup.rides.has(member_id) { return "You're in {names(companions)}'s car." }
  if companions.is_empty() { return "You're driving, and have no riders." }
  "You're driving {names(companions)}."
}

// People choose their own names, and a line break in one could pass for the club's words.
fn on_one_line(name: Str) -> Text { unicode.words(name).join(" ") }

fn names(walkers: [Walker]) -> Text {
  var listed = walkers.map(it => on_one_line(it.name))
  last = listed.pop() else return ""
  if listed.is_empty() { last } else { "{listed.join(", ")} and {last}" }
}

// Mail can be held up and sent out of order, and "You have a place" mustn't follow its loss.
fn is_still_true(db: State, notice: Notice, now: Moment) -> Bool {
  hike = db.hikes.get(notice.hike_id) else return false
  is_on_list = hike.is_open(now) and db.sign_ups.has((notice.hike_id, notice.member_id))
  lineup = db.lineup(notice.hike_id, hike)
  (is_going, is_riding) =
    (lineup.plan.is_going(notice.member_id), lineup.rides.has(notice.member_id))
  has_same_car = is_going and lineup.companion_ids(notice.member_id) == notice.companion_ids
  requests = db.swaps_on(notice.hike_id)
  match notice.news {
    :got_place => is_on_list and is_going
    :lost_place | :back_and_waiting => is_on_list and not is_going
    :new_meeting => is_on_list
    :canceled => true
    :new_driver => is_on_list and has_same_car and is_riding
    :new_riders => is_on_list and has_same_car and not is_riding
    :swap_asked => is_on_list and requests.any(it => it.id == notice.swap_id)

    // This mustn't pass for the answer to a later request to the same rider.
    :swap_declined => {
      has_asked_again = requests.any(
        it => it.asker.rider_id == notice.member_id and it.asked.rider_id == notice.other_rider_id
      )
      is_on_list and has_same_car and is_riding and not has_asked_again
    }
  }
}
