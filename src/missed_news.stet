// Those who are on hold get no mail. So news that a hike was moved or canceled is kept for them,
// and queued when they're back. If they're out again before it can be sent, it's kept again.
import server/backend { Tx }
import ./hike_mail { News, Notice, is_still_true, queue_notice }
import ./people
import ./state { State }

// For a hike that has just been moved or canceled. Everyone on it hears, now or when they're back,
// apart from whoever did it.
pub fn tell_or_keep(edit db: State, edit tx: Tx, hike_id: Str, news: News) {
  others = db.queue(hike_id).filter(it => it.id != tx.user_id)
  hike_mail.tell(edit tx, others, hike_id, news)
  keep_for_those_on_hold(edit db, hike_id)
}

fn keep_for_those_on_hold(edit db: State, hike_id: Str) {
  claim every id: Text {
    if db.is_on_hold(hike_id, id) { db.missed.row((id, hike_id)) is not none }
  }

  held = db.holds.all().under(hike_id).keys()
  for done, (_, member_id) in held {
    invariant every i in 0..done { db.missed.row((held[i].1, hike_id)) is not none }

    db.missed.put((member_id, hike_id), ())
  }
}

// For someone who has just come back to the club.
pub fn tell_missed(edit db: State, edit tx: Tx, member_id: Str) {
  // They're told all that they missed of the hikes that are still to come, and nothing else.
  claim every hike_id: Text {
    if missed_news(old db, member_id, hike_id, old tx.now) is some(due) {
      any queue_notice(_, notice) returned _ {
        notice.member_id == member_id and notice.hike_id == hike_id and notice.news == due
      }
    }
  }

  claim before queue_notice(_, notice) {
    notice.member_id == member_id
      and missed_news(old db, member_id, notice.hike_id, old tx.now) == notice.news
  }

  // None of it is left for their next return, and others keep theirs.
  claim every key: (Text, Text) {
    db.missed.row(key) == if key.0 == member_id { none } else { (old db).missed.row(key) }
  }

  // The proofs about holds need to know that nothing else changes.
  claim identical(db, State { ..old db, missed: db.missed })
  claim identical(tx.members, (old tx).members) and tx.now == old tx.now

  keys = db.missed.all().under(member_id).keys()
  for done, key in keys {
    invariant identical(tx.members, (old tx).members) and tx.now == old tx.now
    invariant every other: (Text, Text) {
      db.missed.row(other)
        == if keys[..done].has(other) { none } else { (old db).missed.row(other) }
    }

    invariant every i in 0..done {
      if missed_news(old db, member_id, keys[i].1, old tx.now) is some(due) {
        any queue_notice(_, notice) returned _ {
          notice.member_id == member_id and notice.hike_id == keys[i].1 and notice.news == due
        }
      }
    }

    db.missed.remove(key)
    hike_id = key.1
    if db.hikes.get(hike_id) is some(hike) and tx.now < hike.details.starts {
      news: News = if hike.cancel_reason is none { :new_meeting } else { :canceled }
      queue_notice(edit tx, Notice { member_id, hike_id, news, was_missed: true })
    }
  }
}

// Missed news is still owed if its reader was out again by the time that it could be sent. They
// may even have come back since then.
pub fn keep_if_missed_again(edit db: State, edit tx: Tx, notice: Notice, was_sent: Bool) {
  if was_sent or not notice.was_missed or not is_still_true(db, notice, tx.now) { return }
  if people.is_out(tx.members, notice.member_id) {
    db.missed.put((notice.member_id, notice.hike_id), ())
  } else {
    queue_notice(edit tx, notice)
  }
}

// ## For the proofs

spec fn missed_news(db: State, member_id: Str, hike_id: Str, now: Moment) -> News? {
  hike = try db.hikes.row(hike_id)
  if db.missed.row((member_id, hike_id)) is none { return none }
  if hike.is_open(now) { return :new_meeting }
  if hike.details.starts > now { :canceled } else { none }
}
