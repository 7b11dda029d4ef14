// While someone is out of the club, their sign-ups are on hold. A hold is saved for each hike, so
// one that has set off or been canceled keeps its lists, whoever leaves or returns later.
import server/backend { Tx }
import server/rules
import ../share/hike { Deed }
import ./hike_mail
import ./history
import ./missed_news
import ./outcomes
import ./people
import ./state { database, State }

// For a start on data from a release that had no holds. On any other data, it changes nothing.
pub fn catch_up() {
  database.change(rules.no_caller(), (db, tx) => follow_every_account(edit db, edit tx))
}

fn follow_every_account(edit db: State, edit tx: Tx) {
  member_ids = Set.of(db.sign_ups.all().map(row => row.key().1))
  for member_id in member_ids {
    invariant identical(tx.members, (old tx).members) and has_only_followed(old db, db, old tx)

    spec earlier = db
    follow_account(edit db, edit tx, member_id)
    proof following_adds_up(old db, earlier, db, old tx)
  }
}

// Call this in any change that may have put someone out of the club, or brought them back.
pub fn follow_account(edit db: State, edit tx: Tx, member_id: Str) {
  claim has_followed(old db, db, tx, member_id)
  claim identical(tx.members, (old tx).members) and has_only_followed(old db, db, old tx)

  // They're told what they missed if, and only if, this brings them back.
  claim (is_marked_out(old db, member_id) and not is_marked_out(db, member_id))
    == (any missed_news.tell_missed(_, _, id) returned _ { id == member_id })

  is_out = people.is_out(tx.members, member_id)
  if db.out_of_club.has(member_id) == is_out { return }

  if is_out {
    db.out_of_club.put(member_id, ())
  } else {
    db.out_of_club.remove(member_id)
    missed_news.tell_missed(edit db, edit tx, member_id)
  }

  coming = db.hikes.all_by(it => it.starts).after(tx.now).keys()
  for done, hike_id in coming {
    invariant identical(tx.members, (old tx).members) and has_only_followed(old db, db, old tx)
    invariant every i in 0..done { is_in_step_on(db, coming[i], member_id, old tx.now) }

    spec earlier = db
    set_hold(edit db, edit tx, hike_id, member_id, is_out)
    proof following_adds_up(old db, earlier, db, old tx)
  }
}

fn set_hold(edit db: State, edit tx: Tx, hike_id: Str, member_id: Str, is_held: Bool) {
  proved require is_held == people.is_out(tx.members, member_id)
  proved require is_held == is_marked_out(db, member_id)
  claim is_in_step_on(db, hike_id, member_id, old tx.now)
  claim db.holds.differs_only_at((old db).holds, (hike_id, member_id))
  claim identical(tx.members, (old tx).members) and has_only_followed(old db, db, old tx)

  claim if db.is_on_hold(hike_id, member_id) != (old db).is_on_hold(hike_id, member_id) {
    outcomes.has_kept_cars(old db, db, hike_id)
  } else {
    identical(db.rides, (old db).rides)
  }

  // The line, and so the mail, names just those who got or lost a place.
  claim every history.add_line(_, _, id, _, moved, _) returned _ {
    id == hike_id and moved == outcomes.moves_between(old db, db, hike_id)
  }

  // Someone who comes back to the waiting list is told so.
  claim if (old db).is_on_hold(hike_id, member_id) and not db.is_on_hold(hike_id, member_id) {
    waiting = outcomes.plan_in(db, hike_id).waiting.filter(it => it.id == member_id)
    hike_mail.has_told_just(waiting, hike_id, :back_and_waiting)
  }

  hike = db.hikes.get(hike_id) else return
  if not hike.is_open(tx.now)
      or not db.sign_ups.has((hike_id, member_id))
      or db.holds.has((hike_id, member_id)) == is_held {
    return
  }

  before = db.lineup(hike_id, hike)
  if is_held {
    db.holds.put((hike_id, member_id), ())
  } else {
    db.holds.remove((hike_id, member_id))
  }

  after = before.with_plan(db.plan(hike_id, hike))
  deed: Deed = if is_held { :put_on_hold(member_id) } else { :took_off_hold(member_id) }
  outcomes.save(edit db, edit tx, hike_id, deed, before, after)
  prove each_hold_has_a_line(old db, db)
  prove each_change_of_cars_has_a_line(old db, db)
  prove each_line_has_a_hold(old db, db)

  // Someone who comes back was neither going nor waiting, so they aren't among those who moved.
  back_with_place = (after.plan.drivers + after.plan.riders).filter(it => it.id == member_id)
  back_to_wait = after.plan.waiting.filter(it => it.id == member_id)
  hike_mail.tell(edit tx, back_with_place, hike_id, :got_place)
  hike_mail.tell(edit tx, back_to_wait, hike_id, :back_and_waiting)
}

// ## For the proofs

// Whether a change has left this member's mark, and their holds, agreeing with their account.
pub spec fn has_followed(before: State, after: State, tx: Tx, member_id: Str) -> Bool {
  is_marked_out(after, member_id) == people.is_out(tx.members, member_id)
    and if is_in_step(before, member_id, tx.now) { is_in_step(after, member_id, tx.now) }
}

spec fn is_marked_out(db: State, member_id: Str) -> Bool {
  db.out_of_club.row(member_id) is not none
}

// Whether this member's sign-ups for open hikes are on hold just if they're marked as out.
spec fn is_in_step(db: State, member_id: Str, now: Moment) -> Bool {
  every hike_id: Text { is_in_step_on(db, hike_id, member_id, now) }
}

spec fn is_in_step_on(db: State, hike_id: Str, member_id: Str, now: Moment) -> Bool {
  if db.hikes.row(hike_id) is some(hike)
      and hike.is_open(now)
      and db.sign_ups.row((hike_id, member_id)) is not none {
    db.is_on_hold(hike_id, member_id) == is_marked_out(db, member_id)
  }
}

// `State.rules` compares the two ends of a change, so it needs to know that no turn of a loop
// undoes an earlier one.
spec fn has_only_followed(before: State, after: State, tx: Tx) -> Bool {
  identical(before.hikes, after.hikes)
    and changes_agree_with_accounts(before, after, tx)
    and each_hold_has_a_line(before, after)
    and each_change_of_cars_has_a_line(before, after)
    and each_line_has_a_hold(before, after)
}

spec fn changes_agree_with_accounts(before: State, after: State, tx: Tx) -> Bool {
  every key: (Text, Text) {
    (hike_id, id) = key
    is_out = people.is_out(tx.members, id)
    if after.is_on_hold(hike_id, id) != before.is_on_hold(hike_id, id) {
      after.is_on_hold(hike_id, id) == is_out and is_marked_out(after, id) == is_out
    } else {
      is_marked_out(after, id) == is_out or is_marked_out(after, id) == is_marked_out(before, id)
    }
  }
}

spec fn each_hold_has_a_line(before: State, after: State) -> Bool {
  every key: (Text, Text) {
    (hike_id, id) = key
    added = after.events.count_in(:under(hike_id)) - before.events.count_in(:under(hike_id))
    added >= if after.is_on_hold(hike_id, id) == before.is_on_hold(hike_id, id) { 0 } else { 1 }
  }
}

spec fn each_change_of_cars_has_a_line(before: State, after: State) -> Bool {
  every hike_id: Text {
    added = after.events.count_in(:under(hike_id)) - before.events.count_in(:under(hike_id))
    added >= if identical(after.rides.row(hike_id), before.rides.row(hike_id)) { 0 } else { 1 }
  }
}

spec fn each_line_has_a_hold(before: State, after: State) -> Bool {
  every key: (Text, Text) {
    if after.events.row(key) is some(event) and before.events.row(key) != event {
      after.hikes.row(key.0) is not none and match event.deed {
        :put_on_hold(id) => not before.is_on_hold(key.0, id) and after.is_on_hold(key.0, id)
        :took_off_hold(id) => before.is_on_hold(key.0, id) and not after.is_on_hold(key.0, id)
        else => false
      }
    }
  }
}

proof fn following_adds_up(first: State, second: State, third: State, tx: Tx) {
  require has_only_followed(first, second, tx) and has_only_followed(second, third, tx)

  claim has_only_followed(first, third, tx)
}
