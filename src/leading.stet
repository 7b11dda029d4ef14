// What a leader does with a hike. The top of sign_ups.stet says what these claims are for.
import calls { CallError, Edit, Seen }
import server/backend { Tx, User }
import ../share/hike { Choice, Details, Reason }
import ../share/seating { Travel }
import ./access
import ./hike_mail
import ./history
import ./missed_news
import ./outcomes
import ./roles { Role }
import ./sign_ups { Meeting }
import ./state { Hike, State }

pub data NewHike { details: Details, travel: Travel = :rider }

// Signs the leader up first, so that the hike can't fill up without them. Returns its id.
export mutation post(user: User, edit db: State, edit tx: Tx, new_hike: NewHike) -> Text {
  claim if user.role < Role.leader.rank() {
    fails CallError(refusal) and access.leader(user) fails refusal
  }

  claim succeeds == (user.role >= Role.leader.rank() and old tx.now < new_hike.details.starts)
  claim if succeeds {
    db.hikes.row(result) == Hike { leader_id: user.id, details: new_hike.details }
      and db.sign_ups.row((result, user.id))?.choice.travel == new_hike.travel
  }

  leader = access.leader(user)
  NewHike { details, travel } = new_hike
  if details.starts <= tx.now { fail calls.invalid(has_passed, field: "details.starts") }

  id = tx.new_id()
  db.hikes.insert(id, Hike { leader_id: leader.id, details })
  sign_ups.add_to_queue(edit db, id, leader.id, Choice { travel })
  history.add_line(edit db, edit tx, id, :posted(travel))
  id
}

spec fn may_change(db: State, user: User, id: Str, now: Moment) -> Bool {
  hike = db.hikes.row(id) else return false
  leads_it = user.role >= Role.leader.rank() and hike.leader_id == user.id
  (leads_it or user.role >= Role.admin.rank())
    and hike.cancel_reason is none
    and now < hike.details.starts
}

export mutation update(
  user: User,
  edit db: State,
  edit tx: Tx,
  id: Text,
  details: Edit<Details>,
) -> Details {
  claim if user.role < Role.leader.rank() {
    fails CallError(refusal) and access.leader(user) fails refusal
  }

  claim succeeds
    == (may_change(old db, user, id, old tx.now)
      and (old db).hikes.row(id) is some(was)
      and details.over(was.details) succeeds
      and old tx.now < details.over(was.details).starts)
  claim if succeeds {
    (old db).hikes.row(id) is some(was)
      and result == details.over(was.details)
      and db.hikes.row(id) == Hike { ..was, details: result }
  }

  spec earlier = (old db).hikes.row(id)?.details
  claim if succeeds and earlier?.limit != result.limit {
    outcomes.has_told(id, outcomes.moves_between(old db, db, id), old tx.user_id)
  }

  claim if succeeds and earlier?.limit != result.limit {
    outcomes.has_kept_cars(old db, db, id)
  } else {
    identical(db.rides, (old db).rides)
  }

  claim if succeeds
      and (earlier?.starts != result.starts or earlier?.meeting_place != result.meeting_place) {
    hike_mail.has_told_others(db.queue(id), id, :new_meeting, old tx.user_id)
  }

  leader = access.leader(user)
  saved = access.hike_to_manage(db, leader, id, tx.now)
  edited = details.over(saved.details)
  if edited.starts <= tx.now { fail calls.invalid(has_passed, field: "starts") }

  db.hikes.put(id, Hike { ..saved, details: edited })
  if edited.limit != saved.details.limit {
    before = db.lineup(id, saved)  // under the old limit
    after = before.with_plan(access.plan(db, leader, id))
    outcomes.save(edit db, edit tx, id, :changed_limit(edited.limit), before, after)
  }

  if Meeting(id, edited) != Meeting(id, saved.details) {
    history.add_line(edit db, edit tx, id, :changed_meeting)
    missed_news.tell_or_keep(edit db, edit tx, id, :new_meeting)
  }

  edited
}

// The sign-ups stay, as a record of who had meant to go.
export mutation cancel(
  user: User,
  edit db: State,
  edit tx: Tx,
  seen: Seen<Meeting>,
  reason: Reason,
) {
  spec key = seen.value.hike_id
  claim if user.role < Role.leader.rank() {
    fails CallError(refusal) and access.leader(user) fails refusal
  }

  claim succeeds
    == (may_change(old db, user, key, old tx.now)
      and (old db).hikes.row(key) is some(was)
      and seen.value == Meeting(key, was.details))
  claim if succeeds {
    (old db).hikes.row(key) is some(was)
      and db.hikes.row(key) == Hike { ..was, cancel_reason: reason }
  }

  claim if succeeds {
    hike_mail.has_told_others(db.queue(key), key, :canceled, old tx.user_id)
  }

  claim identical(db.rides, (old db).rides)

  (leader, id) = (access.leader(user), seen.value.hike_id)
  var hike = access.hike_to_manage(db, leader, id, tx.now)
  seen.check_unchanged(Meeting(id, hike.details))
  hike.cancel_reason = reason
  db.hikes.put(id, hike)
  history.add_line(edit db, edit tx, id, :canceled)
  missed_news.tell_or_keep(edit db, edit tx, id, :canceled)
}

const has_passed = "That time has already passed."
