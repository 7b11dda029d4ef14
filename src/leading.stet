// What a leader does with a hike.
import calls { Edit, Seen }
import server/backend { Tx, User }
import ../share/hike { Choice, Details, Reason }
import ../share/seating { Travel }
import ./access
import ./hike_mail
import ./history
import ./sign_ups { Meeting }
import ./state { Hike, State }

pub data NewHike { details: Details, travel: Travel = :rider }

// Signs the leader up first, so that the hike can't fill up without them. Returns its id.
export mutation post(user: User, edit db: State, edit tx: Tx, new_hike: NewHike) -> Text {
  leader = access.leader(user)
  NewHike { details, travel } = new_hike
  if details.starts <= tx.now { fail calls.invalid(has_passed, field: "details.starts") }

  id = tx.new_id()
  db.hikes.insert(id, Hike { leader_id: leader.id, details })
  sign_ups.add_to_queue(edit db, id, leader.id, Choice { travel })
  history.record(edit db, edit tx, leader, id, :posted(travel))
  id
}

export mutation update(
  user: User,
  edit db: State,
  edit tx: Tx,
  id: Text,
  details: Edit<Details>,
) -> Details {
  leader = access.leader(user)
  saved = access.hike_to_manage(db, leader, id, tx.now)
  edited = details.over(saved.details)
  if edited.starts <= tx.now { fail calls.invalid(has_passed, field: "starts") }

  before = access.plan(db, leader, id)
  db.hikes.put(id, Hike { ..saved, details: edited })
  if edited.limit != saved.details.limit {
    history.record(edit db, edit tx, leader, id, :changed_limit(edited.limit), before)
  }

  if Meeting(id, edited) != Meeting(id, saved.details) {
    history.record(edit db, edit tx, leader, id, :changed_meeting)
    hike_mail.tell(edit tx, access.queue(db, leader, id), id, :new_meeting)
  }

  edited
}

// The sign-ups stay, as a record of who had meant to go.
export mutation cancel(
  user: User,
  edit db: State,
  edit tx: Tx,
  seen: Seen<Meeting>,
  reason: Reason,
) {
  (leader, id) = (access.leader(user), seen.value.hike_id)
  var hike = access.hike_to_manage(db, leader, id, tx.now)
  seen.check_unchanged(Meeting(id, hike.details))
  hike.cancel_reason = reason
  db.hikes.put(id, hike)
  history.record(edit db, edit tx, leader, id, :canceled)
  hike_mail.tell(edit tx, access.queue(db, leader, id), id, :canceled)
}

const has_passed = "That time has already passed."
