// What a leader does with a hike.
import calls { Edit, Seen }
import server/backend { Staff, Tx, User }
import ../share/hike { Choice, Details, Reason }
import ../share/seating { Travel }
import ./access
import ./sign_ups { Meeting }
import ./state { Hike, State }

pub data NewHike { details: Details, travel: Travel = :rider }

// Signs the leader up first, so that the hike can't fill up without them. Returns its id.
export mutation post(_: Staff, edit db: State, edit tx: Tx, new_hike: NewHike) -> Text {
  NewHike { details, travel } = new_hike
  if details.starts <= tx.now { fail calls.invalid(has_passed, field: "details.starts") }
  id = tx.new_id()
  db.hikes.insert(id, Hike { leader_id: tx.user_id, details })
  sign_ups.add_to_queue(edit db, id, tx.user_id, Choice { travel })
  id
}

export mutation update(
  user: User,
  edit db: State,
  edit tx: Tx,
  id: Text,
  details: Edit<Details>,
) -> Details {
  var hike = access.hike_to_manage(db, access.member(user), id, tx.now)
  hike.details = details.over(hike.details)
  if hike.details.starts <= tx.now { fail calls.invalid(has_passed, field: "starts") }
  db.hikes.put(id, hike)
  hike.details
}

// The sign-ups stay, as a record of who had meant to go.
export mutation cancel(
  user: User,
  edit db: State,
  edit tx: Tx,
  seen: Seen<Meeting>,
  reason: Reason,
) {
  id = seen.value.hike_id
  var hike = access.hike_to_manage(db, access.member(user), id, tx.now)
  seen.check_unchanged(Meeting(id, hike.details))
  hike.cancel_reason = reason
  db.hikes.put(id, hike)
}

const has_passed = "That time has already passed."
