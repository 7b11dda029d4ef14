// What a leader does with a hike.
import calls
import server/backend { Staff, Tx }
import ../share/hike { Choice, Details }
import ../share/seating { Travel }
import ./sign_ups
import ./state { Hike, State }

pub data NewHike { details: Details, travel: Travel = :rider }

// Signs the leader up first, so that the hike can't fill up without them. Returns its id.
export mutation post(_: Staff, edit db: State, edit tx: Tx, new_hike: NewHike) -> Text {
  NewHike { details, travel } = new_hike
  if details.starts <= tx.now { fail calls.invalid(has_passed, field: "details.starts") }
  id = tx.new_id()
  db.hikes.insert(id, Hike { leader_id: tx.user_id, details })
  sign_ups.add_to_queue(edit db, id, tx.user_id, Choice { travel })
  id
}

const has_passed = "That time has already passed."
