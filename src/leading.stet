// What a leader does with a hike.
import calls
import server/backend { Staff, Tx }
import ../share/hike { Details }
import ./state { Hike, State }

// Returns the new hike's id.
export mutation post(_: Staff, edit db: State, edit tx: Tx, details: Details) -> Text {
  check_is_ahead(details, tx.now)
  id = tx.new_id()
  db.hikes.insert(id, Hike { leader_id: tx.user_id, details })
  id
}

fn check_is_ahead(details: Details, now: Moment) {
  if details.starts <= now {
    fail calls.invalid("That time has already passed.", field: "starts")
  }
}
