// A rider's choice of car.
import calls
import server/backend { Tx, User }
import ../share/lineups { Lineup, Ride }
import ./access { Member }
import ./history
import ./sign_ups
import ./state { State }

export mutation move_to(
  user: User,
  edit db: State,
  edit tx: Tx,
  hike_id: Text,
  turn: Int,
  driver_id: Text,
) {
  member = access.member(user)
  (before, own) = own_ride(db, member, hike_id, turn, tx.now)
  if own.driver_id == driver_id { fail calls.invalid(already_there) }
  if not before.has_empty_seat(driver_id) {
    fail calls.invalid("That seat has gone, so you've kept your own.")
  }

  after = before.with_ride(member.id, driver_id)
  history.save_lineup(edit db, edit tx, hike_id, :moved(driver_id), before, after)
}

// Fails unless the member may move or ask for a swap. With `turn`, a call that arrives late can't
// touch a newer sign-up.
fn own_ride(db: State, member: Member, hike_id: Str, turn: Int, now: Moment) -> (Lineup, Ride) {
  _ = access.open_hike(db, member, hike_id, now)
  lineup = access.lineup(db, member, hike_id)
  driver_id =
    lineup.rides.get(member.id) else fail calls.invalid("Only a rider who's going can change car.")
  if access.own_sign_up(db, member, hike_id)?.turn != turn {
    fail calls.invalid(sign_ups.signed_up_again)
  }

  if not sign_ups.has_changes_left(db, hike_id, member.id, now) {
    fail calls.invalid(sign_ups.too_many_changes)
  }

  own = Ride { rider_id: member.id, driver_id }
  (lineup, own)
}

const already_there = "You're already in that car."
