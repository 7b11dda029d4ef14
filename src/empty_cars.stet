// Lets a driver who has no riders leave their car at home. It takes no member's id but the new
// driver's, so nobody can do it for someone else.
import calls
import server/backend { Tx, User }
import ../share/lineups { Lineup }
import ./access
import ./history
import ./sign_ups
import ./state { State }

// With `turn`, a call that arrives late can't touch a newer sign-up.
export mutation ride_instead(
  user: User,
  edit db: State,
  edit tx: Tx,
  hike_id: Text,
  turn: Int,
  driver_id: Text,
) {
  member = access.member(user)
  _ = access.open_hike(db, member, hike_id, tx.now)
  var saved =
    access.own_sign_up(db, member, hike_id) else fail calls.invalid(sign_ups.not_signed_up)
  if saved.turn != turn { fail calls.invalid(sign_ups.signed_up_again) }

  before = access.lineup(db, member, hike_id)
  if not before.plan.drivers.any(it => it.id == member.id) { fail calls.invalid(only_drivers) }
  if not before.drives_alone(member.id) { fail calls.invalid(has_riders) }
  if driver_id == member.id { fail calls.invalid(own_car) }
  if not before.has_empty_seat(driver_id) { fail calls.invalid(seat_has_gone) }
  if before.plan.has_moved_ahead(member.id) { fail calls.invalid(moved_ahead) }
  if not sign_ups.has_changes_left(db, hike_id, member.id, tx.now) {
    fail calls.invalid(sign_ups.too_many_changes)
  }

  saved.choice.travel = :rider
  db.sign_ups.put((hike_id, member.id), saved)
  after = Lineup {
    plan: access.plan(db, member, hike_id),
    rides: before.with_ride(member.id, driver_id).rides,
  }

  history.save_lineup(edit db, edit tx, hike_id, :left_car(driver_id), before, after)
}

const only_drivers = "Only a driver who's going can leave their car at home."
const has_riders = "Someone is riding in your car, so you're still driving."
const own_car = "That's your own car. Choose another to ride in."
const seat_has_gone = "That seat has gone, so you're still driving."

const moved_ahead =
  "Someone who signed up before you is waiting, so you only have a place as a driver."
