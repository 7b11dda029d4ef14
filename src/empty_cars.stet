// Lets a driver who has no riders leave their car at home. It acts for its caller alone. The top of
// sign_ups.stet says what the claims are for.
import calls { CallError }
import server/backend { Tx, User }
import ../share/empty_car_promises { has_moved_just, may_leave_car, now_rides }
import ../share/lineups { Lineup }
import ../share/seating { Walker }
import ./access
import ./outcomes { lineup_in, plan_in }
import ./roles { Role }
import ./sign_ups
import ./state { State }

// With `turn`, a call that arrives late can't touch a newer sign-up.
export mutation ride_instead(
  user: User,
  edit db: State,
  edit tx: Tx,
  hike_id: Text,
  turn: Int,
  driver_id: Text,
) {
  spec key = (hike_id, user.id)
  claim if user.role < Role.member.rank() {
    fails CallError(refusal) and access.member(user) fails refusal
  }

  spec shown = lineup_in(old db, hike_id)
  claim succeeds
    == (sign_ups.may_change(old db, user, hike_id, old tx.now)
      and (old db).sign_ups.row(key)?.turn == turn
      and sign_ups.has_changes_left(old db, hike_id, user.id, old tx.now)
      and may_leave_car(shown, user.id, driver_id))

  // It happens whole or not at all.
  claim if fails { identical(db, old db) }
  claim if succeeds { has_only_ended_offer(old db, db, hike_id, user.id) }
  claim if succeeds {
    rides = shown.with_ride(user.id, driver_id).rides
    outcomes.has_saved(old db, db, hike_id, Lineup { plan: plan_in(db, hike_id), rides })
  }

  // In the lists that everyone then sees, the same people go and wait, and nobody else has moved.
  claim if succeeds and db.seat(hike_id, plan_in(db, hike_id)) returns shown_next {
    has_moved_just(shown, shown_next, user.id, driver_id)
  }

  member = access.member(user)
  _ = access.open_hike(db, member, hike_id, tx.now)
  var saved =
    access.own_sign_up(db, member, hike_id) else fail calls.invalid(sign_ups.not_signed_up)
  if saved.turn != turn { fail calls.invalid(sign_ups.signed_up_again) }

  before = access.lineup(db, member, hike_id)
  if not before.plan.drivers.any(it => it.id == member.id) { fail calls.invalid(only_drivers) }
  if not before.drives_alone(member.id) { fail calls.invalid(has_riders) }
  if driver_id == member.id { fail calls.invalid(own_car) }
  if not before.has_empty_seat(driver_id) { fail calls.invalid(seat_has_gone) }
  if before.plan.has_moved_ahead(member.id) { fail calls.invalid(moved_ahead) }
  if not sign_ups.has_changes_left(db, hike_id, member.id, tx.now) {
    fail calls.invalid(sign_ups.too_many_changes)
  }

  prove db.queue(hike_id).any(it => it.id == member.id and it.is_driver())
  prove saved.choice.travel is :driver(_)
  saved.choice.travel = :rider
  db.sign_ups.put((hike_id, member.id), saved)
  after = Lineup {
    plan: access.plan(db, member, hike_id),
    rides: before.with_ride(member.id, driver_id).rides,
  }

  proof the_lists_follow(old db, db, hike_id, before, after, user.id, driver_id)
  outcomes.save(edit db, edit tx, hike_id, :left_car(driver_id), before, after)
  prove outcomes.has_saved(old db, db, hike_id, after)
}

const only_drivers = "Only a driver who's going can leave their car at home."
const has_riders = "Someone is riding in your car, so you're still driving."
const own_car = "That's your own car. Choose another to ride in."
const seat_has_gone = "That seat has gone, so you're still driving."

const moved_ahead =
  "Someone who signed up before you is waiting, so you only have a place as a driver."

// ## For the proofs

// Whether this member now rides, with the same turn and note, and all else that decides who's going
// is as it was.
spec fn has_only_ended_offer(before: State, after: State, hike_id: Text, id: Text) -> Bool {
  before.sign_ups.row((hike_id, id)) is some(was)
    and after.sign_ups.row((hike_id, id)) is some(now)
    and now.turn == was.turn
    and now.choice.note == was.choice.note
    and now.choice.travel == :rider
    and after.sign_ups.differs_only_at(before.sign_ups, (hike_id, id))
    and identical(after.holds, before.holds)
    and identical(after.hikes, before.hikes)
    and identical(after.names, before.names)
}

// `shown` is the lineup before the change, and `made` is the one that it saves.
proof fn the_lists_follow(
  before: State,
  after: State,
  hike_id: Text,
  shown: Lineup,
  made: Lineup,
  id: Text,
  driver_id: Text,
) {
  spec (queue, changed) = (before.queue(hike_id), after.queue(hike_id))
  spec limit = before.hikes.row(hike_id)?.details.limit else 0

  require has_only_ended_offer(before, after, hike_id, id) and may_leave_car(shown, id, driver_id)
  require identical(shown, lineups.seat(seating.plan(queue, limit), before.saved_rides(hike_id)))
  require identical(made.plan, seating.plan(changed, limit))
  require identical(made.rides, shown.with_ride(id, driver_id).rides)

  claim has_moved_just(shown, lineups.seat(made.plan, made.rides), id, driver_id)

  prove queue.any(it => it.id == id and it.is_driver())
  if queue.find_where(it => it.id == id) is some(at) {
    the_queue_follows(before, after, hike_id, at)
    empty_car_promises.leaving_a_car_at_home_moves_nobody_else(
      queue,
      limit,
      before.saved_rides(hike_id),
      at,
      changed,
      driver_id,
    )
  }
}

proof fn the_queue_follows(before: State, after: State, hike_id: Text, at: Size) {
  require at < before.queue(hike_id).size and before.queue(hike_id)[at].is_driver()
  require has_only_ended_offer(before, after, hike_id, before.queue(hike_id)[at].id)

  spec (queue, changed) = (before.queue(hike_id), after.queue(hike_id))
  claim now_rides(queue, at, changed)

  spec expected = queue[..at] + [Walker { ..queue[at], travel: :rider }] + queue[at + 1..]
  prove every i, walker in expected { walker.id == queue[i].id and walker.turn == queue[i].turn }
  prove every walker in expected { after.is_signed_up_as(hike_id, walker) }
  prove every walker in expected { changed.any(it => it.id == walker.id) }
  prove every walker in expected { changed.has(walker) }
  prove every walker in changed { queue.any(it => it.id == walker.id) }
  prove every walker in changed { expected.has(walker) }
  same_members_sorted(changed, expected, seating.is_before)
}
