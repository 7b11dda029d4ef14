// What everyone can count on when a driver who has no riders leaves their car at home.
import ./car_promises {
  a_queues_plan_is_sound, cars_that_fit_are_left_alone, nobody_is_counted_in_two_cars,
}
import ./lineups { Lineup, Rides, aboard, fits, is_sound, seat }
import ./seating { Plan, Walker, could_go, cutoff, has_each_once, is_in_order, plan }

// Whether `changed` is the same queue, but that the driver at this position now rides.
pub spec fn now_rides(queue: [Walker], at: Int, changed: [Walker]) -> Bool {
  0 <= at < queue.size
    and queue[at].is_driver()
    and changed.size == queue.size
    and changed[at] == Walker { ..queue[at], travel: :rider }
    and changed == queue[..at] + [changed[at]] + queue[at + 1..]
}

// They're driving, with no riders and nobody waiting ahead of them, and another car has a seat.
pub spec fn may_leave_car(lineup: Lineup, id: Str, driver_id: Str) -> Bool {
  Plan { drivers, riders, waiting } = lineup.plan
  drivers.any(it => it.id == id)
    and aboard(riders, lineup.rides, id) == 0
    and driver_id != id
    and drivers.any(
      it => it.id == driver_id and aboard(riders, lineup.rides, it.id) < it.spare_seats()
    )
    and every driver in drivers { driver.id != id or waiting.all(it => driver.turn < it.turn) }
}

// The same people go, the same people wait in the same order, and only the driver changes car.
pub spec fn has_moved_just(before: Lineup, after: Lineup, id: Str, driver_id: Str) -> Bool {
  after.plan.waiting == before.plan.waiting
    and after.plan.drivers == before.plan.drivers.filter(it => it.id != id)
    and after.plan.riders.filter(it => it.id != id) == before.plan.riders
    and after.plan.riders.any(it => it.id == id)
    and after.rides.get(id) == driver_id
    and every other: Text {
      other == id or after.rides.get(other) == before.rides.get(other)
    }
}

pub proof fn leaving_a_car_at_home_moves_nobody_else(
  queue: [Walker],
  limit: Size,
  saved: Rides,
  at: Size,
  changed: [Walker],
  driver_id: Str,
) {
  require is_in_order(queue) and has_each_once(queue) and now_rides(queue, at, changed)
  require may_leave_car(seat(plan(queue, limit), saved), queue[at].id, driver_id)

  spec (before, id) = (seat(plan(queue, limit), saved), queue[at].id)
  spec (planned, rides) = (plan(changed, limit), before.with_ride(id, driver_id).rides)
  claim has_moved_just(before, seat(planned, rides), id, driver_id)

  prove has_each_once(changed)
  a_queues_plan_is_sound(queue, limit)
  a_queues_plan_is_sound(changed, limit)
  a_going_driver_is_before_the_cutoff(queue, limit, at)
  the_other_cars_have_room(before, queue[at], driver_id)
  the_same_people_go(queue, limit, at, changed)
  the_new_rider_fits(before, planned, id, driver_id)
  cars_that_fit_are_left_alone(planned, rides)
}

proof fn a_going_driver_is_before_the_cutoff(queue: [Walker], limit: Size, at: Size) {
  require at < queue.size and has_each_once(queue)
  require plan(queue, limit).drivers.any(it => it.id == queue[at].id)

  claim at < cutoff(queue, limit) and plan(queue, limit).drivers.has(queue[at])
}

proof fn the_other_cars_have_room(lineup: Lineup, leaver: Walker, driver_id: Str) {
  require is_sound(lineup.plan)
    and fits(lineup.plan, lineup.rides)
    and lineup.plan.drivers.has(leaver)
  require lineup.drives_alone(leaver.id)
    and driver_id != leaver.id
    and lineup.has_empty_seat(driver_id)

  spec (drivers, riders) = (lineup.plan.drivers, lineup.plan.riders)
  claim riders.size < lineup.plan.seats() - leaver.spare_seats()

  nobody_is_counted_in_two_cars(drivers, riders, lineup.rides)
  prove drivers.sum(it => aboard(riders, lineup.rides, it.id)) == riders.size
  empty_seats_add_up(drivers, riders, lineup.rides, leaver, driver_id)
}

proof fn empty_seats_add_up(
  drivers: [Walker],
  riders: [Walker],
  rides: Rides,
  leaver: Walker,
  driver_id: Str,
) {
  require every driver in drivers { aboard(riders, rides, driver.id) <= driver.spare_seats() }
  require aboard(riders, rides, leaver.id) == 0 and driver_id != leaver.id

  spec own = if drivers.has(leaver) { leaver.spare_seats() } else { 0 }
  spec wanted = if drivers.any(
    it => it.id == driver_id and aboard(riders, rides, it.id) < it.spare_seats()
  ) {
    1
  } else {
    0
  }

  claim drivers.sum(it => aboard(riders, rides, it.id)) + own + wanted
    <= drivers.sum(it => it.spare_seats())

  if not drivers.is_empty() {
    empty_seats_add_up(drivers[1..], riders, rides, leaver, driver_id)
  }
}

proof fn the_same_people_go(queue: [Walker], limit: Size, at: Size, changed: [Walker]) {
  require is_in_order(queue) and has_each_once(queue) and now_rides(queue, at, changed)
  require at < cutoff(queue, limit) and not plan(queue, limit).has_moved_ahead(queue[at].id)
  require plan(queue, limit).riders.size < plan(queue, limit).seats() - queue[at].spare_seats()

  spec (before, after, id) = (plan(queue, limit), plan(changed, limit), queue[at].id)
  claim after.waiting == before.waiting
  claim after.drivers == before.drivers.filter(it => it.id != id)
  claim after.riders.filter(it => it.id != id) == before.riders
  claim after.riders.count(it => it.id == id) == 1

  spec end = cutoff(queue, limit)
  spec (ahead, behind) = (queue[..at], queue[at + 1..end])
  spec (riders_ahead, riders_behind) =
    (ahead.filter(it => not it.is_driver()), behind.filter(it => not it.is_driver()))
  the_cutoff_stays(queue, limit, at, changed)
  prove queue[..end] == ahead + [queue[at]] + behind
  prove changed[..end] == ahead + [changed[at]] + behind
  prove changed[end..] == queue[end..]
  prove before.drivers
    == ahead.filter(it => it.is_driver()) + [queue[at]] + behind.filter(it => it.is_driver())
  prove after.drivers == ahead.filter(it => it.is_driver()) + behind.filter(it => it.is_driver())
  prove after.riders.size == before.riders.size + 1
  prove before.riders + before.waiting == riders_ahead + (riders_behind + queue[end..])
  prove after.riders + after.waiting
    == riders_ahead + [changed[at]] + (riders_behind + queue[end..])
  prove every rider in riders_ahead { not before.waiting.has(rider) }
  one_more_rider_goes(riders_ahead, changed[at], riders_behind + queue[end..], before, after)
  prove every walker in ahead + behind { walker.id != id }
  prove every rider in before.riders { rider.id != id }
  only_one_is_left_out(
    ahead.filter(it => it.is_driver()),
    queue[at],
    behind.filter(it => it.is_driver()),
  )
  only_one_is_left_out(
    before.riders[..riders_ahead.size],
    changed[at],
    before.riders[riders_ahead.size..],
  )
}

proof fn the_cutoff_stays(queue: [Walker], limit: Size, at: Size, changed: [Walker]) {
  require now_rides(queue, at, changed) and at < cutoff(queue, limit)
  require plan(queue, limit).riders.size < plan(queue, limit).seats() - queue[at].spare_seats()

  spec end = cutoff(queue, limit)
  claim cutoff(changed, limit) == end
  claim plan(changed, limit).going() == plan(queue, limit).going()

  prove every i in 0..=queue.size { could_go(changed[..i]) <= could_go(queue[..i]) } by {
    if i <= at {
      prove changed[..i] == queue[..i]
    } else {
      prove queue[..i] == queue[..at] + [queue[at]] + queue[at + 1..i]
      prove changed[..i] == queue[..at] + [changed[at]] + queue[at + 1..i]
    }
  }

  prove queue[..end] == queue[..at] + [queue[at]] + queue[at + 1..end]
  prove changed[..end] == queue[..at] + [changed[at]] + queue[at + 1..end]
  only_drivers_have_seats(queue[..end])
  prove could_go(changed[..end]) >= plan(queue, limit).going()
}

proof fn only_drivers_have_seats(walkers: [Walker]) {
  claim walkers.filter(it => it.is_driver()).sum(it => it.spare_seats())
    == walkers.sum(it => it.spare_seats())
}

proof fn one_more_rider_goes(
  ahead: [Walker],
  rider: Walker,
  behind: [Walker],
  before: Plan,
  after: Plan,
) {
  require before.riders + before.waiting == ahead + behind
  require after.riders + after.waiting == ahead + [rider] + behind
  require after.riders.size == before.riders.size + 1
  require every walker in ahead { not before.waiting.has(walker) }

  claim ahead.size <= before.riders.size and after.waiting == before.waiting
  claim after.riders == before.riders[..ahead.size] + [rider] + before.riders[ahead.size..]

  if before.riders.size < ahead.size { prove before.waiting.first() == ahead[before.riders.size] }
}

proof fn only_one_is_left_out(ahead: [Walker], walker: Walker, behind: [Walker]) {
  require (ahead + behind).all(it => it.id != walker.id)

  claim (ahead + [walker] + behind).filter(it => it.id != walker.id) == ahead + behind
  claim (ahead + [walker] + behind).count(it => it.id == walker.id) == 1
}

proof fn the_new_rider_fits(before: Lineup, planned: Plan, id: Str, driver_id: Str) {
  require is_sound(before.plan)
    and fits(before.plan, before.rides)
    and may_leave_car(before, id, driver_id)
  require planned.drivers == before.plan.drivers.filter(it => it.id != id)
  require planned.riders.filter(it => it.id != id) == before.plan.riders
  require planned.riders.count(it => it.id == id) == 1

  spec rides = before.with_ride(id, driver_id).rides
  claim fits(planned, rides)

  prove not before.rides.has(id)
  prove every rider in before.plan.riders { before.rides.get(rider.id) != id }
  prove every driver in planned.drivers {
    aboard(planned.riders, rides, driver.id) <= driver.spare_seats()
  } by {
    lineups.one_ride_changes_two_counts(
      planned.riders, before.rides, rides, id, driver_id, driver.id,
    )
    prove aboard(planned.riders, before.rides, driver.id)
      == aboard(before.plan.riders, before.rides, driver.id)
  }
}

// This is why a driver who has moved ahead is refused: as a rider, either they'd wait or the person
// whom they passed wouldn't.
pub proof fn a_driver_who_moved_ahead_cannot_just_ride(
  queue: [Walker],
  limit: Size,
  at: Size,
  changed: [Walker],
  passed: Walker,
) {
  require is_in_order(queue) and now_rides(queue, at, changed) and passed.turn < queue[at].turn

  spec after = plan(changed, limit)
  claim not (after.riders.has(changed[at]) and after.waiting.has(passed))

  prove is_in_order(changed)
}
