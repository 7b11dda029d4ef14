// What members can count on as the sign-ups change. Most of these compare the plans before and
// after.
import ./changes { brought_along }
import ./seating { SpareSeats, Walker, could_go, cutoff, is_in_order, plan }

// ## The car lists

// Nobody turns up to find no room. This reads each offer itself, so it doesn't trust `spare_seats`.
pub proof fn the_car_lists_fit_the_offers_and_the_limit(queue: [Walker], limit: Size) {
  spec cars = plan(queue, limit).cars()
  claim every car in cars {
    car.driver.travel is :driver(seats) and car.riders.size <= seats
  }

  claim cars.size + cars.flat_map(car => car.riders).size <= limit
}

// ## Moving ahead

// If any driver goes ahead of someone who signed up earlier, every car but the last is full.
pub proof fn a_driver_only_moves_ahead_when_the_earlier_cars_are_full(
  queue: [Walker],
  limit: Size,
  driver: Walker,
  passed: Walker,
) {
  require is_in_order(queue) and passed.turn < driver.turn

  spec planned = plan(queue, limit)
  spec cars = planned.cars()
  claim if planned.drivers.has(driver) and planned.waiting.has(passed) {
    every car in cars[..cars.size - 1] { car.riders.size == car.driver.spare_seats() }
  }

  spec front = queue[..cutoff(queue, limit)]
  if planned.drivers.has(driver) and planned.waiting.has(passed) {
    prove front.has(driver)
    prove not queue[front.size..].has(passed)
    prove planned.riders.size < front.count(it => not it.is_driver())
    only_the_last_car_has_room(front, limit)
    prove every end in 0..planned.drivers.size {
      planned.drivers[..end].sum(it => it.spare_seats()) <= planned.riders.size
    }
  }
}

proof fn only_the_last_car_has_room(front: [Walker], limit: Size) {
  require not front.is_empty() and could_go(front[..front.size - 1]) < limit
  require seated(front, limit) < front.count(it => not it.is_driver())

  spec drivers = front.filter(it => it.is_driver())
  claim every end in 0..drivers.size {
    drivers[..end].sum(it => it.spare_seats()) <= seated(front, limit)
  }

  spec ahead = front[..front.size - 1]
  spec earlier_drivers = ahead.filter(it => it.is_driver())
  prove ahead.sum(it => it.spare_seats()) <= seated(front, limit)
  prove earlier_drivers.sum(it => it.spare_seats()) == ahead.sum(it => it.spare_seats())
  prove earlier_drivers.is_prefix_of(drivers) and drivers.size <= earlier_drivers.size + 1
  prove every end in 0..drivers.size { drivers[..end] == earlier_drivers[..end] }
}

// ## New sign-ups

pub proof fn a_new_sign_up_costs_nobody_their_place(queue: [Walker], limit: Size) {
  require not queue.is_empty()

  spec before = plan(queue[..queue.size - 1], limit)
  spec after = plan(queue, limit)
  claim before.drivers.size <= after.drivers.size and before.riders.size <= after.riders.size
  claim after.drivers[..before.drivers.size] == before.drivers
  claim after.riders[..before.riders.size] == before.riders

  a_new_sign_up_moves_the_cutoff_by_one_at_most(queue, limit)
}

proof fn a_new_sign_up_moves_the_cutoff_by_one_at_most(queue: [Walker], limit: Size) {
  require not queue.is_empty()

  spec earlier = queue[..queue.size - 1]
  spec (before, after) = (cutoff(earlier, limit), cutoff(queue, limit))
  claim if could_go(earlier[..before]) >= limit {
    after == before
  } else {
    before == earlier.size and after == queue.size
  }
}

pub proof fn one_more_driver_brings_those_who_were_named(
  queue: [Walker],
  limit: Size,
  seats: SpareSeats,
) {
  require not queue.is_empty() and queue[queue.size - 1].travel == :driver(seats)

  spec before = plan(queue[..queue.size - 1], limit)
  claim plan(queue, limit).riders == before.riders + brought_along(before, limit, seats)

  a_new_sign_up_moves_the_cutoff_by_one_at_most(queue, limit)
}

// ## Withdrawals

// When a driver withdraws, the riders who were going are still the first in line, in the same
// order. So those who lose a seat are the latest, and nobody waits ahead of them.
pub proof fn the_latest_riders_go_to_the_front_of_the_waiting_list(
  queue: [Walker],
  limit: Size,
  leaver: Size,
  rest: [Walker],
) {
  require leaver < queue.size and queue[leaver].is_driver()
  require rest == queue[..leaver] + queue[leaver + 1..]

  spec before = plan(queue, limit)
  spec after = plan(rest, limit)
  claim every i, rider in before.riders { (after.riders + after.waiting).get(i) == rider }

  spec (end, end_after) = (cutoff(queue, limit), cutoff(rest, limit))
  spec reached = queue[..end].filter(it => not it.is_driver())
  spec reached_after = rest[..end_after].filter(it => not it.is_driver())
  losing_a_driver_cuts_off_no_rider(queue, limit, leaver, rest)
  prove before.riders.size <= reached.size and before.riders == reached[..before.riders.size]
  prove after.riders + after.waiting == reached_after + rest[end_after..]
}

proof fn losing_a_driver_cuts_off_no_rider(
  queue: [Walker],
  limit: Size,
  leaver: Size,
  rest: [Walker],
) {
  require leaver < queue.size and queue[leaver].is_driver()
  require rest == queue[..leaver] + queue[leaver + 1..]

  spec (end, end_after) = (cutoff(queue, limit), cutoff(rest, limit))
  spec reached = queue[..end].filter(it => not it.is_driver())
  spec reached_after = rest[..end_after].filter(it => not it.is_driver())
  claim reached.size <= reached_after.size and reached_after[..reached.size] == reached

  spec same_end = if leaver <= end_after { end_after + 1 } else { end_after }
  a_withdrawal_cuts_off_nobody(queue, limit, leaver, rest)
  if leaver <= end_after {
    prove rest[..end_after] == queue[..leaver] + queue[leaver + 1..same_end]
  }

  prove reached_after == queue[..same_end].filter(it => not it.is_driver())
  prove end <= same_end
}

// Whoever withdraws, every other driver who was going still goes.
pub proof fn a_withdrawal_costs_no_other_driver_their_place(
  queue: [Walker],
  limit: Size,
  leaver: Size,
  rest: [Walker],
) {
  require leaver < queue.size and rest == queue[..leaver] + queue[leaver + 1..]

  spec before = plan(queue, limit)
  spec after = plan(rest, limit)
  claim every driver in before.drivers { driver == queue[leaver] or after.drivers.has(driver) }

  spec (end, end_after) = (cutoff(queue, limit), cutoff(rest, limit))
  a_withdrawal_cuts_off_nobody(queue, limit, leaver, rest)
  if leaver < end {
    spec (ahead, behind) = (queue[..leaver], queue[leaver + 1..end])
    spec let_in = rest[end - 1..end_after]
    prove queue[..end] == ahead + [queue[leaver]] + behind
    prove rest[..end_after] == ahead + behind + let_in
    the_other_drivers_stay(ahead, queue[leaver], behind, let_in)
  } else {
    prove rest[..end_after] == queue[..end]
    prove after.drivers == before.drivers
  }
}

proof fn the_other_drivers_stay(
  ahead: [Walker],
  leaver: Walker,
  behind: [Walker],
  let_in: [Walker],
) {
  claim every driver in (ahead + [leaver] + behind).filter(it => it.is_driver()) {
    driver == leaver or (ahead + behind + let_in).filter(it => it.is_driver()).has(driver)
  }
}

// With the promise above, a rider's withdrawal costs nobody their place.
pub proof fn a_riders_withdrawal_costs_no_other_rider_their_place(
  queue: [Walker],
  limit: Size,
  leaver: Size,
  rest: [Walker],
) {
  require leaver < queue.size and not queue[leaver].is_driver()
  require rest == queue[..leaver] + queue[leaver + 1..]

  spec before = plan(queue, limit)
  spec after = plan(rest, limit)
  claim every rider in before.riders { rider == queue[leaver] or after.riders.has(rider) }

  spec ahead = queue[..leaver].filter(it => not it.is_driver())
  spec behind = queue[leaver + 1..].filter(it => not it.is_driver())
  a_rider_takes_no_seat_away(queue, limit, leaver, rest)
  prove before.riders.size == seated(queue[..cutoff(queue, limit)], limit)
  prove after.riders.size == seated(rest[..cutoff(rest, limit)], limit)
  prove queue == queue[..leaver] + [queue[leaver]] + queue[leaver + 1..]
  prove queue.filter(it => not it.is_driver()) == ahead + [queue[leaver]] + behind
  prove before.riders.is_prefix_of(ahead + [queue[leaver]] + behind)
  prove after.riders.is_prefix_of(ahead + behind)
  prove every i, rider in before.riders {
    if i < ahead.size {
      after.riders.get(i) == rider
    } else if i > ahead.size {
      after.riders.get(i - 1) == rider
    }
  }
}

// How many of these people's riders go, if all of their drivers do.
spec fn seated(front: [Walker], limit: Int) -> Int {
  min(limit, could_go(front)) - front.count(it => it.is_driver())
}

// As many riders go as before, apart from the leaver if they were one of them.
proof fn a_rider_takes_no_seat_away(queue: [Walker], limit: Size, leaver: Size, rest: [Walker]) {
  require leaver < queue.size and not queue[leaver].is_driver()
  require rest == queue[..leaver] + queue[leaver + 1..]

  spec (end, end_after) = (cutoff(queue, limit), cutoff(rest, limit))
  spec (before, after) = (seated(queue[..end], limit), seated(rest[..end_after], limit))
  spec was_going = queue[..leaver].count(it => not it.is_driver()) < before
  claim after >= if was_going { before - 1 } else { before }

  a_withdrawal_cuts_off_nobody(queue, limit, leaver, rest)
  if leaver < end {
    prove queue[..end] == queue[..leaver] + [queue[leaver]] + queue[leaver + 1..end]
    prove rest[..end - 1] == queue[..leaver] + queue[leaver + 1..end]
    a_rider_takes_one_seat_at_most(queue[..leaver], queue[leaver], queue[leaver + 1..end], limit)
    prove seated(rest[..end - 1], limit) >= if was_going { before - 1 } else { before }
    prove every at in end - 1..end_after + 1 {
      seated(rest[..at], limit) >= seated(rest[..end - 1], limit)
    }
  } else {
    prove rest[..end_after] == queue[..end]
  }
}

proof fn a_rider_takes_one_seat_at_most(
  ahead: [Walker],
  rider: Walker,
  behind: [Walker],
  limit: Size,
) {
  require not rider.is_driver()

  spec before = seated(ahead + [rider] + behind, limit)
  spec was_going = ahead.count(it => not it.is_driver()) < before
  claim seated(ahead + behind, limit) >= if was_going { before - 1 } else { before }
}

// Everyone else who was ahead of the cutoff still is.
proof fn a_withdrawal_cuts_off_nobody(queue: [Walker], limit: Size, leaver: Size, rest: [Walker]) {
  require leaver < queue.size and rest == queue[..leaver] + queue[leaver + 1..]

  spec (end, end_after) = (cutoff(queue, limit), cutoff(rest, limit))
  claim if leaver < end { end - 1 <= end_after } else { end == end_after }

  prove every at in 0..leaver + 1 { rest[..at] == queue[..at] }
  if leaver <= end_after {
    prove rest[..end_after] == queue[..leaver] + queue[leaver + 1..end_after + 1]
    one_more_only_helps(queue[..leaver], queue[leaver], queue[leaver + 1..end_after + 1])
  }
}

proof fn one_more_only_helps(ahead: [Walker], walker: Walker, behind: [Walker]) {
  claim could_go(ahead + behind) <= could_go(ahead + [walker] + behind)
}
