// What members can count on as the sign-ups change. Most of these compare the plans before and
// after.
import ./changes { brought_along, moves }
import ./seating { SpareSeats, Walker, could_go, cutoff, is_in_order, plan }

// ## Moving ahead

// If any driver goes ahead of someone who signed up earlier, the riders who are going would fill
// every car but the last. Those cars may not be full, since riders can move.
pub proof fn a_driver_only_moves_ahead_if_the_riders_would_fill_the_earlier_cars(
  queue: [Walker],
  limit: Size,
  driver: Walker,
  passed: Walker,
) {
  require is_in_order(queue) and passed.turn < driver.turn

  spec planned = plan(queue, limit)
  claim if planned.drivers.has(driver) and planned.waiting.has(passed) {
    planned.drivers[..planned.drivers.size - 1].sum(it => it.spare_seats()) <= planned.riders.size
  }

  spec front = queue[..cutoff(queue, limit)]
  if planned.drivers.has(driver) and planned.waiting.has(passed) {
    prove front.has(driver)
    prove not queue[front.size..].has(passed)
    prove planned.riders.size < front.count(it => not it.is_driver())
    only_the_last_car_has_room(front, limit)
    prove every end in 0..planned.drivers.size {
      planned.drivers[..end].sum(it => it.spare_seats()) <= planned.riders.size
    }
  }
}

proof fn only_the_last_car_has_room(front: [Walker], limit: Size) {
  require not front.is_empty() and could_go(front[..front.size - 1]) < limit
  require seated(front, limit) < front.count(it => not it.is_driver())

  spec drivers = front.filter(it => it.is_driver())
  claim every end in 0..drivers.size {
    drivers[..end].sum(it => it.spare_seats()) <= seated(front, limit)
  }

  spec ahead = front[..front.size - 1]
  spec earlier_drivers = ahead.filter(it => it.is_driver())
  prove ahead.sum(it => it.spare_seats()) <= seated(front, limit)
  prove earlier_drivers.sum(it => it.spare_seats()) == ahead.sum(it => it.spare_seats())
  prove earlier_drivers.is_prefix_of(drivers) and drivers.size <= earlier_drivers.size + 1
  prove every end in 0..drivers.size { drivers[..end] == earlier_drivers[..end] }
}

// ## New sign-ups

pub proof fn a_new_sign_up_costs_nobody_their_place(queue: [Walker], limit: Size) {
  require not queue.is_empty()

  spec before = plan(queue[..queue.size - 1], limit)
  spec after = plan(queue, limit)
  claim before.drivers.size <= after.drivers.size and before.riders.size <= after.riders.size
  claim after.drivers[..before.drivers.size] == before.drivers
  claim after.riders[..before.riders.size] == before.riders

  a_new_sign_up_moves_the_cutoff_by_one_at_most(queue, limit)
}

proof fn a_new_sign_up_moves_the_cutoff_by_one_at_most(queue: [Walker], limit: Size) {
  require not queue.is_empty()

  spec earlier = queue[..queue.size - 1]
  spec (before, after) = (cutoff(earlier, limit), cutoff(queue, limit))
  claim if could_go(earlier[..before]) >= limit {
    after == before
  } else {
    before == earlier.size and after == queue.size
  }
}

pub proof fn one_more_driver_brings_those_who_were_named(
  queue: [Walker],
  limit: Size,
  seats: SpareSeats,
) {
  require not queue.is_empty() and queue[queue.size - 1].travel == :driver(seats)

  spec before = plan(queue[..queue.size - 1], limit)
  claim plan(queue, limit).riders == before.riders + brought_along(before, limit, seats)

  a_new_sign_up_moves_the_cutoff_by_one_at_most(queue, limit)
}

// ## Changes by someone who's waiting

// While a group has empty places, whatever a rider ends up offering, everyone earlier still goes.
// Places aren't saved, so it makes no difference what they offered on the way.
pub proof fn with_room_in_the_group_a_riders_car_costs_nobody_earlier_their_place(
  queue: [Walker],
  limit: Size,
  at: Size,
  offer: Walker,
  changed: [Walker],
) {
  require at < queue.size and changed == queue[..at] + [offer] + queue[at + 1..]
  require not queue[at].is_driver() and offer.is_driver()

  spec before = plan(queue, limit)
  spec after = plan(changed, limit)
  claim if before.going() < limit {
    every walker in queue[..at] {
      if walker.is_driver() {
        after.drivers.has(walker)
      } else if before.riders.has(walker) {
        after.riders.has(walker)
      }
    }
  }

  if before.going() < limit {
    spec end = cutoff(changed, limit)
    spec ahead = queue[..at].filter(it => not it.is_driver())
    spec behind = queue[at + 1..].filter(it => not it.is_driver())
    prove cutoff(queue, limit) == queue.size
    prove every i in 0..at + 1 { changed[..i] == queue[..i] }
    prove at < end
    prove queue == queue[..at] + [queue[at]] + queue[at + 1..]
    prove changed.count(it => it.is_driver()) == before.drivers.size + 1
    prove after.drivers.size <= before.drivers.size + 1
    prove changed.sum(it => it.spare_seats()) >= queue.sum(it => it.spare_seats())
    prove after.riders.size >= min(before.riders.size, ahead.size)
    prove before.riders.is_prefix_of(ahead + [queue[at]] + behind)
    prove after.riders.is_prefix_of(ahead + behind)
    the_first_riders_stay(ahead, [queue[at]] + behind, behind, before.riders, after.riders)
    prove every walker in queue[..at] { changed[..end].has(walker) }
  }
}

proof fn the_first_riders_stay(
  ahead: [Walker],
  behind: [Walker],
  new_behind: [Walker],
  went: [Walker],
  go: [Walker],
) {
  require went.is_prefix_of(ahead + behind) and go.is_prefix_of(ahead + new_behind)
  require go.size >= min(went.size, ahead.size)

  claim every walker in ahead {
    if went.has(walker) { go.has(walker) }
  }
}

// While a group is full, a waiting member's change is refused if it puts anyone out. Any other
// leaves the same people going, so however many they make, they're still waiting for a full group.
pub proof fn in_a_full_group_a_change_that_puts_nobody_out_lets_nobody_in(
  queue: [Walker],
  limit: Size,
  at: Size,
  offer: Walker,
  changed: [Walker],
) {
  require at < queue.size and changed == queue[..at] + [offer] + queue[at + 1..]

  spec before = plan(queue, limit)
  spec after = plan(changed, limit)
  claim if before.going() == limit
      and not before.is_going(queue[at].id)
      and moves(before, after).bumped.is_empty() {
    after.drivers == before.drivers and after.riders == before.riders
  }

  spec (end, end_after) = (cutoff(queue, limit), cutoff(changed, limit))
  prove every i in 0..at + 1 { changed[..i] == queue[..i] }
  if before.going() == limit and not before.is_going(queue[at].id) {
    if end <= at {
      prove end_after == end
    } else {
      spec ahead = queue[..at].filter(it => not it.is_driver())
      a_driver_passed_whoever_waits_before_the_cutoff(queue, limit, at)
      prove queue[..end] == queue[..at] + [queue[at]] + queue[at + 1..end]
      prove changed[..end] == queue[..at] + [offer] + queue[at + 1..end]
      prove could_go(changed[..end]) >= could_go(queue[..end])
      prove at < end_after <= end
      if end_after < end {
        prove before.drivers.has(queue[end - 1])
        prove changed[end_after..].has(queue[end - 1])
        prove after.waiting.has(queue[end - 1])
        prove not moves(before, after).bumped.is_empty()
      } else {
        prove after.going() == limit
        prove ahead.is_prefix_of(after.riders + after.waiting)
        if offer.is_driver() {
          prove after.riders.size == before.riders.size - 1
          prove after.waiting.first() == before.riders.last()
          prove not moves(before, after).bumped.is_empty()
        } else {
          prove after.drivers == before.drivers
          prove after.riders == before.riders
        }
      }
    }
  }
}

proof fn a_driver_passed_whoever_waits_before_the_cutoff(queue: [Walker], limit: Size, at: Size) {
  require at < cutoff(queue, limit)

  spec planned = plan(queue, limit)
  spec end = cutoff(queue, limit)
  claim if planned.going() == limit and not planned.is_going(queue[at].id) {
    not queue[at].is_driver()
      and queue[end - 1].is_driver()
      and planned.riders.is_prefix_of(queue[..at].filter(it => not it.is_driver()))
  }

  if planned.going() == limit and not planned.is_going(queue[at].id) {
    spec ahead = queue[..at].filter(it => not it.is_driver())
    spec behind = queue[at + 1..end].filter(it => not it.is_driver())
    prove queue[..end] == queue[..at] + [queue[at]] + queue[at + 1..end]
    prove not queue[at].is_driver()
    prove queue[..end].filter(it => not it.is_driver()) == ahead + [queue[at]] + behind
    prove (planned.riders + planned.waiting).get(ahead.size) == queue[at]
    prove planned.riders.size <= ahead.size
    prove queue[..end] == queue[..end - 1] + [queue[end - 1]]
    prove could_go(queue[..end - 1]) < limit
  }
}

// ## Withdrawals

// When a driver withdraws, the riders who were going are still the first in line, in the same
// order. So those who lose a seat are the latest, and nobody waits ahead of them.
pub proof fn the_latest_riders_go_to_the_front_of_the_waiting_list(
  queue: [Walker],
  limit: Size,
  leaver: Size,
  rest: [Walker],
) {
  require leaver < queue.size and queue[leaver].is_driver()
  require rest == queue[..leaver] + queue[leaver + 1..]

  spec before = plan(queue, limit)
  spec after = plan(rest, limit)
  claim every i, rider in before.riders { (after.riders + after.waiting).get(i) == rider }

  spec (end, end_after) = (cutoff(queue, limit), cutoff(rest, limit))
  spec reached = queue[..end].filter(it => not it.is_driver())
  spec reached_after = rest[..end_after].filter(it => not it.is_driver())
  losing_a_driver_cuts_off_no_rider(queue, limit, leaver, rest)
  prove before.riders.size <= reached.size and before.riders == reached[..before.riders.size]
  prove after.riders + after.waiting == reached_after + rest[end_after..]
}

proof fn losing_a_driver_cuts_off_no_rider(
  queue: [Walker],
  limit: Size,
  leaver: Size,
  rest: [Walker],
) {
  require leaver < queue.size and queue[leaver].is_driver()
  require rest == queue[..leaver] + queue[leaver + 1..]

  spec (end, end_after) = (cutoff(queue, limit), cutoff(rest, limit))
  spec reached = queue[..end].filter(it => not it.is_driver())
  spec reached_after = rest[..end_after].filter(it => not it.is_driver())
  claim reached.size <= reached_after.size and reached_after[..reached.size] == reached

  spec same_end = if leaver <= end_after { end_after + 1 } else { end_after }
  a_withdrawal_cuts_off_nobody(queue, limit, leaver, rest)
  if leaver <= end_after {
    prove rest[..end_after] == queue[..leaver] + queue[leaver + 1..same_end]
  }

  prove reached_after == queue[..same_end].filter(it => not it.is_driver())
  prove end <= same_end
}

// Whoever withdraws, every other driver who was going still goes.
pub proof fn a_withdrawal_costs_no_other_driver_their_place(
  queue: [Walker],
  limit: Size,
  leaver: Size,
  rest: [Walker],
) {
  require leaver < queue.size and rest == queue[..leaver] + queue[leaver + 1..]

  spec before = plan(queue, limit)
  spec after = plan(rest, limit)
  claim every driver in before.drivers { driver == queue[leaver] or after.drivers.has(driver) }

  spec (end, end_after) = (cutoff(queue, limit), cutoff(rest, limit))
  a_withdrawal_cuts_off_nobody(queue, limit, leaver, rest)
  if leaver < end {
    spec (ahead, behind) = (queue[..leaver], queue[leaver + 1..end])
    spec let_in = rest[end - 1..end_after]
    prove queue[..end] == ahead + [queue[leaver]] + behind
    prove rest[..end_after] == ahead + behind + let_in
    the_other_drivers_stay(ahead, queue[leaver], behind, let_in)
  } else {
    prove rest[..end_after] == queue[..end]
    prove after.drivers == before.drivers
  }
}

proof fn the_other_drivers_stay(
  ahead: [Walker],
  leaver: Walker,
  behind: [Walker],
  let_in: [Walker],
) {
  claim every driver in (ahead + [leaver] + behind).filter(it => it.is_driver()) {
    driver == leaver or (ahead + behind + let_in).filter(it => it.is_driver()).has(driver)
  }
}

// With the promise above, a rider's withdrawal costs nobody their place.
pub proof fn a_riders_withdrawal_costs_no_other_rider_their_place(
  queue: [Walker],
  limit: Size,
  leaver: Size,
  rest: [Walker],
) {
  require leaver < queue.size and not queue[leaver].is_driver()
  require rest == queue[..leaver] + queue[leaver + 1..]

  spec before = plan(queue, limit)
  spec after = plan(rest, limit)
  claim every rider in before.riders { rider == queue[leaver] or after.riders.has(rider) }

  spec ahead = queue[..leaver].filter(it => not it.is_driver())
  spec behind = queue[leaver + 1..].filter(it => not it.is_driver())
  a_rider_takes_no_seat_away(queue, limit, leaver, rest)
  prove before.riders.size == seated(queue[..cutoff(queue, limit)], limit)
  prove after.riders.size == seated(rest[..cutoff(rest, limit)], limit)
  prove queue == queue[..leaver] + [queue[leaver]] + queue[leaver + 1..]
  prove queue.filter(it => not it.is_driver()) == ahead + [queue[leaver]] + behind
  prove before.riders.is_prefix_of(ahead + [queue[leaver]] + behind)
  prove after.riders.is_prefix_of(ahead + behind)
  prove every i, rider in before.riders {
    if i < ahead.size {
      after.riders.get(i) == rider
    } else if i > ahead.size {
      after.riders.get(i - 1) == rider
    }
  }
}

// How many of these people's riders go, if all of their drivers do.
spec fn seated(front: [Walker], limit: Int) -> Int {
  min(limit, could_go(front)) - front.count(it => it.is_driver())
}

// As many riders go as before, apart from the leaver if they were one of them.
proof fn a_rider_takes_no_seat_away(queue: [Walker], limit: Size, leaver: Size, rest: [Walker]) {
  require leaver < queue.size and not queue[leaver].is_driver()
  require rest == queue[..leaver] + queue[leaver + 1..]

  spec (end, end_after) = (cutoff(queue, limit), cutoff(rest, limit))
  spec (before, after) = (seated(queue[..end], limit), seated(rest[..end_after], limit))
  spec was_going = queue[..leaver].count(it => not it.is_driver()) < before
  claim after >= if was_going { before - 1 } else { before }

  a_withdrawal_cuts_off_nobody(queue, limit, leaver, rest)
  if leaver < end {
    prove queue[..end] == queue[..leaver] + [queue[leaver]] + queue[leaver + 1..end]
    prove rest[..end - 1] == queue[..leaver] + queue[leaver + 1..end]
    a_rider_takes_one_seat_at_most(queue[..leaver], queue[leaver], queue[leaver + 1..end], limit)
    prove seated(rest[..end - 1], limit) >= if was_going { before - 1 } else { before }
    prove every at in end - 1..end_after + 1 {
      seated(rest[..at], limit) >= seated(rest[..end - 1], limit)
    }
  } else {
    prove rest[..end_after] == queue[..end]
  }
}

proof fn a_rider_takes_one_seat_at_most(
  ahead: [Walker],
  rider: Walker,
  behind: [Walker],
  limit: Size,
) {
  require not rider.is_driver()

  spec before = seated(ahead + [rider] + behind, limit)
  spec was_going = ahead.count(it => not it.is_driver()) < before
  claim seated(ahead + behind, limit) >= if was_going { before - 1 } else { before }
}

// Everyone else who was ahead of the cutoff still is.
proof fn a_withdrawal_cuts_off_nobody(queue: [Walker], limit: Size, leaver: Size, rest: [Walker]) {
  require leaver < queue.size and rest == queue[..leaver] + queue[leaver + 1..]

  spec (end, end_after) = (cutoff(queue, limit), cutoff(rest, limit))
  claim if leaver < end { end - 1 <= end_after } else { end == end_after }

  prove every at in 0..leaver + 1 { rest[..at] == queue[..at] }
  if leaver <= end_after {
    prove rest[..end_after] == queue[..leaver] + queue[leaver + 1..end_after + 1]
    one_more_only_helps(queue[..leaver], queue[leaver], queue[leaver + 1..end_after + 1])
  }
}

proof fn one_more_only_helps(ahead: [Walker], walker: Walker, behind: [Walker]) {
  claim could_go(ahead + behind) <= could_go(ahead + [walker] + behind)
}
