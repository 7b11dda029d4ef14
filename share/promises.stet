// What members can count on when the sign-ups change. Each compares the plans before and after.
import ./changes { brought_along }
import ./seating { SpareSeats, Walker, could_go, cutoff, plan }

pub proof fn a_new_sign_up_costs_nobody_their_place(queue: [Walker], limit: Size) {
  require not queue.is_empty()

  spec before = plan(queue[..queue.size - 1], limit)
  spec after = plan(queue, limit)
  claim before.drivers.size <= after.drivers.size and before.riders.size <= after.riders.size
  claim after.drivers[..before.drivers.size] == before.drivers
  claim after.riders[..before.riders.size] == before.riders

  a_new_sign_up_moves_the_cutoff_by_one_at_most(queue, limit)
}

proof fn a_new_sign_up_moves_the_cutoff_by_one_at_most(queue: [Walker], limit: Size) {
  require not queue.is_empty()

  spec earlier = queue[..queue.size - 1]
  spec (before, after) = (cutoff(earlier, limit), cutoff(queue, limit))
  claim if could_go(earlier[..before]) >= limit {
    after == before
  } else {
    before == earlier.size and after == queue.size
  }
}

pub proof fn one_more_driver_brings_those_who_were_named(
  queue: [Walker],
  limit: Size,
  seats: SpareSeats,
) {
  require not queue.is_empty() and queue[queue.size - 1].travel == :driver(seats)

  spec before = plan(queue[..queue.size - 1], limit)
  claim plan(queue, limit).riders == before.riders + brought_along(before, limit, seats)

  a_new_sign_up_moves_the_cutoff_by_one_at_most(queue, limit)
}

// When a driver withdraws, the riders who were going are still the first in line, in the same
// order. So those who lose a seat are the latest, and nobody waits ahead of them.
pub proof fn the_latest_riders_go_to_the_front_of_the_waiting_list(
  queue: [Walker],
  limit: Size,
  leaver: Size,
  rest: [Walker],
) {
  require leaver < queue.size and queue[leaver].is_driver()
  require rest == queue[..leaver] + queue[leaver + 1..]

  spec before = plan(queue, limit)
  spec after = plan(rest, limit)
  claim every i, rider in before.riders { (after.riders + after.waiting).get(i) == rider }

  spec (end, end_after) = (cutoff(queue, limit), cutoff(rest, limit))
  spec reached = queue[..end].filter(it => not it.is_driver())
  spec reached_after = rest[..end_after].filter(it => not it.is_driver())
  losing_a_driver_cuts_off_no_rider(queue, limit, leaver, rest)
  prove before.riders.size <= reached.size and before.riders == reached[..before.riders.size]
  prove after.riders + after.waiting == reached_after + rest[end_after..]
}

proof fn losing_a_driver_cuts_off_no_rider(
  queue: [Walker],
  limit: Size,
  leaver: Size,
  rest: [Walker],
) {
  require leaver < queue.size and queue[leaver].is_driver()
  require rest == queue[..leaver] + queue[leaver + 1..]

  spec (end, end_after) = (cutoff(queue, limit), cutoff(rest, limit))
  spec reached = queue[..end].filter(it => not it.is_driver())
  spec reached_after = rest[..end_after].filter(it => not it.is_driver())
  claim reached.size <= reached_after.size and reached_after[..reached.size] == reached

  spec same_end = if leaver <= end_after { end_after + 1 } else { end_after }
  if leaver <= end_after {
    prove rest[..end_after] == queue[..leaver] + queue[leaver + 1..same_end]
    a_driver_only_helps(queue[..leaver], queue[leaver], queue[leaver + 1..same_end])
  }

  prove reached_after == queue[..same_end].filter(it => not it.is_driver())
  prove end <= same_end
}

proof fn a_driver_only_helps(ahead: [Walker], driver: Walker, behind: [Walker]) {
  claim could_go(ahead + behind) <= could_go(ahead + [driver] + behind)
}
