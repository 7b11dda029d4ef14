import ./lineups { rides_from, seat }
import ./seating { Arrival, SmallLimit, names, plan, queue_from, queue_of }

fn if_withdrawn(queue: [Walker], limit: Size, id: Str) -> Moves {
  moves(plan(queue, limit), plan_without(queue, limit, id))
}

fn if_traveling(queue: [Walker], limit: Size, id: Str, travel: Travel) -> Moves {
  moves(plan(queue, limit), plan_with_travel(queue, limit, id, travel))
}

test "one more driver brings as many as their seats, the limit and the waiting list allow" {
  queue = queue_of([1, 0, 0, 0, 0])
  expect names(brought_along(plan(queue, 9), 9, 2)) == "CD"
  expect names(brought_along(plan(queue, 9), 9, 8)) == "CDE"
  expect names(brought_along(plan(queue, 4), 4, 8)) == "C"
  expect names(brought_along(plan(queue, 3), 3, 8)) == ""
  expect names(brought_along(plan(queue, 2), 2, 8)) == ""
}

test "a waiting driver takes over when a car is withdrawn" {
  moved = if_withdrawn(queue_of([3, 0, 0, 0, 2]), 4, "A")
  expect (names(moved.promoted), names(moved.bumped)) == ("E", "D")
}

test "a driver who moved ahead waits again if their car is no longer needed" {
  moved = if_traveling(queue_of([1, 0, 0, 0, 1]), 4, "A", :driver(3))
  expect (names(moved.promoted), names(moved.bumped)) == ("D", "E")
}

// The generated queues below have small limits, so that they often fill the group.
test "in the largest group, a withdrawal only costs the latest riders their seats" {
  queue = queue_of(List.filled(60, 0) + [8, 8, 8, 8, 8, 8, 8, 2])
  before = plan(queue, 60)
  expect before.drivers == queue[60..67] and before.riders == queue[..53]

  for rider in before.riders {
    expect if_withdrawn(queue, 60, rider.id) == Moves { promoted: [queue[53]], bumped: [] }
  }

  for driver in before.drivers {
    expect if_withdrawn(queue, 60, driver.id)
      == Moves { promoted: [queue[67]], bumped: queue[50..53] }
  }

  for walker in before.waiting {
    expect if_withdrawn(queue, 60, walker.id) == Moves { promoted: [], bumped: [] }
  }
}

test "one more driver brings just those who were named" (
  arrivals: List<Arrival>,
  limit: SmallLimit,
  seats: SpareSeats,
) {
  before = plan(queue_from(arrivals), limit)
  after = plan(queue_from(arrivals + [Arrival.car(seats)]), limit)
  expect moves(before, after).promoted == brought_along(before, limit, seats)
}

test "a new sign-up leaves everyone in the car that they were in" (
  arrivals: List<Arrival>,
  limit: SmallLimit,
  next: Arrival,
  picks: List<u8>,
) {
  queue = queue_from(arrivals)
  before = seat(plan(queue, limit), rides_from(queue, picks))
  cars_after = seat(plan(queue_from(arrivals + [next]), limit), before.rides).cars()
  for i, car in before.cars() {
    expect cars_after[i].driver == car.driver
    expect cars_after[i].riders[..car.riders.size] == car.riders
  }
}

test "nobody loses their place when a rider withdraws" (
  arrivals: List<Arrival>,
  limit: SmallLimit,
) {
  queue = queue_from(arrivals)
  for rider in queue.filter(it => not it.is_driver()) {
    expect if_withdrawn(queue, limit, rider.id).bumped.is_empty()
  }
}

test "when a driver withdraws, the latest riders go to the front of the waiting list, in order" (
  arrivals: List<Arrival>,
  limit: SmallLimit,
) {
  queue = queue_from(arrivals)
  before = plan(queue, limit)
  for driver in queue.filter(it => it.is_driver()) {
    after = plan(queue.filter(it => it != driver), limit)
    latest_riders = before.riders[min(after.riders.size, before.riders.size)..]
    still_waiting = before.waiting.filter(it => after.waiting.has(it))
    expect after.waiting == latest_riders + still_waiting
    expect if_withdrawn(queue, limit, driver.id).bumped == latest_riders
  }
}

test "with no saved cars, a driver only moves ahead of full ones" (
  arrivals: List<Arrival>,
  limit: SmallLimit,
) {
  planned = plan(queue_from(arrivals), limit)
  cars = seat(planned, Map()).cars()
  for i, car in cars {
    if planned.waiting.any(it => it.turn < car.driver.turn) {
      expect cars[..i].all(it => it.riders.size == it.driver.spare_seats())
    }
  }
}

// So a driver is never held to their offer, and no car that's needed is turned down.
test "only a rider who's waiting for a full group could push anyone out" (
  arrivals: List<Arrival>,
  limit: SmallLimit,
  travel: Travel,
) {
  queue = queue_from(arrivals)
  before = plan(queue, limit)
  for walker in queue {
    moved = if_traveling(queue, limit, walker.id, travel)
    if not moved.pushed_out_by(walker.id, walker.turn, before, limit).is_empty() {
      expect walker.travel == :rider and before.waiting.has(walker) and before.going() == limit
    }
  }
}
