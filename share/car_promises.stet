// What riders can count on in the car lists.
import ./lineups {
  Car, Lineup, Rides, Swap, aboard, first_seat, fits, is_sound, listed_once_at_most,
  one_ride_changes_two_counts, seat, fills_in_turn, the_seats_are_in_order,
}
import ./promises
import ./seating { Plan, Walker, has_each_once, is_in_order }

pub proof fn a_queues_plan_is_sound(queue: [Walker], limit: Size) {
  require has_each_once(queue)

  claim is_sound(seating.plan(queue, limit))

  prove has_each_once(queue.filter(it => it.is_driver()))
  prove has_each_once(queue.filter(it => not it.is_driver()))
}

// Whatever was saved, nobody turns up to find no room. This reads each offer itself, so it doesn't
// trust `spare_seats`.
pub proof fn the_car_lists_fit_the_offers_and_the_limit(
  queue: [Walker],
  limit: Size,
  earlier: Rides,
) {
  require has_each_once(queue)

  spec planned = seating.plan(queue, limit)
  spec cars = seat(planned, earlier).cars()
  claim every car in cars {
    car.driver.travel is :driver(seats) and car.riders.size <= seats
  }

  claim cars.size + cars.flat_map(car => car.riders).size <= limit

  spec rides = seat(planned, earlier).rides
  a_queues_plan_is_sound(queue, limit)
  nobody_is_counted_in_two_cars(planned.drivers, planned.riders, rides)
  prove cars.map(car => car.riders.size)
    == planned.drivers.map(it => aboard(planned.riders, rides, it.id))
  prove cars.sum(car => car.riders.size) <= planned.riders.size
  the_cars_add_up(cars)
}

proof fn the_cars_add_up(cars: [Car]) {
  claim cars.flat_map(car => car.riders).size == cars.sum(car => car.riders.size)

  if not cars.is_empty() { the_cars_add_up(cars[1..]) }
}

pub proof fn nobody_is_counted_in_two_cars(drivers: [Walker], riders: [Walker], rides: Rides) {
  require has_each_once(drivers)

  claim drivers.sum(it => aboard(riders, rides, it.id))
    == riders.count(rider => drivers.any(it => rides.get(rider.id) == it.id))

  if not drivers.is_empty() { nobody_is_counted_in_two_cars(drivers[1..], riders, rides) }
}

pub proof fn each_rider_is_in_just_one_car(
  queue: [Walker],
  limit: Size,
  earlier: Rides,
  rider: Walker,
) {
  require has_each_once(queue)

  spec planned = seating.plan(queue, limit)
  spec cars = seat(planned, earlier).cars()
  claim cars.map(car => car.driver) == planned.drivers
  claim cars.count(car => car.riders.has(rider)) == if planned.riders.has(rider) { 1 } else { 0 }

  a_queues_plan_is_sound(queue, limit)
  if planned.riders.has(rider) and seat(planned, earlier).rides.get(rider.id) is some(driver_id) {
    listed_once_at_most(planned.drivers, driver_id)
    prove every car in cars { car.riders.has(rider) == (car.driver.id == driver_id) }
    prove cars.count(car => car.driver.id == driver_id) == 1
  }
}

// Whether the first car has the first riders, as many as it has seats for, and the next car the
// next, until they run out. So reading down the cars gives the riders in order of sign-up.
pub spec fn is_filled_in_turn(lineup: Lineup) -> Bool {
  (plan, cars) = (lineup.plan, lineup.cars())
  cars.map(car => car.driver) == plan.drivers
    and cars.flat_map(car => car.riders) == plan.riders
    and every at, car in cars {
      car.riders.size == car.driver.spare_seats() or cars[at + 1..].all(it => it.riders.is_empty())
    }
}

// A hike from before cars were kept has none saved, and this is what it showed.
pub proof fn with_no_saved_cars_each_is_filled_in_turn(queue: [Walker], limit: Size, saved: Rides) {
  require has_each_once(queue) and saved.is_empty()

  spec planned = seating.plan(queue, limit)
  claim is_filled_in_turn(seat(planned, saved))

  a_queues_plan_is_sound(queue, limit)
  the_cars_share_out_the_riders(seat(planned, saved))
}

// On such a hike, if a driver goes ahead of someone who signed up earlier, every car but the last
// is full.
pub proof fn with_no_saved_cars_a_driver_only_moves_ahead_of_full_ones(
  queue: [Walker],
  limit: Size,
  saved: Rides,
  driver: Walker,
  passed: Walker,
) {
  require has_each_once(queue) and saved.is_empty()
  require is_in_order(queue) and passed.turn < driver.turn

  spec planned = seating.plan(queue, limit)
  spec cars = seat(planned, saved).cars()
  claim if planned.drivers.has(driver) and planned.waiting.has(passed) {
    every car in cars[..cars.size - 1] { car.riders.size == car.driver.spare_seats() }
  }

  a_queues_plan_is_sound(queue, limit)
  the_seats_are_in_order(planned)
  the_cars_share_out_the_riders(seat(planned, saved))
  promises.a_driver_only_moves_ahead_if_the_riders_would_fill_the_earlier_cars(
    queue, limit, driver, passed,
  )
}

proof fn the_cars_share_out_the_riders(lineup: Lineup) {
  spec (plan, cars) = (lineup.plan, lineup.cars())

  require lineup.plan.riders.size <= lineup.plan.seats()
  require fills_in_turn(lineup.plan, lineup.rides, lineup.plan.riders.size)

  claim is_filled_in_turn(lineup)
  claim every at, car in cars {
    car.riders == plan.riders[seated_before(plan, at)..seated_before(plan, at + 1)]
  }

  the_seats_are_in_order(plan)
  prove every at, car in cars {
    car.riders == plan.riders[seated_before(plan, at)..seated_before(plan, at + 1)]
  } by {
    those_in_one_car_are_a_run(
      plan.riders,
      lineup.rides,
      car.driver.id,
      seated_before(plan, at),
      seated_before(plan, at + 1),
    )
  }

  prove every end in 0..=cars.size {
    cars[..end].flat_map(car => car.riders) == plan.riders[..seated_before(plan, end)]
  }
}

spec fn seated_before(plan: Plan, car: Int) -> Int {
  require 0 <= car <= plan.drivers.size

  min(first_seat(plan, car), plan.riders.size)
}

proof fn those_in_one_car_are_a_run(
  riders: [Walker],
  rides: Rides,
  driver_id: Str,
  start: Int,
  end: Int,
) {
  require 0 <= start <= end <= riders.size
  require every at, rider in riders { (rides.get(rider.id) == driver_id) == (start <= at < end) }

  claim riders.filter(it => rides.get(it.id) == driver_id) == riders[start..end]

  prove riders == riders[..start] + riders[start..end] + riders[end..]
  prove riders[..start].filter(it => rides.get(it.id) == driver_id).is_empty()
  prove riders[end..].filter(it => rides.get(it.id) == driver_id).is_empty()
  prove riders[start..end].filter(it => rides.get(it.id) == driver_id) == riders[start..end]
}

// So the cars that a change saves are the ones that everyone then sees.
pub proof fn cars_that_fit_are_left_alone(plan: Plan, rides: Rides) {
  require is_sound(plan) and fits(plan, rides)

  claim every id: Text { seat(plan, rides).rides.get(id) == rides.get(id) }

  prove every at, rider in plan.riders {
    every driver in plan.drivers {
      if rides.get(rider.id) == driver.id {
        aboard(plan.riders[..at], rides, driver.id) < aboard(plan.riders, rides, driver.id)
      }
    }
  }

  prove every rider in plan.riders { seat(plan, rides).rides.get(rider.id) == rides.get(rider.id) }
}

pub proof fn a_move_fits(before: Lineup, rider_id: Str, driver_id: Str) {
  require is_sound(before.plan) and fits(before.plan, before.rides)
  require before.rides.has(rider_id) and before.has_empty_seat(driver_id)

  spec (riders, after) = (before.plan.riders, before.with_ride(rider_id, driver_id))
  claim fits(before.plan, after.rides)

  listed_once_at_most(riders, rider_id)
  prove every driver in before.plan.drivers {
    aboard(riders, after.rides, driver.id) <= driver.spare_seats()
  } by {
    one_ride_changes_two_counts(riders, before.rides, after.rides, rider_id, driver_id, driver.id)
  }
}

pub proof fn a_swap_fits(before: Lineup, swap: Swap) {
  require is_sound(before.plan) and fits(before.plan, before.rides) and before.allows(swap)

  spec (riders, after) = (before.plan.riders, before.with_swap(swap).rides)
  claim fits(before.plan, after)

  spec (asker, asked) = (swap.asker, swap.asked)
  spec halfway = before.with_ride(asker.rider_id, asked.driver_id).rides
  listed_once_at_most(riders, asker.rider_id)
  listed_once_at_most(riders, asked.rider_id)
  prove riders.count(it => it.id == asker.rider_id) == 1
  prove riders.count(it => it.id == asked.rider_id) == 1
  prove every driver in before.plan.drivers {
    aboard(riders, after, driver.id) == aboard(riders, before.rides, driver.id)
  } by {
    one_ride_changes_two_counts(
      riders, before.rides, halfway, asker.rider_id, asked.driver_id, driver.id,
    )
    one_ride_changes_two_counts(riders, halfway, after, asked.rider_id, asker.driver_id, driver.id)
  }
}
