// Works out who's in whose car. That takes a finished plan, so it can't affect who's going.
import ./seating { Plan, Walker, has_each_once }

// The id of each rider's driver, by the rider's id.
pub type Rides = Map<Text, Text>

pub data Ride { rider_id: Text, driver_id: Text }

// Who's going, and with whom.
pub data Lineup { plan: Plan, rides: Rides }

// Riders keep their `earlier` cars as far as those can carry them, and the rest take the first
// empty seats. With no earlier rides, that fills each car in turn.
pub fn seat(take plan: Plan, earlier: Rides) -> Lineup {
  claim result.plan == plan
  claim if is_sound(plan) {
    fits(plan, result.rides) and keeps_cars(plan, earlier, result.rides)
  }

  // Nobody is put out of a car that then goes with an empty seat.
  claim if is_sound(plan) {
    every driver in plan.drivers {
      aboard(plan.riders, result.rides, driver.id) == driver.spare_seats()
        or has_lost_nobody(plan.riders, earlier, result.rides, driver.id)
    }
  }

  claim if is_sound(plan) and earlier.is_empty() {
    fills_in_turn(plan, result.rides, plan.riders.size)
  }

  var rides = Map<Text, Text>(), empty_seats = plan.drivers.map(it => it.spare_seats())
  for at, rider in plan.riders {
    invariant empty_seats.size == plan.drivers.size
    invariant if is_sound(plan) { is_tally(plan, rides, empty_seats) }
    invariant every id, driver in rides {
      earlier.get(id) == driver and plan.riders[..at].any(it => it.id == id)
    }

    invariant if is_sound(plan) {
      every i in 0..at { keeps_car(plan, earlier, rides, i) }
    }

    invariant if is_sound(plan) {
      every i, driver in plan.drivers {
        empty_seats[i] == 0 or has_lost_nobody(plan.riders[..at], earlier, rides, driver.id)
      }
    }

    invariant if earlier.is_empty() { empty_seats == plan.drivers.map(it => it.spare_seats()) }

    driver_id = earlier.get(rider.id) else continue
    car = plan.drivers.find_where(it => it.id == driver_id) else continue
    proof only_earlier_riders_are_aboard(plan, earlier, rides, at, driver_id)
    if empty_seats[car] == 0 { continue }

    spec old_rides = rides
    rides[rider.id] = driver_id
    empty_seats[car] -= 1
    proof a_new_rider_takes_one_seat(plan, old_rides, rides, rider.id, driver_id)
  }

  for at, rider in plan.riders {
    invariant empty_seats.size == plan.drivers.size
    invariant if is_sound(plan) { is_tally(plan, rides, empty_seats) }
    invariant if is_sound(plan) { keeps_cars(plan, earlier, rides) }
    invariant if is_sound(plan) {
      every i in 0..at { rides.has(plan.riders[i].id) }
    }

    invariant if is_sound(plan) {
      every i, driver in plan.drivers {
        empty_seats[i] == 0 or has_lost_nobody(plan.riders, earlier, rides, driver.id)
      }
    }

    invariant if is_sound(plan) and earlier.is_empty() {
      fills_in_turn(plan, rides, at)
        and has_first_seats_taken(plan, empty_seats, at)
        and every i in at..plan.riders.size { not rides.has(plan.riders[i].id) }
    }

    if rides.has(rider.id) { continue }
    prove plan.riders.count(it => rides.has(it.id)) < plan.riders.size
    prove if is_sound(plan) { empty_seats.sum() > 0 }
    car = empty_seats.find_where(it => it > 0) else continue
    proof the_first_empty_seat_is_the_next(plan, empty_seats, at, car)

    spec old_rides = rides
    rides[rider.id] = plan.drivers[car].id
    empty_seats[car] -= 1
    proof a_new_rider_takes_one_seat(plan, old_rides, rides, rider.id, plan.drivers[car].id)
  }

  Lineup { plan, rides }
}

pub fn Lineup.has_empty_seat(self, driver_id: Str) -> Bool {
  claim result == @plan.drivers.any(
    it => it.id == driver_id and aboard(@plan.riders, @rides, it.id) < it.spare_seats()
  )

  @plan.drivers.any(it => it.id == driver_id and @riders_with(it.id).size < it.spare_seats())
}

pub fn Lineup.drives_alone(self, id: Str) -> Bool {
  claim result == (@plan.drivers.any(it => it.id == id) and aboard(@plan.riders, @rides, id) == 0)

  @plan.drivers.any(it => it.id == id) and @riders_with(id).is_empty()
}

// The cars once this is who's going, with riders keeping theirs as far as they can.
pub fn Lineup.with_plan(self, take plan: Plan) -> Lineup { seat(plan, @rides) }

pub fn Lineup.with_ride(self, rider_id: Str, driver_id: Str) -> Lineup {
  claim result.plan == @plan and is_one_ride_apart(@rides, result.rides, rider_id, driver_id)

  var rides = copy @rides
  rides[rider_id] = driver_id
  Lineup { plan: @plan, rides }
}

// One rider's request to swap seats with another, and where each sat when it was made.
pub data Swap { key id: Text, asker: Ride, asked: Ride }

pub fn Swap.involves(self, id: Str) -> Bool { @asker.rider_id == id or @asked.rider_id == id }

pub fn Lineup.has(self, ride: Ride) -> Bool { @rides.get(ride.rider_id) == ride.driver_id }
pub fn Lineup.allows(self, swap: Swap) -> Bool { @has(swap.asker) and @has(swap.asked) }

pub fn Lineup.with_swap(self, swap: Swap) -> Lineup {
  claim result.plan == @plan

  // Each of the two gets the other's car, and nobody else moves.
  spec asker = swap.asker.rider_id
  spec asked = swap.asked.rider_id
  claim if @allows(swap) {
    result.rides.get(asker) == @rides.get(asked) and result.rides.get(asked) == @rides.get(asker)
  }

  claim every id: Text {
    id == asker or id == asked or result.rides.get(id) == @rides.get(id)
  }

  @with_ride(swap.asker.rider_id, swap.asked.driver_id)
    .with_ride(swap.asked.rider_id, swap.asker.driver_id)
}

// The riders are in order of sign-up.
pub data Car { driver: Walker, riders: List<Walker> }

pub fn Car.carries(self, id: Str) -> Bool { @driver.id == id or @riders.any(it => it.id == id) }

pub fn Lineup.cars(self) -> List<Car> {
  @plan.drivers.map(driver => Car { driver, riders: @riders_with(driver.id) })
}

fn Lineup.riders_with(self, driver_id: Str) -> List<Walker> {
  @plan.riders.filter(it => @rides.get(it.id) == driver_id)
}

// A rider's driver, or a driver's riders.
pub fn Lineup.companions(self, id: Str) -> List<Walker> {
  driver_id = @rides.get(id) else return @riders_with(id)
  @plan.drivers.filter(it => it.id == driver_id)
}

pub fn Lineup.companion_ids(self, id: Str) -> List<Text> { @companions(id).map(it => it.id) }

// Where one person stands. A waiting list's first position is 1.
pub type Standing = driving | riding(driver: Text) | waiting(position: Int)

// Returns none for someone who hasn't signed up.
pub fn Lineup.standing(self, id: Str) -> Standing? {
  claim match result {
    some(:driving) => @plan.drivers.any(it => it.id == id)
    some(:riding(driver)) => @plan.riders.any(it => it.id == id) and any car in @cars() {
      car.driver.name == driver and car.riders.any(it => it.id == id)
    }
    some(:waiting(position)) => @plan.waiting.get(position - 1)?.id == id
    none => not @plan.waiting.any(it => it.id == id)
  }

  // If everyone has a seat, then just those who are going, and aren't also waiting, are told so.
  claim if seats_everyone(@plan, @rides) {
    (result is some(:driving | :riding(_)))
      == (@plan.is_going(id) and not @plan.waiting.any(it => it.id == id))
  }

  if @plan.waiting.find_where(it => it.id == id) is some(ahead) { return :waiting(ahead + 1) }
  if @plan.drivers.any(it => it.id == id) { return :driving }
  if not @plan.riders.any(it => it.id == id) { return none }
  driver_id = try @rides.get(id)
  :riding((try @plan.drivers.first_where(it => it.id == driver_id)).name)
}

// ## For the proofs

// Every plan that's made from a hike's queue is like this.
pub spec fn is_sound(plan: Plan) -> Bool {
  has_each_once(plan.drivers) and has_each_once(plan.riders) and plan.riders.size <= plan.seats()
}

// Just the riders who are going have a car, which is going too, and has a seat for each.
pub spec fn fits(plan: Plan, rides: Rides) -> Bool {
  seats_everyone(plan, rides) and seats_nobody_else(plan, rides) and every driver in plan.drivers {
    aboard(plan.riders, rides, driver.id) <= driver.spare_seats()
  }
}

pub spec fn seats_everyone(plan: Plan, rides: Rides) -> Bool {
  every rider in plan.riders { plan.drivers.any(it => rides.get(rider.id) == it.id) }
}

spec fn seats_nobody_else(plan: Plan, rides: Rides) -> Bool {
  every id, driver_id in rides {
    plan.riders.any(it => it.id == id) and plan.drivers.any(it => it.id == driver_id)
  }
}

pub spec fn aboard(riders: [Walker], rides: Rides, driver_id: Str) -> Int {
  riders.count(it => rides.get(it.id) == driver_id)
}

// A rider stays with a driver who's going, unless that car's earlier riders take all its seats.
pub spec fn keeps_cars(plan: Plan, earlier: Rides, rides: Rides) -> Bool {
  every at in 0..plan.riders.size { keeps_car(plan, earlier, rides, at) }
}

spec fn keeps_car(plan: Plan, earlier: Rides, rides: Rides, at: Int) -> Bool {
  rider = plan.riders.get(at) else return true
  every driver in plan.drivers {
    if earlier.get(rider.id) == driver.id
        and aboard(plan.riders[..at], earlier, driver.id) < driver.spare_seats() {
      rides.get(rider.id) == driver.id
    }
  }
}

// Counting through the cars in order, the first seat of this one.
pub spec fn first_seat(plan: Plan, car: Int) -> Int {
  require 0 <= car <= plan.drivers.size

  plan.drivers[..car].sum(it => it.spare_seats())
}

// The first rider has the first seat, the second has the second, and so on, for this many riders.
pub spec fn fills_in_turn(plan: Plan, rides: Rides, seated: Int) -> Bool {
  every at, rider in plan.riders {
    every car, driver in plan.drivers {
      if at < seated {
        (rides.get(rider.id) == driver.id)
          == (first_seat(plan, car) <= at < first_seat(plan, car + 1))
      }
    }
  }
}

spec fn has_first_seats_taken(plan: Plan, empty_seats: [Int], taken: Int) -> Bool {
  every car in 0..plan.drivers.size {
    empty_seats.get(car) == max(first_seat(plan, car + 1) - max(first_seat(plan, car), taken), 0)
  }
}

proof fn the_first_empty_seat_is_the_next(plan: Plan, empty_seats: [Int], taken: Size, car: Size) {
  require car < empty_seats.size == plan.drivers.size and empty_seats[car] > 0
  require every i in 0..car { empty_seats[i] <= 0 }

  claim if has_first_seats_taken(plan, empty_seats, taken) {
    every i in 0..plan.drivers.size {
      (i == car) == (first_seat(plan, i) <= taken < first_seat(plan, i + 1))
    }
  }

  the_seats_are_in_order(plan)
  if has_first_seats_taken(plan, empty_seats, taken) {
    prove every i in 0..=car { first_seat(plan, i) <= taken }
  }
}

pub proof fn the_seats_are_in_order(plan: Plan) {
  claim first_seat(plan, 0) == 0 and first_seat(plan, plan.drivers.size) == plan.seats()
  claim every car, driver in plan.drivers {
    first_seat(plan, car + 1) == first_seat(plan, car) + driver.spare_seats()
  }

  claim every later in 0..=plan.drivers.size {
    every car in 0..=later { first_seat(plan, car) <= first_seat(plan, later) }
  }
}

spec fn has_lost_nobody(riders: [Walker], earlier: Rides, rides: Rides, driver_id: Str) -> Bool {
  every rider in riders {
    if earlier.get(rider.id) == driver_id { rides.get(rider.id) == driver_id }
  }
}

spec fn is_tally(plan: Plan, rides: Rides, empty_seats: [Int]) -> Bool {
  empty_seats.size == plan.drivers.size
    and seats_nobody_else(plan, rides)
    and empty_seats.sum() + plan.riders.count(it => rides.has(it.id)) == plan.seats()
    and every car, driver in plan.drivers {
      0 <= empty_seats[car]
        and empty_seats[car] + aboard(plan.riders, rides, driver.id) == driver.spare_seats()
    }
}

proof fn a_new_rider_takes_one_seat(
  plan: Plan,
  before: Rides,
  after: Rides,
  id: Str,
  driver_id: Str,
) {
  require plan.riders.any(it => it.id == id) and is_one_ride_apart(before, after, id, driver_id)

  claim if is_sound(plan) and not before.has(id) {
    plan.riders.count(it => after.has(it.id)) == plan.riders.count(it => before.has(it.id)) + 1
      and every driver in plan.drivers {
        aboard(plan.riders, after, driver.id)
          == aboard(plan.riders, before, driver.id) + if driver.id == driver_id { 1 } else { 0 }
      }
  }

  if is_sound(plan) and not before.has(id) {
    listed_once_at_most(plan.riders, id)
    one_ride_changes_two_counts(plan.riders, before, after, id, driver_id, driver_id)
    prove every driver in plan.drivers {
      aboard(plan.riders, after, driver.id)
        == aboard(plan.riders, before, driver.id) + if driver.id == driver_id { 1 } else { 0 }
    } by {
      one_ride_changes_two_counts(plan.riders, before, after, id, driver_id, driver.id)
    }
  }
}

pub spec fn is_one_ride_apart(before: Rides, after: Rides, id: Str, driver_id: Str) -> Bool {
  after.get(id) == driver_id
    and every other: Text { other == id or after.get(other) == before.get(other) }
}

pub proof fn one_ride_changes_two_counts(
  riders: [Walker],
  before: Rides,
  after: Rides,
  id: Str,
  driver_id: Str,
  counted: Str,
) {
  require is_one_ride_apart(before, after, id, driver_id)

  spec listed = riders.count(it => it.id == id)
  spec came = if driver_id == counted { listed } else { 0 }
  spec left = if before.get(id) == counted { listed } else { 0 }
  claim aboard(riders, after, counted) == aboard(riders, before, counted) + came - left
  claim if not before.has(id) {
    riders.count(it => after.has(it.id)) == riders.count(it => before.has(it.id)) + listed
  }

  if not riders.is_empty() {
    one_ride_changes_two_counts(riders[1..], before, after, id, driver_id, counted)
  }
}

pub proof fn listed_once_at_most(walkers: [Walker], id: Str) {
  require has_each_once(walkers)

  claim walkers.count(it => it.id == id) <= 1
}

proof fn only_earlier_riders_are_aboard(
  plan: Plan,
  earlier: Rides,
  rides: Rides,
  at: Size,
  driver_id: Str,
) {
  require at <= plan.riders.size
  require every id, driver in rides {
    earlier.get(id) == driver and plan.riders[..at].any(it => it.id == id)
  }

  claim if is_sound(plan) {
    aboard(plan.riders, rides, driver_id) <= aboard(plan.riders[..at], earlier, driver_id)
  }

  if is_sound(plan) {
    prove plan.riders == plan.riders[..at] + plan.riders[at..]
    prove every rider in plan.riders[at..] { not rides.has(rider.id) }
    prove aboard(plan.riders[at..], rides, driver_id) == 0
    prove aboard(plan.riders[..at], rides, driver_id)
      <= aboard(plan.riders[..at], earlier, driver_id)
  }
}
