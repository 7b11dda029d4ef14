// Works out who's in whose car. That takes a finished plan, so it can't affect who's going.
import ./seating { Plan, Walker }

// The id of each rider's driver, by the rider's id.
pub type Rides = Map<Text, Text>

pub data Ride { rider_id: Text, driver_id: Text }

// Who's going, and with whom.
pub data Lineup { plan: Plan, rides: Rides }

// Riders keep their `earlier` cars as far as those can carry them, and the rest take the first
// empty seats. With no earlier rides, that fills each car in turn.
pub fn seat(take plan: Plan, earlier: Rides) -> Lineup {
  var rides = Map<Text, Text>(), empty_seats = plan.drivers.map(it => it.spare_seats())
  for rider in plan.riders {
    driver_id = earlier.get(rider.id) else continue
    car = plan.drivers.find_where(it => it.id == driver_id) else continue
    if empty_seats[car] == 0 { continue }
    rides[rider.id] = driver_id
    empty_seats[car] -= 1
  }

  for rider in plan.riders {
    if rides.has(rider.id) { continue }
    car = empty_seats.find_where(it => it > 0) else continue
    rides[rider.id] = plan.drivers[car].id
    empty_seats[car] -= 1
  }

  Lineup { plan, rides }
}

pub fn Lineup.has_empty_seat(self, driver_id: Str) -> Bool {
  @plan.drivers.any(it => it.id == driver_id and @riders_with(it.id).size < it.spare_seats())
}

pub fn Lineup.with_ride(self, rider_id: Str, driver_id: Str) -> Lineup {
  var rides = copy @rides
  rides[rider_id] = driver_id
  Lineup { plan: @plan, rides }
}

// One rider's request to swap seats with another, and where each sat when it was made.
pub data Swap { key id: Text, asker: Ride, asked: Ride }

pub fn Swap.involves(self, id: Str) -> Bool { @asker.rider_id == id or @asked.rider_id == id }

pub fn Lineup.has(self, ride: Ride) -> Bool { @rides.get(ride.rider_id) == ride.driver_id }
pub fn Lineup.allows(self, swap: Swap) -> Bool { @has(swap.asker) and @has(swap.asked) }

pub fn Lineup.with_swap(self, swap: Swap) -> Lineup {
  @with_ride(swap.asker.rider_id, swap.asked.driver_id)
    .with_ride(swap.asked.rider_id, swap.asker.driver_id)
}

// The riders are in order of sign-up.
pub data Car { driver: Walker, riders: List<Walker> }

pub fn Car.carries(self, id: Str) -> Bool { @driver.id == id or @riders.any(it => it.id == id) }

pub fn Lineup.cars(self) -> List<Car> {
  @plan.drivers.map(driver => Car { driver, riders: @riders_with(driver.id) })
}

fn Lineup.riders_with(self, driver_id: Str) -> List<Walker> {
  @plan.riders.filter(it => @rides.get(it.id) == driver_id)
}

// A rider's driver, or a driver's riders.
pub fn Lineup.companions(self, id: Str) -> List<Walker> {
  driver_id = @rides.get(id) else return @riders_with(id)
  @plan.drivers.filter(it => it.id == driver_id)
}

pub fn Lineup.companion_ids(self, id: Str) -> List<Text> { @companions(id).map(it => it.id) }

// Where one person stands. A waiting list's first position is 1.
pub type Standing = driving | riding(driver: Text) | waiting(position: Int)

// Returns none for someone who hasn't signed up.
pub fn Lineup.standing(self, id: Str) -> Standing? {
  claim match result {
    some(:driving) => @plan.drivers.any(it => it.id == id)
    some(:riding(driver)) => @plan.riders.any(it => it.id == id) and any car in @cars() {
      car.driver.name == driver and car.riders.any(it => it.id == id)
    }
    some(:waiting(position)) => @plan.waiting.get(position - 1)?.id == id
    none => not @plan.waiting.any(it => it.id == id)
  }

  // If everyone has a seat, then just those who are going, and aren't also waiting, are told so.
  claim if seats_everyone(@plan, @rides) {
    (result is some(:driving | :riding(_)))
      == (@plan.is_going(id) and not @plan.waiting.any(it => it.id == id))
  }

  if @plan.waiting.find_where(it => it.id == id) is some(ahead) { return :waiting(ahead + 1) }
  if @plan.drivers.any(it => it.id == id) { return :driving }
  if not @plan.riders.any(it => it.id == id) { return none }
  driver_id = try @rides.get(id)
  :riding((try @plan.drivers.first_where(it => it.id == driver_id)).name)
}

pub spec fn seats_everyone(plan: Plan, rides: Rides) -> Bool {
  every rider in plan.riders { plan.drivers.any(it => rides.get(rider.id) == it.id) }
}
