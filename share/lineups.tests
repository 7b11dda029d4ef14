import ./seating { Arrival, SmallLimit, names, plan, queue_from, queue_of }

// Each pair is a rider and then their driver, as in "BA".
fn rides_of(pairs: Str) -> Rides {
  Map.of(pairs.words().list(), pair => (Text(pair[..1]), Text(pair[1..])))
}

fn cars_after(seats: [Int], earlier: Str, limit: Size = 9) -> Text {
  cars = seat(plan(queue_of(seats), limit), rides_of(earlier)).cars()
  cars.map(car => "[{car.driver.name}{names(car.riders)}]").join("")
}

test "a rider stays in a later car while an earlier one has room" {
  expect cars_after([2, 0, 2, 0], "BC DC") == "[A][CBD]"
}

test "a car with too few seats loses its latest riders by sign-up" {
  expect cars_after([1, 0, 0, 0, 1, 2], "DA CA BA") == "[AB][EC][FD]"
}

test "an earlier rider who has no car doesn't take a later rider's seat" {
  expect cars_after([1, 0, 0, 1], "CA") == "[AC][DB]"
}

test "a car is lost with a driver who has left, rides or waits" {
  expect cars_after([2, 0], "BZ") == "[AB]"
  expect cars_after([2, 0, 0], "BC") == "[ABC]"
  expect cars_after([2, 0, 2], "BC", limit: 2) == "[AB]"
  expect cars_after([0, 0], "BA") == ""
}

test "someone who drives or waits takes no seat in their old car" {
  expect cars_after([1, 1, 0], "BA") == "[AC][B]"
  expect cars_after([1, 0, 0], "CA") == "[AB]"
}

// That's what a hike showed before cars were kept.
test "with no earlier rides, each car is filled in turn" (
  arrivals: List<Arrival>,
  limit: SmallLimit,
) {
  planned = plan(queue_from(arrivals), limit)
  var expected = List<Car>(), seated = 0
  for driver in planned.drivers {
    end = min(seated + driver.spare_seats(), planned.riders.size)
    expected.push(Car { driver, riders: planned.riders[seated..end] })
    seated = end
  }

  expect seat(planned, Map()).cars() == expected
}

// Gives each of the first walkers one of the queue's drivers, whether or not they'd fit.
pub fn rides_from(queue: [Walker], picks: [u8]) -> Rides {
  drivers = queue.filter(it => it.is_driver())
  if drivers.is_empty() { return Map() }
  var rides = Map<Text, Text>()
  for i in 0..min(queue.size, picks.size) {
    rides[queue[i].id] = drivers[Int(picks[i]) % drivers.size].id
  }

  rides
}

test "the cars are those that are filled by hand, one car at a time" (
  arrivals: List<Arrival>,
  limit: SmallLimit,
  picks: List<u8>,
) {
  queue = queue_from(arrivals)
  (planned, earlier) = (plan(queue, limit), rides_from(queue, picks))
  var cars = planned.drivers.map(driver => Car { driver, riders: [] })
  var on_foot = copy planned.riders
  for edit car in cars {
    car.riders = on_foot.filter(it => earlier.get(it.id) == car.driver.id)
    while car.riders.size > car.driver.spare_seats() { _ = car.riders.pop() }
    on_foot.retain(it => not car.riders.has(it))
  }

  for edit car in cars {
    while car.riders.size < car.driver.spare_seats() and not on_foot.is_empty() {
      car.riders.push(on_foot.remove(0))
    }

    car.riders.sort_by(it => it.turn)
  }

  expect on_foot.is_empty() and seat(planned, earlier).cars() == cars
}
