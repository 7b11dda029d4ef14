import ./lineups

// Makes a queue of people named A, B, C and so on. Each number is a driver's spare seats, or 0 for
// a rider.
pub fn queue_of(seats: [Int]) -> List<Walker> {
  List.filled_by(seats.size, turn => {
    name = "{Char(u8(65 + turn % 26))}".repeat(1 + turn / 26)
    travel: Travel = if SpareSeats.of(seats[turn]) is some(spare) { :driver(spare) } else { :rider }
    Walker { id: name, name, turn, travel }
  })
}

// A generated queue has more riders than drivers, as a real one does, so that seats run short.
pub type Arrival = one_rider | three_riders | small_car | car(SpareSeats)
pub type SmallLimit = Int where 2 <= it <= 16

pub fn queue_from(arrivals: [Arrival]) -> List<Walker> {
  var seats = List<Int>()
  for arrival in arrivals {
    match arrival {
      :one_rider => seats.push(0)
      :three_riders => seats.extend([0, 0, 0])
      :small_car => seats.push(1)
      :car(spare) => seats.push(spare)
    }
  }

  queue_of(seats)
}

pub fn names(walkers: [Walker]) -> Text { walkers.map(it => it.name).join("") }

// Gives each car, with its driver first, and then the waiting list.
fn outcome(seats: [Int], limit: Size) -> Text {
  planned = plan(queue_of(seats), limit)
  cars = lineups.seat(planned, Map()).cars().map(car => "[{car.driver.name}{names(car.riders)}]")
  "{cars.join("")}{names(planned.waiting)}"
}

test "nobody goes until there's a car" {
  expect outcome([], 8) == ""
  expect outcome([0, 0], 8) == "AB"
}

test "a driver moves ahead of waiting riders, and brings the earliest" {
  expect outcome([0, 0, 0, 2], 8) == "[DAB]C"
  expect outcome([1, 0, 0, 0, 0, 4], 5) == "[AB][FCD]E"
}

test "drivers count toward the limit" {
  expect outcome([4, 0, 0, 0], 3) == "[ABC]D"
  expect outcome([4, 4, 0], 2) == "[A][B]C"
}

test "a driver whose car isn't needed waits their turn" {
  expect outcome([3, 0, 0, 0, 4], 4) == "[ABCD]E"
}

test "the earliest waiting driver moves ahead, and not the one with the most seats" {
  expect outcome([0, 0, 1, 4], 2) == "[CA]BD"
}

test "a driver takes the last place if no rider could get there" {
  expect outcome([1, 0, 0, 3], 3) == "[AB][D]C"
}

// The rule as a leader would work it by hand: each place in turn goes to the first person waiting
// who could get there.
pub fn plan_by_hand(queue: [Walker], limit: Size) -> Plan {
  var made = Plan { drivers: [], riders: [], waiting: queue }, free_seats = 0
  for _ in 0..limit {
    next = made.waiting.find_where(it => it.travel != :rider or free_seats > 0) else break
    walker = made.waiting.remove(next)
    if walker.travel is :driver(seats) {
      free_seats += seats
      made.drivers.push(walker)
    } else {
      free_seats -= 1
      made.riders.push(walker)
    }
  }

  made
}

test "the plan is the one that's made by hand" (arrivals: List<Arrival>, limit: SmallLimit) {
  queue = queue_from(arrivals)
  expect plan(queue, limit) == plan_by_hand(queue, limit)
}
