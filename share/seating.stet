// Works out who's going on a hike. Places are never saved, and follow from the sign-ups and the
// limit alone. The page uses this too, to say what a change would do before it's made.

pub const most_spare_seats = 8

pub type SpareSeats = Int where 1 <= it <= most_spare_seats, "Offer from 1 to 8 seats."
pub type Travel = rider | driver(spare_seats: SpareSeats)

pub fn Travel.spare_seats(self) -> Int {
  match self {
    :driver(seats) => seats
    :rider => 0
  }
}

// Someone who has signed up. A later sign-up has a higher `turn`.
pub data Walker { key id: Text, name: Text, turn: Int, travel: Travel, note: Text = "" }

pub fn Walker.is_driver(self) -> Bool { @travel is :driver(_) }
pub fn Walker.spare_seats(self) -> Int { @travel.spare_seats() }

// The drivers and the riders who are going, and everyone else. Each is in order of sign-up.
pub data Plan { drivers: List<Walker>, riders: List<Walker>, waiting: List<Walker> }

pub fn Plan.going(self) -> Int { @drivers.size + @riders.size }
pub fn Plan.seats(self) -> Int { @drivers.sum(it => it.spare_seats()) }

// The seats that a rider could still take. An empty seat is no use once the group is full.
pub fn Plan.free_seats(self, limit: Size) -> Int { min(@seats() - @riders.size, limit - @going()) }

pub fn Plan.is_going(self, id: Str) -> Bool {
  @drivers.any(it => it.id == id) or @riders.any(it => it.id == id)
}

// Whether this driver is going ahead of someone who's waiting, and so couldn't go as a rider.
pub fn Plan.has_moved_ahead(self, id: Str) -> Bool {
  @drivers.any(driver => driver.id == id and @waiting.any(it => it.turn <= driver.turn))
}

pub spec fn is_in_order(walkers: [Walker]) -> Bool {
  every later in 0..walkers.size {
    every earlier in 0..later { walkers[earlier].turn <= walkers[later].turn }
  }
}

// Two sign-ups never share a turn, but a proof starts from any saved rows, so ids break ties.
pub spec fn is_before(first: Walker, second: Walker) -> Bool {
  first.turn < second.turn or (first.turn == second.turn and first.id < second.id)
}

pub spec fn has_each_once(walkers: [Walker]) -> Bool { walkers.all_distinct(it => it.id) }

// How many of these people could get there in their own cars, if the group had no limit.
pub spec fn could_go(walkers: [Walker]) -> Int {
  walkers.count(it => it.is_driver())
    + min(walkers.count(it => not it.is_driver()), walkers.sum(it => it.spare_seats()))
}

// How far down the queue it takes to fill the group. It's the whole queue if that can't be done.
pub spec fn cutoff(queue: [Walker], limit: Int) -> Int {
  claim 0 <= result <= queue.size
  claim result == queue.size or could_go(queue[..result]) >= limit
  claim every i in 0..result { could_go(queue[..i]) < limit }

  range_list(0, queue.size).find_where(i => could_go(queue[..i]) >= limit) else queue.size
}

// Goes down the queue until the people so far could fill the group. All the drivers among them go,
// which is how a driver moves ahead of riders who have no seat. The earliest riders get the places
// that are left.
pub fn plan(queue: [Walker], limit: Size) -> Plan {
  // Drivers count toward the limit, and every rider who's going has a seat.
  claim result.drivers.size + result.riders.size <= limit
  claim result.riders.size <= result.seats()

  // Nobody is lost or listed twice, and those who go are the earliest drivers and riders.
  claim result.drivers + result.waiting.filter(it => it.is_driver())
    == queue.filter(it => it.is_driver())
  claim result.riders + result.waiting.filter(it => not it.is_driver())
    == queue.filter(it => not it.is_driver())

  // The waiting list is in order of sign-up, and comes after every rider who's going.
  claim if is_in_order(queue) { is_in_order(result.riders + result.waiting) }

  // A driver goes just when the people ahead of them couldn't fill the group.
  spec front = queue[..cutoff(queue, limit)]
  claim result.drivers == front.filter(it => it.is_driver())
  claim result.riders + result.waiting
    == front.filter(it => not it.is_driver()) + queue[front.size..]
  claim result.going() == min(limit, could_go(front))

  // A place only stays empty if nobody who's waiting could get there.
  claim if result.going() < limit {
    every walker in result.waiting {
      not walker.is_driver() and result.riders.size == result.seats()
    }
  }

  var drivers = List<Walker>(), riders = List<Walker>(), too_late = List<Walker>()
  var seats = 0
  for at, walker in queue {
    invariant at - too_late.size == min(at, cutoff(queue, limit))
    invariant too_late == queue[at - too_late.size..at]
    invariant drivers == queue[..at - too_late.size].filter(it => it.is_driver())
    invariant riders == queue[..at - too_late.size].filter(it => not it.is_driver())
    invariant seats == queue[..at - too_late.size].sum(it => it.spare_seats())
    invariant seats == drivers.sum(it => it.spare_seats())
    invariant if is_in_order(queue) { is_in_order(riders + too_late + queue[at..]) }

    if drivers.size + min(riders.size, seats) >= limit {
      too_late.push(walker)
    } else if walker.is_driver() {
      drivers.push(walker)
      seats += walker.spare_seats()
    } else {
      riders.push(walker)
    }
  }

  seated = min(min(riders.size, seats), limit - drivers.size)

  // The waiting list is the riders who missed out, and then the rest of the queue.
  prove riders[seated..].filter(it => it.is_driver()).is_empty()
  prove riders[seated..].filter(it => not it.is_driver()) == riders[seated..]
    and queue == front + too_late
  Plan { drivers, riders: riders[..seated], waiting: riders[seated..] + too_late }
}
