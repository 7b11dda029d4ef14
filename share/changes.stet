// What a change to the sign-ups or the limit does to the people on a hike.
import ./lineups { Car, Lineup, Rides, Standing }
import ./seating { Plan, SpareSeats, Travel, Walker }

// Who got a place and who lost one, in order of sign-up.
pub data Moves { promoted: List<Walker>, bumped: List<Walker> }

// This leaves out anyone who's in only one of the plans, since they signed up or withdrew.
pub fn moves(before: Plan, after: Plan) -> Moves {
  spec went = before.drivers + before.riders
  spec goes = after.drivers + after.riders
  claim result.promoted == before.waiting.filter(walker => goes.any(it => it.id == walker.id))
  claim result.bumped == after.waiting.filter(walker => went.any(it => it.id == walker.id))

  Moves {
    promoted: before.waiting.filter(walker => after.is_going(walker.id)),
    bumped: after.waiting.filter(walker => before.is_going(walker.id)),
  }
}

pub fn Moves.apart_from(self, id: Str) -> Moves {
  Moves {
    promoted: @promoted.filter(walker => walker.id != id),
    bumped: @bumped.filter(walker => walker.id != id),
  }
}

// Those whom this person's own change would put out, and mustn't. Someone who's waiting may only
// take the place of a later driver, and only while the group has empty places.
pub fn Moves.pushed_out_by(self, id: Str, turn: Int, before: Plan, limit: Int) -> List<Walker> {
  if before.going() >= limit and before.waiting.any(it => it.id == id) { return @bumped }
  if not @promoted.any(it => it.id == id) { return [] }
  @bumped.filter(it => it.turn < turn)
}

// Who changed car, and to whose: each car that has riders who came from another, with just those.
pub fn arrivals(before: Lineup, after: Lineup) -> List<Car> {
  cars = after.cars().map(car => Car {
    driver: car.driver,
    riders: car.riders.filter(
      it => before.rides.get(it.id) != car.driver.id and before.plan.is_going(it.id)
    ),
  })

  cars.filter(car => not car.riders.is_empty())
}

// Those who were already going, and now have another driver or other riders.
pub fn with_new_companions(before: Lineup, after: Lineup) -> List<Walker> {
  after.plan.riders.filter(it => has_new_companions(it.id, before, after))
    + after.plan.drivers.filter(it => has_new_companions(it.id, before, after))
}

fn has_new_companions(id: Str, before: Lineup, after: Lineup) -> Bool {
  before.plan.is_going(id) and before.companion_ids(id) != after.companion_ids(id)
}

// The waiting people who would go if one more driver signed up. The driver takes a place too.
pub fn brought_along(plan: Plan, limit: Size, seats: SpareSeats) -> List<Walker> {
  places_left = max(limit - plan.going() - 1, 0)
  plan.waiting[..min(min(seats, places_left), plan.waiting.size)]
}

// Where someone would stand if they signed up now.
pub fn if_signed_up(queue: [Walker], limit: Size, rides: Rides, travel: Travel) -> Standing? {
  newest = Walker { id: "", name: "", turn: Int.max_value(), travel }
  lineups.seat(seating.plan(queue + [newest], limit), rides).standing(newest.id)
}

// The plan if this person withdrew.
pub fn plan_without(queue: [Walker], limit: Size, id: Str) -> Plan {
  seating.plan(queue.filter(walker => walker.id != id), limit)
}

// The plan if this person traveled another way.
pub fn plan_with_travel(queue: [Walker], limit: Size, id: Str, travel: Travel) -> Plan {
  changed = queue.map(walker => if walker.id == id { Walker { ..walker, travel } } else { walker })
  seating.plan(changed, limit)
}
