// What members can count on in what they're told: where they stand, and that they've moved.
import ./car_promises { a_queues_plan_is_sound }
import ./changes { moves }
import ./lineups { Rides, listed_once_at_most, seat }
import ./seating { Walker, has_each_once, plan }

// Everyone who has signed up has a standing, and nobody else. Nobody is both going and waiting.
pub proof fn everyone_is_told_where_they_stand(
  queue: [Walker],
  limit: Size,
  rides: Rides,
  id: Str,
) {
  require has_each_once(queue)

  spec planned = plan(queue, limit)
  spec standing = seat(planned, rides).standing(id)
  claim (standing is not none) == queue.any(it => it.id == id)
  claim (standing is some(:driving)) == planned.drivers.any(it => it.id == id)
  claim (standing is some(:riding(_))) == planned.riders.any(it => it.id == id)
  claim (standing is some(:waiting(_))) == planned.waiting.any(it => it.id == id)

  a_queues_plan_is_sound(queue, limit)
  nobody_is_in_two_lists(queue, limit, id)
  prove not (planned.drivers.any(it => it.id == id) and planned.riders.any(it => it.id == id))
  prove not (planned.is_going(id) and planned.waiting.any(it => it.id == id))
}

proof fn nobody_is_in_two_lists(queue: [Walker], limit: Size, id: Str) {
  require has_each_once(queue)

  spec planned = plan(queue, limit)
  claim planned.drivers.count(it => it.id == id)
      + planned.riders.count(it => it.id == id)
      + planned.waiting.count(it => it.id == id)
    <= 1

  listed_once_at_most(queue, id)
  everyone_drives_or_rides(queue, id)
  everyone_drives_or_rides(planned.waiting, id)
}

proof fn everyone_drives_or_rides(walkers: [Walker], id: Str) {
  claim walkers.count(it => it.id == id)
    == walkers.filter(it => it.is_driver()).count(it => it.id == id)
      + walkers.filter(it => not it.is_driver()).count(it => it.id == id)
}

// Whatever changes, someone is among those who moved just when their own standing went from
// waiting to going, or back.
pub proof fn the_moves_are_the_changes_of_standing(
  queue: [Walker],
  limit: Size,
  rides: Rides,
  new_queue: [Walker],
  new_limit: Size,
  new_rides: Rides,
  id: Str,
) {
  require has_each_once(queue) and has_each_once(new_queue)

  spec before = plan(queue, limit)
  spec after = plan(new_queue, new_limit)
  spec (stood, stands) = (seat(before, rides).standing(id), seat(after, new_rides).standing(id))
  claim moves(before, after).promoted.any(it => it.id == id)
    == (stood is some(:waiting(_)) and stands is some(:driving | :riding(_)))
  claim moves(before, after).bumped.any(it => it.id == id)
    == (stood is some(:driving | :riding(_)) and stands is some(:waiting(_)))

  everyone_is_told_where_they_stand(queue, limit, rides, id)
  everyone_is_told_where_they_stand(new_queue, new_limit, new_rides, id)
}
