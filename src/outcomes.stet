// What follows from a deed that can move people: a sign-up, a change of seats or limit, a hold, a
// move or a swap.
import server/backend { Tx }
import ../share/changes { Moves }
import ../share/hike { Deed }
import ../share/lineups { Lineup }
import ../share/seating { Plan }
import ./hike_mail { has_told_others }
import ./history
import ./state { State }

// Call this after the deed, with the cars from before it and those that it led to. It saves them,
// ends the requests of anyone who left theirs, adds the deed's line, and tells those who moved.
pub fn save(edit db: State, edit tx: Tx, hike_id: Str, deed: Deed, before: Lineup, after: Lineup) {
  db.rides.put(hike_id, after.rides)
  db.swaps.put(hike_id, db.swaps_on(hike_id).filter(swap => after.allows(swap)))

  var moves = changes.moves(before.plan, after.plan)
  history.add_line(edit db, edit tx, hike_id, deed, moves, changes.arrivals(before, after))

  // Whoever made the change has seen its forecast, and isn't told. But holds are made on the People
  // screen, which has none, so a leader may not know that one has moved them.
  var regrouped = changes.with_new_companions(before, after)
  if deed is not :put_on_hold(_) | :took_off_hold(_) {
    moves = moves.apart_from(tx.user_id)
    regrouped.retain(it => it.id != tx.user_id)
  }

  hike_mail.tell(edit tx, moves.promoted, hike_id, :got_place)
  hike_mail.tell(edit tx, moves.bumped, hike_id, :lost_place)
  hike_mail.tell_of_cars(edit tx, regrouped, hike_id, after)
}

// ## For the proofs

// Who's going on a hike, going only by what's saved.
pub spec fn plan_in(db: State, hike_id: Str) -> Plan {
  require hike_id.size <= Size.max_items()

  seating.plan(db.queue(hike_id), db.hikes.row(hike_id)?.details.limit else 0)
}

// The cars that a hike shows, going only by what's saved.
pub spec fn lineup_in(db: State, hike_id: Str) -> Lineup {
  require hike_id.size <= Size.max_items()

  db.seat(hike_id, plan_in(db, hike_id))
}

// Who got or lost a place on a hike, going only by what's saved before and after a change.
pub spec fn moves_between(before: State, after: State, hike_id: Str) -> Moves {
  require hike_id.size <= Size.max_items()

  changes.moves(
    seating.plan(before.queue(hike_id), before.hikes.row(hike_id)?.details.limit else 0),
    seating.plan(after.queue(hike_id), after.hikes.row(hike_id)?.details.limit else 0),
  )
}

// Whether the mutation that asks has told just these people that they got or lost a place, apart
// from whoever made it.
pub spec fn has_told(hike_id: Str, moved: Moves, actor_id: Str) -> Bool {
  has_told_others(moved.promoted, hike_id, :got_place, actor_id)
    and has_told_others(moved.bumped, hike_id, :lost_place, actor_id)
}

// Whether a change has saved these cars, for this hike alone, and ended the requests of just those
// who left theirs.
pub spec fn has_saved(before: State, after: State, hike_id: Str, lineup: Lineup) -> Bool {
  require hike_id.size <= Size.max_items()

  after.rides.row(hike_id) is some(saved)
    and identical(saved, lineup.rides)
    and after.rides.differs_only_at(before.rides, hike_id)
    and after.swaps_on(hike_id) == before.swaps_on(hike_id).filter(swap => lineup.allows(swap))
}

// Whether a change has seated the hike's riders starting from the cars that it showed before.
pub spec fn has_kept_cars(before: State, after: State, hike_id: Str) -> Bool {
  require hike_id.size <= Size.max_items()

  if kept_cars(before, hike_id, plan_in(before, hike_id), plan_in(after, hike_id)) is some(kept) {
    has_saved(before, after, hike_id, kept)
  }
}

// To a proof, this is none if it runs out of memory.
fn kept_cars(db: State, hike_id: Str, before: Plan, after: Plan) -> Lineup? {
  lineups.seat(after, db.seat(hike_id, before).rides)
}
