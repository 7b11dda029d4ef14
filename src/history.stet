// What has happened on a hike, so that anyone can see why the list is as it is.
import server/backend { Tx, User }
import ../share/changes { Moves }
import ../share/hike { CarChange, Deed }
import ../share/lineups { Car, Lineup }
import ../share/seating { Plan }
import ./access { Member }
import ./account
import ./hike_mail { has_told_just }
import ./state { Event, State }

// An event, with names in place of ids.
pub data Entry {
  at: Moment,
  actor: Text,
  deed: Deed,
  promoted: List<Text>,
  bumped: List<Text>,
  car_changes: List<CarChange>,
}

export query of_hike(user: User, db: State, hike_id: Text) -> List<Entry> {
  access.latest_events(db, access.member(user), hike_id).map(event => Entry {
    at: event.at,
    actor: account.name_of(db, event.actor_id),
    deed: match event.deed {
      :put_on_hold(id) => :put_on_hold(account.name_of(db, id))
      :took_off_hold(id) => :took_off_hold(account.name_of(db, id))
      :moved(id) => :moved(account.name_of(db, id))
      :swapped(id) => :swapped(account.name_of(db, id))
      :left_car(id) => :left_car(account.name_of(db, id))
      else => event.deed
    },
    promoted: event.promoted.map(id => account.name_of(db, id)),
    bumped: event.bumped.map(id => account.name_of(db, id)),
    car_changes: event.car_changes.map(change => CarChange {
      driver: account.name_of(db, change.driver),
      riders: change.riders.map(id => account.name_of(db, id)),
    }),
  })
}

// Who got or lost a place on a hike, going only by what's saved before and after a change.
pub spec fn moves_between(before: State, after: State, hike_id: Str) -> Moves {
  require hike_id.size <= Size.max_items()

  changes.moves(
    seating.plan(before.queue(hike_id), before.hikes.row(hike_id)?.details.limit else 0),
    seating.plan(after.queue(hike_id), after.hikes.row(hike_id)?.details.limit else 0),
  )
}

// Whether the mutation that asks has told just these people that they got or lost a place.
pub spec fn has_told(hike_id: Str, moved: Moves) -> Bool {
  has_told_just(moved.promoted, hike_id, :got_place)
    and has_told_just(moved.bumped, hike_id, :lost_place)
}

// The cars that a hike shows, going only by what's saved.
pub spec fn lineup_in(db: State, hike_id: Str) -> Lineup {
  require hike_id.size <= Size.max_items()

  db.seat(hike_id, plan_in(db, hike_id))
}

pub spec fn plan_in(db: State, hike_id: Str) -> Plan {
  require hike_id.size <= Size.max_items()

  seating.plan(db.queue(hike_id), db.hikes.row(hike_id)?.details.limit else 0)
}

// Whether a change has saved these cars, for this hike alone, and ended the requests of just those
// who left theirs.
pub spec fn has_saved(before: State, after: State, hike_id: Str, lineup: Lineup) -> Bool {
  require hike_id.size <= Size.max_items()

  after.rides.row(hike_id) is some(saved)
    and identical(saved, lineup.rides)
    and after.rides.differs_only_at(before.rides, hike_id)
    and after.swaps_on(hike_id) == before.swaps_on(hike_id).filter(swap => lineup.allows(swap))
}

// Whether a change has seated the hike's riders starting from the cars that it showed before.
pub spec fn has_kept_cars(before: State, after: State, hike_id: Str) -> Bool {
  require hike_id.size <= Size.max_items()

  if kept_cars(before, hike_id, plan_in(before, hike_id), plan_in(after, hike_id)) is some(kept) {
    has_saved(before, after, hike_id, kept)
  }
}

// To a proof, this is none if it runs out of memory.
fn kept_cars(db: State, hike_id: Str, before: Plan, after: Plan) -> Lineup? {
  lineups.seat(after, db.seat(hike_id, before).rides)
}

// Call this after the deed. If that could have moved anyone, pass the plan from before it. The cars
// then follow, and those who moved are told.
pub fn record(
  edit db: State,
  edit tx: Tx,
  actor: Member,
  hike_id: Str,
  deed: Deed,
  before: Plan? = none,
) {
  if before is some(plan) {
    follow_plan(edit db, edit tx, hike_id, deed, plan, access.plan(db, actor, hike_id))
  } else {
    add_line(edit db, edit tx, hike_id, deed, Moves { promoted: [], bumped: [] }, [])
  }
}

pub fn follow_plan(
  edit db: State,
  edit tx: Tx,
  hike_id: Str,
  deed: Deed,
  before: Plan,
  after: Plan,
) {
  earlier = db.seat(hike_id, before)
  save_lineup(edit db, edit tx, hike_id, deed, earlier, lineups.seat(after, earlier.rides))
}

// Saves the cars that a deed led to, which ends the requests of anyone who left theirs. Then it
// adds the deed's line, and tells those who moved.
pub fn save_lineup(
  edit db: State,
  edit tx: Tx,
  hike_id: Str,
  deed: Deed,
  before: Lineup,
  after: Lineup,
) {
  db.rides.put(hike_id, after.rides)
  db.swaps.put(hike_id, db.swaps_on(hike_id).filter(swap => after.allows(swap)))

  moves = changes.moves(before.plan, after.plan)
  add_line(edit db, edit tx, hike_id, deed, moves, changes.arrivals(before, after))

  // The People screen has no forecast, so a leader may not know that a hold has moved them.
  tells_actor = deed is :put_on_hold(_) | :took_off_hold(_)
  riders = changes.with_new_companions(after.plan.riders, before, after)
  drivers = changes.with_new_companions(after.plan.drivers, before, after)
  hike_mail.tell(edit tx, moves.promoted, hike_id, :got_place, tells_actor: tells_actor)
  hike_mail.tell(edit tx, moves.bumped, hike_id, :lost_place, tells_actor: tells_actor)
  hike_mail.tell(edit tx, riders, hike_id, :new_driver, after, tells_actor)
  hike_mail.tell(edit tx, drivers, hike_id, :new_riders, after, tells_actor)
}

// Adds a line in the name of whoever is making this change.
pub fn add_line(
  edit db: State,
  edit tx: Tx,
  hike_id: Str,
  deed: Deed,
  moves: Moves,
  arrivals: [Car],
) {
  event = Event {
    at: tx.now,
    actor_id: tx.user_id,
    deed,
    promoted: moves.promoted.map(walker => walker.id),
    bumped: moves.bumped.map(walker => walker.id),
    car_changes: arrivals.map(car => CarChange {
      driver: car.driver.id,
      riders: car.riders.map(walker => walker.id),
    }),
  }

  db.events.insert((hike_id, tx.new_id()), event)
}
