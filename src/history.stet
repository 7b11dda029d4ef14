// What has happened on a hike, so that anyone can see why the list is as it is.
import server/backend { Tx, User }
import ../share/changes { Moves }
import ../share/hike { CarChange, Deed }
import ../share/lineups { Car }
import ./access
import ./account
import ./state { Event, State }

// An event, with names in place of ids.
pub data Entry {
  at: Moment,
  actor: Text,
  deed: Deed,
  promoted: List<Text>,
  bumped: List<Text>,
  car_changes: List<CarChange>,
}

export query of_hike(user: User, db: State, hike_id: Text) -> List<Entry> {
  access.latest_events(db, access.member(user), hike_id).map(event => Entry {
    at: event.at,
    actor: account.name_of(db, event.actor_id),
    deed: match event.deed {
      :put_on_hold(id) => :put_on_hold(account.name_of(db, id))
      :took_off_hold(id) => :took_off_hold(account.name_of(db, id))
      :moved(id) => :moved(account.name_of(db, id))
      :swapped(id) => :swapped(account.name_of(db, id))
      :left_car(id) => :left_car(account.name_of(db, id))
      else => event.deed
    },
    promoted: event.promoted.map(id => account.name_of(db, id)),
    bumped: event.bumped.map(id => account.name_of(db, id)),
    car_changes: event.car_changes.map(change => CarChange {
      driver: account.name_of(db, change.driver),
      riders: change.riders.map(id => account.name_of(db, id)),
    }),
  })
}

// Adds a line in the name of whoever is making this change. For a deed that can move people, call
// `outcomes.save`, which works out the last two.
pub fn add_line(
  edit db: State,
  edit tx: Tx,
  hike_id: Str,
  deed: Deed,
  moves: Moves = Moves { promoted: [], bumped: [] },
  arrivals: [Car] = [],
) {
  event = Event {
    at: tx.now,
    actor_id: tx.user_id,
    deed,
    promoted: moves.promoted.map(walker => walker.id),
    bumped: moves.bumped.map(walker => walker.id),
    car_changes: arrivals.map(car => CarChange {
      driver: car.driver.id,
      riders: car.riders.map(walker => walker.id),
    }),
  }

  db.events.insert((hike_id, tx.new_id()), event)
}
