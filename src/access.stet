// Who may see and do what. Queries and mutations get their rows from these functions, and don't
// test the user themselves.
import calls
import server/backend { User }
import server/private_rows
import server/store
import ../share/lineups { Lineup, Swap }
import ../share/seating { Plan, Walker }
import ./roles { Role }
import ./state { Event, Hike, Phone, SignUp, State }

// A caller who has been let in. Only this module can make one, so no export can skip the check.
pub check Member { pub readonly id: Text, rank: Int }

pub fn member(user: User) -> Member {
  if user.role < Role.member.rank() {
    fail calls.forbidden("Your account is ready. Now a leader has to let you in to the club.")
  }

  Member { id: user.id, rank: user.role }
}

pub fn leader(user: User) -> Member {
  if user.role < Role.leader.rank() {
    fail calls.forbidden("Only a leader can post or change a hike.")
  }

  member(user)
}

// ## Hikes

// A hike stays current for this long after it sets off, while people may still be out on it.
const day_out = 24h

// The current hikes, with their ids, soonest first.
pub fn upcoming_hikes(db: State, _viewer: Member, now: Moment) -> List<(Text, Hike)> {
  db.hikes.all_by(it => it.starts).after(now - day_out).to_list()
}

// The rest, latest first. The first page's cursor is "".
pub fn past_hikes(
  db: State,
  _viewer: Member,
  now: Moment,
  cursor: Str,
) -> store.Page<(Text, Hike)> {
  latest_first = db.hikes.all_by(it => it.starts).through(now - day_out).reversed()
  latest_first.page(cursor, 20, (id, past) => some((copy id, copy past)))
}

pub fn hike(db: State, _viewer: Member, id: Str) -> Hike {
  db.hikes.get(id) else fail calls.not_found("There's no such hike.")
}

// A hike that can still change, along with its sign-ups.
pub fn open_hike(db: State, viewer: Member, id: Str, now: Moment) -> Hike {
  found = hike(db, viewer, id)
  match found.status(now) {
    :open => found
    :set_off => fail calls.invalid("This hike has already set off.")
    :canceled(_) => fail calls.invalid("This hike has been canceled.")
  }
}

pub fn Member.may_manage(self, led: Hike) -> Bool {
  @rank >= Role.admin.rank() or (@rank >= Role.leader.rank() and led.leader_id == @id)
}

pub fn hike_to_manage(db: State, viewer: Member, id: Str, now: Moment) -> Hike {
  found = open_hike(db, viewer, id, now)
  if not viewer.may_manage(found) {
    fail calls.forbidden("Only this hike's leader or an admin can change it.")
  }

  found
}

// ## Sign-ups

pub fn queue(db: State, _viewer: Member, hike_id: Str) -> List<Walker> { db.queue(hike_id) }

pub fn on_hold(db: State, _viewer: Member, hike_id: Str) -> List<Walker> { db.on_hold(hike_id) }

pub fn plan(db: State, viewer: Member, hike_id: Str) -> Plan {
  claim fails == (db.hikes.row(hike_id) is none)
  claim if db.hikes.row(hike_id) is some(saved) {
    succeeds and result == seating.plan(db.queue(hike_id), saved.details.limit)
  }

  db.plan(hike_id, hike(db, viewer, hike_id))
}

pub fn lineup(db: State, viewer: Member, hike_id: Str) -> Lineup {
  db.lineup(hike_id, hike(db, viewer, hike_id))
}

pub fn queue_and_lineup(
  db: State,
  _viewer: Member,
  hike_id: Str,
  found: Hike,
) -> (List<Walker>, Lineup) {
  db.queue_and_lineup(hike_id, found)
}

// The newest come first.
pub fn latest_events(db: State, _viewer: Member, hike_id: Str) -> List<Event> {
  db.events.all().under(hike_id).reversed().limit(200).values()
}

pub fn own_sign_up(db: State, viewer: Member, hike_id: Str) -> SignUp? {
  db.sign_ups.get((hike_id, viewer.id))
}

// The requests to swap that the viewer has made or received. They all end when the hike closes.
pub fn own_swaps(db: State, viewer: Member, hike_id: Str, now: Moment) -> List<Swap> {
  found = db.hikes.get(hike_id) else return []
  if not found.is_open(now) { return [] }
  db.swaps_on(hike_id).filter(swap => swap.involves(viewer.id))
}

// ## Phone numbers

pub fn own_phone(db: State, user: User) -> Phone? {
  stored = try db.phones.get(user.id)
  copy (try stored.read(private_rows.read_as(user.id)))
}

pub data Contact { member_id: Text, phone: Text }

// Rule 14 in NOTES.md: whether a hike lets the viewer see someone else's number.
pub spec fn may_see_number(
  db: State,
  now: Moment,
  hike_id: Str,
  viewer_id: Str,
  rank: Int,
  owner_id: Str,
) -> Bool {
  require hike_id.size <= Size.max_items() and owner_id.size <= Size.max_items()

  found = db.hikes.row(hike_id) else return false
  if found.cancel_reason is not none or found.details.starts <= now - 24h { return false }
  if db.sign_ups.row((hike_id, owner_id)) is none { return false }
  if db.is_on_hold(hike_id, owner_id) or db.out_of_club.row(owner_id) is not none { return false }
  if viewer_id == found.leader_id and rank >= Role.leader.rank() { return true }

  any car in db.seat(hike_id, seating.plan(db.queue(hike_id), found.details.limit)).cars() {
    aboard = [car.driver] + car.riders
    aboard.any(it => it.id == viewer_id)
      and (owner_id == found.leader_id or aboard.any(it => it.id == owner_id))
  }
}

// The numbers that the viewer may see of the others who have signed up for a hike.
pub fn contacts(db: State, viewer: Member, hike_id: Str, now: Moment) -> List<Contact> {
  // The proof in privacy.stet can follow a `map` that reads the table, but not a `filter_map`.
  saved =
    may_call(db, viewer, hike_id, now).map(walker => (copy walker.id, db.phones.get(walker.id)))
  saved.filter_map(((member_id, row)) => {
    stored = try row
    Contact { member_id, phone: try stored.read(private_rows.read_as(member_id)) }
  })
}

// A hike's leader may call anyone on it. The others who are going may call the leader and the
// people in their own car. Someone who left the club after it set off is listed, but can't be
// called.
fn may_call(db: State, viewer: Member, hike_id: Str, now: Moment) -> List<Walker> {
  claim if succeeds {
    every walker in result {
      may_see_number(db, now, hike_id, viewer.id, viewer.rank, walker.id)
    }
  }

  found = hike(db, viewer, hike_id)
  if found.cancel_reason is not none or found.details.starts <= now - day_out { return [] }

  others =
    queue(db, viewer, hike_id).filter(it => it.id != viewer.id and not db.out_of_club.has(it.id))
  if found.leader_id == viewer.id and viewer.may_manage(found) { return others }

  cars = lineup(db, viewer, hike_id).cars()
  own_car = cars.first_where(car => car.carries(viewer.id)) else return []
  others.filter(it => it.id == found.leader_id or own_car.carries(it.id))
}
