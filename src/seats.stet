// A rider's choice of car. Each of these acts for its caller alone. The top of sign_ups.stet says
// what the claims are for.
import calls { CallError }
import server/backend { Tx, User }
import ../share/lineups { Lineup, Ride, Swap }
import ./access { Member }
import ./hike_mail
import ./outcomes { lineup_in }
import ./roles { Role }
import ./sign_ups
import ./state { State }

export mutation move_to(
  user: User,
  edit db: State,
  edit tx: Tx,
  hike_id: Text,
  turn: Int,
  driver_id: Text,
) {
  claim if user.role < Role.member.rank() {
    fails CallError(refusal) and access.member(user) fails refusal
  }

  claim has_same_places(old db, db)

  spec shown = lineup_in(old db, hike_id)
  claim succeeds
    == (may_choose(old db, user, hike_id, turn, old tx.now)
      and shown.rides.get(user.id) != driver_id
      and shown.has_empty_seat(driver_id))
  claim if succeeds {
    outcomes.has_saved(old db, db, hike_id, shown.with_ride(user.id, driver_id))
  }

  member = access.member(user)
  (before, own) = own_ride(db, member, hike_id, turn, tx.now)
  if own.driver_id == driver_id { fail calls.invalid(already_there) }
  if not before.has_empty_seat(driver_id) {
    fail calls.invalid("That seat has gone, so you've kept your own.")
  }

  after = before.with_ride(member.id, driver_id)
  outcomes.save(edit db, edit tx, hike_id, :moved(driver_id), before, after)
}

// `wanted` has the other rider's car as the screen showed it, since that's what the asker agrees
// to.
export mutation ask(
  user: User,
  edit db: State,
  edit tx: Tx,
  hike_id: Text,
  turn: Int,
  wanted: Ride,
) {
  claim if user.role < Role.member.rank() {
    fails CallError(refusal) and access.member(user) fails refusal
  }

  claim has_same_places(old db, db)
  claim identical(db.rides, (old db).rides) and identical(db.events, (old db).events)

  spec shown = lineup_in(old db, hike_id)
  claim succeeds
    == (may_choose(old db, user, hike_id, turn, old tx.now)
      and shown.rides.get(user.id) != wanted.driver_id
      and shown.has(wanted))

  // It's now the asker's only request, and everyone else's are as they were.
  claim if succeeds {
    db.swaps_on(hike_id).last() is some(made)
      and made.asker.rider_id == user.id
      and made.asked == wanted
      and shown.allows(made)
      and db.swaps_on(hike_id)
        == (old db).swaps_on(hike_id).filter(it => it.asker.rider_id != user.id) + [made]
  }

  member = access.member(user)
  (lineup, own) = own_ride(db, member, hike_id, turn, tx.now)
  if not lineup.has(wanted) { fail calls.invalid("They're no longer riding in that car.") }
  if own.driver_id == wanted.driver_id { fail calls.invalid(already_there) }

  swap = Swap { id: tx.new_id(), asker: own, asked: wanted }
  of_others = db.swaps_on(hike_id).filter(it => it.asker.rider_id != member.id)
  db.swaps.put(hike_id, of_others + [swap])

  earlier = sign_ups.recent_requests(db, hike_id, member.id, tx.now)
  db.asked_at.put((hike_id, member.id), earlier + [tx.now])
  hike_mail.tell_of_swap(edit tx, hike_id, :swap_asked, swap)
}

export mutation accept(user: User, edit db: State, edit tx: Tx, hike_id: Text, swap_id: Text) {
  claim if user.role < Role.member.rank() {
    fails CallError(refusal) and access.member(user) fails refusal
  }

  claim has_same_places(old db, db)

  spec shown = lineup_in(old db, hike_id)
  spec found = request(old db, user, hike_id, swap_id, old tx.now)
  claim succeeds
    == (found is some(agreed) and agreed.asked.rider_id == user.id and shown.allows(agreed))
  claim if succeeds {
    found is some(agreed) and outcomes.has_saved(old db, db, hike_id, shown.with_swap(agreed))
  }

  member = access.member(user)
  swap = own_swap(db, member, hike_id, swap_id, tx.now)
  if swap.asked.rider_id != member.id { fail calls.invalid(not_asked) }

  before = access.lineup(db, member, hike_id)
  if not before.allows(swap) { fail calls.invalid(has_ended) }
  outcomes.save(
    edit db,
    edit tx,
    hike_id,
    :swapped(swap.asker.rider_id),
    before,
    before.with_swap(swap),
  )
}

export mutation decline(user: User, edit db: State, edit tx: Tx, hike_id: Text, swap_id: Text) {
  claim if user.role < Role.member.rank() {
    fails CallError(refusal) and access.member(user) fails refusal
  }

  claim has_same_places(old db, db)

  spec found = request(old db, user, hike_id, swap_id, old tx.now)
  claim succeeds == (found?.asked.rider_id == user.id)
  claim if succeeds {
    found is some(ended) and has_only_ended(old db, db, hike_id, ended)
  }

  member = access.member(user)
  swap = own_swap(db, member, hike_id, swap_id, tx.now)
  if swap.asked.rider_id != member.id { fail calls.invalid(not_asked) }

  end_request(edit db, hike_id, swap)
  hike_mail.tell_of_swap(edit tx, hike_id, :swap_declined, swap)
}

export mutation take_back(user: User, edit db: State, edit tx: Tx, hike_id: Text, swap_id: Text) {
  claim if user.role < Role.member.rank() {
    fails CallError(refusal) and access.member(user) fails refusal
  }

  claim has_same_places(old db, db)

  spec found = request(old db, user, hike_id, swap_id, old tx.now)
  claim succeeds == (found?.asker.rider_id == user.id)
  claim if succeeds {
    found is some(ended) and has_only_ended(old db, db, hike_id, ended)
  }

  member = access.member(user)
  swap = own_swap(db, member, hike_id, swap_id, tx.now)
  if swap.asker.rider_id != member.id {
    fail calls.invalid("Only the rider who asked can take that back.")
  }

  end_request(edit db, hike_id, swap)
}

fn end_request(edit db: State, hike_id: Str, swap: Swap) {
  db.swaps.put(hike_id, db.swaps_on(hike_id).filter(it => it != swap))
}

// Other people's requests are refused as if they had ended, so that nobody learns of one.
fn own_swap(db: State, member: Member, hike_id: Str, swap_id: Str, now: Moment) -> Swap {
  _ = access.open_hike(db, member, hike_id, now)
  swaps = access.own_swaps(db, member, hike_id, now)
  swaps.first_where(it => it.id == swap_id) else fail calls.invalid(has_ended)
}

// Fails unless the member may move or ask for a swap. With `turn`, a call that arrives late can't
// touch a newer sign-up.
fn own_ride(db: State, member: Member, hike_id: Str, turn: Int, now: Moment) -> (Lineup, Ride) {
  _ = access.open_hike(db, member, hike_id, now)
  lineup = access.lineup(db, member, hike_id)
  driver_id =
    lineup.rides.get(member.id) else fail calls.invalid("Only a rider who's going can change car.")
  if access.own_sign_up(db, member, hike_id)?.turn != turn {
    fail calls.invalid(sign_ups.signed_up_again)
  }

  if not sign_ups.has_changes_left(db, hike_id, member.id, now) {
    fail calls.invalid(sign_ups.too_many_changes)
  }

  own = Ride { rider_id: member.id, driver_id }
  (lineup, own)
}

const already_there = "You're already in that car."
const has_ended = "That request to swap has ended."
const not_asked = "Only the rider who was asked can answer that."

// ## For the proofs

spec fn may_choose(db: State, user: User, hike_id: Str, turn: Int, now: Moment) -> Bool {
  require hike_id.size <= Size.max_items()

  sign_ups.may_change(db, user, hike_id, now)
    and lineup_in(db, hike_id).rides.has(user.id)
    and db.sign_ups.row((hike_id, user.id))?.turn == turn
    and sign_ups.has_changes_left(db, hike_id, user.id, now)
}

// The request with this id, if it's the user's own and the hike is open.
spec fn request(db: State, user: User, hike_id: Str, swap_id: Str, now: Moment) -> Swap? {
  require hike_id.size <= Size.max_items()

  if not sign_ups.may_change(db, user, hike_id, now) { return none }
  db.swaps_on(hike_id).filter(swap => swap.involves(user.id)).first_where(it => it.id == swap_id)
}

// Who's going on any hike, and what they offer, follow from these alone.
spec fn has_same_places(before: State, after: State) -> Bool {
  identical(after.sign_ups, before.sign_ups)
    and identical(after.holds, before.holds)
    and identical(after.hikes, before.hikes)
}

spec fn has_only_ended(before: State, after: State, hike_id: Str, ended: Swap) -> Bool {
  require hike_id.size <= Size.max_items()

  after.swaps_on(hike_id) == before.swaps_on(hike_id).filter(it => it != ended)
    and identical(after.rides, before.rides)
    and identical(after.events, before.events)
}
