// What the server saves, and the rules that it follows. Rows are held in memory, and each change is
// synced to a log on disk before the reply is sent.
import unicode
import server/members
import server/private_rows { Private }
import server/saved_state { Tx }
import server/store
import ../share/car_promises
import ../share/hike { CarChange, Choice, Deed, Details, Reason, Status }
import ../share/lineups { Lineup, Rides, Swap }
import ../share/phone_numbers { is_phone_number }
import ../share/seating { Plan, Travel, Walker }
import ./people
import ./roles { Role }

// A form shows the message that follows each `where`.
pub type UserName = Text
  where not it.is_blank() and it.char_count() <= 100, "Enter a name of up to 100 characters."

// Names that differ only in capitals or extra spaces have the same key.
pub fn name_key(name: Str) -> Text { unicode.name_key(unicode.words(name).join(" ")) }

pub data NameIndexes { name_key: store.Index<Text> }

pub NameIndexes is store.Indexes<Text, UserName> {
  fn add_keys(edit self, _id: Text, name: UserName) { @name_key.add(name_key(name)) }
}

pub type Phone = Text where is_phone_number(it), "Enter a phone number, such as 07700 900123."

pub data Hike { leader_id: Text, details: Details, cancel_reason: Reason? = none }

pub fn Hike.is_open(self, now: Moment) -> Bool { @cancel_reason is none and now < @details.starts }

pub fn Hike.status(self, now: Moment) -> Status {
  claim (result is :open) == @is_open(now)

  if @cancel_reason is some(reason) { return :canceled(reason) }
  if now < @details.starts { :open } else { :set_off }
}

pub data HikeIndexes { starts: store.Index<Moment> }

pub HikeIndexes is store.Indexes<Text, Hike> {
  fn add_keys(edit self, _id: Text, hike: Hike) { @starts.add(hike.details.starts) }
}

// `turn` is this sign-up's place in the order of all the club's sign-ups.
pub data SignUp { turn: Int, choice: Choice }

// One line of a hike's history, with the ids of those who got or lost a place, or changed car.
// `actor_id` is "" for a hold that the server made as it started.
pub data Event {
  at: Moment,
  actor_id: Text,
  deed: Deed,
  promoted: List<Text>,
  bumped: List<Text>,
  car_changes: List<CarChange> = [],
}

pub type State {
  // by member id
  pub names: store.Table<Text, UserName, store.InMemory, NameIndexes> = store.Table(),
  pub phones: store.Table<Text, Private<Phone>> = store.Table(),  // by member id
  pub hikes: store.Table<Text, Hike, store.InMemory, HikeIndexes> = store.Table(),  // by id
  pub sign_ups: store.Table<(Text, Text), SignUp> = store.Table(),  // by hike id and member id
  pub next_turn: Int = 0,
  pub events: store.Table<(Text, Text), Event> = store.Table(),  // by hike id and event id

  // holds.stet keeps these two in step with the accounts, which a query can't read. Someone who has
  // no sign-ups may be missing from the first.
  pub out_of_club: store.Table<Text, ()> = store.Table(),    // by member id
  pub holds: store.Table<(Text, Text), ()> = store.Table(),  // by hike id and member id

  // The hikes that were moved or canceled while someone was on hold, until they're back to be told.
  pub missed: store.Table<(Text, Text), ()> = store.Table(),  // by member id and hike id

  // A hike has no row until its first change, so read these with `lineup`.
  pub rides: store.Table<Text, Rides> = store.Table(),  // by hike id

  // The requests to swap that stand, or that did when their hike closed.
  pub swaps: store.Table<Text, List<Swap>> = store.Table(),  // by hike id

  // When someone's latest requests were made. They count as changes, but are in no history.
  // by hike id and member id
  pub asked_at: store.Table<(Text, Text), List<Moment>> = store.Table(),
}

pub State is store.Tables

// ## A hike as it now stands
//
// The server gets every plan and lineup from here. Claims spell them out again, as a check on
// these.

pub fn State.plan(self, hike_id: Str, hike: Hike) -> Plan { hike.plan(@queue(hike_id)) }

pub fn State.lineup(self, hike_id: Str, hike: Hike) -> Lineup {
  @seat(hike_id, @plan(hike_id, hike))
}

// For a caller that needs both, this reads the sign-ups just once.
pub fn State.queue_and_lineup(self, hike_id: Str, hike: Hike) -> (List<Walker>, Lineup) {
  queue = @queue(hike_id)
  lineup = @seat(hike_id, hike.plan(queue))
  (queue, lineup)
}

fn Hike.plan(self, queue: [Walker]) -> Plan { seating.plan(queue, @details.limit) }

// Puts a plan's riders in the cars that were last saved for them.
pub fn State.seat(self, hike_id: Str, take plan: Plan) -> Lineup {
  lineups.seat(plan, @saved_rides(hike_id))
}

pub fn State.saved_rides(self, hike_id: Str) -> Rides { @rides.get(hike_id) else Map() }

pub fn State.swaps_on(self, hike_id: Str) -> List<Swap> { @swaps.get(hike_id) else [] }

// Those whose sign-ups for a hike count, in order of sign-up.
pub fn State.queue(self, hike_id: Str) -> List<Walker> { @walkers(hike_id, false) }

pub fn State.on_hold(self, hike_id: Str) -> List<Walker> { @walkers(hike_id, true) }

fn State.walkers(self, hike_id: Str, is_held: Bool) -> List<Walker> {
  claim seating.is_in_order(result) and seating.has_each_once(result)
  claim result.strictly_sorted(seating.is_before)

  // Everyone in it has signed up for this hike, and has their own name, turn, seats and note.
  claim every walker in result { @is_signed_up_as(hike_id, walker) }

  // It has everyone who's on hold, or else everyone who isn't, and nobody else.
  claim every walker in result { @is_on_hold(hike_id, walker.id) == is_held }
  claim every id: Text {
    if @sign_ups.row((hike_id, id)) is not none and @is_on_hold(hike_id, id) == is_held {
      result.any(it => it.id == id)
    }
  }

  var walkers = List<Walker>()
  for row in @sign_ups.all().under(hike_id) {
    invariant seating.has_each_once(walkers)
    invariant every walker in walkers {
      @is_signed_up_as(hike_id, walker) and not _rest.rows_left().has((hike_id, walker.id))
    }

    invariant every walker in walkers { @is_on_hold(hike_id, walker.id) == is_held }
    invariant every other: Text {
      if @sign_ups.row((hike_id, other)) is not none and @is_on_hold(hike_id, other) == is_held {
        _rest.rows_left().has((hike_id, other)) or walkers.any(it => it.id == other)
      }
    }

    (_, id) = row.key()
    if @holds.has((hike_id, id)) != is_held { continue }
    SignUp { turn, choice } = row.value()
    name = @names.get(id) else ""
    walkers.push(Walker { id, name, turn, travel: choice.travel, note: choice.note })
  }

  walkers.sort_by(walker => (walker.turn, walker.id[..]))
  walkers
}

pub proof fn each_sign_up_is_in_the_queue_or_on_hold(db: State, hike_id: Text, id: Text) {
  spec is_signed_up = db.sign_ups.row((hike_id, id)) is not none
  spec is_held = db.holds.row((hike_id, id)) is not none
  claim db.queue(hike_id).any(it => it.id == id) == (is_signed_up and not is_held)
  claim db.on_hold(hike_id).any(it => it.id == id) == (is_signed_up and is_held)
  claim seating.is_in_order(db.queue(hike_id)) and seating.has_each_once(db.queue(hike_id))
  claim every walker in db.queue(hike_id) { db.is_signed_up_as(hike_id, walker) }
}

pub proof fn a_hike_with_no_saved_cars_fills_them_in_turn(db: State, hike_id: Text, limit: Size) {
  require db.rides.row(hike_id) is none

  claim car_promises.is_filled_in_turn(db.seat(hike_id, seating.plan(db.queue(hike_id), limit)))

  car_promises.with_no_saved_cars_each_is_filled_in_turn(
    db.queue(hike_id),
    limit,
    db.saved_rides(hike_id),
  )
}

pub spec fn State.is_on_hold(self, hike_id: Str, member_id: Str) -> Bool {
  @holds.row((hike_id, member_id)) is not none
}

pub spec fn State.is_signed_up_as(self, hike_id: Str, walker: Walker) -> Bool {
  @sign_ups.row((hike_id, walker.id)) is some(saved)
    and walker.turn == saved.turn
    and walker.travel == saved.choice.travel
    and walker.note == saved.choice.note
    and walker.name == (@names.row(walker.id) else "")
}

// ## The store

pub const database = saved_state.Database<State>.new()

// Users sign in with an email address that they've shown is theirs. Their session is in a cookie.
pub const store_options: saved_state.Options = saved_state.Options {
  members: members.Options {
    token_transport: :cookie,
    names: :confirmed_emails,
    // So that an admin who leaves can be removed by another.
    top_role: Role.admin.rank(),
  },
}

pub State is saved_state.Stored {
  keeps_members = true
  keeps_jobs = true
  staff_role = Role.leader.rank()  // The lowest rank for an export that takes `Staff`.

  // This runs after every change, whichever mutation, job or sign-up made it. If a rule is broken,
  // nothing is saved. It's proved that none is, and state.tests breaks each on purpose.
  fn rules(before: State, after: State, edit tx: Tx) {
    // A new table won't compile until it's listed here, as a reminder to give it rules.
    State {
      names: _,
      phones: _,
      hikes: _,
      sign_ups: _,
      next_turn: _,
      events: _,
      out_of_club: _,
      holds: _,
      missed: _,
      rides: _,
      swaps: _,
      asked_at: _,
    } = after

    rules_of_who_may(before, after, edit tx)
    rules_of_turns(before, after, edit tx)
    rules_of_closed_hikes(before, after, edit tx)
    rules_of_holds(before, after, edit tx)
    rules_of_true_history(before, after, edit tx)
    rules_of_whole_history(before, after, edit tx)

    // It follows that a new sign-up is behind every one that was there before it. This stays here
    // because a function only hands its helpers' `proved require` lines on to its callers, the
    // mutations, if it has one of its own.
    if not tx.skips_proof {
      proved require if before.is_valid() { after.has_new_sign_ups_last(before) }
    }
  }

  // This also runs at a start, on any rows that another release saved.
  fn invariants(before: State, after: State, edit checks: saved_state.Checks) {
    turns_are_past = before.next_turn <= after.next_turn
      and after.sign_ups.all_new_values(
        before.sign_ups,
        row => row.turn,
        turn => turn < after.next_turn,
      )
    kept_turns_are_past =
      checks.keeps_rule("the next turn comes after every saved one", turns_are_past)
    proved require kept_turns_are_past
    proved require if before.is_valid() and checks.have_passed() { after.is_valid() }
  }
}

spec fn State.is_valid(self) -> Bool {
  every key: (Text, Text) {
    if @sign_ups.row(key) is some(saved) { saved.turn < @next_turn }
  }
}

pub proof fn a_new_state_is_valid() { claim State {}.is_valid() }

// ## Rules: who may change what
//
// Each `keeps_rule` tests its rule on every save, and the `proved require` has it proved too.

fn rules_of_who_may(before: State, after: State, edit tx: Tx) {
  is_leader = tx.role >= Role.leader.rank()

  own_name = after.names.all_changes(before.names, (id, _, _) => id == tx.user_id)
  kept_name = tx.keeps_rule("only a leader can set someone else's name", own_name or is_leader)
  proved require kept_name

  own_phone = after.phones.all_changes(before.phones, (id, _, _) => id == tx.user_id)
  kept_phone = tx.keeps_rule("nobody changes someone else's phone number", own_phone)
  proved require kept_phone

  own_post = after.hikes.all_new_values(
    before.hikes,
    hike => hike.leader_id,
    id => id == tx.user_id and is_leader,
  )
  kept_post = tx.keeps_rule("only a leader posts a hike, and in their own name", own_post)
  proved require kept_post

  own_hike = after.hikes.all_old_rows(before.hikes, hike => {
    (hike.leader_id == tx.user_id and is_leader) or tx.role >= Role.admin.rank()
  })

  kept_hike = tx.keeps_rule("only its leader or an admin changes a hike", own_hike)
  proved require kept_hike

  own_offer = after.sign_ups.all_changes(before.sign_ups, ((_, id), _, _) => id == tx.user_id)
  kept_offer = tx.keeps_rule("nobody changes another member's sign-up or seat offer", own_offer)
  proved require kept_offer

  by_member =
    after.sign_ups.all_changes(before.sign_ups, (_, _, _) => tx.role >= Role.member.rank())
  kept_member = tx.keeps_rule("nobody signs up until they've been let in", by_member)
  proved require kept_member

  own_swap = after.swaps.all_changes(before.swaps, (hike_id, _, _) => {
    earlier = before.swaps_on(hike_id)
    after.swaps_on(hike_id).all(swap => swap.asker.rider_id == tx.user_id or earlier.has(swap))
  })

  kept_swap = tx.keeps_rule("nobody asks for a swap in another's name", own_swap)
  proved require kept_swap

  own_count = after.asked_at.all_changes(before.asked_at, ((_, id), _, _) => id == tx.user_id)
  kept_count = tx.keeps_rule("nobody changes another member's count of requests", own_count)
  proved require kept_count
}

// ## Rules: the order of sign-up

fn rules_of_turns(before: State, after: State, edit tx: Tx) {
  in_turn = after.sign_ups.all_changes(before.sign_ups, (_, old_row, new_row) => {
    turn = new_row?.turn else return true
    if old_row is some(was) { turn == was.turn } else { before.next_turn <= turn < after.next_turn }
  })

  kept = tx.keeps_rule("nobody jumps the queue", in_turn and before.next_turn <= after.next_turn)
  proved require kept
}

spec fn State.has_new_sign_ups_last(self, before: State) -> Bool {
  every key: (Text, Text) {
    if @sign_ups.row(key) is some(added) and before.sign_ups.row(key) is none {
      every other_key: (Text, Text) {
        if before.sign_ups.row(other_key) is some(earlier) { earlier.turn < added.turn }
      }
    }
  }
}

// ## Rules: a hike that has closed stays as it was

fn rules_of_closed_hikes(before: State, after: State, edit tx: Tx) {
  was_open = after.hikes.all_old_rows(before.hikes, hike => hike.is_open(tx.now))
  kept_hikes = tx.keeps_rule("a hike that has set off or been canceled doesn't change", was_open)
  proved require kept_hikes

  sign_ups =
    after.sign_ups.all_changes(before.sign_ups, (key, _, _) => after.is_open(key.0, tx.now))
  kept_sign_ups = tx.keeps_rule("sign-ups only change while their hike is open", sign_ups)
  proved require kept_sign_ups

  holds = after.holds.all_changes(before.holds, (key, _, _) => after.is_open(key.0, tx.now))
  kept_holds = tx.keeps_rule("holds only change while their hike is open", holds)
  proved require kept_holds

  cars = after.rides.all_changes(before.rides, (id, _, _) => after.is_open(id, tx.now))
  kept_cars = tx.keeps_rule("cars only change while their hike is open", cars)
  proved require kept_cars

  swaps = after.swaps.all_changes(before.swaps, (id, _, _) => after.is_open(id, tx.now))
  kept_swaps = tx.keeps_rule("requests only change while their hike is open", swaps)
  proved require kept_swaps
}

fn State.is_open(self, hike_id: Str, now: Moment) -> Bool {
  @hikes.get(hike_id) is some(hike) and hike.is_open(now)
}

// ## Rules: those who are out of the club

fn rules_of_holds(before: State, after: State, edit tx: Tx) {
  is_really_out = after.out_of_club.all_changes(before.out_of_club, (id, _, new_row) => {
    (new_row is not none) == people.is_out(tx.members, id)
  })

  follows_owner = after.holds.all_changes(before.holds, ((_, id), _, new_row) => {
    (new_row is not none) == after.out_of_club.has(id)
  })

  kept_holds = tx.keeps_rule(
    "a hold starts when its owner is out, and ends when they're back",
    is_really_out and follows_owner,
  )
  proved require kept_holds

  is_noted = after.hikes.all_changes(before.hikes, (hike_id, old_row, new_row) => {
    old_row is none
      or meets_as_before(old_row, new_row)
      or after.holds.all().under(hike_id).keys().all(key => after.missed.has((key.1, hike_id)))
  })

  stays_noted = after.missed.all_changes(before.missed, ((id, _), _, new_row) => {
    new_row is not none or not after.out_of_club.has(id)
  })

  kept_news = tx.keeps_rule(
    "news of a move or a cancellation is kept for those on hold, until they're back",
    is_noted and stays_noted,
  )
  proved require kept_news
}

fn meets_as_before(before: Hike?, after: Hike?) -> Bool {
  before?.details.starts == after?.details.starts
    and before?.details.meeting_place == after?.details.meeting_place
    and before?.cancel_reason == after?.cancel_reason
}

// ## Rules: the history is true

fn rules_of_true_history(before: State, after: State, edit tx: Tx) {
  only_added = after.events.all_old_rows(before.events, _ => false)
  kept_old = tx.keeps_rule("a hike's history is never rewritten", only_added)
  proved require kept_old

  is_signed = after.events.all_changes(before.events, (_, _, new_row) => {
    event = new_row else return true
    event.actor_id == tx.user_id and event.at == tx.now
  })

  kept_signed = tx.keeps_rule("a new line of history says who made the change, and when", is_signed)
  proved require kept_signed

  is_true = after.events.all_changes(before.events, ((hike_id, _), _, new_row) => {
    event = new_row else return true
    was_done(event.deed, tx.user_id, hike_id, before, after)
  })

  kept_true = tx.keeps_rule("a new line of history says what was really done", is_true)
  proved require kept_true
}

fn was_done(deed: Deed, actor_id: Str, hike_id: Str, before: State, after: State) -> Bool {
  hike = after.hikes.get(hike_id) else return false
  old_travel = before.sign_ups.get((hike_id, actor_id))?.choice.travel
  new_travel = after.sign_ups.get((hike_id, actor_id))?.choice.travel
  new_driver = after.saved_rides(hike_id).get(actor_id)
  was = before.hikes.get(hike_id) else return deed is :posted(travel) and new_travel == travel
  match deed {
    :posted(_) => false
    :signed_up(travel) => old_travel is none and new_travel == travel
    :changed_travel(travel) =>
      old_travel is some(earlier) and earlier != travel and new_travel == travel
    :withdrew(travel) => old_travel == travel and new_travel is none
    :changed_limit(limit) => was.details.limit != limit and hike.details.limit == limit
    :changed_meeting => was.details.starts != hike.details.starts
      or was.details.meeting_place != hike.details.meeting_place
    :canceled => was.cancel_reason is none and hike.cancel_reason is not none
    :put_on_hold(id) => not before.holds.has((hike_id, id)) and after.holds.has((hike_id, id))
    :took_off_hold(id) => before.holds.has((hike_id, id)) and not after.holds.has((hike_id, id))

    // The old car is the one that was shown, since an older hike has none saved.
    :moved(driver_id) =>
      before.lineup(hike_id, was).rides.get(actor_id) != driver_id and new_driver == driver_id
    :swapped(asker_id) => before.swaps_on(hike_id).any(swap => {
      swap.asked.rider_id == actor_id
        and swap.asker.rider_id == asker_id
        and new_driver == swap.asker.driver_id
    })
    :left_car(driver_id) =>
      old_travel is some(:driver(_)) and new_travel == :rider and new_driver == driver_id
  }
}

// ## Rules: the history misses nothing

fn rules_of_whole_history(before: State, after: State, edit tx: Tx) {
  offers = after.sign_ups.all_changes(before.sign_ups, ((id, _), old_row, new_row) => {
    old_row?.choice.travel == new_row?.choice.travel or has_new_line(before, after, id)
  })

  limits = after.hikes.all_changes(before.hikes, (id, old_row, new_row) => {
    old_row?.details.limit == new_row?.details.limit or has_new_line(before, after, id)
  })

  holds = after.holds.all_changes(before.holds, ((id, _), _, _) => has_new_line(before, after, id))
  cars = after.rides.all_changes(before.rides, (id, _, _) => has_new_line(before, after, id))
  kept_moves = tx.keeps_rule(
    "a change that can move people adds a line of history",
    offers and limits and holds and cars,
  )
  proved require kept_moves

  meetings = after.hikes.all_changes(before.hikes, (id, old_row, new_row) => {
    meets_as_before(old_row, new_row) or has_new_line(before, after, id)
  })

  kept_meetings = tx.keeps_rule("moving or canceling a hike adds a line of history", meetings)
  proved require kept_meetings
}

fn has_new_line(before: State, after: State, hike_id: Str) -> Bool {
  after.events.count_under(hike_id) > before.events.count_under(hike_id)
}
