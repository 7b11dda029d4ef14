// These tests break each rule in `State.rules` on purpose. The mutations never do, so nothing else
// would notice if a rule were weakened or removed.
import ../share/lineups { Ride }
import ./helpers { march, ridge_walk }

// Lee leads a hike on March 6, and Ann has offered three seats. Lee has canceled another.
fn sample_state() -> State {
  var sample = State {}
  sample.hikes.insert("ridge", led_by("lee"))
  sample.sign_ups.insert(("ridge", "ann"), offer(turn: 0, seats: 3))
  sample.hikes.insert("moor", Hike { ..led_by("lee"), cancel_reason: "Fog" })
  add_line(edit sample, "moor", "lee", :canceled)
  sample.next_turn = 1
  sample
}

fn offer(turn: Int, seats: Int) -> SignUp {
  SignUp { turn, choice: Choice { travel: :driver(seats) } }
}

fn led_by(leader_id: Str) -> Hike { Hike { leader_id, details: ridge_walk() } }

fn add_line(edit db: State, hike_id: Str, actor_id: Str, deed: Deed, day: Int = 1) {
  line = Event { at: march(day), actor_id, deed, promoted: [], bumped: [] }
  db.events.insert((hike_id, "{db.events.size() + 1}"), line)
}

// Each of these four edits adds its line of history, as a mutation would.
fn force_post(edit db: State, hike_id: Str, leader_id: Str) {
  db.hikes.put(hike_id, led_by(leader_id))
  db.sign_ups.put((hike_id, leader_id), offer(turn: 1, seats: 1))
  db.next_turn = 2
  add_line(edit db, hike_id, leader_id, :posted(:driver(1)))
}

fn force_sign_up(edit db: State, hike_id: Str, member_id: Str, turn: Int) {
  is_new = not db.sign_ups.has((hike_id, member_id))
  db.sign_ups.put((hike_id, member_id), offer(turn, seats: 1))
  db.next_turn = 2
  deed: Deed = if is_new { :signed_up(:driver(1)) } else { :changed_travel(:driver(1)) }
  add_line(edit db, hike_id, member_id, deed)
}

fn remove_ann(edit db: State, day: Int = 1) {
  db.sign_ups.remove(("ridge", "ann"))
  add_line(edit db, "ridge", "ann", :withdrew(:driver(3)), day)
}

fn call_off(edit db: State, actor_id: Str) {
  _ = db.hikes.update("ridge", hike => { hike.cancel_reason = "Snow" })
  add_line(edit db, "ridge", actor_id, :canceled)
}

const allowed = "allowed"

// Has this person make this edit to the sample, on this day in March. Returns the first rule that
// it breaks, so that a test can't pass because some other rule refused it.
fn verdict(user_id: Str, role: Role, day: Int = 1, make_edit: fn(edit State)) -> Text {
  verdict_from(sample_state(), user_id, role, day, make_edit)
}

fn verdict_from(
  before: State,
  user_id: Str,
  role: Role,
  day: Int,
  make_edit: fn(edit State),
) -> Text {
  var after = copy before, tx = saved_state.fake_tx(user_id, march(day), role.rank())
  make_edit(edit after)
  saved_state.run_rules(before, after, edit tx)
  if tx.broken_rule is some(rule) { "{rule.text()}" } else { allowed }
}

// ## People

test "only a leader can set someone else's name" {
  rule = "only a leader can set someone else's name"
  expect verdict("ann", :member, db => db.names.put("ann", "Ann")) == allowed
  expect verdict("bo", :member, db => db.names.put("ann", "Ann")) == rule
  expect verdict("lee", :leader, db => db.names.put("ann", "Ann")) == allowed
}

test "nobody changes someone else's phone number" {
  rule = "nobody changes someone else's phone number"
  number: Phone = "07700 900123"
  expect verdict("ann", :member, db => db.phones.put("ann", Private("ann", number))) == allowed
  expect verdict("al", :admin, db => db.phones.put("ann", Private("ann", number))) == rule
}

// ## Hikes

test "only a leader posts a hike, and in their own name" {
  rule = "only a leader posts a hike, and in their own name"
  expect verdict("lee", :leader, db => force_post(edit db, "lake", "lee")) == allowed
  expect verdict("ann", :member, db => force_post(edit db, "lake", "ann")) == rule
  expect verdict("lee", :leader, db => force_post(edit db, "lake", "ann")) == rule
}

test "only its leader or an admin changes a hike" {
  rule = "only its leader or an admin changes a hike"
  expect verdict("lee", :leader, db => call_off(edit db, "lee")) == allowed
  expect verdict("al", :admin, db => call_off(edit db, "al")) == allowed
  expect verdict("lee", :member, db => call_off(edit db, "lee")) == rule
  expect verdict("max", :leader, db => call_off(edit db, "max")) == rule
  expect verdict("max", :leader, db => db.hikes.put("ridge", led_by("max"))) == rule
}

test "a hike that has set off or been canceled doesn't change" {
  rule = "a hike that has set off or been canceled doesn't change"
  expect verdict("lee", :leader, day: 6, db => call_off(edit db, "lee")) == rule
  expect verdict("lee", :leader, db => db.hikes.put("moor", led_by("lee"))) == rule
}

// ## Sign-ups

test "nobody changes another member's sign-up or seat offer" {
  rule = "nobody changes another member's sign-up or seat offer"
  expect verdict("ann", :member, db => force_sign_up(edit db, "ridge", "ann", turn: 0)) == allowed
  expect verdict("ann", :member, db => remove_ann(edit db)) == allowed

  (other, role) =
    each(("bo", Role.member), ("lee", Role.leader), ("al", Role.admin), ("", Role.admin))
  expect verdict(other, role, db => force_sign_up(edit db, "ridge", "ann", turn: 0)) == rule
  expect verdict(other, role, db => remove_ann(edit db)) == rule
  expect verdict(other, role, db => force_sign_up(edit db, "ridge", "cy", turn: 1)) == rule
}

test "nobody signs up until they've been let in" {
  expect verdict("bo", :newcomer, db => force_sign_up(edit db, "ridge", "bo", turn: 1))
    == "nobody signs up until they've been let in"
}

test "nobody jumps the queue" {
  rule = "nobody jumps the queue"
  expect verdict("bo", :member, db => force_sign_up(edit db, "ridge", "bo", turn: 1)) == allowed
  expect verdict("bo", :member, db => force_sign_up(edit db, "ridge", "bo", each(-1, 0, 2))) == rule
  expect verdict("ann", :member, db => force_sign_up(edit db, "ridge", "ann", each(-1, 1))) == rule
  expect verdict("bo", :member, db => db.next_turn = 0) == rule
}

test "sign-ups only change while their hike is open" {
  rule = "sign-ups only change while their hike is open"
  expect verdict("ann", :member, day: 5, db => remove_ann(edit db, day: 5)) == allowed
  expect verdict("ann", :member, day: 6, db => remove_ann(edit db, day: 6)) == rule
  expect verdict("bo", :member, day: 6, db => force_sign_up(edit db, "ridge", "bo", 1)) == rule

  closed = each("moor", "nowhere")
  expect verdict("bo", :member, db => force_sign_up(edit db, closed, "bo", turn: 1)) == rule
}

// ## Holds

// The sample has no accounts, so Ann counts as out of the club.
fn hold_ann(edit db: State, hike_id: Str = "ridge", deed: Deed? = :put_on_hold("ann")) {
  db.out_of_club.put("ann", ())
  db.holds.put((hike_id, "ann"), ())
  if deed is some(done) { add_line(edit db, hike_id, "lee", done) }
}

test "a hold starts when its owner is out, and ends when they're back" {
  rule = "a hold starts when its owner is out, and ends when they're back"
  expect verdict("lee", :leader, db => hold_ann(edit db)) == allowed
  expect verdict("lee", :leader, db => db.holds.put(("ridge", "ann"), ())) == rule

  var held = sample_state()
  hold_ann(edit held)
  expect verdict_from(held, "lee", :leader, 1, db => db.holds.remove(("ridge", "ann"))) == rule
  expect verdict_from(held, "lee", :leader, 1, db => db.out_of_club.remove("ann")) == rule
}

test "holds only change while their hike is open" {
  rule = "holds only change while their hike is open"
  expect verdict("lee", :leader, day: 6, db => hold_ann(edit db)) == rule
  expect verdict("lee", :leader, db => hold_ann(edit db, each("moor", "nowhere"))) == rule
}

test "a hold adds a line of history, which says whose it is" {
  expect verdict("lee", :leader, db => hold_ann(edit db, deed: none))
    == "a change that can move people adds a line of history"
  for deed in [Deed.put_on_hold("bo"), Deed.took_off_hold("ann")] {
    expect verdict("lee", :leader, db => hold_ann(edit db, deed: deed))
      == "a new line of history says what was really done"
  }
}

test "news of a move or a cancellation is kept for those on hold, until they're back" {
  rule = "news of a move or a cancellation is kept for those on hold, until they're back"
  var held = sample_state()
  hold_ann(edit held)
  moved = each(ridge_walk(day: 7), Details { ..ridge_walk(), meeting_place: "The pub" })
  (is_canceled, reader) = (each(false, true), each("ann", "bo"))
  found = verdict_from(held, "lee", :leader, 1, db => {
    if is_canceled {
      call_off(edit db, "lee")
    } else {
      force_details(edit db, moved, :changed_meeting)
    }

    db.missed.put((reader, "ridge"), ())
  })

  expect found == if reader == "ann" { allowed } else { rule }

  held.missed.put(("ann", "ridge"), ())
  expect verdict_from(held, "lee", :leader, 1, db => db.missed.remove(("ann", "ridge"))) == rule
}

// ## Cars

fn seat_bo(edit db: State, hike_id: Str = "ridge") {
  db.rides.put(hike_id, Map.of(["bo"], id => (Text(id), Text("ann"))))
}

test "cars only change while their hike is open, and with a line of history" {
  rule = "cars only change while their hike is open"
  expect verdict("bo", :member, day: 6, db => seat_bo(edit db)) == rule
  expect verdict("bo", :member, db => seat_bo(edit db, each("moor", "nowhere"))) == rule
  expect verdict("bo", :member, db => seat_bo(edit db))
    == "a change that can move people adds a line of history"
}

test "a line about a move names the rider's own new car" {
  (actor, driver) = (each("bo", "ann"), each("ann", "lee"))
  found = verdict(actor, :member, db => {
    seat_bo(edit db)
    add_line(edit db, "ridge", actor, :moved(driver))
  })

  is_true = actor == "bo" and driver == "ann"
  expect found == if is_true { allowed } else { "a new line of history says what was really done" }
}

test "a line about a move can't name the car that the rider was shown in, though none was saved" {
  var before = sample_state()
  before.sign_ups.put(("ridge", "bo"), SignUp { turn: -1, choice: Choice {} })
  found = verdict_from(before, "bo", :member, 1, db => {
    seat_bo(edit db)
    add_line(edit db, "ridge", "bo", :moved("ann"))
  })

  expect found == "a new line of history says what was really done"
}

test "a line about a car left at home needs an offer that has ended, and names the new car" {
  (was, now) = (each(Travel.driver(1), Travel.rider), each(Travel.driver(1), Travel.rider))
  named = each("ann", "lee")
  var before = sample_state()
  before.sign_ups.put(("ridge", "bo"), SignUp { turn: -1, choice: Choice { travel: was } })
  found = verdict_from(before, "bo", :member, 1, db => {
    db.sign_ups.put(("ridge", "bo"), SignUp { turn: -1, choice: Choice { travel: now } })
    seat_bo(edit db)
    add_line(edit db, "ridge", "bo", :left_car(named))
  })

  is_true = was != :rider and now == :rider and named == "ann"
  expect found == if is_true { allowed } else { "a new line of history says what was really done" }
}

// Cy, who's in Ann's car, asks Bo.
fn ask_bo(edit db: State, hike_id: Str = "ridge") {
  (asker, asked) =
    (Ride { rider_id: "cy", driver_id: "ann" }, Ride { rider_id: "bo", driver_id: "lee" })
  db.swaps.put(hike_id, [Swap { id: "1", asker, asked }])
}

test "requests only change while their hike is open" {
  rule = "requests only change while their hike is open"
  expect verdict("cy", :member, day: 6, db => ask_bo(edit db)) == rule
  expect verdict("cy", :member, db => ask_bo(edit db, each("moor", "nowhere"))) == rule
}

test "nobody asks for a swap in another's name" {
  rule = "nobody asks for a swap in another's name"
  expect verdict("cy", :member, db => ask_bo(edit db)) == allowed
  expect verdict(each("bo", "ann", "lee"), :admin, db => ask_bo(edit db)) == rule
}

test "nobody changes another member's count of requests" {
  rule = "nobody changes another member's count of requests"
  expect verdict("cy", :member, db => db.asked_at.put(("ridge", "cy"), [march(1)])) == allowed
  expect verdict("bo", :member, db => db.asked_at.put(("ridge", "cy"), [march(1)])) == rule
}

test "a line about a swap needs the other rider's request" {
  (was_asked, named) = (each(true, false), each("cy", "di"))
  var before = sample_state()
  if was_asked { ask_bo(edit before) }
  found = verdict_from(before, "bo", :member, 1, db => {
    seat_bo(edit db)
    add_line(edit db, "ridge", "bo", :swapped(named))
  })

  is_true = was_asked and named == "cy"
  expect found == if is_true { allowed } else { "a new line of history says what was really done" }
}

// ## History

test "a hike's history is never rewritten" {
  rule = "a hike's history is never rewritten"
  expect verdict("al", :admin, db => db.events.remove(("moor", "1"))) == rule
  expect verdict("al", :admin, db => {
    _ = db.events.update(("moor", "1"), line => { line.actor_id = "al" })
  }) == rule
}

test "a new line of history says who made the change, and when" {
  rule = "a new line of history says who made the change, and when"
  expect verdict("al", :admin, db => call_off(edit db, each("lee", ""))) == rule
  expect verdict("ann", :member, day: 2, db => remove_ann(edit db, day: each(1, 3))) == rule
}

fn force_details(edit db: State, details: Details, deed: Deed?) {
  db.hikes.put("ridge", Hike { leader_id: "lee", details })
  if deed is some(done) { add_line(edit db, "ridge", "lee", done) }
}

test "a new line of history says what was really done" {
  rule = "a new line of history says what was really done"
  (smaller, later) = (ridge_walk(limit: 4), ridge_walk(day: 7))
  expect verdict("lee", :leader, db => force_details(edit db, smaller, :changed_limit(4)))
    == allowed
  expect verdict("lee", :leader, db => force_details(edit db, smaller, :changed_limit(5))) == rule
  expect verdict("lee", :leader, db => force_details(edit db, later, :changed_meeting)) == allowed
  expect verdict("lee", :leader, db => add_line(edit db, each("moor", "nowhere"), "lee", :canceled))
    == rule
}

test "a line of history can't be added when nothing was done" {
  deeds: [Deed] = [
    :posted(:driver(3)),
    :signed_up(:driver(3)),
    :changed_travel(:driver(3)),
    :changed_travel(:rider),
    :withdrew(:driver(3)),
    :changed_limit(8),
    :changed_meeting,
    :canceled,
    :put_on_hold("ann"),
    :took_off_hold("ann"),
    :moved("lee"),
    :swapped("bo"),
    :left_car("lee"),
  ]

  for deed in deeds {
    expect verdict("ann", :member, db => add_line(edit db, "ridge", "ann", deed))
      == "a new line of history says what was really done"
  }
}

test "a change that can move people adds a line of history" {
  rule = "a change that can move people adds a line of history"
  expect verdict("ann", :member, db => db.sign_ups.remove(("ridge", "ann"))) == rule
  expect verdict("ann", :member, db => db.sign_ups.put(("ridge", "ann"), offer(0, 1))) == rule
  expect verdict("lee", :leader, db => force_details(edit db, ridge_walk(limit: 4), none)) == rule

  with_note = SignUp { turn: 0, choice: Choice { travel: :driver(3), note: "Red van" } }
  expect verdict("ann", :member, db => db.sign_ups.put(("ridge", "ann"), with_note)) == allowed
}

test "moving or canceling a hike adds a line of history" {
  rule = "moving or canceling a hike adds a line of history"
  for moved in [ridge_walk(day: 7), Details { ..ridge_walk(), meeting_place: "The pub" }] {
    expect verdict("lee", :leader, db => force_details(edit db, moved, none)) == rule
  }

  canceled = Hike { ..led_by("lee"), cancel_reason: "Snow" }
  expect verdict("lee", :leader, db => db.hikes.put("ridge", canceled)) == rule

  renamed = Details { ..ridge_walk(), title: "High Ridge" }
  expect verdict("lee", :leader, db => force_details(edit db, renamed, none)) == allowed
}

// ## Reading a queue

test "a queue has just its own hike's sign-ups, by turn and not by name" {
  var db = sample_state()
  db.names.insert("ann", "Ann")
  db.sign_ups.insert(("ridge", "al"), offer(turn: 7, seats: 1))
  db.sign_ups.insert(("ridge", "cy"), SignUp { turn: 4, choice: Choice { note: "No dogs" } })
  for similar_id in ["ridg", "ridge2"] { force_sign_up(edit db, similar_id, "bo", turn: 1) }

  expect db.queue("ridge") == [
    Walker { id: "ann", name: "Ann", turn: 0, travel: :driver(3) },
    Walker { id: "cy", name: "", turn: 4, travel: :rider, note: "No dogs" },
    Walker { id: "al", name: "", turn: 7, travel: :driver(1) },
  ]
  expect db.queue("moor").is_empty() and db.queue("").is_empty()
}
