// These tests break each rule in `State.rules` on purpose. The mutations never do, so nothing else
// would notice if a rule were weakened or removed.
import ./helpers { march, ridge_walk }

// Lee leads a hike on March 6, and Ann has offered three seats. Lee has canceled another.
fn sample_state() -> State {
  var sample = State {}
  sample.hikes.insert("ridge", led_by("lee"))
  sample.sign_ups.insert(("ridge", "ann"), offer(turn: 0, seats: 3))
  sample.hikes.insert("moor", Hike { ..led_by("lee"), cancel_reason: "Fog" })
  sample.events.insert(("moor", "1"), Event {
    at: march(1),
    actor_id: "lee",
    deed: :canceled,
    promoted: [],
    bumped: [],
  })

  sample.next_turn = 1
  sample
}

fn offer(turn: Int, seats: Int) -> SignUp {
  SignUp { turn, choice: Choice { travel: :driver(seats) } }
}

fn force_sign_up(edit db: State, hike_id: Str, member_id: Str, turn: Int) {
  db.sign_ups.put((hike_id, member_id), offer(turn, seats: 1))
  db.next_turn = 2
}

fn led_by(leader_id: Str) -> Hike { Hike { leader_id, details: ridge_walk() } }

// Returns whether the rules let this person make this edit to the sample, on this day in March.
fn is_allowed(user_id: Str, role: Role, day: Int = 1, make_edit: fn(edit State)) -> Bool {
  before = sample_state()
  var after = copy before, tx = saved_state.fake_tx(user_id, march(day), role.rank())
  make_edit(edit after)
  saved_state.run_rules(before, after, edit tx)
  tx.broken_rule is none
}

test "only a leader can set someone else's name" {
  expect is_allowed("ann", :member, db => db.names.put("ann", "Ann"))
  expect not is_allowed("bo", :member, db => db.names.put("ann", "Ann"))
  expect is_allowed("lee", :leader, db => db.names.put("ann", "Ann"))
}

test "nobody changes someone else's phone number" {
  number: Phone = "07700 900123"
  expect is_allowed("ann", :member, db => db.phones.put("ann", Private("ann", number)))
  expect not is_allowed("al", :admin, db => db.phones.put("ann", Private("ann", number)))
}

test "only a leader posts a hike, and in their own name" {
  expect is_allowed("lee", :leader, db => db.hikes.put("lake", led_by("lee")))
  expect not is_allowed("ann", :member, db => db.hikes.put("lake", led_by("ann")))
  expect not is_allowed("lee", :leader, db => db.hikes.put("lake", led_by("ann")))
}

fn call_off(edit db: State, id: Str) {
  _ = db.hikes.update(id, hike => { hike.cancel_reason = "Snow" })
}

test "only its leader or an admin changes a hike" {
  expect is_allowed("lee", :leader, db => call_off(edit db, "ridge"))
  expect is_allowed("al", :admin, db => call_off(edit db, "ridge"))
  expect not is_allowed("lee", :member, db => call_off(edit db, "ridge"))
  expect not is_allowed("max", :leader, db => call_off(edit db, "ridge"))
  expect not is_allowed("max", :leader, db => db.hikes.put("ridge", led_by("max")))
}

test "a hike that has set off or been canceled doesn't change" {
  expect not is_allowed("lee", :leader, day: 6, db => call_off(edit db, "ridge"))
  expect not is_allowed("lee", :leader, db => db.hikes.put("moor", led_by("lee")))
}

test "nobody changes another member's sign-up or seat offer" {
  expect is_allowed("ann", :member, db => force_sign_up(edit db, "ridge", "ann", turn: 0))
  expect is_allowed("ann", :member, db => db.sign_ups.remove(("ridge", "ann")))

  (other, role) =
    each(("bo", Role.member), ("lee", Role.leader), ("al", Role.admin), ("", Role.admin))
  expect not is_allowed(other, role, db => force_sign_up(edit db, "ridge", "ann", turn: 0))
  expect not is_allowed(other, role, db => db.sign_ups.remove(("ridge", "ann")))
  expect not is_allowed(other, role, db => force_sign_up(edit db, "ridge", "cy", turn: 1))
}

test "nobody jumps the queue" {
  expect is_allowed("bo", :member, db => force_sign_up(edit db, "ridge", "bo", turn: 1))
  expect not is_allowed("bo", :member, db => force_sign_up(edit db, "ridge", "bo", each(-1, 0, 2)))
  expect not is_allowed("ann", :member, db => force_sign_up(edit db, "ridge", "ann", each(-1, 1)))
  expect not is_allowed("bo", :member, db => db.next_turn = 0)
}

test "sign-ups only change while their hike is open" {
  expect is_allowed("ann", :member, day: 5, db => db.sign_ups.remove(("ridge", "ann")))
  expect not is_allowed("ann", :member, day: 6, db => db.sign_ups.remove(("ridge", "ann")))
  expect not is_allowed("bo", :member, day: 6, db => force_sign_up(edit db, "ridge", "bo", turn: 1))
  expect not is_allowed(
    "bo",
    :member,
    db => force_sign_up(edit db, each("moor", "nowhere"), "bo", turn: 1),
  )
}

test "a hike's history is never rewritten" {
  expect not is_allowed("al", :admin, db => db.events.remove(("moor", "1")))
}

// ## Reading a queue

test "a queue has just its own hike's sign-ups, by turn and not by name" {
  var db = sample_state()
  db.names.insert("ann", "Ann")
  db.sign_ups.insert(("ridge", "al"), offer(turn: 7, seats: 1))
  db.sign_ups.insert(("ridge", "cy"), SignUp { turn: 4, choice: Choice { note: "No dogs" } })
  for similar_id in ["ridg", "ridge2"] { force_sign_up(edit db, similar_id, "bo", turn: 1) }

  expect db.queue("ridge") == [
    Walker { id: "ann", name: "Ann", turn: 0, travel: :driver(3) },
    Walker { id: "cy", name: "", turn: 4, travel: :rider, note: "No dogs" },
    Walker { id: "al", name: "", turn: 7, travel: :driver(1) },
  ]
  expect db.queue("moor").is_empty() and db.queue("").is_empty()
}
