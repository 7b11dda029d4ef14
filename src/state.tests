// These tests break each rule in `State.rules` on purpose. The mutations never do, so nothing else
// would notice if a rule were weakened or removed.
import ./helpers { march, ridge_walk }

// Lee leads a hike on March 6.
fn sample_state() -> State {
  var sample = State {}
  sample.hikes.insert("ridge", led_by("lee"))
  sample
}

fn led_by(leader_id: Str) -> Hike { Hike { leader_id, details: ridge_walk() } }

// Returns whether the rules let this person make this edit to the sample, on this day in March.
fn is_allowed(user_id: Str, role: Role, day: Int = 1, make_edit: fn(edit State)) -> Bool {
  before = sample_state()
  var after = copy before, tx = saved_state.fake_tx(user_id, march(day), role.rank())
  make_edit(edit after)
  saved_state.run_rules(before, after, edit tx)
  tx.broken_rule is none
}

test "only a leader can set someone else's name" {
  expect is_allowed("ann", :member, db => db.names.put("ann", "Ann"))
  expect not is_allowed("bo", :member, db => db.names.put("ann", "Ann"))
  expect is_allowed("lee", :leader, db => db.names.put("ann", "Ann"))
}

test "only a leader posts a hike, and in their own name" {
  expect is_allowed("lee", :leader, db => db.hikes.put("lake", led_by("lee")))
  expect not is_allowed("ann", :member, db => db.hikes.put("lake", led_by("ann")))
  expect not is_allowed("lee", :leader, db => db.hikes.put("lake", led_by("ann")))
}
