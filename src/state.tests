// These tests break each rule in `State.rules` on purpose. The mutations never do, so nothing else
// would notice if a rule were weakened or removed. The same works for a rule that you add.

const manager = Role.manager.rank()

fn van_of(driver_id: Str) -> Van {
  Van { details: VanDetails { name: "Van" }, driver_ids: [driver_id] }
}

// Ann drives the red van, and Bo the blue one.
fn sample_state() -> State {
  var sample = State {}
  sample.vans.insert("red", van_of("ann"))
  sample.vans.insert("blue", van_of("bo"))
  sample
}

fn is_allowed(user_id: Str, role: Int = 0, make_edit: fn(edit State)) -> Bool {
  before = sample_state()
  var after = copy before, tx = saved_state.fake_tx(user_id, Moment.epoch(), role)
  make_edit(edit after)
  saved_state.run_rules(before, after, edit tx)
  tx.broken_rule is none
}

test "only a manager sets someone else's name" {
  expect is_allowed("ann", db => db.names.put("ann", "Ann"))
  expect not is_allowed("bo", db => db.names.put("ann", "Ann"))
  expect is_allowed("bo", manager, db => db.names.put("ann", "Ann"))
}

test "only a manager changes the fleet" {
  role = each(0, manager)
  expect is_allowed("ann", role, db => { db.settings.gather_days = 0 }) == (role == manager)
  expect is_allowed("ann", role, db => db.vans.put("blue", van_of("ann"))) == (role == manager)
}
