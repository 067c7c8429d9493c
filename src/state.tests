// These tests break each rule in `State.rules` on purpose. The mutations never do, so nothing else
// would notice if a rule were weakened or removed. The same works for a rule that you add.
import ./jobs { job }
import ../share/odometer { day, mark }

const manager = Role.manager.rank()

fn van_of(driver_id: Str) -> Van {
  Van { details: VanDetails { name: "Van" }, driver_ids: [driver_id] }
}

// Ann drives the red van, and Bo the blue one.
fn sample_state() -> State {
  var sample = State {}
  sample.vans.insert("red", van_of("ann"))
  sample.vans.insert("blue", van_of("bo"))
  for van_id in ["red", "blue"] { put_reading(edit sample, van_id, "boss", mark(-5, 500)) }
  put_reading(edit sample, "red", "ann", mark(-3, 600))
  sample
}

// The reading's id is its miles.
fn put_reading(edit db: State, van_id: Str, entered_by: Str, shown: Mark) {
  db.readings.put((van_id, "{shown.miles}"), Reading { mark: shown, entered_by })
}

fn is_allowed(user_id: Str, role: Int = 0, make_edit: fn(edit State)) -> Bool {
  before = sample_state()
  var after = copy before, tx = saved_state.fake_tx(user_id, day(0).start_of_day(), role)
  make_edit(edit after)
  saved_state.run_rules(before, after, edit tx)
  tx.broken_rule is none
}

test "only a manager sets someone else's name" {
  expect is_allowed("ann", db => db.names.put("ann", "Ann"))
  expect not is_allowed("bo", db => db.names.put("ann", "Ann"))
  expect is_allowed("bo", manager, db => db.names.put("ann", "Ann"))
}

test "only a manager changes the fleet" {
  role = each(0, manager)
  oil = SavedJob { details: job("Oil", 6_000, 6, mark(-5, 500)) }
  expect is_allowed("ann", role, db => db.jobs.put(("red", "1"), oil)) == (role == manager)
  expect is_allowed("ann", role, db => { db.settings.gather_days = 0 }) == (role == manager)
  expect is_allowed("ann", role, db => db.vans.put("blue", van_of("ann"))) == (role == manager)
}

test "only a manager changes the log" {
  role = each(0, manager)
  (visit, bill) = (Visit { mark: mark(-5, 500), work: [] }, Bill { cost: none, note: "" })
  expect is_allowed("ann", role, db => db.visits.put(("red", "500"), visit)) == (role == manager)
  expect is_allowed("ann", role, db => db.bills.put(("red", "500"), Private("red", bill)))
    == (role == manager)
}

test "a driver reports only on their own vans" {
  expect is_allowed("ann", db => put_reading(edit db, "red", "ann", mark(0, 700)))
  expect not is_allowed("ann", db => put_reading(edit db, "blue", "ann", mark(0, 700)))
}

test "a reading belongs to whoever entered it" {
  expect not is_allowed(
    "ann",
    each(0, manager),
    db => put_reading(edit db, "red", "bo", mark(0, 700)),
  )
  expect is_allowed("ann", db => db.readings.remove(("red", "600")))
  expect not is_allowed("ann", db => db.readings.remove(("red", "500")))
}

test "no reading runs backward, or is for a day that hasn't come" {
  wrong = each(mark(0, 599), mark(-4, 601), mark(1, 700))
  expect not is_allowed("ann", manager, db => put_reading(edit db, "red", "ann", wrong))
}

test "every van has a reading" {
  expect not is_allowed("boss", manager, db => db.readings.remove(("blue", "500")))
  expect not is_allowed("boss", manager, db => db.vans.put("green", van_of("ann")))
}
