// These tests break each rule in `State.rules` on purpose. The mutations never do, so nothing else
// would notice if a rule were weakened or removed. A new rule needs such a test too.
import ../share/samples { day, mark }
import ./helpers { job }

const manager = Role.manager.rank()

fn van_of(driver_id: Str) -> Van {
  Van { details: VanDetails { name: "Van" }, driver_ids: [driver_id] }
}

// Ann drives the red van, and Bo the blue one and one that's booked. The old one was Ann's until it
// was retired.
fn sample_state() -> State {
  var sample = State {}
  sample.vans.insert("red", van_of("ann"))
  sample.vans.insert("blue", van_of("bo"))
  for van_id in ["red", "blue"] { put_reading(edit sample, van_id, "boss", mark(-5, 500)) }
  put_reading(edit sample, "red", "ann", mark(-3, 600))
  put_reading(edit sample, "red", "boss", mark(-9, 400))
  put_visit(edit sample, "red", mark(-9, 400))

  sample.vans.insert("booked", van_of("bo"))
  put_reading(edit sample, "booked", "boss", mark(-5, 500))
  sample.jobs.insert(("booked", "oil"), SavedJob { details: job("Oil", 6_000, 6, mark(-5, 500)) })
  sample.put_booking("booked", Booking { date: day(30), job_ids: ["oil"] })

  sample.names.insert("ann", "Annie")
  sample.vans.insert("old", Van { ..van_of("ann"), is_retired: true })
  for shown in [mark(-9, 400), mark(-5, 500)] { put_reading(edit sample, "old", "boss", shown) }
  put_visit(edit sample, "old", mark(-9, 400))
  sample
}

// The reading's id is its miles.
fn put_reading(edit db: State, van_id: Str, entered_by: Str, shown: Mark) {
  db.readings.put((van_id, "{shown.miles}"), Reading { mark: shown, entered_by })
}

// Adds a visit and its bill, under the id that its reading would have.
fn put_visit(edit db: State, van_id: Str, at: Mark) {
  db.visits.put((van_id, "{at.miles}"), Visit {
    mark: at,
    work: [Work { job_id: "1", name: "Oil", miles_given_up: none }],
  })

  db.bills.put((van_id, "{at.miles}"), bill_for(van_id))
}

fn bill_for(van_id: Str, note: Note = "") -> Private<Bill> {
  Private(van_id, Bill { cost: none, note })
}

fn is_allowed(user_id: Str, role: Int = 0, make_edit: fn(edit State)) -> Bool {
  broken_rule(user_id, role, make_edit) is none
}

// Names the rule that a manager's change breaks, so that another can't refuse it in that one's
// place.
fn breaks(rule: Str, make_edit: fn(edit State)) -> Bool {
  broken_rule("boss", manager, make_edit) is some(broken) and broken.contains(rule)
}

fn broken_rule(user_id: Str, role: Int, make_edit: fn(edit State)) -> Text? {
  before = sample_state()
  var after = copy before, tx = saved_state.fake_tx(user_id, day(0).start_of_day(), role)
  make_edit(edit after)
  saved_state.run_rules(before, after, edit tx)
  tx.broken_rule.map(error => "{error.detail()}")
}

test "only a manager sets someone else's name" {
  expect is_allowed("ann", db => db.names.put("ann", "Ann"))
  expect not is_allowed("bo", db => db.names.put("ann", "Ann"))
  expect is_allowed("bo", manager, db => db.names.put("ann", "Ann"))
}

test "only a manager changes the fleet" {
  role = each(0, manager)
  oil = SavedJob { details: job("Oil", 6_000, 6, mark(-5, 500)) }
  expect is_allowed("ann", role, db => db.jobs.put(("red", "1"), oil)) == (role == manager)
  expect is_allowed("ann", role, db => { db.settings.look_ahead = 0 }) == (role == manager)
  expect is_allowed("ann", role, db => db.vans.put("blue", van_of("ann"))) == (role == manager)
}

test "only a manager changes the log" {
  role = each(0, manager)
  expect is_allowed("ann", role, db => put_visit(edit db, "red", mark(-5, 500)))
    == (role == manager)
  expect is_allowed("ann", role, db => db.bills.put(("red", "400"), bill_for("red", note: "paid")))
    == (role == manager)
}

test "a driver reports only on their own vans" {
  expect is_allowed("ann", db => put_reading(edit db, "red", "ann", mark(0, 700)))
  expect not is_allowed("ann", db => put_reading(edit db, "blue", "ann", mark(0, 700)))
}

test "a reading belongs to whoever entered it" {
  expect not is_allowed(
    "ann",
    each(0, manager),
    db => put_reading(edit db, "red", "bo", mark(0, 700)),
  )
  expect is_allowed("ann", db => db.readings.remove(("red", "600")))
  expect not is_allowed("ann", db => db.readings.remove(("red", "500")))
}

test "no reading runs backward, or is for a day that hasn't come" {
  wrong = each(mark(0, 599), mark(-4, 601), mark(1, 700))
  expect not is_allowed("ann", manager, db => put_reading(edit db, "red", "ann", wrong))
}

test "every van has a reading" {
  expect not is_allowed("boss", manager, db => db.readings.remove(("blue", "500")))
  expect not is_allowed("boss", manager, db => db.vans.put("green", van_of("ann")))
}

test "a visit has its reading" {
  rule = "a visit has its reading"
  expect breaks(rule, db => put_visit(edit db, "red", mark(-4, 550)))
  expect breaks(rule, db => put_visit(edit db, "red", mark(-4, 500)))
  expect breaks(rule, db => db.readings.remove(("red", "400")))
  expect breaks(rule, db => put_reading(edit db, "red", "boss", mark(-8, 400)))
}

test "a visit and its bill go together" {
  rule = "a visit and its bill go together"
  expect breaks(rule, db => db.visits.put(("red", "500"), Visit { mark: mark(-5, 500), work: [] }))
  expect breaks(rule, db => db.bills.put(("red", "500"), bill_for("red")))
  expect breaks(rule, db => db.bills.put(("red", "400"), bill_for("blue")))
  expect breaks(rule, db => db.bills.remove(("red", "400")))
}

test "a visit is never edited, and is deleted with its reading" {
  expect breaks("never edited", db => {
    _ = db.visits.update(("red", "400"), it => { it.garage = "Al's" })
  })

  with_reading = each(true, false)
  expect with_reading == is_allowed("boss", manager, db => {
    db.visits.remove(("red", "400"))
    db.bills.remove(("red", "400"))
    if with_reading { db.readings.remove(("red", "400")) }
  })
}

test "a job isn't logged again at the same day and mileage" {
  expect breaks("isn't logged again", db => {
    db.visits.put(("red", "again"), db.visits.get(("red", "400")) else never)
  })
}

test "a van is never deleted" {
  expect breaks("never deleted", db => db.vans.remove(each("blue", "old")))
}

test "a retired van's records don't change" {
  rule = "records don't change"
  oil = SavedJob { details: job("Oil", 6_000, 6, mark(-5, 500)) }
  expect breaks(rule, db => db.jobs.put(("old", "1"), oil))
  expect breaks(rule, db => put_reading(edit db, "old", "boss", mark(0, 700)))
  expect breaks(rule, db => db.readings.remove(("old", "500")))
  expect breaks(rule, db => db.visits.put(("old", "500"), Visit { mark: mark(-5, 500), work: [] }))
  expect breaks(rule, db => db.bills.put(("old", "400"), bill_for("old", note: "paid")))
}

fn edit_old_van(edit db: State, make_edit: fn(edit Van)) { _ = db.vans.update("old", make_edit) }

test "a retired van keeps its details and drivers, and can be put back in service" {
  rule = "keeps its details and drivers"
  expect breaks(rule, db => edit_old_van(edit db, van => { van.details.plate = "A1" }))
  expect breaks(rule, db => edit_old_van(edit db, van => van.driver_ids.push("bo")))
  expect breaks(rule, db => edit_old_van(edit db, van => van.driver_ids.clear()))
  expect is_allowed("boss", manager, db => edit_old_van(edit db, van => { van.is_retired = false }))
  expect is_allowed("boss", manager, db => {
    db.names.remove("ann")
    edit_old_van(edit db, van => van.driver_ids.clear())
  })
}

fn book(edit db: State, van_id: Str, offset: Int) {
  db.put_booking(van_id, Booking { date: day(offset), job_ids: [] })
}

test "only a manager books a van, and only one that's in service" {
  role = each(0, manager)
  expect is_allowed("ann", role, db => book(edit db, "red", 1)) == (role == manager)
  expect breaks("records don't change", db => book(edit db, "old", 1))
}

test "a van is booked for today, or up to 365 days ahead" {
  (inside, outside) = each((0, -1), (365, 366))
  expect is_allowed("boss", manager, db => book(edit db, "red", inside))
  expect breaks("365 days ahead", db => book(edit db, "red", outside))
}

test "no booking is made on a full day" {
  (limit, offset, is_full) = each((1, 1, true), (1, 2, false), (2, 1, false))
  expect is_full == breaks("a full day", db => {
    db.settings.vans_per_day = limit
    book(edit db, "red", 1)
    book(edit db, "blue", offset)
  })
}

test "a booked van is in service" {
  rule = "a booked van is in service"
  expect breaks(rule, db => db.vans.put("booked", Van { ..van_of("bo"), is_retired: true }))
  expect breaks(rule, db => book(edit db, "no such van", 1))
}

test "a booking has only its van's jobs" {
  rule = "only its van's jobs"
  expect breaks(rule, db => db.jobs.remove(("booked", "oil")))
  expect breaks(rule, db => db.put_booking("red", Booking { date: day(1), job_ids: ["oil"] }))
}
