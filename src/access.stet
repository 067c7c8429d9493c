// Who may see and do what. Queries and mutations get their rows from these functions, and don't
// test the user themselves.
import calls
import server/backend { Staff, User }
import server/private_rows
import ./roles
import ./state { Bill, State, Van }

const retired: Literal = "That van is retired. Put it back in service first."
pub const only_reading: Literal = "That's the van's only reading. Enter the right one first."

// A van that the caller may see. Only this module can make one, so a function that takes one can't
// be reached without the check.
pub check OpenVan { pub readonly id: Text, pub readonly saved: Van }

fn may_see(user: User, saved: Van) -> Bool {
  claim result == (user.role >= 1 or (saved.driver_ids.has(user.id) and not saved.is_retired))

  roles.is_manager(user.role) or (not saved.is_retired and saved.driver_ids.has(user.id))
}

pub fn vans(db: State, user: User) -> List<OpenVan> {
  claim every open in result {
    may_see(user, open.saved) and db.vans.row(open.id) == open.saved
  }

  claim result.map(open => (open.id, open.saved))
    == db.vans.entries().filter(row => may_see(user, row.1))

  visible = db.vans.all().to_list().filter(row => may_see(user, row.1))
  visible.map(((id, saved)) => OpenVan { id, saved })
}

// A driver gets the same answer for someone else's van as for one that doesn't exist.
pub fn van(db: State, user: User, id: Str) -> OpenVan {
  claim succeeds == (db.vans.row(id) is some(row) and may_see(user, row))
  claim if succeeds { result.id == id and db.vans.row(id) == result.saved }

  if db.vans.get(id) is some(saved) and may_see(user, saved) { return OpenVan { id, saved } }
  fail calls.not_found("That isn't one of your vans.")
}

pub fn van_to_report_on(db: State, user: User, id: Str) -> OpenVan { in_service(van(db, user, id)) }

pub fn any_van(db: State, _: Staff, id: Str) -> OpenVan {
  claim if succeeds {
    result.id == id and db.vans.row(id) == result.saved
  } else {
    db.vans.row(id) is none
  }

  OpenVan { id, saved: db.vans.get(id) else fail calls.not_found("There's no such van.") }
}

// A van for a manager to change.
pub fn managed_van(db: State, manager: Staff, id: Str) -> OpenVan {
  in_service(any_van(db, manager, id))
}

fn in_service(take open: OpenVan) -> OpenVan {
  if open.saved.is_retired { fail calls.invalid(retired) }

  open
}

// Returns why `user` may not remove a reading, or none if they may. The list asks this too, so the
// page offers only what the server would allow.
pub fn removal_refusal(db: State, user: User, open: OpenVan, id: Str) -> Literal? {
  reading = db.readings.get((open.id, id)) else return "That reading has already been removed."
  if open.saved.is_retired { return retired }
  if reading.entered_by != user.id and not roles.is_manager(user.role) {
    return "Only a manager can remove someone else's reading."
  }

  if db.visits.has((open.id, id)) {
    return "That reading is from a garage visit. Delete the visit instead."
  }

  if db.readings.count_under(open.id) <= 1 { return only_reading }
  none
}

// This is the only way to look inside a bill.
pub fn bill(db: State, user: User, open: OpenVan, visit_id: Str) -> Bill? {
  claim if user.role < 1 { result is none }

  if not roles.is_manager(user.role) { return none }
  stored = try db.bills.get((open.id, visit_id))
  copy (try stored.read(private_rows.read_as(open.id)))
}
