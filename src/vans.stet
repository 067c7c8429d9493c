// What a manager does to the vans themselves.
import calls { Edit }
import unicode
import server/backend { Staff, Tx }
import ./readings
import ../share/details { VanDetails }
import ../share/odometer { Mark, Miles }
import ./access
import ./state { State, Van }

// A van begins with today's reading, so that there's always one to estimate from.
export mutation add(
  _: Staff,
  edit db: State,
  edit tx: Tx,
  details: VanDetails,
  miles: Miles,
) -> Text {
  id = tx.new_id()
  check_name_is_free(db, id, details.name)
  db.vans.insert(id, Van { details })
  _ = readings.enter(edit db, edit tx, id, Mark { date: db.settings.today(tx.now), miles })
  id
}

export mutation update(
  manager: Staff,
  edit db: State,
  id: Text,
  change: Edit<VanDetails>,
) -> VanDetails {
  saved = access.managed_van(db, manager, id).saved
  details = change.over(saved.details)
  check_name_is_free(db, id, details.name)
  db.vans.put(id, Van { ..saved, details })
  details
}

// Each driver is added or removed by themselves, so two managers don't undo each other's choices.
export mutation set_driver(
  manager: Staff,
  edit db: State,
  id: Text,
  driver_id: Text,
  drives: Bool,
) {
  var van = access.managed_van(db, manager, id).saved
  if drives and not db.names.has(driver_id) { fail calls.invalid("That person has no account.") }
  van.driver_ids.retain(other => other != driver_id)
  if drives { van.driver_ids.push(driver_id) }
  db.vans.put(id, van)
}

export mutation set_retired(manager: Staff, edit db: State, id: Text, is_retired: Bool) {
  saved = access.any_van(db, manager, id).saved
  if is_retired and db.bookings.has(id) {
    fail calls.invalid("That van has a booking. Record it or cancel it first.")
  }

  db.vans.put(id, Van { ..saved, is_retired })
}

pub fn unassign_everywhere(edit db: State, driver_id: Str) {
  for id in db.vans.all().keys() {
    _ = db.vans.update(id, van => van.driver_ids.retain(other => other != driver_id))
  }
}

fn check_name_is_free(db: State, id: Str, name: Str) {
  for row in db.vans.all() {
    if row.key() != id and unicode.name_key(row.value().details.name) == unicode.name_key(name) {
      fail calls.invalid("Another van has that name.", field: "name")
    }
  }
}
