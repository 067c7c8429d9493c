// A van's recurring jobs.
import calls { Edit, Seen }
import unicode
import server/backend { Staff, Tx, User }
import ../share/details { JobDetails }
import ../share/odometer
import ../share/odometer { Mark }
import ./access
import ./readings
import ./state { SavedJob, State, rows_of }

pub data ListedJob { key id: Text, details: JobDetails }

export query list(user: User, db: State, van_id: Text) -> List<ListedJob> {
  van = access.van(db, user, van_id)
  rows_of(db.jobs, van.id).map(((key, job)) => ListedJob { id: key.1, details: job.details })
}

export mutation add(
  manager: Staff,
  edit db: State,
  edit tx: Tx,
  van_id: Text,
  details: JobDetails,
) -> Text {
  van = access.managed_van(db, manager, van_id)
  id = tx.new_id()
  check_details(db, van.id, id, details)
  check_last_done(db, van.id, details.last_done, tx.now)
  db.jobs.insert((van.id, id), SavedJob { details })
  id
}

export mutation update(
  manager: Staff,
  edit db: State,
  edit tx: Tx,
  van_id: Text,
  id: Text,
  change: Edit<JobDetails>,
) -> JobDetails {
  van = access.managed_van(db, manager, van_id)
  saved = db.jobs.get((van.id, id)) else fail calls.not_found("That job has been deleted.")
  details = change.over(saved.details)
  check_details(db, van.id, id, details)
  if details.last_done != saved.details.last_done {
    check_last_done(db, van.id, details.last_done, tx.now)
  }

  db.jobs.put((van.id, id), SavedJob { details })
  details
}

export mutation delete(manager: Staff, edit db: State, van_id: Text, seen: Seen<ListedJob>) {
  van = access.managed_van(db, manager, van_id)
  id = seen.value.id
  saved = db.jobs.get((van.id, id)) else return
  seen.check_unchanged(ListedJob { id, details: saved.details })
  db.jobs.remove((van.id, id))
  db.unbook_job(van.id, id)
}

fn check_details(db: State, van_id: Str, id: Str, details: JobDetails) {
  if details.every_miles is none and details.every_months is none {
    fail calls.invalid("Say how often it's due: in miles, in months, or both.")
  }

  name = unicode.name_key(details.name)
  for row in db.jobs.all().under(van_id) {
    if row.key().1 != id and unicode.name_key(row.value().details.name) == name {
      fail calls.invalid("This van already has that job.", field: "name")
    }
  }
}

// A mileage that's too high would put the job off unnoticed, so a reading has to vouch for it.
fn check_last_done(db: State, van_id: Str, last_done: Mark, now: Moment) {
  if odometer.newest(db.marks(van_id)) is some(newest) and last_done.miles > newest.miles {
    fail calls.invalid(
      "The van has only done {newest.miles.with_commas()} miles. If it's done more, enter a reading first."
    )
  }

  readings.check_fits(db, van_id, last_done, now)
}
