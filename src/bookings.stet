// The day that a manager has agreed with the garage for a van.
import calls { Edit, Seen }
import time { Date }
import server/backend { Staff, Tx }
import ../share/details { Booking }
import ../share/odometer { days_between }
import ./access
import ./state { State }

const most_days_ahead = 365

// allow(mass-assignment): `save` sets the revision, and a manager may choose the rest.
export mutation add(manager: Staff, edit db: State, edit tx: Tx, van_id: Text, booking: Booking) {
  claim db.bookings.differs_only_at((old db).bookings, van_id)
  claim if succeeds {
    (old db).bookings.row(van_id) is none and is_saved(db, van_id, booking)
  }

  van = access.managed_van(db, manager, van_id)
  if db.bookings.has(van.id) { fail calls.invalid("That van already has a booking.") }
  _ = save(edit db, edit tx, van.id, booking)
}

// allow(mass-assignment): `save` sets the revision, and a manager may choose the rest.
export mutation update(
  manager: Staff,
  edit db: State,
  edit tx: Tx,
  van_id: Text,
  change: Edit<Booking>,
) -> Booking {
  claim db.bookings.differs_only_at((old db).bookings, van_id)
  claim if succeeds { db.bookings.row(van_id) == result }

  van = access.managed_van(db, manager, van_id)
  saved = booking_of(db, van.id)
  wanted = change.over(saved)
  if wanted == saved { return saved }  // A new revision would stop other managers for nothing.
  save(edit db, edit tx, van.id, wanted)
}

// Takes up an offer in one step.
// allow(mass-assignment): `seen` is only compared.
export mutation add_job(
  manager: Staff,
  edit db: State,
  edit tx: Tx,
  van_id: Text,
  seen: Seen<Booking?>,
  job_id: Text,
) {
  claim db.bookings.differs_only_at((old db).bookings, van_id)
  claim if succeeds {
    (old db).bookings.row(van_id) == seen.value
      and db.bookings.row(van_id) is some(saved)
      and seen.value?.date == saved.date
      and saved.job_ids.has(job_id)
  }

  van = access.managed_van(db, manager, van_id)
  check_unchanged(db, van.id, seen)
  var wanted = booking_of(db, van.id)
  if wanted.job_ids.has(job_id) { return }
  wanted.job_ids.push(job_id)
  _ = save(edit db, edit tx, van.id, wanted)
}

// allow(mass-assignment): `seen` is only compared.
export mutation cancel(manager: Staff, edit db: State, van_id: Text, seen: Seen<Booking?>) {
  claim db.bookings.differs_only_at((old db).bookings, van_id)
  claim if succeeds {
    (old db).bookings.row(van_id) == seen.value and db.bookings.row(van_id) is none
  }

  van = access.managed_van(db, manager, van_id)
  check_unchanged(db, van.id, seen)
  db.end_booking(van.id)
}

pub fn check_unchanged(db: State, van_id: Str, seen: Seen<Booking?>) {
  seen.check_unchanged(
    booking_of(db, van_id),
    message: "That booking has changed since you saw it. Check it, and try again.",
  )
}

fn booking_of(db: State, van_id: Str) -> Booking {
  db.bookings.get(van_id) else fail calls.not_found("That booking has been canceled or recorded.")
}

spec fn is_saved(db: State, van_id: Str, wanted: Booking) -> Bool {
  db.bookings.row(van_id) is some(saved)
    and saved.date == wanted.date
    and saved.message == wanted.message
    and saved.job_ids == wanted.job_ids
}

fn save(edit db: State, edit tx: Tx, van_id: Str, wanted: Booking) -> Booking {
  claim if succeeds { is_saved(db, van_id, wanted) }

  if db.bookings.get(van_id)?.date != wanted.date { check_day(db, wanted.date, tx.now) }
  check_jobs(db, van_id, wanted.job_ids)
  booking = Booking { ..wanted, revision: tx.new_id() }
  db.put_booking(van_id, booking)
  booking
}

// Refuses a day that a booking can't be made for, or moved to.
fn check_day(db: State, date: Date, now: Moment) {
  // The rules would hold if every day were refused, so this says just when one is accepted.
  claim succeeds
    == (0 <= days_between(db.settings.today(now), date) <= 365
      and db.vans_booked_on(date) < db.settings.vans_per_day)

  if not (0 <= days_between(db.settings.today(now), date) <= most_days_ahead) {
    fail calls.invalid("Choose a day from today to {most_days_ahead} days ahead.", field: "date")
  }

  if db.vans_booked_on(date) >= db.settings.vans_per_day {
    van_ids = db.bookings.all_with_key(it => it.date, date).keys()
    names = van_ids.filter_map(id => db.vans.get(id)).map(van => Text(van.details.name))
    fail calls.invalid("That day is full. Already booked: {names.join(", ")}.", field: "date")
  }
}

fn check_jobs(db: State, van_id: Str, job_ids: [Text]) {
  if job_ids.any(id => not db.jobs.has((van_id, id))) {
    fail calls.invalid("One of those jobs isn't this van's any more.")
  }

  if Set.of(job_ids).size < job_ids.size { fail calls.invalid("A job can only be booked once.") }
}
