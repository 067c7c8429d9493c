// What the server saves, and the rules that it follows. Rows are held in memory, and each change is
// synced to a log on disk before the reply is sent.
import json { Json }
import time { Date }
import tzdata
import server/members
import server/private_rows { Private }
import server/saved_state
import server/store
import ../share/odometer
import ../share/odometer { Mark }
import ../share/opening { ShutDays }
import ../share/planning { LookAhead }
import ../share/details {
  Booking, Cost, Currency, JobDetails, Label, Name, Note, VanDetails, VansPerDay,
}
import ./roles
import ./roles { Role }

// A form shows the message that follows each `where`.
pub type UserName = Text
  where not it.is_blank() and it.char_count() <= 100, "Enter a name of up to 100 characters."

pub data Van { details: VanDetails, driver_ids: List<Text> = [], is_retired: Bool = false }

pub data Reading { mark: Mark, entered_by: Text }
pub data SavedJob { details: JobDetails }

// A job that was done. The name is copied, so the log still makes sense if the job is deleted.
pub data Work { job_id: Text, name: Name, miles_given_up: Int? }
pub data Visit { mark: Mark, work: List<Work>, other_work: Note = "", garage: Label = "" }

pub fn Visit.includes(self, job_id: Str) -> Bool { @work.any(done => done.job_id == job_id) }

// The part of a visit that only managers may see.
pub data Bill { cost: Cost?, note: Note }

pub data Settings {
  look_ahead: LookAhead = 21,
  zone: Text = "UTC",
  currency: Currency = :dollars,
  vans_per_day: VansPerDay = 1,  // How many may be booked on one day.
  shut_days: ShutDays = [],
}

pub Settings is Json
pub Settings is store.Row { look_ahead as "gather_days" }  // That's its name in the saved data.

pub fn Settings.today(self, now: Moment) -> Date {
  tzdata.load(@zone)?.to_local(now).date else panic("a zone is checked before it's saved")
}

pub type State {
  pub settings: Settings = Settings {},
  // By user id. Show these to others, and not email addresses.
  pub names: store.Table<Text, UserName> = store.Table(),
  pub vans: store.Table<Text, Van> = store.Table(),  // by id

  // By van id. It's only changed by the methods below, so that main.stet can limit who calls them.
  pub readonly bookings: store.Table<Text, Booking, store.InMemory, BookingIndexes> = store.Table(),

  // The rest are keyed by their van's id and then their own, so a van's rows are together.
  pub readings: store.Table<(Text, Text), Reading> = store.Table(),
  pub jobs: store.Table<(Text, Text), SavedJob> = store.Table(),

  // A visit, its bill and its reading all have the same key.
  pub visits: store.Table<(Text, Text), Visit> = store.Table(),
  pub bills: store.Table<(Text, Text), Private<Bill>> = store.Table(),
}

pub State is store.Tables

pub data BookingIndexes { date: store.Index<Date> }

pub BookingIndexes is store.Indexes<Text, Booking> {
  fn add_keys(edit self, _van_id: Text, booking: Booking) { @date.add(booking.date) }
}

pub fn State.vans_booked_on(self, date: Date) -> Int {
  // The rule and the mutations all count with this index, so only this would notice a wrong one.
  claim every van_id: Text {
    @bookings.rows_with(it => it.date, date).has(van_id) == (@bookings.row(van_id)?.date == date)
  }

  @bookings.count_by(it => it.date, date)
}

pub fn State.put_booking(edit self, van_id: Str, booking: Booking) {
  @bookings.put(van_id, booking)
}

pub fn State.end_booking(edit self, van_id: Str) { @bookings.remove(van_id) }

pub fn State.unbook_job(edit self, van_id: Str, job_id: Str) {
  // Any code may call this, so it mustn't move or end a booking.
  claim every id: Text { @bookings.row(id)?.date == (old @bookings).row(id)?.date }

  _ = @bookings.update(van_id, booking => booking.job_ids.retain(id => id != job_id))
}

// A van's rows in a table, in the order of their ids.
pub spec fn rows_under<V: Copy + store.Row + Owned>(
  table: store.Table<(Text, Text), V>,
  van_id: Str,
) -> [((Text, Text), V)] {
  table.entries().filter(row => row.0.0 == van_id)
}

// Queries walk a van's rows with this, so that a proof knows that no other van's affect them.
pub fn rows_of<V: Copy + store.Row + Owned>(
  table: store.Table<(Text, Text), V>,
  van_id: Str,
) -> List<((Text, Text), V)> {
  claim identical(result, rows_under(table, van_id))

  rows = table.all().under(van_id).to_list()
  prove every row in rows_under(table, van_id) { rows.map(it => it.0).has(row.0) }
  proof same_members_sorted(rows, rows_under(table, van_id), (a, b) => a.0 < b.0)
  rows
}

pub fn State.marks(self, van_id: Str) -> List<Mark> {
  // The rules and the mutations both call this, so only these claims would notice a wrong list.
  claim every id: Text {
    if @readings.row((van_id, id)) is some(reading) { result.has(reading.mark) }
  }

  claim result == rows_under(@readings, van_id).map(row => row.1.mark)

  // This runs for each new reading, and rows_of would slow it by copying every key.
  var marks = List<Mark>()
  spec var seen: List<((Text, Text), Reading)> = []
  for row in @readings.all().under(van_id) {
    invariant marks == seen.map(it => it.1.mark)
    invariant seen.strictly_sorted((a, b) => a.0 < b.0)
    invariant every (key, reading) in seen {
      key.0 == van_id and identical(@readings.row(key), some(reading))
    }

    invariant every (key, _) in seen {
      every later: (Text, Text) {
        if _rest.rows_left().has(later) { key < later }
      }
    }

    invariant every entry in rows_under(@readings, van_id) {
      _rest.rows_left().has(entry.0) or seen.has(entry)
    }

    marks.push(row.value().mark)
    spec seen = seen + [(row.key(), row.value())]
  }

  proof same_members_sorted(seen, rows_under(@readings, van_id), (a, b) => a.0 < b.0)
  marks
}

pub const database = saved_state.Database<State>.new()

// Users sign in with an email address that they've shown is theirs. Their session is in a cookie.
pub const store_options: saved_state.Options = saved_state.Options {
  members: members.Options {
    token_transport: :cookie,
    names: :confirmed_emails,
    // So that an admin who leaves can be removed by another. Any admin can then demote or disable
    // the rest.
    top_role: Role.admin.rank(),
  },
}

pub State is saved_state.Stored {
  keeps_members = true
  keeps_jobs = true
  staff_role = Role.manager.rank()  // The lowest rank for an export that takes `Staff`.

  // This runs after every change, whichever mutation, job or sign-up made it. If a rule is broken,
  // nothing is saved. To add a rule, copy one of these, and test it in state.tests.
  fn rules(before: State, after: State, edit tx: saved_state.Tx) {
    // A new table won't compile until it's listed here. Give it a rule, or write `name: _`.
    State { settings, names, vans, bookings, readings, jobs, visits, bills } = after
    is_manager = roles.is_manager(tx.role)

    only_own_name = names.all_changes(before.names, (member_id, _, _) => member_id == tx.user_id)
    kept_names =
      tx.keeps_rule("only a manager sets someone else's name", only_own_name or is_manager)
    proved require kept_names

    fleet_is_unchanged = settings == before.settings
      and vans.all_changes(before.vans, (_, _, _) => false)
      and bookings.all_changes(before.bookings, (_, _, _) => false)
      and jobs.all_changes(before.jobs, (_, _, _) => false)
      and visits.all_changes(before.visits, (_, _, _) => false)
      and bills.all_changes(before.bills, (_, _, _) => false)
    kept_fleet = tx.keeps_rule("only a manager changes the fleet", is_manager or fleet_is_unchanged)
    proved require kept_fleet

    only_own_vans = readings.all_changes(before.readings, (key, _, _) => {
      before.vans.get(key.0) is some(van) and van.driver_ids.has(tx.user_id) and not van.is_retired
    })

    kept_own_vans =
      tx.keeps_rule("a driver reports only on their own vans", is_manager or only_own_vans)
    proved require kept_own_vans

    is_signed = readings.all_changes(before.readings, (_, removed, added) => {
      (added is none or added?.entered_by == tx.user_id)
        and (removed is none or removed?.entered_by == tx.user_id or is_manager)
    })

    kept_signed = tx.keeps_rule("a reading belongs to whoever entered it", is_signed)
    proved require kept_signed

    runs_forward = readings.all_changes(before.readings, (key, _, added) => {
      reading = added else return true
      odometer.contradiction(after.marks(key.0), reading.mark) is none
    })

    kept_forward = tx.keeps_rule("no reading is below an earlier day's", runs_forward)
    proved require kept_forward

    has_come = readings.all_new_values(
      before.readings,
      reading => reading.mark.date,
      date => date <= settings.today(tx.now),
    )
    kept_has_come = tx.keeps_rule("no reading is for a day that hasn't come", has_come)
    proved require kept_has_come

    goes_whole = visits.all_changes(before.visits, (key, was, now) => {
      was is none or (now is none and not readings.has(key))
    })

    kept_whole =
      tx.keeps_rule("a visit is never edited, and is deleted with its reading", goes_whole)
    proved require kept_whole

    is_new_work = visits.all_changes(before.visits, (key, _, added) => {
      visit = added else return true
      visit.work.all(done => not before.has_logged(key.0, done.job_id, visit.mark))
    })

    kept_once = tx.keeps_rule("a job isn't logged again at the same day and mileage", is_new_work)
    proved require kept_once

    is_ahead = bookings.all_new_values(
      before.bookings,
      booking => booking.date,
      date => 0 <= odometer.days_between(settings.today(tx.now), date) <= 365,
    )
    kept_ahead = tx.keeps_rule("a van is booked for today, or up to 365 days ahead", is_ahead)
    proved require kept_ahead

    has_room = bookings.all_new_values(
      before.bookings,
      booking => booking.date,
      date => bookings.count_by(it => it.date, date) <= settings.vans_per_day,
    )
    kept_room = tx.keeps_rule("no booking is made or moved onto a full day", has_room)
    proved require kept_room

    vans_stay = vans.all_changes(before.vans, (_, _, now) => now is not none)
    kept_vans = tx.keeps_rule("a van is never deleted", vans_stay)
    proved require kept_vans

    only_in_service = readings.all_changes(
      before.readings,
      (key, _, _) => not before.is_retired(key.0),
    )
      and bookings.all_changes(before.bookings, (van_id, _, _) => not before.is_retired(van_id))
      and jobs.all_changes(before.jobs, (key, _, _) => not before.is_retired(key.0))
      and visits.all_changes(before.visits, (key, _, _) => not before.is_retired(key.0))
      and bills.all_changes(before.bills, (key, _, _) => not before.is_retired(key.0))
    kept_records = tx.keeps_rule("a retired van's records don't change", only_in_service)
    proved require kept_records

    // Someone whose invitation is withdrawn has no account, so they come off even a retired van.
    stays_as_it_was = vans.all_changes(before.vans, (_, was, now) => {
      (some(old_van), some(van)) = (was, now) else return true
      not old_van.is_retired
        or (van.details == old_van.details
          and van.driver_ids.all(id => old_van.driver_ids.has(id))
          and old_van.driver_ids.all(id => van.driver_ids.has(id) or not names.has(id)))
    })

    kept_retired = tx.keeps_rule("a retired van keeps its details and drivers", stays_as_it_was)
    proved require kept_retired
  }

  fn invariants(before: State, after: State, edit checks: saved_state.Checks) {
    State { vans, bookings, readings, jobs, visits, bills, .. } = after
    has_reading = vans.all_changes(
      before.vans,
      (id, was, _) => was is not none or readings.count_under(id) > 0,
    ) and readings.all_changes(before.readings, (key, _, _) => readings.count_under(key.0) > 0)
    kept_has_reading = checks.keeps_rule("every van has a reading", has_reading)
    proved require kept_has_reading

    is_read = visits.all_changes(before.visits, (key, _, _) => after.visit_has_reading(key))
      and readings.all_changes(
        before.readings,
        (key, was, _) => was is none or after.visit_has_reading(key),
      )
    kept_is_read = checks.keeps_rule("a visit has its reading", is_read)
    proved require kept_is_read

    is_billed = visits.all_changes(before.visits, (key, _, _) => after.visit_matches_bill(key))
      and bills.all_changes(before.bills, (key, _, _) => after.visit_matches_bill(key))
    kept_is_billed = checks.keeps_rule("a visit and its bill go together", is_billed)
    proved require kept_is_billed

    is_in_service = bookings.all_changes(
      before.bookings,
      (id, _, now) => now is none or vans.get(id)?.is_retired == false,
    )
      and vans.all_changes(
        before.vans,
        (id, was, now) => now?.is_retired == false
          or was?.is_retired == true
          or not bookings.has(id),
      )
    kept_in_service = checks.keeps_rule("a booked van is in service", is_in_service)
    proved require kept_in_service

    has_own_jobs = bookings.all_changes(before.bookings, (van_id, was, now) => {
      booking = now else return true
      booking.job_ids.all(id => jobs.has((van_id, id)) or was?.job_ids.has(id) == true)
    })
      and jobs.all_changes(before.jobs, (key, _, now) => {
        now is not none or bookings.get(key.0)?.job_ids.has(key.1) != true
      })

    kept_own_jobs = checks.keeps_rule("a booking has only its van's jobs", has_own_jobs)
    proved require kept_own_jobs
  }
}

fn State.is_retired(self, van_id: Str) -> Bool { @vans.get(van_id)?.is_retired == true }

pub fn State.has_logged(self, van_id: Str, job_id: Str, mark: Mark) -> Bool {
  // The rule and the mutation both call this, so only this claim would notice a wrong answer.
  claim result == any (_, visit) in rows_under(@visits, van_id) {
    visit.mark == mark and any done in visit.work { done.job_id == job_id }
  }

  rows_of(@visits, van_id).any(((_, visit)) => visit.mark == mark and visit.includes(job_id))
}

fn State.visit_has_reading(self, key: (Text, Text)) -> Bool {
  visit = @visits.get(key) else return true
  @readings.get(key)?.mark == visit.mark
}

// A bill's owner is its van, or else access.bill couldn't open it.
fn State.visit_matches_bill(self, key: (Text, Text)) -> Bool {
  if @visits.has(key) { @bills.get(key)?.owner == key.0 } else { not @bills.has(key) }
}
