// Each van that someone may see, with what lies ahead for it. A plan is never saved, so it can't
// fall behind the readings or the calendar.
import server/backend { Now, User }
import ../share/details { JobDetails, VanDetails }
import ../share/odometer
import ../share/odometer { Mark }
import ../share/planning
import ../share/planning { Job, Plan }
import ../share/schedule { Schedule }
import ./access
import ./access { OpenVan }
import ./account
import ./state
import ./state { State, Visit }

pub data Driver { key id: Text, name: Text }

pub data VanSummary {
  key id: Text,
  details: VanDetails,
  drivers: List<Driver>,
  is_retired: Bool,
  plan: Plan,
}

export query list(user: User, now: Now, db: State) -> List<VanSummary> {
  claim if succeeds {
    result.size == access.vans(db, user).size and every i, van in access.vans(db, user) {
      summarize(db, van, now) returns _ and identical(result[i], summarize(db, van, now))
    }
  }

  // With `map`, the prover can't reliably show that claim, which privacy.stet depends on.
  vans = access.vans(db, user)
  var summaries = List<VanSummary>()
  for done, van in vans {
    invariant summaries.size == done and every i in 0..done {
      summarize(db, vans[i], now) returns _ and identical(summaries[i], summarize(db, vans[i], now))
    }

    summaries.push(summarize(db, van, now))
  }

  summaries
}

export query one(user: User, now: Now, db: State, id: Text) -> VanSummary {
  claim if succeeds {
    identical(result, summarize(db, access.van(db, user, id), now))
  }

  summarize(db, access.van(db, user, id), now)
}

pub fn summarize(db: State, van: OpenVan, now: Moment) -> VanSummary {
  claim result.id == van.id and result.plan == plan_for(db, van, now)

  VanSummary {
    id: van.id,
    details: van.saved.details,
    drivers: van.saved.driver_ids.map(id => Driver { id, name: account.name_of(db, id) }),
    is_retired: van.saved.is_retired,
    plan: plan_for(db, van, now),
  }
}

pub fn plan_for(db: State, van: OpenVan, now: Moment) -> Plan {
  spec own_history = odometer.history(db.marks(van.id), van.saved.details.weekly_miles)
  claim own_history?.trend == result.trend
  claim result.today == db.settings.today(now)
  claim result.booking == db.bookings.row(van.id)
  claim if van.saved.is_retired {
    result.forecasts.is_empty() and result.proposal is none
  } else {
    jobs = jobs_of(db, van).map(job => fitted_to(db.marks(van.id), job))
    own_history is some(history)
      and result == planning.plan(
        jobs,
        history,
        result.today,
        db.settings.look_ahead,
        booking: db.bookings.row(van.id),
        shut_days: db.settings.shut_days,
      )
  }

  // No job of a van that's in service is left out.
  claim van.saved.is_retired or every id: Text {
    db.jobs.row((van.id, id)) is none or any forecast in result.forecasts { forecast.job.id == id }
  }

  // No job is put off by counting from miles that the van hadn't done.
  claim every forecast in result.forecasts {
    done = forecast.job.schedule.last_done
    odometer.can_have_reached(db.marks(van.id), done.date, done.miles)
  }

  history = odometer.history(db.marks(van.id), van.saved.details.weekly_miles)
    else panic("every van has a reading")
  jobs: List<Job> = if van.saved.is_retired {
    []
  } else {
    jobs_of(db, van).map(job => fitted_to(history.marks, job))
  }

  prove van.saved.is_retired or every id: Text {
    db.jobs.row((van.id, id)) is none or any job in jobs { job.id == id }
  }

  booking = db.bookings.get(van.id)
  planning.plan(
    jobs,
    history,
    db.settings.today(now),
    db.settings.look_ahead,
    booking: booking,
    shut_days: db.settings.shut_days,
  )
}

// When a job was last done fitted the readings as it was entered, but they may have changed since.
fn fitted_to(marks: [Mark], job: Job) -> Job {
  require not marks.is_empty()

  // plan_for's claim calls this too, so only these would notice if it changed something else.
  claim result.schedule.last_done == odometer.lowered_to_fit(marks, job.schedule.last_done)
  claim result.id == job.id and result.name == job.name
  claim result.schedule.every_miles == job.schedule.every_miles
  claim result.schedule.every_months == job.schedule.every_months

  last_done = odometer.lowered_to_fit(marks, job.schedule.last_done)
  Job { ..job, schedule: Schedule { ..job.schedule, last_done } }
}

fn jobs_of(db: State, van: OpenVan) -> List<Job> {
  spec log = state.rows_under(db.visits, van.id).map(row => row.1)
  claim result
    == state.rows_under(db.jobs, van.id).map(row => job_after(log, row.0.1, row.1.details))

  claim every id: Text {
    db.jobs.row((van.id, id)) is none or any job in result { job.id == id }
  }

  visits = state.rows_of(db.visits, van.id).map(row => row.1)
  state.rows_of(db.jobs, van.id).map(row => job_after(visits, row.0.1, row.1.details))
}

// Each job counts from its latest visit, so deleting a visit puts its jobs back as they were.
fn job_after(visits: [Visit], id: Str, details: JobDetails) -> Job {
  spec done = result.schedule.last_done
  claim result.id == id and result.name == details.name
  claim result.schedule.every_miles == details.every_miles
  claim result.schedule.every_months == details.every_months

  // It was really done then, so another job's visit can't put it off.
  claim done == details.last_done or any visit in visits {
    visit.mark == done and any work in visit.work { work.job_id == id }
  }

  // And it hasn't been done since.
  claim done.is_as_new_as(details.last_done)
  claim every visit in visits {
    if any work in visit.work { work.job_id == id } { done.is_as_new_as(visit.mark) }
  }

  JobDetails { name, every_miles, every_months, last_done: start } = details
  times_done = visits.filter(visit => visit.includes(id)).map(visit => visit.mark)
  last_done = odometer.newest(times_done + [start]) else never
  Job { id, name, schedule: Schedule { every_miles, every_months, last_done } }
}
