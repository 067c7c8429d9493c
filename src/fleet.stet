// Each van that someone may see, with what lies ahead for it. A plan is never saved, so it can't
// fall behind the readings or the calendar.
import server/backend { Now, User }
import ../share/details { JobDetails, VanDetails }
import ../share/odometer
import ../share/planning
import ../share/planning { Job, Plan }
import ../share/schedule { Schedule }
import ./access
import ./access { OpenVan }
import ./account
import ./state { State }

pub data Driver { key id: Text, name: Text }

pub data VanSummary {
  key id: Text,
  details: VanDetails,
  drivers: List<Driver>,
  is_retired: Bool,
  plan: Plan,
}

export query list(user: User, now: Now, db: State) -> List<VanSummary> {
  access.vans(db, user).map(van => summarize(db, van, now))
}

export query one(user: User, now: Now, db: State, id: Text) -> VanSummary {
  summarize(db, access.van(db, user, id), now)
}

fn summarize(db: State, van: OpenVan, now: Moment) -> VanSummary {
  VanSummary {
    id: van.id,
    details: van.saved.details,
    drivers: van.saved.driver_ids.map(id => Driver { id, name: account.name_of(db, id) }),
    is_retired: van.saved.is_retired,
    plan: plan_for(db, van, now),
  }
}

pub fn plan_for(db: State, van: OpenVan, now: Moment) -> Plan {
  trend = odometer.trend(db.marks(van.id), van.saved.details.weekly_miles)
    else panic("every van has a reading")
  jobs: List<Job> = if van.saved.is_retired { [] } else { jobs_of(db, van) }
  planning.plan(jobs, trend, db.settings.today(now), db.settings.gather_days)
}

// Each job counts from its latest visit, so deleting a visit puts its jobs back as they were.
fn jobs_of(db: State, van: OpenVan) -> List<Job> {
  visits = db.visits.all().under(van.id).values()
  db.jobs.all().under(van.id).map(row => {
    id = row.key().1
    JobDetails { name, every_miles, every_months, last_done: start } = row.value().details
    times_done = visits.filter(visit => visit.includes(id)).map(visit => visit.mark)
    last_done = odometer.newest(times_done + [start]) else never
    Job { id, name, schedule: Schedule { every_miles, every_months, last_done } }
  })
}
