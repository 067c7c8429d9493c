// The service log: what was done at the garage.
import calls { Seen }
import server/backend { Staff, Tx, User }
import server/private_rows { Private }
import ../share/details { Booking, Cost, Label, Note }
import ../share/odometer { Day, Mark, Miles }
import ../share/planning { Job, Plan }
import ./access
import ./account
import ./bookings
import ./fleet
import ./readings
import ./state { Bill, State, Visit, Work, rows_of }

// What a manager fills in after a visit.
pub data Report {
  date: Day,
  miles: Miles,
  job_ids: List<Text>,
  other_work: Note = "",
  garage: Label = "",
  cost: Cost? = none,
  note: Note = "",
}

pub data ListedWork { name: Text, miles_given_up: Int? }

// A driver gets no cost and no note.
pub data ListedVisit {
  key id: Text,
  mark: Mark,
  work: List<ListedWork>,
  other_work: Text,
  garage: Text,
  cost: Cost?,
  note: Text,
}

pub data ServiceLog { visits: List<ListedVisit>, currency: Text }

// Gives the newest first.
export query log(user: User, db: State, van_id: Text) -> ServiceLog {
  van = access.van(db, user, van_id)
  var visits = rows_of(db.visits, van.id)
    .map(((key, visit)) => { listed(key.1, visit, access.bill(db, user, van, key.1)) })

  visits.sort_by(visit => (-visit.mark.date.day_number(), -visit.mark.miles))
  ServiceLog { visits, currency: db.settings.currency.code }
}

fn listed(id: Str, visit: Visit, bill: Bill?) -> ListedVisit {
  ListedVisit {
    id,
    mark: visit.mark,
    work: visit.work.map(it => ListedWork { name: it.name, miles_given_up: it.miles_given_up }),
    other_work: visit.other_work,
    garage: visit.garage,
    cost: bill?.cost,
    note: bill?.note else "",
  }
}

// Recording a visit changes when its jobs were last done, so `seen` stops a second manager from
// recording it again unawares.
export mutation record(
  manager: Staff,
  edit db: State,
  edit tx: Tx,
  van_id: Text,
  seen: Seen<List<Job>>,
  report: Report,
) -> Text {
  claim if succeeds {
    db.visits.row((van_id, result)) is some(saved)
      and saved.mark == Mark { date: report.date, miles: report.miles }
      and saved.work.size == report.job_ids.size
      and (every work in saved.work { report.job_ids.has(work.job_id) })
      and every id in report.job_ids {
        (old db).jobs.row((van_id, id)) is none or any work in saved.work { work.job_id == id }
      }
  }

  van = access.managed_van(db, manager, van_id)
  plan = fleet.plan_for(db, van, tx.now)
  seen.check_unchanged(
    plan.jobs(),
    message: "This van's jobs have changed. Check that nobody else has recorded this visit.",
  )

  Report { date, miles, job_ids, other_work, garage, cost, note } = report
  mark = Mark { date, miles }
  visit = Visit { mark, work: work_done(plan, job_ids, mark), other_work, garage }
  check_is_news(db, van.id, visit)

  id = readings.enter(edit db, edit tx, van.id, mark)
  db.visits.insert((van.id, id), visit)
  db.bills.insert((van.id, id), Private(van.id, Bill { cost, note }))
  id
}

// Records a visit as the booked one, which ends the booking whichever jobs were done.
// allow(mass-assignment): `seen_booking` is only compared.
export mutation record_booked(
  manager: Staff,
  edit db: State,
  edit tx: Tx,
  van_id: Text,
  seen_booking: Seen<Booking?>,
  seen_jobs: Seen<List<Job>>,
  report: Report,
) -> Text {
  claim db.bookings.differs_only_at((old db).bookings, van_id)
  claim if succeeds {
    (old db).bookings.row(van_id) == seen_booking.value
      and db.bookings.row(van_id) is none
      and db.visits.row((van_id, result)) is not none
  }

  van = access.managed_van(db, manager, van_id)
  bookings.check_unchanged(db, van.id, seen_booking)
  id = record(manager, edit db, edit tx, van_id, seen_jobs, report)
  db.end_booking(van.id)
  id
}

// A visit is never edited, so its id is enough to say which one the manager saw.
export mutation delete(manager: Staff, edit db: State, van_id: Text, id: Text) {
  van = access.managed_van(db, manager, van_id)
  if not db.visits.has((van.id, id)) {
    fail calls.not_found("That visit has already been deleted.")
  }

  if db.readings.count_under(van.id) <= 1 { fail calls.invalid(access.only_reading) }
  db.visits.remove((van.id, id))
  db.bills.remove((van.id, id))
  db.readings.remove((van.id, id))
}

fn work_done(plan: Plan, job_ids: [Text], mark: Mark) -> List<Work> {
  // The log gets just the jobs that were ticked, each with what it gave up at that visit.
  claim if succeeds {
    result.size == job_ids.size and every work in result {
      job_ids.has(work.job_id) and any forecast in plan.forecasts {
        forecast.job.id == work.job_id
          and work.name == forecast.job.name
          and work.miles_given_up == plan.actual_miles_given_up(forecast.job, mark)
      }
    }
  }

  claim if succeeds {
    every forecast in plan.forecasts {
      not job_ids.has(forecast.job.id) or any work in result { work.job_id == forecast.job.id }
    }
  }

  done = plan.jobs().filter(job => job_ids.has(job.id))
  if done.size != job_ids.size {
    fail calls.invalid("One of those jobs isn't this van's any more.")
  }

  done.map(job => Work {
    job_id: job.id,
    name: job.name,
    miles_given_up: plan.actual_miles_given_up(job, mark),
  })
}

fn check_is_news(db: State, van_id: Str, visit: Visit) {
  if visit.work.is_empty() and visit.other_work.is_blank() {
    fail calls.invalid("Tick a job, or say what other work was done.")
  }

  repeats = visit.work.filter(done => db.has_logged(van_id, done.job_id, visit.mark))
  has_other_news = not visit.other_work.is_blank()
    and rows_of(db.visits, van_id).all(((_, other)) => {
      other.mark != visit.mark or other.other_work != visit.other_work
    })

  if repeats.size == visit.work.size and not has_other_news {
    fail calls.invalid("That visit is already in the log.")
  }

  if repeats.first() is some(done) {
    fail calls.invalid("{done.name} is already in the log for that day and mileage.")
  }
}
