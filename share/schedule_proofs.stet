// Proves the rules about due dates that span several calls or readings. Nothing runs this code.
part of schedule

// A due date never contradicts a reading, however old that is.
pub proof fn due_date_fits_reading(schedule: Schedule, history: History, today: Date, mark: Mark) {
  require history.marks.has(mark)

  spec due = schedule.due(history, today)

  // A job that was read past its miles had fallen due, unless it was done that day or later.
  claim if schedule.is_passed_by(mark) {
    due is some(it) and (it.date < mark.date or it.date == schedule.last_done.date)
  }

  // Its miles hadn't run out before a day when they still hadn't been passed.
  claim if due is some(it) and it.limit is :miles and it.date < mark.date <= today {
    any other in history.marks { other.date <= mark.date and schedule.is_passed_by(other) }
  }
}

// Once a reading is past a job's miles, nothing that's read on a later day changes its due date.
// Nor does the pace, or the day when it's worked out.
pub proof fn later_readings_keep_due_date(
  schedule: Schedule,
  past: Mark,
  history: History,
  today: Date,
  new_history: History,
  new_today: Date,
) {
  spec marks = history.marks
  spec new_marks = new_history.marks

  require marks.has(past) and (today == new_today or past.date <= today <= new_today)
  require odometer.agree_until(marks, new_marks, past.date)

  // The readings also limit the miles that a job counts from.
  spec was = Schedule { ..schedule, last_done: odometer.lowered_to_fit(marks, schedule.last_done) }
  spec now = Schedule {
    ..schedule,
    last_done: odometer.lowered_to_fit(new_marks, schedule.last_done),
  }

  claim if was.is_passed_by(past) { was.due(history, today) == now.due(new_history, new_today) }

  if was.is_passed_by(past) {
    odometer.later_marks_lower_nothing(marks, new_marks, past, schedule.last_done)
    prove now == was
    spec limit = was.due_miles() else never
    spec first = odometer.first_above(marks, limit) else never
    prove odometer.first_above(new_marks, limit) == first
    prove was.last_mark_before(marks, first.date) == was.last_mark_before(new_marks, first.date)
    prove was.date_passed(marks) == was.date_passed(new_marks)
  }
}

// The manager sees how many days early a job is beside the miles that it gives up, and the two
// never disagree: to within a mile, they're those days' driving and less than a day's more.
pub proof fn miles_agree_with_days(
  schedule: Schedule,
  history: History,
  today: Date,
  visit: Date,
  due: Due,
) {
  spec trend = history.trend
  spec start = max(trend.newest.date, schedule.last_done.date)

  require schedule.due(history, today) == due and start <= visit < due.date < last_date

  spec pace = trend.pace
  spec days_early = days_between(visit, due.date)
  spec given_up = schedule.miles_given_up(pace, visit, schedule.miles_on(trend, visit))
  claim (given_up + 1) * pace.days > days_early * pace.miles
  claim (given_up - 1) * pace.days < (days_early + 1) * pace.miles

  if schedule.due_miles() is some(limit) {
    spec left = limit - schedule.miles_on(trend, visit)
    prove limit > trend.newest.miles and schedule.date_passed(history.marks) is none
    prove if due.limit is :miles {
      (days_between(start, due.date) + 1) * pace.miles > (limit - trend.newest.miles) * pace.days
    }

    prove days_between(start, due.date) * pace.miles
      == days_between(start, visit) * pace.miles + days_early * pace.miles
    prove left * pace.days >= days_early * pace.miles >= pace.miles
    prove given_up <= left
    prove if due.limit is :miles { (left - 1) * pace.days < (days_early + 1) * pace.miles }
  }

  if schedule.calendar_date() is some(limit) {
    prove days_between(visit, limit) * pace.miles >= days_early * pace.miles
  }
}
