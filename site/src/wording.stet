// How figures and dates are put into words, the same on every screen.
import locale
import time { Date }
import ../../share/odometer { days_between }
import ../../share/planning { Forecast, Plan }
import ../../share/schedule { Schedule }
import ../../src/fleet { VanSummary }

pub fn miles(count: Int) -> Text { "{locale.number(count)} mi" }

pub fn days(count: Int) -> Text { count.with_noun("day", "days") }

// Leaves out this year.
pub fn date(day: Date, today: Date) -> Text {
  locale.date(day, if day.year == today.year { :month_and_day } else { :medium })
}

pub fn from_today(day: Date, today: Date) -> Text {
  match days_between(today, day) {
    0 => "today"
    1 => "tomorrow"
    -1 => "yesterday"
    count if count < 0 => "{roughly(-count)} ago"
    count => "in {roughly(count)}"
  }
}

fn roughly(count: Int) -> Text {
  if count <= 90 {
    days(count)
  } else if count < 730 {
    "{(count * 12 + 365 / 2) / 365} months"
  } else {
    "{(count + 365 / 2) / 365} years"
  }
}

pub fn interval(schedule: Schedule) -> Text {
  by_miles = schedule.every_miles.map(count => miles(count))
  by_months = schedule.every_months.map(count => count.with_noun("month", "months"))
  [by_miles, by_months].filter_map(part => part).join(" or ")
}

// A date that depends on the mileage is only an estimate, and says so.
pub fn due(forecast: Forecast, today: Date) -> Text {
  when = forecast.due else return "Not while it's parked"
  match (when.limit, forecast.job.schedule.due_miles()) {
    (:miles, some(limit)) => "About {date(when.date, today)}, at {miles(limit)}"
    else => "{date(when.date, today)}, by the calendar"
  }
}

// A trip to the garage, whether it's booked or proposed.
pub fn trip(day: Date, jobs: [Forecast], today: Date) -> Text {
  when = "Garage {from_today(day, today)}"
  if jobs.is_empty() { when } else { "{when}: {jobs.map(it => Text(it.job.name)).join(", ")}" }
}

pub fn newest_reading(plan: Plan) -> Text {
  "{miles(plan.trend.newest.miles)}, read {from_today(plan.trend.newest.date, plan.today)}"
}

pub fn drivers(van: VanSummary) -> Text {
  if van.drivers.is_empty() { return "No driver yet" }
  locale.list(van.drivers.map(driver => driver.name))
}
