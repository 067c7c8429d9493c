// When a recurring job falls due, and what's lost by doing it sooner.
import time { Date }
import ./odometer { History, Mark, Pace, Trend, days_between }

part schedule_proofs

pub type MileInterval = Int where 1 <= it <= 500_000, "Enter whole miles, from 1 to 500,000."
pub type MonthInterval = Int where 1 <= it <= 240, "Enter whole months, from 1 to 240."

pub data Schedule { every_miles: MileInterval?, every_months: MonthInterval?, last_done: Mark }

// Which of a job's two limits runs out first.
pub type Limit = miles | months

pub data Due { date: Date, limit: Limit }

// A due date that's past the calendar's end is brought forward to it.
const last_date = Date { year: 9999, month: 12, day: 31 }

pub fn Schedule.due_miles(self) -> Int? { @last_done.miles + (try @every_miles) }

spec fn Schedule.is_passed_by(self, mark: Mark) -> Bool {
  @every_miles is some(miles) and mark.miles > @last_done.miles + miles
}

pub fn Schedule.calendar_date(self) -> Date? {
  @last_done.date.plus_months(try @every_months) else last_date
}

// A job's estimate runs on from the newest reading's miles. If it was done since that reading, the
// days before it was done don't count against it.
fn Schedule.start_of_estimate(self, trend: Trend) -> Date {
  max(trend.newest.date, @last_done.date)
}

// Estimates the odometer, as this job counts it.
pub fn Schedule.miles_on(self, trend: Trend, date: Date) -> Int {
  // The plan's claims call this too, so only this one would notice a wrong answer.
  spec covered = result - trend.newest.miles
  spec days = max(0, days_between(max(trend.newest.date, @last_done.date), date))
  claim covered * trend.pace.days <= days * trend.pace.miles < (covered + 1) * trend.pace.days

  trend.newest.miles + trend.pace.miles_between(@start_of_estimate(trend), date)
}

// The last day on which the van is expected to be within the job's miles.
fn Schedule.mileage_date(self, history: History, today: Date) -> Date? {
  trend = history.trend
  miles_left = (try @due_miles()) - trend.newest.miles
  start = @start_of_estimate(trend)

  // A reading is past the job's miles, so they ran out on the way there.
  if @date_passed(history.marks) is some(date) { return @due_by_now(date, today) }

  // The newest reading is exactly at them, so the job is due even if the van is parked.
  if miles_left == 0 { return @due_by_now(start, today) }

  // They're still ahead, so it depends on the pace.
  if trend.pace.miles == 0 { return none }
  start.plus_days(miles_left * trend.pace.days / trend.pace.miles) else last_date
}

// A change of time zone can leave a reading dated after today, but miles that it has reached are
// due today at the latest. If it has left the job last done after today too, that day is the limit.
fn Schedule.due_by_now(self, reached_on: Date, today: Date) -> Date {
  min(reached_on, max(today, @last_done.date))
}

// Estimates when the van went past the job's miles, if a reading shows that it has. This assumes
// even driving between the marks on either side, so it doesn't depend on how the van is driven now.
fn Schedule.date_passed(self, marks: [Mark]) -> Date? {
  claim never panics
  claim (result is none) == every mark in marks { not @is_passed_by(mark) }
  claim if result is some(date) { date >= @last_done.date }
  claim if result is some(date) {
    every mark in marks {
      not @is_passed_by(mark) or date < mark.date or date == @last_done.date
    }
  }

  claim if result is some(date) {
    every mark in marks {
      mark.date <= date or any other in marks { other.date <= mark.date and @is_passed_by(other) }
    }
  }

  limit = try @due_miles()
  past = try odometer.first_above(marks, limit)
  if past.date <= @last_done.date { return @last_done.date }

  within = @last_mark_before(marks, past.date)
  pace = Pace { miles: past.miles - within.miles, days: days_between(within.date, past.date) }
  days = (limit - within.miles) * pace.days / pace.miles
  prove 0 <= days < pace.days
  within.date.plus_days(days) else never
}

// The newest reading from before `date`, or else the job's last service if that's newer.
fn Schedule.last_mark_before(self, marks: [Mark], date: Date) -> Mark {
  claim result == @last_done or (marks.has(result) and result.date < date)
  claim result.is_as_new_as(@last_done)
  claim every mark in marks { mark.date >= date or result.is_as_new_as(mark) }

  odometer.newest(marks.filter(mark => mark.date < date) + [@last_done]) else never
}

// Returns none for a job that goes only by miles, on a van that isn't moving toward them.
pub fn Schedule.due(self, history: History, today: Date) -> Due? {
  spec trend = history.trend
  spec start = max(trend.newest.date, @last_done.date)

  // It's never before the job was last done.
  claim if result is some(due) { due.date >= @last_done.date }

  // It's never after the job's months have run out.
  claim if @every_months is some(months) and @last_done.date.plus_months(months) is some(limit) {
    result is some(due) and due.date <= limit
  }

  // It has come, if a reading has reached the job's miles. Otherwise a van that keeps its pace
  // hasn't passed them by then.
  claim if @every_miles is some(miles) {
    left = @last_done.miles + miles - trend.newest.miles
    match result {
      some(due) if left <= 0 => due.date <= max(today, @last_done.date)
      some(due) => days_between(start, due.date) * trend.pace.miles <= left * trend.pace.days
      none => left > 0 and trend.pace.miles == 0
    }
  }

  // It's no sooner than it has to be: one more day would go past the limit that it names.
  claim if result is some(due) and due.date < last_date {
    match due.limit {
      :months => @every_months is some(months) and @last_done.date.plus_months(months) == due.date
      :miles => @every_miles is some(miles)
        and (trend.newest.miles >= @last_done.miles + miles
          or (any mark in history.marks { @is_passed_by(mark) })
          or (days_between(start, due.date) + 1) * trend.pace.miles
            > (@last_done.miles + miles - trend.newest.miles) * trend.pace.days)
    }
  }

  match (@mileage_date(history, today), @calendar_date()) {
    (some(by_miles), some(by_months)) if by_months <= by_miles => Due {
      date: by_months,
      limit: :months,
    }
    (some(date), _) => Due { date, limit: :miles }
    (none, some(date)) => Due { date, limit: :months }
    (none, none) => none
  }
}

// How much further the van could have gone before the job fell due, if it's done on `date` at
// `miles`. Less than a day's driving counts as nothing, since that's the day when it's due.
pub fn Schedule.miles_given_up(self, pace: Pace, date: Date, miles: Int) -> Int {
  claim result >= 0

  // It's the miles to whichever limit is nearer. Those to a date are what the van would cover.
  spec to_mileage = @every_miles.map(interval => @last_done.miles + interval - miles)
  spec to_date = @every_months.map(months => {
    days_between(date, @last_done.date.plus_months(months) else last_date) * pace.miles / pace.days
  })

  claim match (to_mileage, to_date) {
    (some(left), _) if left * pace.days < pace.miles => result == 0
    (some(left), some(covered)) => result == max(0, min(left, covered))
    (some(only), none) | (none, some(only)) => result == max(0, only)
    (none, none) => result == 0
  }

  by_miles = @due_miles().map(due => due - miles)
  if by_miles is some(left) and left < pace.miles.ceil_div(pace.days) { return 0 }
  by_months = @calendar_date().map(due => pace.miles_between(date, due))
  max(0, [by_miles, by_months].filter_map(left => left).min() else 0)
}
