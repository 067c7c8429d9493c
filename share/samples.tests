// The days, readings and schedules that tests are written with.
import time { Date }
import ./odometer { Day, Mark, Pace, Trend }
import ./schedule { MileInterval, MonthInterval, Schedule }

// Day 0 is March 1, 2027, when a scene starts.
pub fn day(offset: Int) -> Day {
  Date { year: 2027, month: 3, day: 1 }.plus_days(offset) else never
}

pub fn march(number: Int) -> Day { day(number - 1) }

pub fn mark(offset: Int, miles: Int) -> Mark { Mark { date: day(offset), miles } }

// A van that's at 50,000 miles on day 0.
pub const read_once: List<Mark> = [mark(0, 50_000)]

pub fn driving(daily_miles: Int) -> Trend {
  Trend { newest: mark(0, 50_000), pace: Pace { miles: daily_miles, days: 1 } }
}

pub fn repeating(miles: MileInterval?, months: MonthInterval?, last_done: Mark) -> Schedule {
  Schedule { every_miles: miles, every_months: months, last_done }
}
