// The days, readings and schedules that tests are written with.
import time { Date }
import ./odometer
import ./odometer { Day, History, Mark }
import ./schedule { MileInterval, MonthInterval, Schedule }

// Day 0 is March 1, 2027, when a scene starts.
pub fn day(offset: Int) -> Day {
  Date { year: 2027, month: 3, day: 1 }.plus_days(offset) else never
}

pub fn march(number: Int) -> Day { day(number - 1) }

pub fn mark(offset: Int, miles: Int) -> Mark { Mark { date: day(offset), miles } }

// A van that has been read just once, at 50,000 miles on day 0, and so goes by its guess.
pub fn driving(daily_miles: Int) -> History { history_of([mark(0, 50_000)], daily_miles * 7) }

pub fn history_of(marks: [Mark], weekly_guess: Int) -> History {
  odometer.history(marks, weekly_guess) else panic("every van has a reading")
}

pub fn repeating(miles: MileInterval?, months: MonthInterval?, last_done: Mark) -> Schedule {
  Schedule { every_miles: miles, every_months: months, last_done }
}
