// The days of the week when the garage is shut.
import json { Json }
import time { Date }

pub table Weekday | label: Str {
  monday          | "Monday"
  tuesday         | "Tuesday"
  wednesday       | "Wednesday"
  thursday        | "Thursday"
  friday          | "Friday"
  saturday        | "Saturday"
  sunday          | "Sunday"
}

pub Weekday is Json

pub type ShutDays = List<Weekday>
  where it.size <= 6, "Leave at least one day open, so that visits can be proposed for it."

pub proof fn some_day_is_open(shut_days: ShutDays) {
  claim any day: Weekday { not shut_days.has(day) }
}

pub fn is_shut(shut_days: ShutDays, date: Date) -> Bool {
  shut_days.has(Weekday.all[date.weekday() - 1])
}

// The last day from `first` to `last` on which the garage is open.
pub fn last_open_day(shut_days: ShutDays, first: Date, last: Date) -> Date? {
  claim if result is some(open) { first <= open <= last and not is_shut(shut_days, open) }
  claim every date: Date {
    if first <= date <= last and not is_shut(shut_days, date) {
      result is some(open) and date <= open
    }
  }

  var date = last
  while date >= first {
    if not is_shut(shut_days, date) { return date }
    date = try date.plus_days(-1)
  }

  none
}
