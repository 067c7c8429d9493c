import ./odometer { day, mark }

// A van that's at 50,000 miles on day 0.
pub fn driving(daily_miles: Int) -> Trend {
  Trend { newest: mark(0, 50_000), pace: Pace { miles: daily_miles, days: 1 } }
}

pub fn repeating(miles: MileInterval?, months: MonthInterval?, last_done: Mark) -> Schedule {
  Schedule { every_miles: miles, every_months: months, last_done }
}

test "a job falls due by its miles or its months, whichever comes first" {
  oil = repeating(6_000, 2, mark(-28, 45_050))  // It's due at 51,050 miles, or on April 1.
  expect oil.due(driving(100), day(0)) == Due { date: day(10), limit: :miles }
  expect oil.due(driving(each(0, 10)), day(0)) == Due { date: day(31), limit: :months }
}

test "a month after January 31 is the end of February" {
  expect repeating(none, 1, mark(-29, 0)).calendar_date() == Date.of(2027, 2, 28)
}

test "a parked van's miles never run out, unless they already have" {
  expect repeating(1_001, none, mark(-30, 49_000)).due(driving(0), day(5)) is none
  expect repeating(1_000, none, mark(-30, 49_000)).due(driving(0), day(5))?.date == day(0)
}

test "a job that's past its miles fell due in the past, but not before it was last done" {
  oil = repeating(1_000, none, mark(-30, 48_750))
  expect oil.due(driving(100), day(0))?.date == day(-3)
  expect oil.due(driving(1), day(0))?.date == day(-30)
}

test "a van that was parked past a job's miles is overdue, even if it was read today" {
  parked = Trend { newest: mark(0, 50_000), pace: Pace { miles: 0, days: 28 } }
  expect repeating(1_000, none, mark(-90, 48_000)).due(parked, day(0))?.date == day(-28)
}

test "a job that was done since the newest reading counts from that day, and the reading's miles" {
  oil = repeating(1_000, none, mark(20, 49_700))
  expect oil.due(driving(100), day(each(20, 40)))?.date == day(27)
  expect [19, 20, 21].map(it => oil.miles_on(driving(100), day(it))) == [50_000, 50_000, 50_100]
}

// Today can be before that day, once the time zone has changed.
test "a job whose miles were reached before it was last done fell due that day" {
  oil = repeating(1_000, none, mark(1, each(48_000, 49_000)))
  expect oil.due(driving(100), day(each(0, 1, 9)))?.date == day(1)
}

test "a van that barely moves gets a date within the calendar" {
  crawling = Trend { newest: mark(0, 1), pace: Pace { miles: 1, days: 400 } }
  expect repeating(500_000, none, mark(0, 0)).due(crawling, day(0))?.date == last_date
}

test "the date by miles matches driving a day at a time" (interval: u8, miles: u8) {
  pace = Pace { miles: Int(miles) + 1, days: 7 }
  var days = 0
  while (days + 1) * pace.miles <= (Int(interval) + 1) * 7 { days += 1 }
  job = repeating(Int(interval) + 1, none, mark(-9, 500))
  expect job.due(Trend { newest: mark(-4, 500), pace }, day(0))?.date == day(days - 4)
}

test "an early job gives up the miles to whichever limit is nearer" {
  oil = repeating(6_000, 2, mark(-28, 45_050))
  expect oil.miles_given_up(driving(100).pace, day(4), 50_400) == 650
  expect oil.miles_given_up(driving(10).pace, day(4), 50_040) == 270
  expect oil.miles_given_up(driving(100).pace, day(9), 50_950) == 100
  expect oil.miles_given_up(driving(100).pace, day(10), each(51_000, 52_000)) == 0
  expect oil.miles_given_up(driving(10).pace, day(40), 50_400) == 0
}
