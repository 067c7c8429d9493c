import ./samples { day, driving, history_of, mark, repeating }

test "a job falls due by its miles or its months, whichever comes first" {
  oil = repeating(6_000, 2, mark(-28, 45_050))  // It's due at 51,050 miles, or on April 1.
  expect oil.due(driving(100), day(0)) == Due { date: day(10), limit: :miles }
  expect oil.due(driving(each(0, 10)), day(0)) == Due { date: day(31), limit: :months }
}

test "a month after January 31 is the end of February" {
  expect repeating(none, 1, mark(-29, 0)).calendar_date() == Date.of(2027, 2, 28)
}

test "a parked van's miles never run out, unless they already have" {
  expect repeating(1_001, none, mark(-30, 49_000)).due(driving(0), day(5)) is none
  expect repeating(1_000, none, mark(-30, 49_000)).due(driving(0), day(5))?.date == day(0)
}

test "a job that's past its miles fell due on the way there, whatever the van's pace is now" {
  oil = repeating(1_000, none, mark(-30, 48_750))
  expect oil.due(driving(each(1, 100)), day(0))?.date == day(-6)
}

test "months that ran out sooner come before miles that were passed" {
  (miles, due_on, limit) = each((1_000, -30, Limit.miles), (1_200, -28, Limit.months))
  oil = repeating(miles, 1, mark(-59, 48_000))
  expect oil.due(driving(100), day(0)) == Due { date: day(due_on), limit }
}

test "a van that was parked past a job's miles is overdue, even if it was read today" {
  parked = history_of([mark(-28, 50_000), mark(0, 50_000)], 700)
  expect parked.trend.pace == Pace { miles: 0, days: 28 }
  expect repeating(1_000, none, mark(-90, 48_000)).due(parked, day(0))?.date == day(-59)
}

test "a job that was done since the newest reading counts from that day, and the reading's miles" {
  oil = repeating(1_000, none, mark(20, 49_700))
  expect oil.due(driving(100), day(each(20, 40)))?.date == day(27)
  expect [19, 20, 21].map(it => oil.miles_on(driving(100).trend, day(it)))
    == [50_000, 50_000, 50_100]
}

// Today can be before that day, once the time zone has changed.
test "a job whose miles were reached before it was last done fell due that day" {
  oil = repeating(1_000, none, mark(1, each(48_000, 49_000)))
  expect oil.due(driving(100), day(each(0, 1, 9)))?.date == day(1)
}

test "miles that were read after today, since the time zone changed, are due today" {
  (reading, due_on) = each((mark(1, 50_000), 0), (mark(2, 50_001), 0), (mark(1, 51_000), -5))
  history = history_of([reading], 700)
  expect repeating(1_000, none, mark(-11, 49_000)).due(history, day(0))?.date == day(due_on)
}

test "a van that barely moves gets a date within the calendar" {
  crawling = history_of([mark(-400, 0), mark(0, 1)], 0)
  expect repeating(500_000, none, mark(0, 0)).due(crawling, day(0))?.date == last_date
}

test "the date by miles matches driving a day at a time" (interval: u8, miles: u8) {
  pace = Pace { miles: Int(miles) + 1, days: 7 }
  var days = 0
  while (days + 1) * pace.miles <= (Int(interval) + 1) * 7 { days += 1 }
  job = repeating(Int(interval) + 1, none, mark(-9, 500))
  expect job.due(history_of([mark(-4, 500)], pace.miles), day(0))?.date == day(days - 4)
}

type FewDays = Int where 0 <= it <= 9
type FewMiles = Int where 0 <= it <= 30

// Goes through the days in order, as the rule is worded.
fn slow_day_passed(readings: [(Int, Int)], done: (Int, Int), limit: Int) -> Int? {
  var before = done
  for today in 0..=9 {
    highest = readings.filter(it => it.0 == today).map(it => it.1).max() else continue
    if highest <= limit {
      if (today, highest) > before { before = (today, highest) }
      continue
    }

    if today <= done.0 { return done.0 }
    (days, miles) = (today - before.0, highest - before.1)
    var within = 0
    while before.1 * days + (within + 1) * miles <= limit * days { within += 1 }
    return before.0 + within
  }

  none
}

test "the day that a job's miles were passed matches a slow model" (
  drawn: List<(FewDays, FewMiles)>,
  done: (FewDays, FewMiles),
  interval: FewMiles,
) {
  readings = drawn.map(it => (Int(it.0), Int(it.1)))
  passed = slow_day_passed(readings, (done.0, done.1), done.1 + interval + 1) else return
  marks = drawn.map(it => mark(it.0, it.1))
  history = history_of(marks, 700)
  job = repeating(interval + 1, none, mark(done.0, done.1))
  expect job.due(history, day(9)) == Due { date: day(passed), limit: :miles }
}

test "of a day's readings and a service, the highest counts on both sides of a job's miles" {
  marks = [mark(-20, 10), mark(-20, 400), mark(0, 900), mark(0, 1_400), mark(0, 1_100)]
  history = history_of(marks, 700)
  (done, due_on) =
    each((mark(-30, 0), -8), (mark(-20, 300), -8), (mark(-20, 600), -10), (mark(-10, 400), -4))
  expect repeating(1_000 - done.miles, none, done).due(history, day(0))?.date == day(due_on)
}

test "an early job gives up the miles to whichever limit is nearer" {
  oil = repeating(6_000, 2, mark(-28, 45_050))
  expect oil.miles_given_up(driving(100).trend.pace, day(4), 50_400) == 650
  expect oil.miles_given_up(driving(10).trend.pace, day(4), 50_040) == 270
  expect oil.miles_given_up(driving(100).trend.pace, day(9), 50_950) == 100
  expect oil.miles_given_up(driving(100).trend.pace, day(10), each(51_000, 52_000)) == 0
  expect oil.miles_given_up(driving(10).trend.pace, day(40), 50_400) == 0
}
