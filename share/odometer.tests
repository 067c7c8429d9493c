import ./samples { day, mark }

test "a reading has to lie between the earlier days' and the later days'" {
  marks = [mark(-5, 500), mark(-20, 200), mark(-10, 300), mark(-1, 600)]
  expect contradiction(marks, mark(-7, each(300, 400, 500))) is none
  expect contradiction(marks, mark(-7, each(0, 299))) == mark(-10, 300)
  expect contradiction(marks, mark(-7, each(501, 900))) == mark(-5, 500)
}

test "one day's readings may come in any order, and the highest counts" {
  expect contradiction([mark(0, 500)], mark(0, each(400, 600))) is none
  expect newest([mark(0, 500), mark(0, 600), mark(0, 550), mark(-1, 400)]) == mark(0, 600)
}

test "miles are lowered to the next day's highest reading, or else to the newest" {
  marks = [mark(0, 900), mark(-5, 50), mark(-5, 500), mark(-9, 40)]
  expect lowered_to_fit(marks, mark(-7, 800)) == mark(-7, 500)
  expect lowered_to_fit(marks, mark(3, 950)) == mark(3, 900)
  possible = each(mark(-7, 500), mark(-7, 10), mark(-5, 800))
  expect lowered_to_fit(marks, possible) == possible
}

test "a reading is far beyond another if it means over 1,000 miles a day" {
  (days, most) = each((0, 1_000), (1, 1_000), (3, 3_000))
  expect not mark(days, 500 + most).is_far_beyond(mark(0, 500))
  expect mark(days, 501 + most).is_far_beyond(mark(0, 500))
}

test "the pace is measured from the last reading that's four weeks older than the newest" {
  marks = [mark(-2, 9_400), mark(-90, 0), mark(-30, 8_000), mark(-31, 7_000), mark(-29, 8_900)]
  expect trend(marks, 1) == Trend { newest: mark(-2, 9_400), pace: Pace { miles: 1_400, days: 28 } }
}

test "the pace goes back over eight weeks only if the newer readings don't span one" {
  (gap, nearer, span) = each((56, 7, 56), (57, 7, 7), (57, 6, 57))
  marks = [mark(-90, 0), mark(-gap, 100), mark(-nearer, 200), mark(0, 900)]
  expect trend(marks, 1)?.pace.days == span
}

test "the guess stands in until the readings span a week" {
  expect trend([], 350) is none
  expect trend([mark(-6, 0), mark(0, 900)], 350) == Trend {
    newest: mark(0, 900),
    pace: Pace { miles: 350, days: 7 },
    basis: :guess_in_first_week,
  }

  expect trend([mark(-7, 0), mark(-7, 60), mark(0, 900)], 350)?.pace == Pace { miles: 840, days: 7 }
}

test "after a gap of over eight weeks, the guess stands in just if it's faster" {
  marks = [mark(-70, 0), mark(-6, 6_000), mark(0, 7_000)]
  expect trend(marks, 701)
    == Trend { newest: mark(0, 7_000), pace: Pace { miles: 701, days: 7 }, basis: :guess_after_gap }
  expect trend(marks, each(0, 700))
    == Trend { newest: mark(0, 7_000), pace: Pace { miles: 7_000, days: 70 } }
  expect trend(marks + [mark(each(-7, -56), 6_000)], 10_000)?.basis == Basis.readings
}

test "an estimate runs on from the newest reading" {
  steady = Trend { newest: mark(-2, 1_000), pace: Pace { miles: 100, days: 3 } }
  expect [-9, -2, 0, 1].map(offset => steady.miles_on(day(offset))) == [1_000, 1_000, 1_066, 1_100]
  expect steady.pace.weekly_miles() == 233
}
