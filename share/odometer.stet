// What a van's readings say: whether they fit together, and how much it's driven.
import time { Date }

pub type Miles = Int where 0 <= it <= 9_999_999, "Enter whole miles, from 0 to 9,999,999."
pub type Day = Date where it.year >= 1980, "Enter a date in 1980 or later."

// What an odometer showed on a day.
pub data Mark { date: Day, miles: Miles }

// Returns a mark that would make the odometer run backward, if `new` were true as well. It picks
// the one that sets the limit, so that a refusal can say what would be accepted.
pub fn contradiction(marks: [Mark], new: Mark) -> Mark? {
  claim (result is none) == every mark in marks {
    (if mark.date < new.date { mark.miles <= new.miles })
      and (if mark.date > new.date { mark.miles >= new.miles })
  }

  higher_before = marks.filter(mark => mark.date < new.date and mark.miles > new.miles)
  if higher_before.max_by(mark => mark.miles) is some(highest) { return highest }
  lower_after = marks.filter(mark => mark.date > new.date and mark.miles < new.miles)
  lower_after.min_by(mark => mark.miles)
}

// Of one day's marks, the highest counts as the newest.
pub spec fn Mark.is_as_new_as(self, other: Mark) -> Bool {
  @date > other.date or (@date == other.date and @miles >= other.miles)
}

pub fn newest(marks: [Mark]) -> Mark? {
  claim (result is none) == marks.is_empty()
  claim if result is some(last) {
    marks.has(last) and every mark in marks { last.is_as_new_as(mark) }
  }

  marks.max_by(mark => (mark.date.day_number(), mark.miles))
}

// The first day's highest.
fn oldest(marks: [Mark]) -> Mark? { marks.min_by(mark => (mark.date.day_number(), -mark.miles)) }

// The highest of the first day that was read past `miles`.
pub fn first_above(marks: [Mark], miles: Int) -> Mark? {
  claim (result is none) == every mark in marks { mark.miles <= miles }
  claim if result is some(first) {
    marks.has(first) and first.miles > miles and every mark in marks {
      (if mark.date < first.date { mark.miles <= miles })
        and (if mark.date == first.date { mark.miles <= first.miles })
    }
  }

  oldest(marks.filter(mark => mark.miles > miles))
}

fn next_after(marks: [Mark], date: Date) -> Mark? { oldest(marks.filter(mark => mark.date > date)) }

// Whether the van can have done `miles` by `date`: it has been read at that many, and it already
// had been by each later day that has a mark.
pub spec fn can_have_reached(marks: [Mark], date: Date, miles: Int) -> Bool {
  (any mark in marks { mark.miles >= miles }) and every later in marks {
    later.date <= date or any mark in marks { mark.date <= later.date and mark.miles >= miles }
  }
}

// Lowers the miles that someone gave for a day, if the marks show that they can't be right.
pub fn lowered_to_fit(marks: [Mark], said: Mark) -> Mark {
  require not marks.is_empty()
  claim result.date == said.date and result.miles <= said.miles
  claim can_have_reached(marks, said.date, result.miles)
  claim result == said or not can_have_reached(marks, said.date, result.miles + 1)

  next = next_after(marks, said.date)
  by_then = marks.filter(mark => not (next is some(limit) and mark.date > limit.date))
  highest = by_then.max_by(mark => mark.miles) else never
  Mark { ..said, miles: min(said.miles, highest.miles) }
}

pub spec fn agree_until(marks: [Mark], others: [Mark], date: Date) -> Bool {
  (every mark in marks { mark.date > date or others.has(mark) })
    and every mark in others { mark.date > date or marks.has(mark) }
}

// Once a mark is above the miles that were said, as lowered, later days can't change how far
// they're lowered.
pub proof fn later_marks_lower_nothing(marks: [Mark], others: [Mark], above: Mark, said: Mark) {
  require marks.has(above) and agree_until(marks, others, above.date)
  require lowered_to_fit(marks, said).miles < above.miles
  claim lowered_to_fit(others, said) == lowered_to_fit(marks, said)

  spec lowered = lowered_to_fit(marks, said).miles
  prove can_have_reached(others, said.date, lowered)
  prove if lowered < said.miles { not can_have_reached(others, said.date, lowered + 1) }
}

pub fn days_between(earlier: Date, later: Date) -> Int {
  // Claims count days with this too, so only this one would notice if it were off.
  claim earlier.plus_days(result) == later

  later.day_number() - earlier.day_number()
}

// Whether getting here from `earlier` would take over 1,000 miles a day.
fn Mark.is_far_beyond(self, earlier: Mark) -> Bool {
  @miles - earlier.miles > 1_000 * max(1, days_between(earlier.date, @date))
}

// Returns a mark next to `new` that's so far from it that one of them is probably a slip.
pub fn distant_neighbor(marks: [Mark], new: Mark) -> Mark? {
  if newest(marks.filter(mark => mark.date <= new.date)) is some(previous) {
    if new.is_far_beyond(previous) { return previous }
    if previous.date == new.date and previous.is_far_beyond(new) { return previous }
  }

  next = try next_after(marks, new.date)
  if next.is_far_beyond(new) { next } else { none }
}

// Four whole weeks, so that weekends count as much as they should.
const recent_days = 28

// Over less than a week, one long day would set the pace.
const least_days = 7

// A reading that's older than this only sets the pace if no newer one can, and the manager's guess
// is no faster.
const stale_days = 56

pub type Span = Int where 1 <= it <= 3_652_425  // The calendar has no more days than this.

// So many miles in so many days. It's kept as a fraction, so that rounding can't delay a due date.
pub data Pace { miles: Miles, days: Span }

pub fn Pace.weekly_miles(self) -> Int { (@miles * 7 + @days / 2) / @days }

// The whole miles that are covered from `start` to `end`, or 0 if `end` is earlier.
pub fn Pace.miles_between(self, start: Date, end: Date) -> Int {
  max(0, days_between(start, end)) * @miles / @days
}

fn Pace.is_slower_than(self, other: Pace) -> Bool { @miles * other.days < other.miles * @days }

// Where a pace comes from.
pub type Basis = readings | guess_in_first_week | guess_after_gap

// Where an odometer was last seen, and how fast it's climbing.
pub data Trend { newest: Mark, pace: Pace, basis: Basis = :readings }

fn trend(marks: [Mark], weekly_guess: Miles) -> Trend? {
  claim (result is none) == marks.is_empty()
  claim result?.newest == newest(marks)

  // The manager's guess stands in until the readings span a week.
  claim if result is some(found) and every mark in marks { mark.miles <= found.newest.miles } {
    (found.basis is :guess_in_first_week)
      == every mark in marks { days_between(mark.date, found.newest.date) < 7 }
  }

  // From then on, it only stands in for a slower pace from over eight weeks back.
  claim if result is some(found) and found.basis is :guess_after_gap {
    (every mark in marks { not (7 <= days_between(mark.date, found.newest.date) <= 56) })
      and any first in marks {
        days = days_between(first.date, found.newest.date)
        days > 56
          and begins_recent_mileage(first, marks, found.newest.date)
          and (found.newest.miles - first.miles) * 7 < weekly_guess * days
      }
  }

  claim if result is some(found) and found.basis is not :readings {
    found.pace == Pace { miles: weekly_guess, days: 7 }
  }

  // Otherwise, the pace is what the van has covered since its recent mileage began.
  claim if result is some(found) and found.basis is :readings {
    any first in marks {
      begins_recent_mileage(first, marks, found.newest.date)
        and found.pace.miles == found.newest.miles - first.miles
        and found.pace.days == days_between(first.date, found.newest.date)
    }
  }

  // Driving from over eight weeks ago is left out whenever newer readings span a week.
  claim if result is some(found) {
    found.pace.days >= 7 and every mark in marks {
      age = days_between(mark.date, found.newest.date)
      age < 7 or found.pace.days <= max(age, 56)
    }
  }

  // Only recent readings can show that a van is slower than its manager thinks, so a gap never puts
  // a job off.
  claim if result is some(found) and found.pace.miles * 7 < weekly_guess * found.pace.days {
    any mark in marks { 7 <= days_between(mark.date, found.newest.date) <= 56 }
  }

  last = try newest(marks)
  guess = Pace { miles: weekly_guess, days: 7 }
  match measured_pace(marks, last) {
    none => Trend { newest: last, pace: guess, basis: :guess_in_first_week }
    some(pace) if pace.days > stale_days and pace.is_slower_than(guess) => Trend {
      newest: last,
      pace: guess,
      basis: :guess_after_gap,
    }
    some(pace) => Trend { newest: last, pace }
  }
}

// That's the last mark from at least 28 days before `end`, or else the highest from the oldest day
// in the eight weeks before it.
spec fn begins_recent_mileage(first: Mark, marks: [Mark], end: Date) -> Bool {
  if days_between(first.date, end) >= 28 {
    every mark in marks {
      days_between(mark.date, end) < 28 or first.is_as_new_as(mark)
    }
  } else {
    every mark in marks {
      days_between(mark.date, end) > 56
        or first.date < mark.date
        or (first.date == mark.date and first.miles >= mark.miles)
    }
  }
}

fn measured_pace(marks: [Mark], last: Mark) -> Pace? {
  first = try start_of_recent_mileage(marks, last.date)
  Pace { miles: try Miles.of(last.miles - first.miles), days: days_between(first.date, last.date) }
}

fn start_of_recent_mileage(marks: [Mark], end: Date) -> Mark? {
  claim (result is none) == every mark in marks { days_between(mark.date, end) < 7 }
  claim if result is some(first) {
    marks.has(first) and begins_recent_mileage(first, marks, end)
  }

  usable = marks.filter(mark => days_between(mark.date, end) >= least_days)
  fresh = marks.filter(mark => least_days <= days_between(mark.date, end) <= stale_days)
  old_enough = marks.filter(mark => recent_days <= days_between(mark.date, end) <= stale_days)
  newest(old_enough) else oldest(fresh) else newest(usable)
}

// Estimates the odometer. For a day before the newest reading, this gives that reading.
pub fn Trend.miles_on(self, date: Date) -> Int {
  // It's the whole miles that the van has covered, if it has kept its pace.
  spec covered = result - @newest.miles
  spec days = max(0, days_between(@newest.date, date))
  claim covered * @pace.days <= days * @pace.miles < (covered + 1) * @pace.days

  @newest.miles + @pace.miles_between(@newest.date, date)
}

// A van's readings, and the trend that runs on from the newest. Only the trend is sent to the page.
pub type History { pub readonly marks: List<Mark>, pub readonly trend: Trend }
  claim newest(@marks) == @trend.newest

pub fn history(take marks: List<Mark>, weekly_guess: Miles) -> History? {
  claim result?.trend == trend(marks, weekly_guess)
  claim if result is some(it) { identical(it.marks, marks) }

  found = try trend(marks, weekly_guess)
  History { marks, trend: found }
}
