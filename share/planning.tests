import ./opening { Weekday }
import ./samples { day, driving, mark, repeating }

// At 100 miles a day from 50,000, this falls due `miles / 100` days after day 0.
fn due_in(name: Name, miles: Int) -> Job {
  Job { id: name, name, schedule: repeating(30_000 + miles, none, mark(-300, 20_000)) }
}

fn proposal_of(planned: Plan) -> (Date, List<Text>) {
  proposal = planned.proposal else panic("there's no proposal")
  (
    proposal.date,
    proposal.jobs.map(it => "{it.job.name} {planned.estimated_miles_given_up(it, proposal.date)}"),
  )
}

test "the visit is on the earliest date, and gathers up to the look-ahead's last day" {
  jobs = [due_in("Belt", 3_200), due_in("Tires", 3_199), due_in("Oil", 1_050)]
  expect proposal_of(plan(jobs, driving(100), day(0), 21)) == (day(10), ["Oil 0", "Tires 2199"])
}

test "jobs that tie go together, even with no look-ahead" {
  jobs = [due_in("Oil", 500), due_in("Tires", 599), due_in("Belt", 600)]
  expect proposal_of(plan(jobs, driving(100), day(0), 0)) == (day(5), ["Oil 0", "Tires 0"])
}

test "an overdue job is proposed for today, and the look-ahead counts from today" {
  planned = plan(
    [due_in("Tires", 2_100), due_in("Oil", -5_000), due_in("Belt", 50)],
    driving(100),
    day(0),
    21,
  )
  expect proposal_of(planned) == (day(0), ["Oil 0", "Belt 0", "Tires 2100"])
  expect planned.overdue_count() == 1
}

test "a job becomes overdue while nobody enters a reading" {
  planned = plan([due_in("Oil", 500), due_in("Tires", 1_000)], driving(100), day(8), 21)
  expect proposal_of(planned) == (day(8), ["Oil 0", "Tires 200"])
}

test "the jobs are listed as they fall due, and one with no date stays out of the visit" {
  yearly = Job { id: "1", name: "Inspection", schedule: repeating(none, 12, mark(-336, 20_000)) }
  planned = plan([due_in("Belt", 1), yearly, due_in("Oil", 0)], driving(0), day(0), 90)
  expect planned.forecasts.map(it => Text(it.job.name)) == ["Oil", "Inspection", "Belt"]
  expect proposal_of(planned) == (day(0), ["Oil 0", "Inspection 0"])
}

test "there's no visit if nothing has a date" {
  expect plan([], driving(100), day(0), 21).proposal is none
  expect plan([due_in("Oil", 500)], driving(0), day(0), 21).proposal is none
}

test "any jobs and readings can be planned, on any day" (
  jobs: List<Job>,
  marks: List<Mark>,
  guess: odometer.Miles,
  today: Date,
  days: LookAhead,
  shut_days: ShutDays,
) {
  history = odometer.history(marks, guess) else return
  planned = plan(jobs, history, today, days, shut_days: shut_days)
  date = planned.proposal?.date else today
  for forecast in planned.forecasts { expect planned.estimated_miles_given_up(forecast, date) >= 0 }
}

// ## With a booking

fn booked_for(offset: Int, job_ids: List<Text>) -> Booking {
  Booking { date: day(offset), job_ids }
}

// Oil is due on day 10, Tires on day 20 and Belt on day 70.
fn plan_around(booking: Booking, today: Int = 0, look_ahead: LookAhead = 21) -> Plan {
  jobs = [due_in("Belt", 7_000), due_in("Tires", 2_000), due_in("Oil", 1_000)]
  plan(jobs, driving(100), day(today), look_ahead, booking: booking)
}

test "a booking covers its jobs up to their due date, and a later one leaves them proposed" {
  expect proposal_of(plan_around(booked_for(each(0, 10), ["Oil", "Tires"])))
    == (day(70), ["Belt 0"])
  expect proposal_of(plan_around(booked_for(11, ["Oil", "Tires"]))) == (day(10), ["Oil 0"])
  expect plan_around(booked_for(10, ["Oil", "Tires", "Belt"])).proposal is none
}

test "a booking for today covers an overdue job, and one that has passed covers nothing" {
  booking = booked_for(11, ["Oil", "Tires"])
  expect proposal_of(plan_around(booking, today: 11)) == (day(70), ["Belt 0"])
  expect proposal_of(plan_around(booking, today: 12)) == (day(12), ["Oil 0", "Tires 800"])
}

test "a booked job is late by so many days, or else gives up so many miles" {
  planned = plan_around(booked_for(8, ["Oil"]))
  oil = planned.forecasts[0]
  expect [9, 10, 11].map(it => oil.days_late(day(it))) == [none, none, some(1)]
  expect [9, 10, 11].map(it => planned.estimated_miles_given_up(oil, day(it))) == [100, 0, 0]
}

test "a booking is in trouble once its day has passed, or by the days of its latest job" {
  trouble =
    plan_around(booked_for(25, ["Tires", "Oil", "Belt"]), today: each(0, 25)).booking_trouble()
  expect trouble is some(:late(15))
  expect plan_around(booked_for(25, ["Oil"]), today: 26).booking_trouble() is some(:passed)
  expect plan_around(booked_for(10, ["Oil", "Tires"])).booking_trouble() is none
  expect plan_around(booked_for(25, [])).booking_trouble() is none
}

test "a job with no due date is never late" {
  planned = plan([due_in("Oil", 500)], driving(0), day(0), 21, booking: booked_for(365, ["Oil"]))
  oil = planned.forecasts[0]
  expect oil.days_late(day(365)) is none and oil.is_covered(planned.booking, day(0))
  expect planned.estimated_miles_given_up(oil, day(365)) == 500
}

test "a booking is offered the jobs that fall due from its day to the end of the look-ahead" {
  (booked_on, today, look_ahead, offered) = each(
    (10, 0, 10, "Oil Tires"),
    (10, 0, 9, "Oil"),
    (11, 0, 10, "Tires"),
    (8, 8, 21, "Oil Tires"),
    (8, 9, 21, ""),
  )

  planned = plan_around(booked_for(booked_on, []), today: today, look_ahead: look_ahead)
  expect planned.offers.map(it => it.job.id).join(" ") == offered
}

type Offset = Int where -4 <= it <= 8
type FewDays = Int where 0 <= it <= 4

test "a booked van's proposal is the one that it would get with just the jobs that aren't covered" (
  drawn: List<(Offset, Bool)>,
  booked_on: Offset,
  days: FewDays,
) {
  var jobs = List<Job>(), uncovered = List<Job>(), booking = booked_for(booked_on, [])
  for i, (due_on, is_booked) in drawn {
    job = due_in("{i}", due_on * 100)
    if is_booked { booking.job_ids.push(job.id) }
    if not (is_booked and (booked_on == 0 or 0 < booked_on <= due_on)) { uncovered.push(job) }
    jobs.push(job)
  }

  expect plan(jobs, driving(100), day(0), days, booking: booking).proposal
    == plan(uncovered, driving(100), day(0), days).proposal
}

// ## With shut days
// Day 0 is a Monday.

fn oil_proposal(due_on: Int, today: Int, shut_days: ShutDays) -> Proposal {
  planned = plan([due_in("Oil", due_on * 100)], driving(100), day(today), 21, shut_days: shut_days)
  planned.proposal else panic("there's no proposal")
}

test "a job that's due on Sunday is proposed for Friday, since Monday would be late" {
  proposal = oil_proposal(13, each(0, 11), [:saturday, :sunday])
  expect proposal.date == day(11) and proposal.placement == :moved_from(day(13))
}

test "a visit stays on its shut day once the last open one has passed" {
  (due_on, today, proposed_on) = each((13, 12, 13), (12, 12, 12), (3, 12, 12), (3, 13, 13))
  proposal = oil_proposal(due_on, today, [:saturday, :sunday])
  expect proposal.date == day(proposed_on) and proposal.placement is :stuck_on_shut_day
}

test "the search for an open day stops at the calendar's first day" {
  first = Date { year: 0, month: 1, day: 1 }
  expect last_open_day([:saturday], first, first) is none
}

test "no visit is proposed before its job was last done, even from the calendar's first day" {
  first = Date { year: 0, month: 1, day: 1 }
  planned = plan([due_in("Oil", -100)], driving(100), first, 21, shut_days: [:saturday])
  expect planned.proposal?.date == day(-300)
}

test "in any week, a visit is on the nearest open day that hasn't passed and isn't late" {
  for week in 0..127 {
    shut = [0, 1, 2, 3, 4, 5, 6].filter(offset => (week >> offset) & 1 == 1)
    shut_days = ShutDays.of(shut.map(offset => Weekday.all[offset])) else never
    for today in 0..7 {
      for due_on in today - 1..=today + 14 {
        unmoved = max(due_on, today)
        open = List.filled_by(15, i => unmoved - 7 + i).filter(it => not shut.has(it.floor_mod(7)))
        nearest_first = open.sorted_by(it => ((it - unmoved).abs(), it))
        allowed = nearest_first.first_where(it => it == today or today < it <= due_on)

        proposal = oil_proposal(due_on, today, shut_days)
        expect proposal.date == day(allowed else unmoved)
        expect proposal.placement == match allowed {
          none => Placement.stuck_on_shut_day
          some(offset) if offset == unmoved => :on_own_day
          some(_) => :moved_from(day(unmoved))
        }
      }
    }
  }
}
