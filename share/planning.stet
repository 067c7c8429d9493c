// Gathers a van's jobs into one visit, apart from those that its booking covers.
import time { Date }
import ./details { Booking, Name }
import ./odometer { History, Mark, Miles, Trend, days_between }
import ./opening { ShutDays, is_shut, last_open_day }
import ./schedule { Due, Schedule }

// How many days after a visit a job may fall due, and still be brought forward to it.
pub type LookAhead = Int where 0 <= it <= 90, "Enter a whole number of days, from 0 to 90."

pub data Job { key id: Text, name: Name, schedule: Schedule }
pub data Forecast { job: Job, due: Due? }

// Where a job's `last_done` comes from.
pub type Origin = as_entered | visit | lowered(entered: Miles)

// src/fleet.stet starts from what the manager entered, and changes that in just two ways. Only a
// newer visit can make it later or higher. Only fitting it to the readings can make it lower, and
// that keeps its day.
pub fn Job.origin(self, entered: Mark) -> Origin {
  counted = @schedule.last_done
  if counted.date > entered.date or counted.miles > entered.miles { return :visit }
  if counted.date == entered.date and counted.miles < entered.miles {
    return :lowered(entered.miles)
  }

  :as_entered
}

// What the garage's shut days have done to a proposal's day.
pub type Placement =
  | on_own_day
  | moved_from(shut_day: Date)
  | stuck_on_shut_day  // There was no open day to move it to.

// A visit that's suggested. One that has happened is a state.Visit.
pub data Proposal { date: Date, jobs: List<Forecast>, placement: Placement = :on_own_day }

// The day that it would be on if the garage never shut.
spec fn Proposal.unmoved_date(self) -> Date {
  if @placement is :moved_from(shut_day) { shut_day } else { @date }
}

// What lies ahead for a van. The forecasts are in the order that they fall due.
pub data Plan {
  today: Date,
  trend: Trend,
  forecasts: List<Forecast>,
  proposal: Proposal?,
  booking: Booking?,
  offers: List<Forecast>,  // The jobs that are worth adding to the booking.
}

pub fn plan(
  jobs: [Job],
  history: History,
  today: Date,
  look_ahead: LookAhead,
  booking: Booking? = none,
  shut_days: ShutDays = [],
) -> Plan {
  claim result.today == today and result.trend == history.trend and result.booking == booking

  // Every job gets its estimate.
  claim is_permutation(result.forecasts, jobs.map(job => Forecast {
    job,
    due: job.schedule.due(history, today),
  }))

  claim every job in jobs {
    any forecast in result.forecasts { forecast.job == job }
  }

  // A booking never hides a job: one that it doesn't cover has a visit proposed in time.
  claim every forecast in result.forecasts {
    if forecast.due is some(due) and not forecast.is_covered(booking, today) {
      result.proposal is some(proposal) and proposal.date <= max(due.date, today)
    }
  }

  // The jobs are in the order that they fall due, and those with no date come last.
  claim every i in 1..result.forecasts.size {
    if result.forecasts[i].due is some(later) {
      result.forecasts[i - 1].due is some(earlier) and earlier.date <= later.date
    }
  }

  claim (result.proposal is none) == every forecast in result.forecasts {
    forecast.due is none or forecast.is_covered(booking, today)
  }

  // Before any move, the proposal is on the first due date of a job that isn't covered, or today if
  // that has passed.
  claim if result.proposal is some(proposal) {
    any forecast in result.forecasts {
      not forecast.is_covered(booking, today)
        and forecast.due is some(due)
        and proposal.unmoved_date() == max(due.date, today)
    }
      and every forecast in result.forecasts {
        if forecast.due is some(due) and not forecast.is_covered(booking, today) {
          proposal.unmoved_date() <= max(due.date, today)
        }
      }
  }

  // It's only moved off a shut day, and to an earlier one that's open.
  claim if result.proposal is some(proposal) and proposal.placement is :moved_from(shut) {
    is_shut(shut_days, shut) and proposal.date < shut and not is_shut(shut_days, proposal.date)
  }

  // If any day from today to then is open, the proposal is on the last of those.
  claim if result.proposal is some(proposal) {
    every date: Date {
      if today <= date <= proposal.unmoved_date() and not is_shut(shut_days, date) {
        date <= proposal.date and not is_shut(shut_days, proposal.date)
      }
    }
  }

  // Nobody is sent to a shut garage without being told.
  claim if result.proposal is some(proposal) {
    (proposal.placement is :stuck_on_shut_day) == is_shut(shut_days, proposal.date)
  }

  // It has just the jobs that aren't covered and fall due by the unmoved day or soon after, each
  // once.
  claim if result.proposal is some(proposal) {
    proposal.jobs == result.forecasts.filter(forecast => {
      not forecast.is_covered(booking, today)
        and forecast.due is some(due)
        and due.date.day_number() <= proposal.unmoved_date().day_number() + look_ahead
    })
  }

  // An overdue job is booked for today or proposed for today.
  claim every forecast in result.forecasts {
    if forecast.due is some(due) and due.date < today {
      (booking is some(booked) and booked.date == today and booked.job_ids.has(forecast.job.id))
        or (result.proposal is some(proposal)
          and proposal.date == today
          and proposal.jobs.has(forecast))
    }
  }

  // Nobody is sent to the garage on a day that has passed, or for nothing.
  claim if result.proposal is some(proposal) {
    proposal.date >= today and not proposal.jobs.is_empty()
  }

  // Until its day has passed, a booking is offered the other jobs that fall due then or soon after.
  claim if booking is some(booked) and booked.date >= today {
    result.offers == result.forecasts.filter(forecast => {
      not booked.job_ids.has(forecast.job.id)
        and forecast.due is some(due)
        and 0 <= due.date.day_number() - booked.date.day_number() <= look_ahead
    })
  } else {
    result.offers.is_empty()
  }

  var forecasts = jobs.map(job => Forecast { job, due: job.schedule.due(history, today) })
  forecasts.sort_by(forecast => forecast.days_after(today) else Int.max_value())
  prove every i in 1..forecasts.size {
    if forecasts[i].due is some(later) {
      forecasts[i - 1].due is some(earlier) and earlier.date.day_number() <= later.date.day_number()
    }
  }

  uncovered = forecasts.filter(forecast => not forecast.is_covered(booking, today))
  unmoved = propose(uncovered, today, look_ahead)
  if unmoved is some(found) {
    proof filter_twice(
      forecasts,
      forecast => not forecast.is_covered(booking, today),
      forecast => forecast.due is some(due)
        and due.date.day_number() <= found.date.day_number() + look_ahead,
    )
  }

  proposal = unmoved.map(it => it.moved_off(shut_days, today))
  offers = offers_for(booking, forecasts, today, look_ahead)
  Plan { today, trend: history.trend, forecasts, proposal, booking, offers }
}

// Compares a plan with the one that the van would get if the garage never shut.
pub proof fn shut_days_only_move_the_proposal(
  jobs: [Job],
  history: History,
  today: Date,
  look_ahead: LookAhead,
  booking: Booking?,
  shut_days: ShutDays,
) {
  spec usual = plan(jobs, history, today, look_ahead, booking: booking)
  spec planned = plan(jobs, history, today, look_ahead, booking: booking, shut_days: shut_days)

  claim planned.forecasts == usual.forecasts and planned.proposal?.jobs == usual.proposal?.jobs
  claim planned.booking == usual.booking and planned.offers == usual.offers
  claim if usual.proposal is some(proposal) and not is_shut(shut_days, proposal.date) {
    planned == usual
  }
}

proof fn filter_twice(all: [Forecast], first: fn(Forecast) -> Bool, second: fn(Forecast) -> Bool) {
  claim identical(all.filter(first).filter(second), all.filter(it => first(it) and second(it)))

  if all.size > 0 { filter_twice(all[..all.size - 1], first, second) }
}

pub fn Forecast.is_covered(self, booking: Booking?, today: Date) -> Bool {
  // The plan's claims call this too, so only this one would notice a wrong answer.
  claim result
    == (booking is some(it)
      and it.job_ids.has(@job.id)
      and (it.date == today
        or (it.date > today and not (@due is some(due) and it.date > due.date))))

  booked = booking else return false
  if booked.date < today or not booked.job_ids.has(@job.id) { return false }
  booked.date == today or @days_late(booked.date) is none
}

fn propose(forecasts: [Forecast], today: Date, look_ahead: LookAhead) -> Proposal? {
  claim (result is none) == every forecast in forecasts { forecast.due is none }
  claim if result is some(proposal) {
    (every forecast in forecasts {
      if forecast.due is some(due) { proposal.date <= max(due.date, today) }
    })
      and any forecast in forecasts {
        forecast.due is some(due) and proposal.date == max(due.date, today)
      }
  }

  claim if result is some(proposal) {
    proposal.jobs == forecasts.filter(forecast => {
      forecast.due is some(due) and due.date.day_number() <= proposal.date.day_number() + look_ahead
    })
  }

  earliest =
    try forecasts.filter_map(forecast => forecast.due?.date).min_by(date => date.day_number())
  date = max(earliest, today)
  jobs =
    forecasts.filter(forecast => forecast.days_after(date) is some(days) and days <= look_ahead)
  Proposal { date, jobs }
}

// A later day may be nearer, but the first job would be late for it, so a proposal only moves back.
fn Proposal.moved_off(self, shut_days: ShutDays, today: Date) -> Proposal {
  match last_open_day(shut_days, today, @date) {
    none => Proposal { date: @date, jobs: @jobs, placement: :stuck_on_shut_day }
    some(date) if date == @date => Proposal { date, jobs: @jobs }
    some(date) => Proposal { date, jobs: @jobs, placement: :moved_from(@date) }
  }
}

fn offers_for(
  booking: Booking?,
  forecasts: [Forecast],
  today: Date,
  look_ahead: LookAhead,
) -> List<Forecast> {
  booked = booking else return []
  if booked.date < today { return [] }
  forecasts.filter(forecast => {
    not booked.job_ids.has(forecast.job.id)
      and forecast.days_after(booked.date) is some(days)
      and 0 <= days <= look_ahead
  })
}

// How many days after `date` the job falls due. That's negative if it's overdue by then.
pub fn Forecast.days_after(self, date: Date) -> Int? { days_between(date, (try @due).date) }

// Returns none if `date` is in time, as any day is for a job with no due date.
pub fn Forecast.days_late(self, date: Date) -> Int? {
  claim (result is not none) == (@due is some(due) and due.date < date)
  claim if result is some(late) { @due is some(due) and due.date.plus_days(late) == date }

  days = try @days_after(date)
  if days < 0 { -days } else { none }
}

// What a job would give up on a day that's proposed or booked.
pub fn Plan.estimated_miles_given_up(self, forecast: Forecast, date: Date) -> Int {
  // Only a job that's done early gives up anything, and that's counted from the estimated odometer.
  claim if forecast.due is some(due) and due.date <= date {
    result == 0
  } else {
    odometer_then = forecast.job.schedule.miles_on(@trend, date)
    result == forecast.job.schedule.miles_given_up(@trend.pace, date, odometer_then)
  }

  if forecast.due is some(due) and due.date <= date { return 0 }
  schedule = forecast.job.schedule
  schedule.miles_given_up(@trend.pace, date, schedule.miles_on(@trend, date))
}

// What a job gives up at a visit that has happened, by the odometer then. That isn't known for a
// visit from before it was last done.
pub fn Plan.actual_miles_given_up(self, job: Job, visit: Mark) -> Int? {
  claim (result is none)
    == (visit.date < job.schedule.last_done.date or visit.miles < job.schedule.last_done.miles)
  claim result is none
    or result == job.schedule.miles_given_up(@trend.pace, visit.date, visit.miles)

  // No job gives up more than its whole interval.
  claim if result is some(miles) and job.schedule.every_miles is some(interval) {
    miles <= interval
  }

  last_done = job.schedule.last_done
  if visit.date < last_done.date or visit.miles < last_done.miles { return none }
  job.schedule.miles_given_up(@trend.pace, visit.date, visit.miles)
}

// The jobs, in an order that a new reading can't change.
pub fn Plan.jobs(self) -> List<Job> {
  @forecasts.map(forecast => forecast.job).sorted_by(job => job.id[..])
}

// In the order that they fall due.
pub fn Plan.booked_jobs(self) -> List<Forecast> {
  booking = @booking else return []
  @forecasts.filter(forecast => booking.job_ids.has(forecast.job.id))
}

pub fn Plan.booking_has_passed(self) -> Bool { @booking is some(booking) and booking.date < @today }

// A booking is late by the most days that any of its jobs is.
pub type BookingTrouble = passed | late(days: Int)

pub fn Plan.booking_trouble(self) -> BookingTrouble? {
  booking = try @booking
  if @booking_has_passed() { return :passed }
  :late(try @booked_jobs().filter_map(forecast => forecast.days_late(booking.date)).max())
}

// The earlier of the booked day and the proposed one.
pub fn Plan.first_day(self) -> Date? {
  [@booking?.date, @proposal?.date].filter_map(date => date).min()
}

// If the overdue jobs are all booked for today, the proposal is about others.
pub fn Plan.proposes_overdue_job(self) -> Bool {
  @proposal is some(proposal)
    and proposal.jobs.any(forecast => forecast.days_late(@today) is not none)
}

pub fn Plan.overdue_count(self) -> Int {
  @forecasts.count(forecast => forecast.due is some(due) and due.date < @today)
}

pub fn Plan.needs_reading(self) -> Bool { days_between(@trend.newest.date, @today) > 7 }
