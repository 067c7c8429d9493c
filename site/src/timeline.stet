// A van's next twelve weeks, drawn as a road. Each day that has jobs due is a dot, and a band runs
// from the proposed visit to the last job that it gathers. A calendar marks the booked day.
import icons { Icon }
import locale
import time { Date }
import ../../share/odometer { days_between }
import ../../share/planning { Forecast, Plan }
import ./wording

const days_shown = 84

// How far along the road a date is, in percent. What's overdue is at the start.
fn position(date: Date, today: Date) -> F64 {
  F64(days_between(today, date).clamp(0, days_shown)) * 100.0 / F64(days_shown)
}

// Jobs that would be drawn on top of each other share a dot.
fn jobs_by_day(plan: Plan) -> Map<Date, List<Forecast>> {
  var days = Map<Date, List<Forecast>>()
  for forecast in plan.forecasts {
    due = forecast.due else continue
    if days_between(plan.today, due.date) > days_shown { continue }
    days.get_or_insert(max(due.date, plan.today), []).push(forecast)
  }

  days
}

pub view Timeline(plan: Plan) {
  <div class="road" class.urgent={plan.proposes_overdue_job()}>
    if plan.proposal is some(proposal) and days_between(plan.today, proposal.date) <= days_shown {
      start = position(proposal.date, plan.today)
      end = position(proposal.jobs.last()?.due?.date else proposal.date, plan.today)
      <span class="band" style.left="{start}%" style.width="{end - start}%"></span>
      <span class="garage" style.left="{start}%"><Icon name={icons.wrench}/></span>
    }
    if plan.booking is some(booking) and 0 <= days_between(plan.today, booking.date) <= days_shown {
      <span class="booked-day" style.left="{position(booking.date, plan.today)}%">
        <Icon name={icons.calendar_check}/>
      </span>
    }
    for date, forecasts in jobs_by_day(plan) key date.day_number() {
      label = forecasts.map(it => "{it.job.name}: {wording.due(it, plan.today)}").join(". ")
      <span
        class="dot"
        class.gathered={
          plan.proposal is some(proposal) and forecasts.any(it => proposal.jobs.has(it))
        }
        class.covered={forecasts.all(it => it.is_covered(plan.booking, plan.today))}
        style.left="{position(date, plan.today)}%"
        role="img"
        aria-label={label}
        data-tip={label}
      ></span>
    }
  </div>
}

pub view TimelineAxis(today: Date) {
  <div class="axis" aria-hidden="true">
    for days in [0, 21, 42, 63, 84] {
      date = today.plus_days(days) else continue
      <span style.left="{position(date, today)}%">
        if days == 0 { "Today" } else { "{locale.date(date, :month_and_day)}" }
      </span>
    }
  </div>
}
