// A van's proposed visit, and what each of its jobs gives up.
import locale
import time { Date }
import ../../share/planning { Forecast, Plan, Proposal }
import ./date_tile { DateTile }
import ./wording

// The children are its buttons.
pub view ProposalCard(plan: Plan, proposal: Proposal, children: view()) {
  live given_up =
    proposal.jobs.sum(forecast => plan.estimated_miles_given_up(forecast, proposal.date))

  <article class="card stack proposal" aria-label="Proposed visit">
    <div class="row">
      <DateTile date={proposal.date} is_urgent={plan.proposes_overdue_job()}/>
      <hgroup>
        <h2>"Garage visit {wording.from_today(proposal.date, plan.today)}"</h2>
        <p>
          "Proposed for {locale.date(proposal.date, :full)}, at about {wording.miles(plan.trend.miles_on(proposal.date))}"
        </p>
      </hgroup>
      <div class="row end screen-only">children()</div>
    </div>
    match proposal.placement {
      :on_own_day => {}
      :moved_from(shut) => <div class="alert shut">
        "Moved from {locale.date(shut, :full)}, when the garage is shut."
      </div>
      :stuck_on_shut_day => <div class="alert warning shut">
        "The garage is shut that day, but waiting for it to open would make this visit late."
      </div>
    }
    <ul class="list">
      for forecast in proposal.jobs key forecast.job.id {
        <ProposedJob plan={plan} date={proposal.date} forecast={forecast}/>
      }
    </ul>
    <div class="row total">
      <span>"{proposal.jobs.size.with_noun("job", "jobs")} in one trip"</span>
      <span class="end">"{wording.miles(@given_up)} given up in all"</span>
    </div>
  </article>
}

view ProposedJob(plan: Plan, date: Date, forecast: Forecast) {
  days_early = forecast.days_after(date) else return
  given_up = plan.estimated_miles_given_up(forecast, date)
  schedule = forecast.job.schedule

  <li>
    <div>
      <strong>{forecast.job.name}</strong><small>{wording.due(forecast, plan.today)}</small>
      if plan.booking is some(booking)
          and booking.job_ids.has(forecast.job.id)
          and not plan.booking_has_passed() {
        <small class="also-booked">
          "Also booked for {wording.date(booking.date, plan.today)}"
        </small>
      }
    </div>
    <Wear
      used={schedule.miles_on(plan.trend, date) - schedule.last_done.miles}
      given_up={given_up}
    />
    <span class="verdict">
      if days_early < 0 {
        <span class="badge danger timing">"{wording.days(-days_early)} overdue"</span>
      } else if days_early == 0 {
        <span class="badge primary timing">"Due that day"</span>
      } else {
        <strong class="timing">"Gives up {wording.miles(given_up)}"</strong>
        <small>"{wording.days(days_early)} early"</small>
      }
    </span>
  </li>
}

// A thousand miles is a lot for an oil change and little for a timing belt, so this shows the share
// of the job's interval that has been used by the visit.
view Wear(used: Int, given_up: Int) {
  percent = if given_up == 0 { 100 } else { max(0, used) * 100 / (max(0, used) + given_up) }

  <span class="wear wide-only">
    <span class="bar"><span style.width="{percent}%"></span></span>
    "{percent}% used"
  </span>
}
