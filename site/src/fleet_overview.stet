// A manager's first screen: every van, in the order that they need the garage.
import icons { Icon }
import locale
import ../../share/odometer { days_between }
import ../../share/planning { Plan }
import ../../src/fleet { VanSummary }
import ./coming_up { ComingUp }
import ./plate { Plate }
import ./timeline { Timeline, TimelineAxis }
import ./van_forms { NewVanDialog }
import ./wording
import ./zone_prompt { ZonePrompt }

pub view FleetOverview(vans: [VanSummary]) {
  var is_adding = false
  live retired = vans.filter(van => van.is_retired)
  live in_service = vans.filter(van => not van.is_retired).sorted_by(van => urgency(van.plan))

  <title>"Fleet"</title>
  <header>
    <hgroup>
      <h1>"Fleet"</h1>
      if vans.first() is some(van) { <p>{locale.date(van.plan.today, :full)}</p> }
    </hgroup>
    <button class="primary" on.click={@is_adding = true}>
      <Icon name={icons.plus}/>"Add a van"
    </button>
  </header>
  <ZonePrompt/>
  if @in_service.first() is some(first) {
    <Totals plans={@in_service.map(van => van.plan)}/>
    <section>
      <div class="lane heading">
        <h2>"Garage visits"</h2><TimelineAxis today={first.plan.today}/>
      </div>
      for van in @in_service { <VanLane van={van}/> }
      <p class="muted legend">
        "Each dot is a day when a job falls due. The shaded ones are proposed for one trip, at the wrench. The green squares are covered by the booking, at the calendar."
      </p>
    </section>
  } else {
    <div class="empty">
      <Icon name={icons.truck}/>
      <h2>"No vans yet"</h2>
      <p>
        "Add a van, give it its recurring jobs and choose its drivers. Their readings do the rest."
      </p>
    </div>
  }
  if not @retired.is_empty() {
    <details>
      <summary>{@retired.size.with_noun("retired van", "retired vans")}</summary>
      <ul class="list">
        for van in @retired {
          <li><a href="/vans/{van.id}?tab=log">{van.details.name}</a></li>
        }
      </ul>
    </details>
  }
  if @is_adding { <NewVanDialog on.close={@is_adding = false}/> }
}

fn urgency(plan: Plan) -> (Int, Int) {
  date = plan.first_day() else return (Int.max_value(), 0)
  (days_between(plan.today, date), -plan.overdue_count())
}

// How many jobs each of a van's visits in the next 30 days has. One that's booked too late counts
// only where it's proposed.
fn job_counts_soon(plan: Plan) -> List<Int> {
  var counts = List<Int>()
  if plan.booking is some(booking) and 0 <= days_between(plan.today, booking.date) <= 30 {
    counts.push(plan.forecasts.count(it => it.is_covered(plan.booking, plan.today)))
  }

  if plan.proposal is some(proposal) and days_between(plan.today, proposal.date) <= 30 {
    counts.push(proposal.jobs.size)
  }

  counts
}

view Totals(plans: [Plan]) {
  live overdue = plans.sum(plan => plan.overdue_count())
  live unread = plans.count(plan => plan.needs_reading())
  live soon = plans.map(job_counts_soon).filter(counts => not counts.is_empty())
  live trips_saved = @soon.sum(counts => counts.sum(jobs => max(0, jobs - 1)))

  <dl class="stats">
    <div><dt>"Overdue jobs"</dt><dd class.danger={@overdue > 0}>{@overdue}</dd></div>
    <div><dt>"Vans due within 30 days"</dt><dd>{@soon.size}</dd></div>
    <div><dt>"Trips their visits save"</dt><dd>{@trips_saved}</dd></div>
    <div><dt>"Vans that need a reading"</dt><dd class.warning={@unread > 0}>{@unread}</dd></div>
  </dl>
}

view VanLane(van: VanSummary) {
  live plan = van.plan
  live overdue = @plan.overdue_count()

  <div class="lane van">
    <div class="about">
      <div>
        <div class="row">
          <a href="/vans/{van.id}">{van.details.name}</a>
          <Plate text={van.details.plate}/>
          if @overdue > 0 { <span class="badge danger">"{@overdue} overdue"</span> }
          if @plan.needs_reading() { <span class="badge warning">"Needs a reading"</span> }
        </div>
        <small class="muted">"{wording.newest_reading(@plan)} · {wording.drivers(van)}"</small>
      </div>
      <ComingUp plan={@plan}/>
    </div>
    <Timeline plan={@plan}/>
  </div>
}
