// All about one van.
import icons { Icon }
import widgets/tabs
import ./mileage_chart { MileageChart }
import ../../src/visits
import ./service_log { PastVisits }
import ../../src/readings
import ./reading_form { ReadingForm }
import ./readings_table { ReadingsTable }
import ../../src/jobs
import ./jobs_table { JobsTable }
import ../../share/details { Booking }
import ../../share/planning { Plan }
import ../../src/account
import ../../src/fleet { VanSummary }
import ./booking_card { BookingCard }
import ./booking_forms { EditBookingDialog }
import ./layout { Shell }
import ./van_header { VanHeader }
import ./proposal_card { ProposalCard }
import ./visit_form { RecordVisitDialog }
import ./wording

table Tab  | label: Str {
  plan     | "Plan"
  readings | "Readings"
  log      | "Service log"
}

view VanScreen(id: Text, edit tab: Tab = :plan) at "/vans/{id}" in Shell {
  live van = await Server.fleet.one(id)
  live saved_jobs = await Server.jobs.list(id)
  live listed_readings = await Server.readings.list(id)
  live log = await Server.visits.log(id)
  live is_manager = await Server.account.is_manager()
  live may_manage = @is_manager and not @van.is_retired

  <title>{@van.details.name}</title>
  <VanHeader van={@van} may_manage={@may_manage}/>
  if not @van.is_retired { <Figures plan={@van.plan}/> }
  <tabs.Tabs
    id="van"
    class="screen-only"
    aria-label="About this van"
    items={Tab.all}
    selected={@tab}
    on.select={@tab = value}
  >
    view label(item) { {item.label} }
  </tabs.Tabs>
  <tabs.Panel id="van" class="stack van-panel">
    match @tab {
      :plan if @van.is_retired => <p class="empty">"Nothing is planned for a retired van."</p>
      :plan => {
        <NextVisits van={@van} may_manage={@may_manage}/>
        <JobsTable van={@van} saved_jobs={@saved_jobs} may_manage={@may_manage}/>
      }
      :log => <PastVisits van_id={id} log={@log} may_manage={@may_manage}/>
      :readings => {
        if not @van.is_retired {
          <div class="columns">
            <div class="card"><ReadingForm van={@van}/></div>
            <MileageChart plan={@van.plan} marks={@listed_readings.map(it => it.mark)}/>
          </div>
        }
        <ReadingsTable van_id={id} listed={@listed_readings}/>
      }
    }
  </tabs.Panel>
}

view Figures(plan: Plan) {
  live trend = plan.trend
  live overdue = plan.overdue_count()

  <dl class="stats">
    <div>
      <dt>"Odometer"</dt>
      <dd>{wording.miles(@trend.newest.miles)}</dd>
      <dd class.warning={plan.needs_reading()}>
        "Read {wording.from_today(@trend.newest.date, plan.today)}"
      </dd>
    </div>
    <div>
      <dt>"Each week"</dt>
      <dd>{wording.miles(@trend.pace.weekly_miles())}</dd>
      <dd>
        match @trend.basis {
          :readings => "From {@trend.pace.days} days of readings"
          :guess_in_first_week => "A guess, until there's a week of readings"
          :guess_after_gap => "A guess, because of a long gap in the readings"
        }
      </dd>
    </div>
    <div class="wide-only">
      <dt>"Recurring jobs"</dt>
      <dd>{plan.forecasts.size}</dd>
      if @overdue > 0 {
        <dd class="danger">"{@overdue} overdue"</dd>
      } else {
        <dd>"None overdue"</dd>
      }
    </div>
  </dl>
}

view NextVisits(van: VanSummary, may_manage: Bool) {
  // The booking that a form was opened on. If someone else ends it, the form keeps what was typed,
  // and saving it says what happened.
  var changing: Booking? = none
  var recording: Booking? = none

  if van.plan.booking is some(booking) {
    <BookingCard van={van} booking={booking} may_manage={may_manage}>
      if may_manage {
        <button on.click={@recording = booking}>"Record booked visit"</button>
        <button on.click={@changing = booking}>"Change booking"</button>
      }
      if van.plan.proposal is none { <PrintButton/> }
    </BookingCard>
  }
  if van.plan.proposal is some(proposal) {
    <ProposalCard plan={van.plan} proposal={proposal}><PrintButton/></ProposalCard>
  } else if van.plan.booking is none and not van.plan.forecasts.is_empty() {
    <p class="alert">"No visit is needed while this van stays parked."</p>
  }
  if @recording is some(opened) {
    <RecordVisitDialog
      van={van}
      booking={copy (van.plan.booking else opened)}
      on.close={@recording = none}
    />
  }
  if @changing is some(opened) {
    <EditBookingDialog
      van={van}
      booking={van.plan.booking else opened}
      on.close={@changing = none}
    />
  }
}

view PrintButton() {
  <button class="ghost wide-only" on.click={Window.print()}>
    <Icon name={icons.printer}/>"Print"
  </button>
}
