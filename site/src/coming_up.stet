// A van's booked and proposed visits in brief, for the first screen.
import ../../share/planning { Plan }
import ./booking_parts { BookingFlag, BookingMessage }
import ./date_tile { DateTile }
import ./wording

// The earlier one comes first.
pub view ComingUp(plan: Plan, shows_message: Bool = false) {
  live is_booking_first = plan.booking?.date == plan.first_day()

  if @is_booking_first { <Booked plan={plan} shows_message={shows_message}/> }
  if plan.proposal is some(proposal) {
    <div class="trip">
      <DateTile date={proposal.date} is_urgent={plan.proposes_overdue_job()}/>
      <div>
        <div class="row">
          <small class="kind muted">"Proposed"</small>
          if proposal.placement is :stuck_on_shut_day {
            <span class="badge warning">"The garage is shut that day"</span>
          }
        </div>
        <p class="next">{wording.trip(proposal.date, proposal.jobs, plan.today)}</p>
      </div>
    </div>
  } else if plan.booking is none {
    <p class="next">
      if plan.forecasts.is_empty() { "No jobs yet" } else { "Nothing is due while it's parked" }
    </p>
  }
  if not @is_booking_first { <Booked plan={plan} shows_message={shows_message}/> }
}

view Booked(plan: Plan, shows_message: Bool) {
  booking = plan.booking else return
  trouble = plan.booking_trouble()

  <div class="trip">
    <DateTile date={booking.date} is_booked={true} is_urgent={trouble is not none}/>
    <div>
      <div class="row">
        // A late booking's flag begins with the same word.
        if trouble is not some(:late(_)) { <small class="kind">"Booked"</small> }
        <BookingFlag trouble={trouble}/>
      </div>
      <p class="next">{wording.trip(booking.date, plan.booked_jobs(), plan.today)}</p>
      if shows_message { <BookingMessage text={booking.message}/> }
    </div>
  </div>
}
