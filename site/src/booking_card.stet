// A van's booking: how early or late each of its jobs would be, and what's worth adding to it.
import calls
import icons { Icon }
import locale
import time { Date }
import widgets/dialog
import ../../share/details { Booking }
import ../../share/planning { Forecast }
import ../../src/bookings
import ../../src/fleet { VanSummary }
import ./booking_parts { BookingFlag, BookingMessage, EarlyOrLate }
import ./date_tile { DateTile }
import ./wording

// The children are its other buttons.
pub view BookingCard(van: VanSummary, booking: Booking, may_manage: Bool, children: view()) {
  live decision = calls.deciding_on(van.plan.booking)
  live plan = van.plan
  live trouble = van.plan.booking_trouble()

  fn cancel() {
    is_sure = await dialog.confirm(
      "Cancel the booking for {wording.date(booking.date, @plan.today)}?",
      detail: "Remember to tell the garage.",
      accept: "Cancel it",
      decline: "Keep it",
      is_destructive: true,
    )

    if is_sure { await Server.bookings.cancel(van.id, @decision.seen) }
  }

  <article class="card stack booking" aria-label="Booked visit">
    <div class="row">
      <DateTile date={booking.date} is_booked={true} is_urgent={@trouble is not none}/>
      <hgroup>
        <div class="row">
          <h2>"Booked visit {wording.from_today(booking.date, @plan.today)}"</h2>
          <BookingFlag trouble={@trouble}/>
        </div>
        <p>"Booked for {locale.date(booking.date, :full)}"</p>
      </hgroup>
      <div class="row end screen-only">
        children()
        if may_manage {
          <button class="ghost" on.click={await cancel()}>"Cancel booking"</button>
        }
      </div>
    </div>
    if @trouble is some(:passed) {
      <p class="alert warning">
        "This booking no longer counts. A manager has to record it, move it or cancel it."
      </p>
    }
    <BookingMessage text={booking.message}/>
    if booking.job_ids.is_empty() {
      <p class="muted">"No recurring jobs are booked."</p>
    } else {
      <ul class="list booked-jobs">
        for forecast in @plan.booked_jobs() key forecast.job.id {
          <li>
            <JobName forecast={forecast} today={@plan.today}/>
            <EarlyOrLate plan={@plan} forecast={forecast} date={booking.date}/>
          </li>
        }
      </ul>
    }
    if may_manage and not @plan.offers.is_empty() {
      <div class="offers screen-only">
        <h3>"Due soon after"</h3>
        <ul class="list">
          for forecast in @plan.offers key forecast.job.id {
            <li>
              <JobName forecast={forecast} today={@plan.today}/>
              <EarlyOrLate plan={@plan} forecast={forecast} date={booking.date} is_chosen={false}/>
              <button
                class="small"
                aria-label="Add {forecast.job.name} to the booking"
                on.click={await Server.bookings.add_job(van.id, @decision.seen, forecast.job.id)}
              >
                <Icon name={icons.plus}/>"Add"
              </button>
            </li>
          }
        </ul>
      </div>
    }
  </article>
}

view JobName(forecast: Forecast, today: Date) {
  <div><strong>{forecast.job.name}</strong><small>{wording.due(forecast, today)}</small></div>
}
