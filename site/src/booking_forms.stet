// Booking a visit, and changing the booking.
import editing { Draft }
import widgets/toasts
import ../../share/details { Booking }
import ../../share/odometer { Day }
import ../../share/planning { Plan }
import ../../src/bookings
import ../../src/fleet { VanSummary }
import ./booking_parts { EarlyOrLate }
import ./forms { FormButtons, FormDialog }
import ./layout { Field }

pub view NewBookingDialog(van: VanSummary, on.close) {
  var draft = Draft<Booking>.blank().preset((edit new) => {
    if van.plan.proposal is some(proposal) {
      if Day.of(proposal.date) is some(date) { new.date.set(date) }
      new.job_ids.set(proposal.jobs.map(it => it.job.id))
    }
  })

  <FormDialog title="Book a visit" on.close={on.close()}>
    <form
      edits={edit @draft}
      key={van.id}
      on.submit={
        await Server.bookings.add(van.id, form)
        toasts.show("{van.details.name} is booked.", kind: :success)
        on.close()
      }
    >
      <BookingFields plan={van.plan} booking={edit @draft}/>
      <FormButtons submit="Save booking" on.cancel={on.close()}/>
    </form>
  </FormDialog>
}

pub view EditBookingDialog(van: VanSummary, booking: Booking, on.close) {
  var draft = Draft.of(booking)

  <FormDialog title="Change the booking" on.close={on.close()}>
    <form
      edits={edit @draft}
      key={van.id}
      on.submit={
        await Server.bookings.update(van.id, form)
        on.close()
      }
    >
      <BookingFields plan={van.plan} booking={edit @draft}/>
      <FormButtons submit="Save booking" on.cancel={on.close()}/>
    </form>
  </FormDialog>
}

view BookingFields(plan: Plan, edit booking: Draft<Booking>) {
  live ticked = @booking.job_ids.value() else []
  live shown_ticks = @ticked.filter(id => plan.forecasts.any(it => it.job.id == id))

  // A deleted job's box has gone, so nobody could clear its tick, and the form couldn't be saved.
  task untick_deleted_jobs {
    run while @shown_ticks != @ticked

    @booking.job_ids.set(copy @shown_ticks)
  }

  <Field label="Day" type="date" value={edit @booking.date} required autofocus/>
  <fieldset>
    <legend>"Jobs"</legend>
    for forecast in plan.forecasts key forecast.job.id {
      <div class="row">
        <label>
          <input type="checkbox" value={forecast.job.id} checked={edit @booking.job_ids}/>
          {forecast.job.name}
        </label>
        if @booking.date.value() is some(date) {
          <EarlyOrLate
            plan={plan}
            forecast={forecast}
            date={date}
            is_chosen={@ticked.has(forecast.job.id)}
          />
        }
      </div>
    }
    <small class="muted">"A repair can be booked with none."</small>
  </fieldset>
  <Field label="Message for drivers" value={edit @booking.message} autocomplete="off"/>
}
