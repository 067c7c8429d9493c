// Booking a visit, and changing the booking.
import editing { Draft }
import widgets/toasts
import ../../share/details { Booking }
import ../../share/odometer { Day }
import ../../share/planning { Plan }
import ../../src/bookings
import ../../src/fleet { VanSummary }
import ./booking_parts { EarlyOrLate }
import ./forms { FormButtons, FormDialog }
import ./job_checklist { JobChecklist, without_deleted }
import ./layout { Field }

pub view NewBookingDialog(van: VanSummary, on.close) {
  var draft = Draft<Booking>.blank().preset((edit new) => {
    if van.plan.proposal is some(proposal) {
      if Day.of(proposal.date) is some(date) { new.date.set(date) }
      new.job_ids.set(proposal.jobs.map(it => it.job.id))
    }
  })

  <FormDialog title="Book a visit" on.close={on.close()}>
    <form
      edits={edit @draft}
      key={van.id}
      on.submit={
        await Server.bookings.add(van.id, form)
        toasts.show("{van.details.name} is booked.", kind: :success)
        on.close()
      }
    >
      <BookingFields plan={van.plan} booking={edit @draft}/>
      <FormButtons submit="Save booking" on.cancel={on.close()}/>
    </form>
  </FormDialog>
}

pub view EditBookingDialog(van: VanSummary, booking: Booking, on.close) {
  var draft = Draft.of(booking)

  <FormDialog title="Change the booking" on.close={on.close()}>
    <form
      edits={edit @draft}
      key={van.id}
      on.submit={
        await Server.bookings.update(van.id, form)
        on.close()
      }
    >
      <BookingFields plan={van.plan} booking={edit @draft}/>
      <FormButtons submit="Save booking" on.cancel={on.close()}/>
    </form>
  </FormDialog>
}

view BookingFields(plan: Plan, edit booking: Draft<Booking>) {
  live jobs = plan.forecasts.map(it => it.job)
  live ticked = @booking.job_ids.value() else []
  live shown_ticks = without_deleted(@ticked, @jobs)

  // The draft is sent as it is, and merged with other managers' changes, so the draft is mended.
  task untick_deleted_jobs {
    run while @shown_ticks != @ticked

    @booking.job_ids.set(copy @shown_ticks)
  }

  <Field label="Day" type="date" value={edit @booking.date} required autofocus/>
  <JobChecklist
    legend="Jobs"
    hint="A repair can be booked with none."
    forecasts={plan.forecasts}
    job_ids={edit @booking.job_ids}
  >
    view figure(forecast, is_ticked) {
      if @booking.date.value() is some(date) {
        <EarlyOrLate plan={plan} forecast={forecast} date={date} is_chosen={is_ticked}/>
      }
    }
  </JobChecklist>
  <Field label="Message for drivers" value={edit @booking.message} autocomplete="off"/>
}
