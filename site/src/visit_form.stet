// Recording what was done at the garage.
import calls
import editing { Draft }
import widgets/toasts
import ../../share/details { Booking }
import ../../share/odometer { Mark }
import ../../share/planning { Job, Plan }
import ../../src/fleet { VanSummary }
import ../../src/visits { Report }
import ./forms { FormButtons, FormDialog }
import ./job_checklist { JobChecklist, without_deleted }
import ./layout { Field }
import ./mileage_check { is_meant, marks_around }
import ./wording

// With a booking, this records the booked visit, and only its jobs start out ticked. Neither the
// proposed jobs nor the mileage are filled in, so that an estimate can't be saved as a fact.
pub view RecordVisitDialog(van: VanSummary, booking: Booking? = none, on.close) {
  live decision = calls.deciding_on(van.plan.jobs())
  live booking_decision = calls.deciding_on(booking)
  var draft = Draft<Report>.blank().preset((edit new) => {
    if odometer.Day.of(van.plan.today) is some(today) { new.date.set(today) }
    if booking is some(booked) {
      if booked.date < van.plan.today { new.date.set(booked.date) }
      new.job_ids.set(booked.job_ids)
    }
  })

  fn save(report: Report) {
    (seen, seen_booking) = (copy @decision.seen, copy @booking_decision.seen)
    mark = Mark { date: report.date, miles: report.miles }
    marks = await marks_around(van, mark.date)
    if not await is_meant(marks, mark, van.plan.today) { return }

    // Mending the draft would count as an edit, and stop an untouched form following its booking.
    done = Report { ..report, job_ids: without_deleted(report.job_ids, seen.value) }
    if booking is none {
      _ = await Server.visits.record(van.id, seen, done)
    } else {
      _ = await Server.visits.record_booked(van.id, seen_booking, seen, done)
    }

    toasts.show("The visit is in the log.", kind: :success)
    await on.close()
  }

  <FormDialog
    title={if booking is none { "Record a visit" } else { "Record the booked visit" }}
    on.close={on.close()}
  >
    <form edits={edit @draft} key={van.id} on.submit={await save(form)}>
      if booking is some(booked) {
        <p class="muted">
          "Saving ends the booking for {wording.date(booked.date, van.plan.today)}."
        </p>
      } else if van.plan.booking is some(other) {
        <p class="alert">
          "The booking for {wording.date(other.date, van.plan.today)} will stay. If this was that visit, use Record booked visit instead."
        </p>
      }
      <div class="pair">
        <Field label="Day" type="date" value={edit @draft.date} required/>
        <Field
          label="Odometer then"
          hint="Last read at {wording.miles(van.plan.trend.newest.miles)}"
          inputmode="numeric"
          value={edit @draft.miles}
          required
          autofocus
        />
      </div>
      <JobChecklist
        legend="What was done"
        forecasts={van.plan.forecasts}
        job_ids={edit @draft.job_ids}
      >
        view figure(forecast, is_ticked) {
          if @draft.date.value() is some(date) and @draft.miles.value() is some(miles) {
            <GivenUp
              plan={van.plan}
              job={forecast.job}
              visit={Mark { date, miles }}
              is_ticked={is_ticked}
            />
          }
        }
      </JobChecklist>
      <Field label="Other work" value={edit @draft.other_work}/>
      <div class="pair">
        <Field label="Garage" value={edit @draft.garage}/>
        <Field label="Cost" inputmode="decimal" value={edit @draft.cost}/>
      </div>
      <Field label="Note" hint="Drivers don't see the cost or the note." value={edit @draft.note}/>
      <FormButtons submit="Save visit" on.cancel={on.close()}/>
    </form>
  </FormDialog>
}

view GivenUp(plan: Plan, job: Job, visit: Mark, is_ticked: Bool) {
  if plan.actual_miles_given_up(job, visit) is some(miles) and miles > 0 {
    verb = if is_ticked { "Gives" } else { "Would give" }
    <small class="end given-up" class.muted={not is_ticked}>
      "{verb} up {wording.miles(miles)}"
    </small>
  }
}
