// Entering an odometer reading.
import widgets/dialog
import widgets/toasts
import ../../share/odometer { Day, Mark, Miles }
import ../../share/planning { Plan }
import ../../src/fleet { VanSummary }
import ../../src/readings
import ./layout { Field }
import ./wording

pub view ReadingForm(van: VanSummary) {
  var is_for_earlier_day = false

  // Returns false if the person thinks again.
  fn save(miles: Miles, date: Day?) -> Bool {
    mark = Mark { date: date else van.plan.today, miles }
    newest = van.plan.trend.newest
    if not await is_meant(van.plan, mark) { return false }
    _ = await Server.readings.add(van.id, miles, date)
    if mark.date == newest.date and miles < newest.miles {
      toasts.show(
        "Saved, but that day's {wording.miles(newest.miles)} counts until it's removed.",
        kind: :warning,
      )
    } else {
      toasts.show("Saved {wording.miles(miles)} for {van.details.name}.", kind: :success)
    }

    true
  }

  <form
    class="reading-form"
    aria-label="Reading for {van.details.name}"
    on.submit={
      is_saved = await save(form)
      if is_saved {
        form.reset()
        @is_for_earlier_day = false
      }
    }
  >
    <Field
      label="Odometer reading"
      class="odometer"
      name="miles"
      inputmode="numeric"
      required
      autocomplete="off"
    />
    <fieldset name="date">
      if @is_for_earlier_day { <Field label="Read on" name="date" type="date" required/> }
    </fieldset>
    <div class="row">
      <button class="primary">"Save reading"</button>
      <button
        type="button"
        class="link end"
        on.click={@is_for_earlier_day = not @is_for_earlier_day}
      >
        if @is_for_earlier_day { "It's for today" } else { "It's for an earlier day" }
      </button>
    </div>
  </form>
}

// An extra digit would make every job overdue and block tomorrow's reading, so this asks first.
pub fn is_meant(plan: Plan, mark: Mark) -> Bool {
  newest = plan.trend.newest
  if not mark.is_far_beyond(newest) { return true }
  await dialog.confirm(
    "Is {wording.miles(mark.miles)} right?",
    detail: "That's {wording.miles(mark.miles - newest.miles)} more than was read {wording.from_today(newest.date, plan.today)}.",
    accept: "Yes, save it",
    decline: "Let me check",
  )
}
