// Entering an odometer reading.
import widgets/toasts
import ../../share/odometer
import ../../share/odometer { Day, Mark, Miles }
import ../../src/fleet { VanSummary }
import ../../src/readings
import ./layout { Field }
import ./mileage_check { is_meant, marks_around }
import ./wording

pub view ReadingForm(van: VanSummary) {
  var is_for_earlier_day = false

  // Returns false if the person thinks again.
  fn save(miles: Miles, date: Day?) -> Bool {
    mark = Mark { date: date else van.plan.today, miles }
    marks = await marks_around(van, mark.date)
    if not await is_meant(marks, mark, van.plan.today) { return false }
    _ = await Server.readings.add(van.id, miles, date)
    same_day = marks.filter(other => other.date == mark.date)
    if odometer.newest(same_day) is some(highest) and miles < highest.miles {
      toasts.show(
        "Saved, but that day's {wording.miles(highest.miles)} counts until it's removed.",
        kind: :warning,
      )
    } else {
      toasts.show("Saved {wording.miles(miles)} for {van.details.name}.", kind: :success)
    }

    true
  }

  <form
    class="reading-form"
    aria-label="Reading for {van.details.name}"
    on.submit={
      is_saved = await save(form)
      if is_saved {
        form.reset()
        @is_for_earlier_day = false
      }
    }
  >
    <Field
      label="Odometer reading"
      class="odometer"
      name="miles"
      inputmode="numeric"
      required
      autocomplete="off"
    />
    <fieldset name="date">
      if @is_for_earlier_day { <Field label="Read on" name="date" type="date" required/> }
    </fieldset>
    <div class="row">
      <button class="primary">"Save reading"</button>
      <button
        type="button"
        class="link end"
        on.click={@is_for_earlier_day = not @is_for_earlier_day}
      >
        if @is_for_earlier_day { "It's for today" } else { "It's for an earlier day" }
      </button>
    </div>
  </form>
}
