// Entering an odometer reading.
import time { Date }
import widgets/dialog
import widgets/toasts
import ../../share/odometer
import ../../share/odometer { Day, Mark, Miles }
import ../../src/fleet { VanSummary }
import ../../src/readings
import ./layout { Field }
import ./wording

pub view ReadingForm(van: VanSummary) {
  var is_for_earlier_day = false

  // Returns false if the person thinks again.
  fn save(miles: Miles, date: Day?) -> Bool {
    mark = Mark { date: date else van.plan.today, miles }
    marks = await marks_around(van, mark.date)
    if not await is_meant(marks, mark, van.plan.today) { return false }
    _ = await Server.readings.add(van.id, miles, date)
    same_day = marks.filter(other => other.date == mark.date)
    if odometer.newest(same_day) is some(highest) and miles < highest.miles {
      toasts.show(
        "Saved, but that day's {wording.miles(highest.miles)} counts until it's removed.",
        kind: :warning,
      )
    } else {
      toasts.show("Saved {wording.miles(miles)} for {van.details.name}.", kind: :success)
    }

    true
  }

  <form
    class="reading-form"
    aria-label="Reading for {van.details.name}"
    on.submit={
      is_saved = await save(form)
      if is_saved {
        form.reset()
        @is_for_earlier_day = false
      }
    }
  >
    <Field
      label="Odometer reading"
      class="odometer"
      name="miles"
      inputmode="numeric"
      required
      autocomplete="off"
    />
    <fieldset name="date">
      if @is_for_earlier_day { <Field label="Read on" name="date" type="date" required/> }
    </fieldset>
    <div class="row">
      <button class="primary">"Save reading"</button>
      <button
        type="button"
        class="link end"
        on.click={@is_for_earlier_day = not @is_for_earlier_day}
      >
        if @is_for_earlier_day { "It's for today" } else { "It's for an earlier day" }
      </button>
    </div>
  </form>
}

// The marks to compare a new one with. Only a late reading needs more than the plan has.
pub fn marks_around(van: VanSummary, date: Date) -> List<Mark> {
  newest = van.plan.trend.newest
  if date >= newest.date { return [newest] }
  listed = await Server.readings.list(van.id)
  listed.map(reading => reading.mark)
}

// A digit too many or too few could make every job overdue, so this asks first.
pub fn is_meant(marks: [Mark], mark: Mark, today: Date) -> Bool {
  other = odometer.distant_neighbor(marks, mark) else return true
  gap = wording.miles((mark.miles - other.miles).abs())
  side = if mark.miles > other.miles { "more" } else { "less" }
  await dialog.confirm(
    "Is {wording.miles(mark.miles)} right?",
    detail: "That's {gap} {side} than was read {wording.from_today(other.date, today)}.",
    accept: "Yes, save it",
    decline: "Let me check",
  )
}
