// Asking about a mileage that's probably a slip, before a reading or a visit is saved.
import time { Date }
import widgets/dialog
import ../../share/odometer
import ../../share/odometer { Mark }
import ../../src/fleet { VanSummary }
import ../../src/readings
import ./wording

// The marks to compare a new one with. Only a late reading needs more than the plan has.
pub fn marks_around(van: VanSummary, date: Date) -> List<Mark> {
  newest = van.plan.trend.newest
  if date >= newest.date { return [newest] }
  listed = await Server.readings.list(van.id)
  listed.map(reading => reading.mark)
}

// A digit too many or too few could make every job overdue, so this asks first.
pub fn is_meant(marks: [Mark], mark: Mark, today: Date) -> Bool {
  other = odometer.distant_neighbor(marks, mark) else return true
  gap = wording.miles((mark.miles - other.miles).abs())
  side = if mark.miles > other.miles { "more" } else { "less" }
  await dialog.confirm(
    "Is {wording.miles(mark.miles)} right?",
    detail: "That's {gap} {side} than was read {wording.from_today(other.date, today)}.",
    accept: "Yes, save it",
    decline: "Let me check",
  )
}
