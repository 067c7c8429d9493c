// A day, drawn as a leaf from a calendar.
import locale
import time { Date }

pub view DateTile(date: Date, is_urgent: Bool, is_booked: Bool = false) {
  <div class="date-tile" class.booked={is_booked} class.urgent={is_urgent}>
    <span>{locale.date(date, :short_month)}</span>
    <b>{date.day}</b>
  </div>
}
