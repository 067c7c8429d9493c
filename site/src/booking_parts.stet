// What a booking's card shares with its form and the first screen.
import icons { Icon }
import time { Date }
import ../../share/planning { BookingTrouble, Forecast, Plan }
import ./wording

// The estimate doesn't run backward, so a day that has passed gets no figure.
pub view EarlyOrLate(plan: Plan, forecast: Forecast, date: Date, is_chosen: Bool = true) {
  if date < plan.today { return }

  match (forecast.days_late(date), is_chosen) {
    (some(days), true) => <span class="figure badge danger">"{wording.days(days)} late"</span>
    (some(days), false) => <small class="figure muted">"Would be {wording.days(days)} late"</small>
    (none, true) => <span class="figure">
      "Gives up {wording.miles(plan.estimated_miles_given_up(forecast, date))}"
    </span>
    (none, false) => <small class="figure muted">
      "Would give up {wording.miles(plan.estimated_miles_given_up(forecast, date))}"
    </small>
  }
}

pub view BookingFlag(trouble: BookingTrouble?) {
  if trouble is some(found) {
    <span class="badge danger flag">
      match found {
        :passed => "Booking has passed"
        :late(days) => "Booked {wording.days(days)} late"
      }
    </span>
  }
}

pub view BookingMessage(text: Str) {
  if not text.is_blank() {
    <p class="message"><Icon name={icons.message_square} class="bubble"/>{text}</p>
  }
}
