// A van's last twelve weeks of readings, and the estimate that runs on from them for four more.
import locale
import time { Date }
import ../../share/odometer { Mark, days_between }
import ../../share/planning { Plan }
import ./wording

const days_back = 84
const days_ahead = 28

// Places days and miles in the chart, in percent from its top left corner.
data Scale { today: Date, low: Int, high: Int }

fn Scale.x(self, date: Date) -> F64 {
  F64(days_between(@today, date) + days_back) * 100.0 / F64(days_back + days_ahead)
}

fn Scale.y(self, miles: Int) -> F64 { F64(@high - miles) * 100.0 / F64(@high - @low) }

pub view MileageChart(plan: Plan, marks: [Mark]) {
  first_day = plan.today.plus_days(-days_back) else return
  last_day = plan.today.plus_days(days_ahead) else return
  recent = marks.filter(mark => mark.date >= first_day)
  estimate_from = max(plan.trend.newest.date, first_day)
  lowest = recent.map(mark => Int(mark.miles)).min() else plan.trend.miles_on(first_day)
  scale = Scale {
    today: plan.today,
    low: lowest / 1_000 * 1_000,
    high: (plan.trend.miles_on(last_day) / 1_000 + 1) * 1_000,
  }

  <figure class="wide">
    <figcaption class="muted">"Readings, and the estimate from here on"</figcaption>
    <svg role="img" aria-label="Odometer readings over the last twelve weeks">
      for miles in [scale.low, (scale.low + scale.high) / 2, scale.high] {
        <line class="rule" x1="0" x2="100%" y1="{scale.y(miles)}%" y2="{scale.y(miles)}%"/>
        <text x="-8" y="{scale.y(miles)}%" dy="4" text-anchor="end">{locale.number(miles)}</text>
      }
      <line class="rule" x1="{scale.x(plan.today)}%" x2="{scale.x(plan.today)}%" y1="0" y2="100%"/>
      <text x="0" y="100%" dy="18">{locale.date(first_day, :month_and_day)}</text>
      <text x="{scale.x(plan.today)}%" y="100%" dy="18" text-anchor="middle">"Today"</text>
      <text x="100%" y="100%" dy="18" text-anchor="end">
        {locale.date(last_day, :month_and_day)}
      </text>
      <line
        class="estimate"
        x1="{scale.x(estimate_from)}%"
        y1="{scale.y(plan.trend.miles_on(estimate_from))}%"
        x2="100%"
        y2="{scale.y(plan.trend.miles_on(last_day))}%"
      />
      for i, mark in recent key i {
        <circle
          cx="{scale.x(mark.date)}%"
          cy="{scale.y(mark.miles)}%"
          r="4"
          data-tip="{wording.miles(mark.miles)} on {locale.date(mark.date)}"
        />
      }
    </svg>
  </figure>
}
