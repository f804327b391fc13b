// A container's bill, drawn as a calendar whose weeks begin on Monday.
import locale
import time { Date }
import ../../src/billing { BilledDay, Tier }
import ../../src/port_settings { Currency }
import ./wording { short_money }

pub view DayGrid(days: [BilledDay], today: Date, currency: Currency) {
  <div class="day-grid">
    for weekday in 1..=7 {
      <small aria-hidden="true">{locale.weekday_name(weekday, short: true)}</small>
    }
    <ol>
      for day in days {
        <li
          class={color_of(day.tier)}
          class.ahead={day.date > today}
          aria-current={if day.date == today { "date" }}
          style.grid-column="{day.date.weekday()}"
        >
          <small>{locale.date(day.date, :month_and_day)}</small>
          " "
          match day.tier {
            :excused => <b>"Excused"</b>
            :free => <b>"Free"</b>
            :step(_) => <b>{short_money(day.amount, currency)}</b>
          }
        </li>
      }
    </ol>
  </div>
}

fn color_of(tier: Tier) -> HtmlName {
  match tier {
    :excused => "tier-excused"
    :free => "tier-free"
    :step(step) => "tier-{step + 1}"
  }
}
