// Terms, drawn as a list of their steps.
import ../../share/terms { Terms }
import ../../src/port_settings { Currency }
import ./wording { money }

// Each step has a bar whose length is its share of the highest rate.
pub view RateSteps(agreed: Terms, currency: Currency) {
  <ol class="rate-steps">
    if agreed.free_days > 0 {
      <li class="tier-free"><span>{day_range(1, agreed.free_days)}</span>" "<b>"Free"</b></li>
    }
    for step in 0..=agreed.steps.size {
      rate = agreed.rate_at(step)
      <li class="tier-{step + 1}">
        <span>{days_of_step(agreed, step)}</span>" "
        <i style.width="{rate.units * 100 / agreed.last_rate.units}%"></i>
        <b>"{money(rate, currency)} a day"</b>
      </li>
    }
  </ol>
}

fn days_of_step(agreed: Terms, step: Size) -> Text {
  require step <= agreed.steps.size

  first = agreed.first_day_of(step)
  if step == agreed.steps.size {
    "From day {first}"
  } else {
    day_range(first, agreed.first_day_of(step + 1) - 1)
  }
}

fn day_range(first: Int, last: Int) -> Text {
  if first == last { "Day {first}" } else { "Days {first}–{last}" }
}
