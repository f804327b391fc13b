// The suggested order, a day at a time.
import locale
import ../../src/ordering { Suggestion }
import ../../src/plans { Plan }
import ../../src/port_settings { Currency }
import ../../src/unloading
import ./container_parts { ClockBadge, ContainerName }
import ./wording { money, short_date }

pub view PlanDays(plan: Plan, is_own: Bool, currency: Currency) {
  if plan.suggestions.is_empty() {
    <p class="empty">"There's nothing to unload. Containers appear here as they land."</p>
  }
  <ol class="turns">
    for i, turn in plan.suggestions key turn.summary.id {
      <li>
        if i == 0 or plan.suggestions[i - 1].date != turn.date {
          <h3>
            if turn.date == plan.today { "Today · " }
            {short_date(turn.date)}
            if turn.is_port_closed {
              <span class="muted">" · The port is closed, so return these when it opens"</span>
            }
          </h3>
        }
        <TurnRow rank={i + 1} turn={turn} is_own={is_own} currency={currency}/>
      </li>
    }
  </ol>
}

view TurnRow(rank: Int, turn: Suggestion, is_own: Bool, currency: Currency) {
  live summary = turn.summary

  <div class="turn">
    <span class="rank">{rank}</span>
    <div class="what">
      <ContainerName summary={@summary}/>
      <ClockBadge summary={@summary}/>
    </div>
    <div class="cost">
      <span class="delay">
        <b>{money(turn.delay_cost, currency)}</b>
        " if out {locale.date(turn.next_open_day, :short_weekday)}"
      </span>
      <small class="muted">"{money(@summary.charges, currency)} so far"</small>
    </div>
    if is_own {
      <button
        class="small"
        aria-label="Mark emptied: {@summary.number}"
        on.click={await Server.unloading.set_emptied(@summary.id, true)}
      >
        "Mark emptied"
      </button>
    }
  </div>
}
