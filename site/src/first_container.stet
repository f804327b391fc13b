// The head of a plan, which names the container to return first, and says why.
import time { Date }
import ../../share/terms { Money }
import ../../src/ordering { Suggestion }
import ../../src/plans { Plan }
import ../../src/port_settings { Currency }
import ../../src/summaries { Summary }
import ./wording { money, on_day }

pub view FirstContainer(plan: Plan, currency: Currency) {
  Advice { summary, opening, reason } = advice_for(plan) else return

  <div class="first-container">
    <a class="steel-box" href="/containers/{summary.id}" aria-label="Open {summary.number}">
      <b>{summary.number}</b>
      <small>{summary.kind.label}</small>
    </a>
    <div>
      <h2>"Return this container first"</h2>
      <p>
        "{opening} "
        if reason is some(why) {
          <Why reason={why} today={plan.today} currency={currency}/>
        }
      </p>
    </div>
  </div>
}

view Why(reason: Reason, today: Date, currency: Currency) {
  match reason {
    :delay_costs(cost, day) => {
      "If it's still out {on_day(day, today)}, that day costs " <b>{money(cost, currency)}</b> "."
    }
    :free_days_end_first(last) => "Its free days are the first to end, {on_day(last, today)}."
    :free_days_end(last) => "Its free days end {on_day(last, today)}."
  }
}

type Reason = delay_costs(Money, Date) | free_days_end_first(Date) | free_days_end(Date)

data Advice { summary: Summary, opening: Text, reason: Reason? }

fn advice_for(plan: Plan) -> Advice? {
  if plan.urgent_empty is some(empty) {
    reason = Reason.delay_costs(empty.delay_cost, plan.next_open_day)
    return Advice { summary: empty.summary, opening: "It's empty.", reason }
  }

  first = try plan.suggestions.first()
  opening = "Empty it {on_day(first.date, plan.today)}."
  Advice { summary: first.summary, opening, reason: reason_for(first, plan) }
}

fn reason_for(first: Suggestion, plan: Plan) -> Reason? {
  if first.delay_cost > 0 { return :delay_costs(first.delay_cost, first.next_open_day) }
  last = try first.summary.last_free_day
  if all_free_through(last, plan) { :free_days_end_first(last) } else { :free_days_end(last) }
}

// This covers every container that's out, since an emptied one's days keep counting.
fn all_free_through(day: Date, plan: Plan) -> Bool {
  all_out = plan.suggestions.map(it => it.summary) + plan.emptied.map(it => it.summary)
  all_out.all(it => it.last_free_day is some(last) and last >= day)
}
