// An importer's plan. An agent sees the same one, without the buttons.
import ../../src/plans { Plan }
import ../../src/port_settings { Currency }
import ../../src/unloading
import ./container_parts { ClockBadge, ContainerName, Stat }
import ./first_container { FirstContainer }
import ./plan_days { PlanDays }
import ./warehouse_form { WarehouseForm }
import ./wording { container_count, money, short_date }

pub view ImporterPlan(importer_id: Str, is_own: Bool, currency: Currency) {
  live loaded = Server.unloading.plan(importer_id)

  plan = @loaded else return

  <FirstContainer plan={plan} currency={currency}/>
  <Forecast plan={plan} currency={currency}/>
  <div class="columns with-aside">
    <section>
      <h2>"Suggested order"</h2>
      <PlanDays plan={plan} is_own={is_own} currency={currency}/>
    </section>
    <section>
      <h2>"Containers the warehouse can empty"</h2>
      <WarehouseForm importer_id={importer_id} saved={plan.warehouse} is_own={is_own}/>
      if not plan.emptied.is_empty() {
        <Emptied plan={plan} is_own={is_own} currency={currency}/>
      }
    </section>
  </div>
}

view Forecast(plan: Plan, currency: Currency) {
  <dl class="stats">
    <Stat
      label="Still to unload"
      value="{plan.suggestions.size}"
      note={plan.suggestions.last().map(it => "The last on {short_date(it.date)}") else ""}
    />
    <Stat
      label="Charges so far"
      value={money(plan.so_far, currency)}
      note="For {container_count(plan.suggestions.size + plan.emptied.size)} out"
    />
    <Stat
      label="Still to come, on this plan"
      value={money(plan.if_followed - plan.so_far, currency)}
      note={comparison(plan, currency)}
    />
  </dl>
}

// Looking one day ahead isn't always cheapest, so this says when it isn't.
fn comparison(plan: Plan, currency: Currency) -> Text {
  saving = plan.if_oldest_first - plan.if_followed
  if plan.suggestions.size < 2 { return "" }
  if saving == 0 { return "The same as oldest first" }
  "{money(saving.abs(), currency)} {if saving > 0 { "less" } else { "more" }} than oldest first"
}

view Emptied(plan: Plan, is_own: Bool, currency: Currency) {
  <h2>"Emptied, and still to return"</h2>
  <p class="muted">"Their days keep counting until the agent records the return."</p>
  <ul class="list emptied">
    for empty in plan.emptied key empty.summary.id {
      summary = empty.summary
      <li>
        <ContainerName summary={summary}/>
        <div class="costs">
          <ClockBadge summary={summary}/>
          <span class="next-day">
            <b>{money(empty.delay_cost, currency)}</b>" if out {short_date(plan.next_open_day)}"
          </span>
          <small class="muted">"{money(summary.charges, currency)} so far"</small>
        </div>
        if is_own {
          <button
            class="ghost small"
            aria-label="Undo emptying {summary.number}"
            on.click={await Server.unloading.set_emptied(summary.id, false)}
          >
            "Undo"
          </button>
        }
      </li>
    }
  </ul>
}
