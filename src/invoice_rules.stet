// The part of `State.rules` that's about invoices.
part of state

fn guard_invoices(before: State, after: State, edit tx: Tx) {
  invoices = after.invoices

  kept_issuers = tx.keeps_rule(
    "only an agent can issue an invoice",
    tx.role >= Role.agent.rank() or invoices.all_changes(before.invoices, (_, _, _) => false),
  )
  proved require kept_issuers

  kept_issued = tx.keeps_rule(
    "an issued invoice never changes or disappears",
    invoices.all_old_rows(before.invoices, _ => false),
  )
  proved require kept_issued

  kept_numbers = tx.keeps_rule(
    "an invoice takes the next number",
    invoices.all_changes(before.invoices, (number, _, _) => number == before.invoices.size() + 1),
  )
  proved require kept_numbers

  today = after.today(tx.now)
  is_truthful = invoices.all_changes(before.invoices, (_, _, now) => {
    issued = inside(now) else return true
    issued.agent_id == tx.user_id and issued.date == today and issued.contents.last_day <= today
  })

  kept_truthful =
    tx.keeps_rule("an invoice says who issued it and when, and bills no day to come", is_truthful)
  proved require kept_truthful
}
