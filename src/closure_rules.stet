// The part of `State.rules` that's about counting an excused day again, which can raise bills.
part of state

fn guard_recounts(before: State, after: State, edit tx: Tx) {
  State { closures, recounts, .. } = after
  is_recorded = closures.all_changes(before.closures, (date, _, now) => {
    now is not none or recounts.count_under(date) > before.recounts.count_under(date)
  })

  kept_recorded = tx.keeps_rule("every day that's counted again is recorded", is_recorded)
  proved require kept_recorded

  is_truthful = recounts.all_changes(before.recounts, (key, was, now) => {
    closure = before.closures.get(key.0) else return false
    was is none
      and not closures.has(key.0)
      and now == Recount { reason: closure.reason, agent_id: tx.user_id, at: tx.now }
  })

  kept_truthful = tx.keeps_rule(
    "that record says why it had been excused, who did it and when, and is never rewritten",
    is_truthful,
  )
  proved require kept_truthful

  can_be_undone = closures.all_changes(before.closures, (date, _, now) => {
    now is not none or time.days_between(date, after.today(tx.now)) <= 365
  })

  kept_undoable = tx.keeps_rule("a day that's over a year old isn't counted again", can_be_undone)
  proved require kept_undoable
}
