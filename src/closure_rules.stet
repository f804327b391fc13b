// The part of `State.rules` that's about excusing a day, and counting it again.
part of state

fn guard_closures(before: State, after: State, edit tx: Tx) {
  kept_closures = tx.keeps_rule(
    "only an agent can excuse a day, or make it count again",
    is_by_agent(tx) or after.closures.all_changes(before.closures, (_, _, _) => false),
  )
  proved require kept_closures

  guard_recounts(before, after, edit tx)
}

// Counting a day again can raise bills.
fn guard_recounts(before: State, after: State, edit tx: Tx) {
  State { closures, recounts, .. } = after
  is_recorded = closures.all_changes(before.closures, (date, was, now) => {
    closure = was else return true
    recount = Recount { reason: closure.reason, agent_id: tx.user_id, at: tx.now }
    now is not none or recounts.get(date) == (before.recounts.get(date) else []) + [recount]
  })

  kept_recorded = tx.keeps_rule(
    "a day that's counted again is recorded, with why it had been excused, who did it and when",
    is_recorded,
  )
  proved require kept_recorded

  is_truthful = recounts.all_changes(before.recounts, (date, _, _) => {
    before.closures.has(date) and not closures.has(date)
  })

  kept_truthful = tx.keeps_rule("nothing else changes that record", is_truthful)
  proved require kept_truthful

  can_be_undone = closures.all_changes(before.closures, (date, _, now) => {
    now is not none or time.days_between(date, after.today(tx.now)) <= 365
  })

  kept_undoable = tx.keeps_rule("a day that's over a year old isn't counted again", can_be_undone)
  proved require kept_undoable
}

// Those rules, for a loop that counts several days again to keep as it goes.
pub spec fn State.has_recounts_since(self, before: State, user_id: Str, at: Moment) -> Bool {
  every date: Date {
    if @closures.row(date) is none and before.closures.row(date) is some(closure) {
      recount = Recount { reason: closure.reason, agent_id: user_id, at }
      @recounts.row(date) is some(all)
        and all == (before.recounts.row(date) else []) + [recount]
        and time.days_between(date, before.today(at)) <= 365
    } else {
      identical(@closures.row(date), before.closures.row(date))
        and identical(@recounts.row(date), before.recounts.row(date))
    }
  }
}
