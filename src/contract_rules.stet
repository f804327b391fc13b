// The part of `State.rules` that's about who sets terms, and when they take effect.
part of state

// The day on which terms that are set now take effect. That's today, unless moving the time zone
// west has brought back a day that was over.
pub fn State.day_for_terms(self, now: Moment) -> Date {
  claim result == @today(now) or (result == @day_reached and result > @today(now))

  today = @today(now)
  max(today, @day_reached else today)
}

fn guard_terms(before: State, after: State, edit tx: Tx) {
  kept_contracts = tx.keeps_rule(
    "only an agent can set terms",
    is_by_agent(tx) or after.contracts.all_changes(before.contracts, (_, _, _) => false),
  )
  proved require kept_contracts

  day = before.day_for_terms(tx.now)
  are_for_today = after.contracts.all_changes(before.contracts, (key, was, now) => {
    reader = private_rows.read_as(key.0)
    amended = now?.read(reader) else return false
    contract.set_before(amended, day) == contract.set_before(was?.read(reader), day)
      and amended.periods.all(it => it.since <= day)
  })

  kept_past =
    tx.keeps_rule("terms aren't dated ahead or back, and earlier days' are kept", are_for_today)
  proved require kept_past

  kept_over = tx.keeps_rule(
    "once there are terms, a day that's over stays over for them",
    before.contracts.size() == 0 or after.day_for_terms(tx.now) >= day,
  )
  proved require kept_over
}
