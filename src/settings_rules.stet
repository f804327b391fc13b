// The part of `State.rules` that's about the port's settings.
part of state

fn guard_settings(before: State, after: State, edit tx: Tx) {
  State { settings, day_reached, .. } = after
  kept_settings = tx.keeps_rule(
    "only an admin can change the port's settings",
    tx.role >= Role.admin.rank()
      or (settings == before.settings and day_reached == before.day_reached),
  )
  proved require kept_settings

  kept_currency = tx.keeps_rule(
    "the currency can't change once any terms have been set",
    before.contracts.size() == 0 or settings.currency == before.settings.currency,
  )
  proved require kept_currency
}
