// The part of `State.rules` that's about importers and their warehouses.
part of state

fn guard_importers(before: State, after: State, edit tx: Tx) {
  State { importers, warehouses, .. } = after
  kept_importers = tx.keeps_rule(
    "only an agent can add or rename an importer",
    is_by_agent(tx) or importers.all_changes(before.importers, (_, _, _) => false),
  )
  proved require kept_importers

  only_own_warehouse = warehouses.all_changes(before.warehouses, (importer_id, _, _) => {
    before.employers.get(tx.user_id) == importer_id
  })

  kept_warehouses =
    tx.keeps_rule("only an importer's own people can change its warehouse", only_own_warehouse)
  proved require kept_warehouses
}
