// These tests break each rule on purpose, as state.tests explains.
import ./state { is_allowed }

test "only an agent can add or rename an importer" {
  id = each("acme", "new")
  expect is_allowed("agent", db => db.importers.put(id, "Zenith"))
  expect not is_allowed("ann", db => db.importers.put(id, "Zenith"))
}

test "only an importer's own people can change its warehouse" {
  busy = Private("acme", Warehouse { by_weekday: List.filled(7, 9) })
  expect is_allowed("ann", db => db.warehouses.put("acme", busy))
  expect not is_allowed(each("bo", "agent"), db => db.warehouses.put("acme", busy))
}
