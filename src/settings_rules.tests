// These tests break each rule on purpose, as state.tests explains.
import ./state { is_allowed }

test "only an admin can change the port's settings" {
  expect is_allowed("admin", db => { db.settings.name = "Mombasa" })
  expect not is_allowed(each("ann", "agent"), db => { db.settings.name = "Mombasa" })
}

test "the currency can't change once any terms have been set" {
  expect not is_allowed("admin", db => { db.settings.currency = :eur })
}
