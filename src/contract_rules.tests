// These tests break each rule on purpose, as state.tests explains.
import ../share/terms { Terms, usual_terms }
import ./dates { feb }
import ./state { is_allowed, sample_contract }

test "only an agent can set terms" {
  agreed = Terms { ..usual_terms, free_days: 99 }
  generous = Private("acme", contract.with_terms(sample_contract(), agreed, feb(20)))
  expect is_allowed("agent", db => db.contracts.put(("acme", "reefer"), generous))
  expect not is_allowed("ann", db => db.contracts.put(("acme", "reefer"), generous))
}

test "terms aren't dated ahead or back, and earlier days' are kept" {
  key = ("acme", "reefer")
  day = each(19, 20, 21)
  amended = Private("acme", contract.with_terms(sample_contract(), usual_terms, feb(day)))
  expect is_allowed("agent", db => db.contracts.put(key, amended)) == (day == 20)
  afresh = Private("acme", contract.with_terms(none, usual_terms, feb(20)))
  expect not is_allowed("agent", db => db.contracts.put(key, afresh))
  expect not is_allowed("agent", db => db.contracts.remove(key))
}

test "once there are terms, a day that's over stays over for them" {
  west = PortSettings { zone: "Pacific/Niue" }
  expect not is_allowed("admin", db => { db.settings = west })
  expect is_allowed("admin", db => { (db.settings, db.day_reached) = (west, feb(20)) })
  expect not is_allowed("agent", db => { db.day_reached = feb(21) })
}
