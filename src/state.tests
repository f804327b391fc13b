// These tests break each rule in `State.rules` on purpose. The mutations never do, so nothing else
// would notice if a rule were weakened or removed.
import ../share/terms { Terms, usual_terms }
import ./dates { feb }

// The days are in February.
pub fn sample_container(number: Str, landed: Int, returned: Int?) -> Container {
  landing = container.Landing { number, kind: :reefer, vessel: "", date: feb(landed) }
  Container { landing, terms: usual_terms, returned: returned.map(feb) }
}

fn sample_contract() -> Contract { contract.with_terms(none, usual_terms, feb(5)) }

fn sample_state() -> State {
  var sample = State {}
  sample.importers.insert("acme", "Acme")
  sample.employers.insert("ann", "acme")
  sample.contracts.insert(("acme", "reefer"), Private("acme", sample_contract()))
  sample.closures.insert(feb(1), Closure { reason: "Storm", agent_id: "agent" })
  var tx = saved_state.fake_tx("agent", Moment.epoch())
  sample.save_container(edit tx, "acme", "out", sample_container("A", 10, none), :emptied)
  sample.save_container(edit tx, "acme", "back", sample_container("B", 10, 15), :emptied)
  sample
}

// Returns whether the rules let this person make an edit on February 20. "agent" and "admin" have
// those roles.
pub fn is_allowed(user_id: Str, make_edit: fn(edit State)) -> Bool {
  (before, role) = (sample_state(), Role.from_name(user_id) else :importer)
  var after = copy before, tx = saved_state.fake_tx(user_id, feb(20).start_of_day(), role.rank())
  make_edit(edit after)
  saved_state.run_rules(before, after, edit tx)
  tx.broken_rule is none
}

test "only an agent can set someone else's name" {
  expect is_allowed(each("ann", "agent"), db => db.names.put("ann", "Ann"))
  expect not is_allowed("bo", db => db.names.put("ann", "Ann"))
}

test "only an agent can add or rename an importer" {
  id = each("acme", "new")
  expect is_allowed("agent", db => db.importers.put(id, "Zenith"))
  expect not is_allowed("ann", db => db.importers.put(id, "Zenith"))
}

test "only an agent can say which importer someone works for" {
  expect is_allowed("agent", db => db.employers.put("bo", "acme"))
  expect not is_allowed(each("ann", "bo"), db => db.employers.put("bo", "acme"))
}

test "only an admin can change the port's settings" {
  expect is_allowed("admin", db => { db.settings.name = "Mombasa" })
  expect not is_allowed(each("ann", "agent"), db => { db.settings.name = "Mombasa" })
}

test "only an agent can set terms" {
  agreed = Terms { ..usual_terms, free_days: 99 }
  generous = Private("acme", contract.with_terms(sample_contract(), agreed, feb(20)))
  expect is_allowed("agent", db => db.contracts.put(("acme", "reefer"), generous))
  expect not is_allowed("ann", db => db.contracts.put(("acme", "reefer"), generous))
}

test "terms aren't dated ahead or back, and earlier days' are kept" {
  key = ("acme", "reefer")
  day = each(19, 20, 21)
  amended = Private("acme", contract.with_terms(sample_contract(), usual_terms, feb(day)))
  expect is_allowed("agent", db => db.contracts.put(key, amended)) == (day == 20)
  afresh = Private("acme", contract.with_terms(none, usual_terms, feb(20)))
  expect not is_allowed("agent", db => db.contracts.put(key, afresh))
  expect not is_allowed("agent", db => db.contracts.remove(key))
}

test "once there are terms, a day that's over stays over for them" {
  west = PortSettings { zone: "Pacific/Niue" }
  expect not is_allowed("admin", db => { db.settings = west })
  expect is_allowed("admin", db => { (db.settings, db.day_reached) = (west, feb(20)) })
  expect not is_allowed("agent", db => { db.day_reached = feb(21) })
}

test "the currency can't change once any terms have been set" {
  expect not is_allowed("admin", db => { db.settings.currency = :eur })
}

test "only an agent can excuse a day, or make it count again" {
  fog = Closure { reason: "Fog", agent_id: "agent" }
  expect is_allowed("agent", db => db.closures.put(feb(2), fog))
  expect not is_allowed("ann", db => db.closures.put(feb(2), fog))
  expect not is_allowed("ann", db => db.closures.remove(feb(1)))
}

test "only an importer's own people can change its warehouse" {
  busy = Private("acme", Warehouse { by_weekday: List.filled(7, 9) })
  expect is_allowed("ann", db => db.warehouses.put("acme", busy))
  expect not is_allowed(each("bo", "agent"), db => db.warehouses.put("acme", busy))
}
