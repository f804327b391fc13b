// These tests break each rule in `State.rules` on purpose. The mutations never do, so nothing else
// would notice if a rule were weakened or removed.
import ../share/terms { Terms, usual_terms }
import ./dates { feb }

// The days are in February.
pub fn sample_container(number: Str, landed: Int, returned: Int?) -> Container {
  landing = container.Landing { number, kind: :reefer, vessel: "", date: feb(landed) }
  Container { landing, terms: usual_terms, returned: returned.map(feb) }
}

// The days are in February.
pub fn sample_invoice(agent_id: Str, day: Int, last_day: Int) -> Invoice {
  contents = invoice.Contents {
    port: "",
    importer: "Acme",
    last_day: feb(last_day),
    lines: [],
    by_hand_through: none,
    by_hand: [],
  }

  Invoice { date: feb(day), agent_id, agent: "Gus", contents: Frozen.of(contents) }
}

fn sample_contract() -> Contract { contract.with_terms(none, usual_terms, feb(5)) }

fn sample_state() -> State {
  var sample = State {}
  sample.importers.insert("acme", "Acme")
  sample.employers.insert("ann", "acme")
  sample.inviters.insert("ann", "admin")
  sample.contracts.insert(("acme", "reefer"), Private("acme", sample_contract()))
  for date in [feb(1), Date { ..feb(19), year: 2026 }, Date { ..feb(20), year: 2026 }] {
    sample.closures.insert(date, Closure { reason: "Storm", agent_id: "agent" })
  }

  sample.recounts.insert(feb(1), [recount_by("admin")])
  sample.invoices.insert(1, Private("acme", sample_invoice("agent", 15, 15)))
  var tx = saved_state.fake_tx("agent", Moment.epoch())
  sample.save_container(edit tx, "acme", "out", sample_container("A", 10, none), :emptied)
  sample.save_container(edit tx, "acme", "back", sample_container("B", 10, 15), :emptied)
  sample
}

// Returns whether the rules let this person make an edit on February 20. "agent" and "admin" have
// those roles.
pub fn is_allowed(user_id: Str, make_edit: fn(edit State)) -> Bool {
  (before, role) = (sample_state(), Role.from_name(user_id) else :importer)
  var after = copy before, tx = saved_state.fake_tx(user_id, feb(20).start_of_day(), role.rank())
  make_edit(edit after)
  saved_state.run_rules(before, after, edit tx)
  tx.broken_rule is none
}

test "only an agent can set someone else's name" {
  expect is_allowed(each("ann", "agent"), db => db.names.put("ann", "Ann"))
  expect not is_allowed("bo", db => db.names.put("ann", "Ann"))
}

test "only an agent can add or rename an importer" {
  id = each("acme", "new")
  expect is_allowed("agent", db => db.importers.put(id, "Zenith"))
  expect not is_allowed("ann", db => db.importers.put(id, "Zenith"))
}

test "only an agent can say which importer someone works for" {
  expect is_allowed("agent", db => db.employers.put("bo", "acme"))
  expect not is_allowed(each("ann", "bo"), db => db.employers.put("bo", "acme"))
}

test "an invitation is recorded under the agent who sent it" {
  expect is_allowed("agent", db => db.inviters.put("bo", "agent"))
  expect not is_allowed(each("ann", "admin"), db => db.inviters.put("bo", "agent"))
  expect not is_allowed("ann", db => db.inviters.put("bo", "ann"))
  expect is_allowed("agent", db => db.inviters.remove("ann"))
  expect not is_allowed("ann", db => db.inviters.remove("ann"))
}

test "only an admin can change the port's settings" {
  expect is_allowed("admin", db => { db.settings.name = "Mombasa" })
  expect not is_allowed(each("ann", "agent"), db => { db.settings.name = "Mombasa" })
}

test "only an agent can set terms" {
  agreed = Terms { ..usual_terms, free_days: 99 }
  generous = Private("acme", contract.with_terms(sample_contract(), agreed, feb(20)))
  expect is_allowed("agent", db => db.contracts.put(("acme", "reefer"), generous))
  expect not is_allowed("ann", db => db.contracts.put(("acme", "reefer"), generous))
}

test "terms aren't dated ahead or back, and earlier days' are kept" {
  key = ("acme", "reefer")
  day = each(19, 20, 21)
  amended = Private("acme", contract.with_terms(sample_contract(), usual_terms, feb(day)))
  expect is_allowed("agent", db => db.contracts.put(key, amended)) == (day == 20)
  afresh = Private("acme", contract.with_terms(none, usual_terms, feb(20)))
  expect not is_allowed("agent", db => db.contracts.put(key, afresh))
  expect not is_allowed("agent", db => db.contracts.remove(key))
}

test "once there are terms, a day that's over stays over for them" {
  west = PortSettings { zone: "Pacific/Niue" }
  expect not is_allowed("admin", db => { db.settings = west })
  expect is_allowed("admin", db => { (db.settings, db.day_reached) = (west, feb(20)) })
  expect not is_allowed("agent", db => { db.day_reached = feb(21) })
}

test "the currency can't change once any terms have been set" {
  expect not is_allowed("admin", db => { db.settings.currency = :eur })
}

test "only an agent can excuse a day, or make it count again" {
  fog = Closure { reason: "Fog", agent_id: "agent" }
  expect is_allowed("agent", db => db.closures.put(feb(2), fog))
  expect not is_allowed("ann", db => db.closures.put(feb(2), fog))
  expect may_count_again("agent", recount_by("agent"))
  expect not may_count_again("ann", recount_by("ann"))
}

fn recount_by(agent_id: Str) -> Recount {
  Recount { reason: "Storm", agent_id, at: feb(20).start_of_day() }
}

fn may_count_again(user_id: Str, recount: Recount, date: Date = feb(1)) -> Bool {
  is_allowed(user_id, db => {
    db.closures.remove(date)
    db.recounts.put(date, (db.recounts.get(date) else []) + [recount])
  })
}

test "a day that's counted again is recorded, with why it had been excused, who did it and when" {
  truth = recount_by("agent")
  expect not is_allowed("agent", db => db.closures.remove(feb(1)))
  expect not may_count_again("agent", recount_by("admin"))
  expect not may_count_again("agent", Recount { ..truth, reason: "Fog" })
  expect not may_count_again("agent", Recount { ..truth, at: Moment.epoch() })
  expect not is_allowed("agent", db => {
    db.closures.remove(feb(1))
    db.recounts.put(feb(1), [truth])
  })
}

test "nothing else changes that record" {
  expect not is_allowed("agent", db => db.recounts.put(feb(each(1, 2)), [recount_by("agent")]))
  expect not is_allowed("agent", db => db.recounts.remove(feb(1)))
}

test "a day that's over a year old isn't counted again" {
  expect may_count_again("agent", recount_by("agent"), date: Date { ..feb(20), year: 2026 })
  expect not may_count_again("agent", recount_by("agent"), date: Date { ..feb(19), year: 2026 })
}

test "only an importer's own people can change its warehouse" {
  busy = Private("acme", Warehouse { by_weekday: List.filled(7, 9) })
  expect is_allowed("ann", db => db.warehouses.put("acme", busy))
  expect not is_allowed(each("bo", "agent"), db => db.warehouses.put("acme", busy))
}
