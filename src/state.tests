// A small store, in which src/*_rules.tests break each rule on purpose. The mutations never do, so
// nothing else would notice if a rule were weakened or removed.
import ../share/terms { usual_terms }
import ./dates { feb }

// The days are in February.
pub fn sample_container(number: Str, landed: Int, returned: Int?) -> Container {
  landing = container.Landing { number, kind: :reefer, vessel: "", date: feb(landed) }
  Container { landing, terms: usual_terms, returned: returned.map(feb) }
}

// The days are in February.
pub fn sample_invoice(agent_id: Str, day: Int, last_day: Int) -> Invoice {
  contents = invoice.Contents {
    port: "",
    importer: "Acme",
    last_day: feb(last_day),
    lines: [],
    by_hand_through: none,
    by_hand: [],
  }

  Invoice { date: feb(day), agent_id, agent: "Gus", contents: Frozen.of(contents) }
}

pub fn recount_by(agent_id: Str) -> Recount {
  Recount { reason: "Storm", agent_id, at: feb(20).start_of_day() }
}

pub fn sample_contract() -> Contract { contract.with_terms(none, usual_terms, feb(5)) }

fn sample_state() -> State {
  var sample = State {}
  sample.importers.insert("acme", "Acme")
  sample.employers.insert("ann", "acme")
  sample.inviters.insert("ann", "admin")
  sample.contracts.insert(("acme", "reefer"), Private("acme", sample_contract()))
  for date in [feb(1), Date { ..feb(19), year: 2026 }, Date { ..feb(20), year: 2026 }] {
    sample.closures.insert(date, Closure { reason: "Storm", agent_id: "agent" })
  }

  sample.recounts.insert(feb(1), [recount_by("admin")])
  sample.invoices.insert(1, Private("acme", sample_invoice("agent", 15, 15)))
  var tx = saved_state.fake_tx("agent", Moment.epoch())
  sample.save_container(edit tx, "acme", "out", sample_container("A", 10, none), :emptied)
  sample.save_container(edit tx, "acme", "back", sample_container("B", 10, 15), :emptied)
  sample
}

// Returns whether the rules let this person make an edit on February 20. "agent" and "admin" have
// those roles.
pub fn is_allowed(user_id: Str, make_edit: fn(edit State)) -> Bool {
  (before, role) = (sample_state(), Role.from_name(user_id) else :importer)
  var after = copy before, tx = saved_state.fake_tx(user_id, feb(20).start_of_day(), role.rank())
  make_edit(edit after)
  saved_state.run_rules(before, after, edit tx)
  tx.broken_rule is none
}
