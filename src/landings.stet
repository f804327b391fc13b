// An agent records that containers have landed, and puts right what was recorded wrongly.
part moves

import calls { Edit, Seen }
import time { Date }
import server/backend { Staff, Tx, User }
import ../share/terms { Kind, Terms }
import ./access { Held, Importer }
import ./container { Container, Landing, Vessel }
import ./container_numbers
import ./contract { Contract }
import ./records { Record, still_as_seen }
import ./state { State }
import ./stay_checks { check_landing_date, check_no_overlap, check_return_date }

pub type Numbers = Text where it.size <= 5_000, "That's too many at once. Record them in batches."

// Containers of one kind that have landed together for one importer. `returned` is for a stay
// that's recorded after it has ended, which may be after the container has landed again.
pub data Arrival {
  importer_id: Text,
  kind: Kind,
  vessel: Vessel,
  date: Date,
  numbers: Numbers,
  returned: Date? = none,
}

// Records all of the containers or none of them, and returns their ids.
export mutation record(staff: Staff, edit db: State, edit tx: Tx, arrival: Arrival) -> List<Text> {
  Arrival { importer_id, kind, vessel, date, numbers, returned } = arrival
  importer = access.any_importer(db, staff, importer_id)
  agreed = contract_for(db, importer, kind).terms_on(date)
  check_landing_date(date, db.today(tx.now))
  if returned is some(back) { check_return_date(back, date, db.today(tx.now), "returned") }

  var ids = List<Text>()
  for number in container_numbers.read_all(numbers, "numbers") {
    invariant if old db.stays_are_apart() { db.stays_are_apart() }
    invariant db.has_history_since(old db, tx.user_id)
    invariant db.has_same_marks(old db)

    id = db.new_container_id(edit tx)
    landing = Landing { number, kind, vessel, date }
    landed = Container { landing, terms: agreed, returned }
    check_no_overlap(db, staff, id, landed)
    db.save_container(edit tx, importer.id, id, landed, :recorded(landing))
    if returned is some(back) {
      db.save_container(edit tx, importer.id, id, landed, :returned(back))
    }

    ids.push(id)
  }

  ids
}

// allow(mass-assignment): an agent may correct every part of a landing.
export mutation correct(
  staff: Staff,
  edit db: State,
  edit tx: Tx,
  id: Text,
  change: Edit<Landing>,
) -> Landing {
  Held { importer, container: saved, .. } = access.any_container(db, staff, id)
  var landing = change.over(saved.landing)
  landing.number = container_numbers.read_one(landing.number, "number")
  if landing == saved.landing { return landing }
  if landing.date != saved.landing.date { check_landing_date(landing.date, db.today(tx.now)) }
  if saved.returned is some(returned) and returned < landing.date {
    fail calls.invalid("It had been returned by then.", field: "date")
  }

  agreed = corrected_terms(saved, landing, contract_for(db, importer, landing.kind))
  corrected = Container { ..saved, landing, terms: agreed }
  check_no_overlap(db, staff, id, corrected)
  db.save_container(edit tx, importer.id, id, corrected, :corrected(landing))
  landing
}

// A container's own terms may not be its date's, as when an agent has applied newer ones. So it
// keeps them unless the correction makes a difference to which it would be given.
fn corrected_terms(saved: Container, landing: Landing, agreed: Contract) -> Terms {
  due = agreed.terms_on(landing.date)
  is_same = landing.kind == saved.landing.kind and due == agreed.terms_on(saved.landing.date)
  if is_same { saved.terms } else { due }
}

// Bills a container's whole stay by its importer's current terms, which the agent was `offered`.
// allow(mass-assignment): what was seen is only compared.
export mutation apply_current_terms(
  staff: Staff,
  edit db: State,
  edit tx: Tx,
  seen: Seen<Record>,
  offered: Seen<Terms>,
) {
  Held { id, importer, container: saved } = still_as_seen(db, staff, seen)
  agreed = contract_for(db, importer, saved.landing.kind).current()
  offered.check_unchanged(agreed)
  db.save_container(edit tx, importer.id, id, Container { ..saved, terms: agreed }, :terms_replaced)
}

// This is for a landing that was recorded by mistake.
// allow(mass-assignment): what was seen is only compared.
export mutation remove(staff: Staff, edit db: State, edit tx: Tx, seen: Seen<Record>) {
  Held { id, importer, container: saved } = still_as_seen(db, staff, seen)

  // A return can't be taken back once the container has landed again.
  if saved.returned is not none and not has_landed_again(db, staff, saved) {
    fail calls.invalid("Take back its return before you remove it.")
  }

  db.save_container(edit tx, importer.id, id, none, :removed)
}

fn has_landed_again(db: State, staff: Staff, stay: Container) -> Bool {
  db.ids_with_number(staff, stay.landing.number)
    .any(id => access.any_container(db, staff, id).container.landing.date > stay.landing.date)
}

fn contract_for(db: State, importer: Importer, kind: Kind, field: Str = "kind") -> Contract {
  importer.contract(db, kind) else fail calls.invalid(
    "Set {importer.name}'s terms for this kind first, under Importers.",
    field: field,
  )
}
