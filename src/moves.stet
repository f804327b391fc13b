// An agent moves a container to the right importer. This is a part of landings.stet so that it's
// served at /_calls/landings/move.
part of landings

// Gives a container's whole stay to another importer. The next invoices settle what was billed.
// allow(mass-assignment): what was seen is only compared.
export mutation move(
  staff: Staff,
  edit db: State,
  edit tx: Tx,
  seen: Seen<Record>,
  importer_id: Text,
) {
  spec shown = seen.value
  claim succeeds == may_move(old db, staff, shown, importer_id)

  // It's the same stay, full, and on the new importer's terms for its kind and landing date.
  claim if succeeds {
    db.saved_owner(shown.id) == importer_id
      and db.saved_stay(shown.id) is some(stay)
      and stay.landing == shown.landing
      and stay.returned == shown.returned
      and stay.emptied is none
      and db.saved_contract(importer_id, stay.landing.kind) is some(signed)
      and stay.terms == signed.terms_on(stay.landing.date)
  }

  claim if fails { identical(db, old db) }
  claim db.has_same_invoices(old db) and every other_id: Text {
    other_id == shown.id
      or (db.saved_stay(other_id) == old db.saved_stay(other_id)
        and db.saved_owner(other_id) == old db.saved_owner(other_id))
  }

  Held { id, importer: former, container: saved } = still_as_seen(db, staff, seen)
  importer = access.any_importer(db, staff, importer_id)
  if importer.id == former.id {
    fail calls.invalid("It's already recorded for {importer.name}.", field: "importer_id")
  }

  Container { landing, returned, .. } = saved
  agreed = contract_for(db, importer, landing.kind, field: "importer_id").terms_on(landing.date)
  moved = Container { ..saved, terms: agreed, emptied: none }
  db.save_container(edit tx, importer.id, id, moved, :moved(landing, returned))
}

// ## What's proved

// The container is as the agent saw it, and is going to another importer that has terms for it.
spec fn may_move(db: State, staff: Staff, shown: Record, importer_id: Str) -> Bool {
  stay = db.saved_stay(shown.id) else return false
  is_as_shown = db.saved_owner(shown.id) == shown.importer_id
    and stay.landing == shown.landing
    and stay.returned == shown.returned
    and stay.terms == shown.terms

  agent = User.of_staff(staff)
  is_as_shown
    and importer_id != shown.importer_id
    and access.may_see(db, agent, shown.importer_id)
    and access.may_see(db, agent, importer_id)
    and db.saved_contract(importer_id, stay.landing.kind) is not none
}
