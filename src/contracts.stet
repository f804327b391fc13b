// The terms that each importer has agreed for each kind of container.
import calls { Edit }
import server/backend { Staff, Tx, User }
import ../share/terms { Kind, Terms }
import ./access
import ./contract
import ./state { State }

pub data KindTerms { key kind: Kind, terms: Terms? }

export query terms_of(user: User, db: State, importer_id: Text) -> List<KindTerms> {
  importer = access.importer(db, user, importer_id)
  Kind.all.map(kind => KindTerms { kind, terms: importer.current_terms(db, kind) })
}

// allow(mass-assignment): an agent sets every part of the terms.
export mutation set_terms(
  staff: Staff,
  edit db: State,
  edit tx: Tx,
  importer_id: Text,
  kind: Kind,
  change: Edit<Terms?>,
) -> Terms? {
  importer = access.any_importer(db, staff, importer_id)
  agreed = change.over(importer.current_terms(db, kind)) else fail calls.invalid("Enter the terms.")
  amended = contract.with_terms(importer.contract(db, kind), agreed, db.day_for_terms(tx.now))
  db.save_contract(importer.id, kind, amended)
  agreed
}
