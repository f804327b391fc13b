// The terms that each importer has agreed for each kind of container.
import calls { Edit }
import server/backend { Staff, User }
import ../share/terms { Kind, Terms }
import ./access
import ./state { State }

pub data KindTerms { key kind: Kind, terms: Terms? }

export query terms_of(user: User, db: State, importer_id: Text) -> List<KindTerms> {
  importer = access.importer(db, user, importer_id)
  Kind.all.map(kind => KindTerms { kind, terms: importer.terms(db, kind) })
}

// allow(mass-assignment): an agent sets every part of the terms.
export mutation set_terms(
  staff: Staff,
  edit db: State,
  importer_id: Text,
  kind: Kind,
  change: Edit<Terms?>,
) -> Terms? {
  importer = access.importer(db, User.of_staff(staff), importer_id)
  agreed = change.over(importer.terms(db, kind)) else fail calls.invalid("Enter the terms.")
  db.save_terms(importer.id, kind, agreed)
  agreed
}
