// The line's customers.
import calls
import unicode
import server/backend { Staff, Tx }
import ./state { Name, State }

pub data ImporterName { key id: Text, name: Name }

export query names(_: Staff, db: State) -> List<ImporterName> {
  everyone = db.importers.all().map(row => ImporterName { id: row.key(), name: row.value() })
  everyone.sorted_by(importer => unicode.name_key(importer.name))
}

// Returns the new importer's id.
export mutation add(_: Staff, edit db: State, edit tx: Tx, name: Name) -> Text {
  id = tx.new_id()
  check_name_is_free(db, id, name)
  db.importers.insert(id, name)
  id
}

// Agents pick an importer by its name, so two with one name could be given each other's containers.
fn check_name_is_free(db: State, id: Str, name: Str) {
  for row in db.importers.all() {
    if row.key() != id and unicode.name_key(row.value()) == unicode.name_key(name) {
      fail calls.invalid("There's already an importer with that name.", field: "name")
    }
  }
}
