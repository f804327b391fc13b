// The line's customers.
import calls { Edit }
import fields
import unicode
import server/backend { Now, Staff, Tx }
import ../share/terms { Kind, Money }
import ./access
import ./state { Name, State }
import ./summaries { Summary }

pub data ImporterName { key id: Text, name: Name }

export query names(staff: Staff, db: State) -> List<ImporterName> {
  everyone = access.all_importers(db, staff).map(it => ImporterName { id: it.id, name: it.name })
  everyone.sorted_by(importer => as_read(importer.name))
}

// The figures are for the containers that are out.
pub data Overview {
  id: Text,
  name: Text,
  has_terms: Bool,
  out: Int,
  late: Int,
  tomorrow: Money,
  charges: Money,
}

pub Overview is fields.Fields

export query overview(staff: Staff, db: State, now: Now) -> List<Overview> {
  calendar = db.calendar(now)
  access.all_importers(db, staff).map(importer => {
    all_out = importer.containers_out(db).map(held => Summary(held, calendar))
    Overview {
      id: importer.id,
      name: importer.name,
      has_terms: Kind.all.any(kind => importer.contract(db, kind) is not none),
      out: all_out.size,
      late: all_out.count(it => it.free_days_left == 0),
      tomorrow: all_out.sum(it => it.tomorrow),
      charges: all_out.sum(it => it.charges),
    }
  })
}

export query name_of(staff: Staff, db: State, id: Text) -> Name {
  access.any_importer(db, staff, id).name
}

// Returns the new importer's id.
export mutation add(staff: Staff, edit db: State, edit tx: Tx, name: Name) -> Text {
  id = tx.new_id()
  check_name_is_free(db, staff, id, name)
  db.save_importer(id, name)
  id
}

export mutation rename(staff: Staff, edit db: State, id: Text, name: Edit<Name>) -> Name {
  new_name = name.over(access.any_importer(db, staff, id).name)
  check_name_is_free(db, staff, id, new_name)
  db.save_importer(id, new_name)
  new_name
}

// Agents pick an importer by its name, so two with one name could be given each other's containers.
fn check_name_is_free(db: State, staff: Staff, id: Str, name: Str) {
  for other in access.all_importers(db, staff) {
    if other.id != id and as_read(other.name) == as_read(name) {
      fail calls.invalid("There's already an importer with that name.", field: "name")
    }
  }
}

// Leaves out case, and what a page doesn't show: invisible characters, and the width of a gap.
fn as_read(name: Str) -> Text {
  var shown = ""
  for character in name.chars {
    is_visible = unicode.is_printable(character) and not unicode.is_default_ignorable(character)
    if is_visible or character.is_space() { shown.push_char(character) }
  }

  unicode.name_key(unicode.words(shown).join(" "))
}
