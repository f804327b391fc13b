// Who may see and do what. Queries and mutations get their rows from these functions, and don't
// test the user themselves. An export that's only for agents takes `Staff` in place of `User`.
import calls
import time { Date }
import server/backend { Tx, User }
import server/private_rows { Reader }
import ../share/terms { Kind, Terms }
import ./container { Container, Event }
import ./roles { Role }
import ./state { Name, State }
import ./warehouse { Warehouse }

pub fn is_agent(user: User) -> Bool { user.role >= Role.agent.rank() }
pub fn is_admin(user: User) -> Bool { user.role >= Role.admin.rank() }

// An importer whose records the caller may see. Those are private rows, which only this can open,
// and only `importer` can make one.
pub check Importer { pub readonly id: Text, pub readonly name: Name, reader: Reader }

// Someone else's importer is refused in the same words as one that doesn't exist.
pub fn importer(db: State, user: User, id: Str) -> Importer {
  claim succeeds
    == (db.importers.row(id) is not none
      and (user.role >= Role.agent.rank() or db.employers.row(user.id) == id))
  claim if succeeds { result.id == id and result.reader.owner == id }

  if db.importers.get(id) is some(name) and (is_agent(user) or db.employers.get(user.id) == id) {
    return Importer { id, name, reader: private_rows.read_as(id) }
  }

  fail calls.not_found("There's no such importer.")
}

// Returns the importer that the user works for. An agent works for none.
pub fn employer(db: State, user: User) -> Importer? {
  if is_agent(user) { return none }
  importer(db, user, try db.employers.get(user.id))
}

// An agent can read about a warehouse, but only the importer's own people speak for it.
pub fn check_works_for(db: State, tx: Tx, importer_id: Str) {
  if db.employers.get(tx.user_id) != importer_id {
    fail calls.forbidden("Only the importer's own people can do that.")
  }
}

// Returns all the importers whose records the user may see.
pub fn importers(db: State, user: User) -> List<Importer> {
  if is_agent(user) {
    return db.importers.all().keys().map(id => importer(db, user, id))
  }

  if employer(db, user) is some(own) { [own] } else { [] }
}

pub fn Importer.terms(self, db: State, kind: Kind) -> Terms? {
  stored = try db.contracts.get((@id, kind.name))
  stored.read(@reader)
}

pub fn Importer.warehouse(self, db: State) -> Warehouse? {
  stored = try db.warehouses.get(@id)
  stored.read(@reader)
}

// A container, and the importer that it belongs to.
pub type Held { pub id: Text, pub importer: Importer, pub container: Container }

// Someone else's container is refused in the same words as one that doesn't exist.
pub fn held(db: State, user: User, id: Str) -> Held {
  missing = calls.not_found("There's no such container. It may have been removed.")
  stored = db.containers.get(id) else fail missing
  owner = importer(db, user, stored.owner) catch _ { fail missing }
  Held { id, container: stored.read(owner.reader) else fail missing, importer: owner }
}

pub fn Held.history(self, db: State) -> List<Event> {
  db.history.all().under(@id).values().filter_map(stored => copy stored.read(@importer.reader))
}

pub fn Importer.containers_out(self, db: State) -> List<Held> {
  @open_all(db, db.containers.all_with_key(it => it.out, @id).keys())
}

pub fn Importer.containers_returned(self, db: State, first: Date, last: Date) -> List<Held> {
  @open_all(
    db,
    db.containers.all_by(it => it.returned).from((@id, first)).through((@id, last)).keys(),
  )
}

fn Importer.open_all(self, db: State, ids: [Text]) -> List<Held> {
  ids.filter_map(id => {
    stored = try db.containers.get(id)
    Held { id, importer: self, container: try stored.read(@reader) }
  })
}
