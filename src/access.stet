// Who may see and do what. Queries and mutations get their rows from these functions, and don't
// test the user themselves. An export that's only for agents takes `Staff` in place of `User`.
import calls
import time { Date }
import server/backend { Staff, Tx, User }
import server/private_rows { Reader }
import ../share/terms { Kind, Terms }
import ./container { Container, Event }
import ./contract { Contract }
import ./invoice { Invoice }
import ./roles { Role }
import ./state { Name, State }
import ./warehouse { Warehouse }

pub fn is_agent(user: User) -> Bool { user.role >= Role.agent.rank() }
pub fn is_admin(user: User) -> Bool { user.role >= Role.admin.rank() }

// An importer whose records the caller may see. Those are private rows, which only this can open,
// and only `importer` can make one.
pub check Importer { pub readonly id: Text, pub readonly name: Name, reader: Reader }
  where reader.owner == id

// Someone else's importer is refused in the same words as one that doesn't exist.
pub fn importer(db: State, user: User, id: Str) -> Importer {
  claim succeeds == may_see(db, user, id)
  claim if succeeds {
    result.id == id and result.reader.owner == id and db.saved_name(id) == result.name
  }

  missing = calls.not_found("There's no such importer.")
  if not is_agent(user) and db.employers.get(user.id) != id { fail missing }
  reader = private_rows.read_as(id)
  name = db.importer_name(reader) else fail missing
  Importer { id, name, reader }
}

pub spec fn may_see(db: State, user: User, importer_id: Str) -> Bool {
  db.saved_name(importer_id) is not none
    and (user.role >= Role.agent.rank() or db.employers.row(user.id) == importer_id)
}

// Returns the importer that the user works for. An agent works for none.
pub fn employer(db: State, user: User) -> Importer? {
  if is_agent(user) { return none }
  importer(db, user, try db.employers.get(user.id))
}

// An agent can read about a warehouse, but only the importer's own people speak for it.
pub fn check_works_for(db: State, tx: Tx, importer_id: Str) {
  if db.employers.get(tx.user_id) != importer_id {
    fail calls.forbidden("Only the importer's own people can do that.")
  }
}

// Returns all the importers whose records the user may see.
pub fn importers(db: State, user: User) -> List<Importer> {
  claim if succeeds {
    every found in result { may_see(db, user, found.id) }
  }

  claim every id: Text {
    if may_see(db, user, id) {
      succeeds and any found in result { found.id == id }
    }
  }

  if is_agent(user) { return db.importer_ids().map(id => importer(db, user, id)) }

  if employer(db, user) is some(own) { [own] } else { [] }
}

pub fn Importer.contract(self, db: State, kind: Kind) -> Contract? { db.contract(@reader, kind) }

pub fn Importer.current_terms(self, db: State, kind: Kind) -> Terms? {
  @contract(db, kind).map(it => it.current())
}

pub fn Importer.warehouse(self, db: State) -> Warehouse? { db.warehouse(@reader) }

// Returns each with its number, oldest first.
pub fn Importer.invoices(self, db: State) -> List<(Int, Invoice)> { db.invoices_of(@reader) }

// Someone else's invoice is refused in the same words as one that doesn't exist.
pub fn invoice(db: State, user: User, number: Int) -> Invoice {
  claim succeeds == any id: Text {
    may_see(db, user, id) and db.saved_invoice(id, number) is not none
  }

  claim if succeeds {
    any id: Text {
      may_see(db, user, id) and identical(db.saved_invoice(id, number), some(result))
    }
  }

  for owner in importers(db, user) {
    if db.invoice(owner.reader, number) is some(found) { return found }
  }

  fail calls.not_found("There's no such invoice.")
}

// These are all its containers, whether they're out or back.
pub fn Importer.container_ids(self, db: State) -> List<Text> { db.container_ids(@reader) }

pub fn Importer.container(self, db: State, id: Str) -> Container? { db.container(@reader, id) }

// A container, and the importer that it belongs to.
pub type Held { pub id: Text, pub importer: Importer, pub container: Container }

pub spec fn Held.is_saved_in(self, db: State) -> Bool {
  db.saved_owner(@id) == @importer.id and db.saved_stay(@id) == @container
}

// Someone else's container is refused in the same words as one that doesn't exist.
pub fn held(db: State, user: User, id: Str) -> Held {
  claim succeeds == (db.saved_owner(id) is some(owner_id) and may_see(db, user, owner_id))
  claim if succeeds { result.id == id and result.is_saved_in(db) }

  missing = calls.not_found("There's no such container. It may have been removed.")
  owner_id = db.owner_of(id) else fail missing
  owner = importer(db, user, owner_id) catch _ { fail missing }
  Held { id, container: db.container(owner.reader, id) else fail missing, importer: owner }
}

// The lines from when the container was this importer's. They're kept even once it has gone.
pub fn Importer.history(self, db: State, container_id: Str) -> List<Event> {
  db.events(@reader, container_id)
}

pub fn Importer.has_removed(self, db: State, container_id: Str) -> Bool {
  db.has_removed(@reader, container_id)
}

// The lines that the user may see, oldest first, each with the importer that it belongs to. If the
// container has been moved, only an agent gets them all.
pub fn Held.history(self, db: State, user: User) -> List<(Importer, Event)> {
  if not is_agent(user) {
    return @importer.history(db, @id).map(event => (copy @importer, copy event))
  }

  db.whole_history(@id).map(stored => {
    owner = importer(db, user, stored.owner) catch _ { panic("no importer is ever removed") }
    event = copy (stored.read(owner.reader) else panic("it's that importer's line"))
    (owner, event)
  })
}

// The other importers that have had it, each once. Only an agent gets any.
pub fn Held.former_importers(self, db: State, user: User) -> List<Importer> {
  if not is_agent(user) { return [] }
  by_id = Map.of(@history(db, user), ((owner, _)) => (copy owner.id, copy owner))
  by_id.values().filter(owner => owner.id != @importer.id)
}

pub fn Held.has_room_in_history(self, db: State) -> Bool {
  db.has_room_in_history(@importer.reader, @id)
}

pub fn Importer.containers_out(self, db: State) -> List<Held> {
  claim @has_out(db, result)

  @open_all(db, db.ids_out(@reader))
}

// These are just the importer's containers that haven't been returned, each once.
//
// The code that makes a plan is given this list and not the store, so that nothing of a rival's can
// reach it. Its claims still have to be about what's saved. So they begin `every db: State`, and
// hold of any store that the list could have come from, which includes the real one.
pub spec fn Importer.has_out(self, db: State, all_out: [Held]) -> Bool {
  are_its_own = every found in all_out {
    found.importer.id == @id and found.is_saved_in(db) and found.container.returned is none
  }

  none_is_missed = every id: Text {
    if db.saved_owner(id) == @id and db.saved_stay(id)?.returned is none {
      any found in all_out { found.id == id }
    }
  }

  are_its_own and none_is_missed and state.has_no_repeats(all_out.map(found => found.id))
}

pub fn Importer.containers_returned(self, db: State, first: Date, last: Date) -> List<Held> {
  claim every found in result { found.importer.id == @id and found.is_saved_in(db) }

  @open_all(db, db.ids_returned(@reader, first, last))
}

fn Importer.open_all(self, db: State, ids: [Text]) -> List<Held> {
  ids.map(id => Held {
    id,
    importer: self,
    container: db.container(@reader, id) else panic("an importer's index has only its own"),
  })
}

// ## For exports that take `Staff`

pub fn all_importers(db: State, staff: Staff) -> List<Importer> {
  importers(db, User.of_staff(staff))
}

pub fn any_importer(db: State, staff: Staff, id: Str) -> Importer {
  importer(db, User.of_staff(staff), id)
}

pub fn any_container(db: State, staff: Staff, id: Str) -> Held {
  held(db, User.of_staff(staff), id)
}

pub fn check_is_admin(staff: Staff) {
  if staff.role < Role.admin.rank() { fail calls.forbidden("Only an admin can do that.") }
}

// Whether the page offers to change this person's account. Stet's accounts refuse any other.
pub fn may_change_account(staff: Staff, user_id: Str, rank: Int) -> Bool {
  is_fellow_admin = rank == staff.role and rank >= Role.admin.rank() and user_id != staff.id
  rank < staff.role or is_fellow_admin
}
