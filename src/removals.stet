// The containers that agents have removed. All that's left of one is its history.
import fields
import time { Date }
import server/backend { Staff }
import ./access
import ./account
import ./container
import ./state { State }

pub data Removal { id: Text, number: Text, importer: Text, landed: Date, agent: Text, at: Moment }

pub Removal is fields.Fields

// The latest comes first.
export query list(staff: Staff, db: State) -> List<Removal> {
  db.removed_containers(staff).map(((importer_id, id)) => {
    importer = access.any_importer(db, staff, importer_id)
    history = importer.history(db, id)
    landing = container.last_landing(history)
    removal = history.last_where(it => it.change is :removed) else panic("it was removed")
    Removal {
      id,
      number: landing.number,
      importer: importer.name,
      landed: landing.date,
      agent: account.name_of(db, removal.user_id),
      at: removal.at,
    }
  })
}
