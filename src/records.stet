// What an agent's decision about a container rests on. The page sends it back with the decision.
import calls { Seen }
import time { Date }
import server/backend { Staff }
import ../share/terms { Terms }
import ./access { Held }
import ./container { Container, Landing }
import ./state { State }

// A container as an agent saw it, so that a decision can be refused if it has changed since.
pub data Record { id: Text, importer_id: Text, landing: Landing, terms: Terms, returned: Date? }

pub fn Record.new(held: Held) -> Record {
  Container { landing, terms: agreed, returned, .. } = held.container
  Record { id: held.id, importer_id: held.importer.id, landing, terms: agreed, returned }
}

pub fn still_as_seen(db: State, staff: Staff, seen: Seen<Record>) -> Held {
  held = access.any_container(db, staff, seen.value.id)
  seen.check_unchanged(Record(held))
  held
}
