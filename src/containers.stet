// Reading containers and their charges. An agent gets every importer's, and anyone else their own.
import server/backend { Now, User }
import ./access
import ./state { State }
import ./summaries { Summary }

export query out(user: User, db: State, now: Now) -> List<Summary> {
  calendar = db.calendar(now)
  all_out = access.importers(db, user).flat_map(importer => importer.containers_out(db))
  all_out.map(held => Summary(held, calendar))
}
