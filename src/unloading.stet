// An importer's people ask for their plan, and say what the warehouse can empty and has emptied.
import calls { Edit }
import server/backend { Now, Tx, User }
import ./access { Held }
import ./billing
import ./calendar { Calendar }
import ./container { Change, Container }
import ./ordering { has_each_full_one, is_costliest_first }
import ./plans { Plan }
import ./state { State }
import ./warehouse { Warehouse }

export query plan(user: User, db: State, now: Now, importer_id: Text) -> Plan {
  claim succeeds == access.may_see(db, user, importer_id)
  claim if succeeds { has_each_full_one(result.suggestions, db, importer_id) }
  claim if succeeds { is_costliest_first(result.suggestions, db, db.calendar(now)) }
  claim if succeeds { result.has_saved_figures(db, importer_id, db.calendar(now)) }
  claim if succeeds {
    result.names_the_urgent_empty(db, importer_id, db.calendar(now))
  }

  claim if succeeds { result.warehouse == db.saved_warehouse(importer_id) }
  claim if succeeds {
    (result.warehouse else Warehouse {}).is_kept_busy_by(
      result.suggestions.map(it => it.date),
      db.today(now),
    )
  }

  // A plan may run for decades, so only the days so far are billed one at a time.
  claim never uses billing.bill except [Calendar.bill_so_far]

  (importer, calendar) = (access.importer(db, user, importer_id), db.calendar(now))
  back_today = importer.containers_returned(db, calendar.today, calendar.today)
  Plan(importer, importer.warehouse(db), importer.containers_out(db), back_today, calendar)
}

// allow(mass-assignment): an importer sets every part of its warehouse.
export mutation set_warehouse(
  user: User,
  edit db: State,
  edit tx: Tx,
  importer_id: Text,
  change: Edit<Warehouse?>,
) -> Warehouse? {
  importer = access.importer(db, user, importer_id)
  access.check_works_for(db, tx, importer.id)
  changed =
    change.over(importer.warehouse(db)) else fail calls.invalid("Enter a number for each day.")
  db.save_warehouse(importer.id, changed)
  changed
}

// This takes a container out of the plan. Its charges go on until an agent records its return.
export mutation set_emptied(user: User, edit db: State, edit tx: Tx, id: Text, is_emptied: Bool) {
  held = access.held(db, user, id)
  Held { importer, container: stay, .. } = held
  access.check_works_for(db, tx, importer.id)
  if stay.returned is not none {
    fail calls.invalid("{stay.landing.number} has already been returned.")
  }

  if is_emptied == (stay.emptied is not none) { return }
  if not held.has_room_in_history(db) {
    fail calls.invalid("{stay.landing.number} has been changed too many times to be marked again.")
  }

  emptied = if is_emptied { some(db.today(tx.now)) } else { none }
  change: Change = if is_emptied { :emptied } else { :full_again }
  db.save_container(edit tx, importer.id, id, Container { ..stay, emptied }, change)
}
