// An importer's plan, and what its people say about their warehouse.
import calls { Edit }
import time { Date }
import server/backend { Now, Tx, User }
import ../share/terms { Money }
import ./access { Held, Importer }
import ./calendar { Calendar, day_after }
import ./container { Change, Container }
import ./planner { Place, Turn, Waiting, final_charges }
import ./state { State }
import ./summaries { Summary }
import ./warehouse { Warehouse }
import ./billing

// `delay_cost` is what the container costs on `next_open_day`, if it misses its turn.
pub data Suggestion {
  date: Date,
  summary: Summary,
  next_open_day: Date,
  delay_cost: Money,
  is_port_closed: Bool,
}

// Each total is for all the containers that are out.
pub data Plan {
  today: Date,
  warehouse: Warehouse?,
  suggestions: List<Suggestion>,
  emptied: List<Summary>,
  so_far: Money,
  if_followed: Money,
  if_oldest_first: Money,
}

export query plan(user: User, db: State, now: Now, importer_id: Text) -> Plan {
  (importer, calendar) = (access.importer(db, user, importer_id), db.calendar(now))
  all_out = importer.containers_out(db).sorted_by(held => held.container.landing.date)
  emptied = all_out.filter(held => held.container.emptied is not none)
  full = all_out
    .filter(held => held.container.emptied is none)
    .map(held => Waiting(held.id, held.container, calendar))

  places = next_places(db, importer, calendar, full.size)
  turns = planner.costliest_first(full, places)
  oldest_first = List.filled_by(full.size, i => Turn { place: places[i], waiting: full[i] })
  for_emptied = emptied.sum(held => final_charges(held.container, calendar.today, calendar))
  Plan {
    today: calendar.today,
    warehouse: importer.warehouse(db),
    suggestions: turns.map(turn => suggest(turn, importer, calendar)),
    emptied: emptied.map(held => Summary(held, calendar)),
    so_far: all_out.sum(held => billing.total(calendar.bill_so_far(held.container))),
    if_followed: for_emptied + cost_of(turns, calendar),
    if_oldest_first: for_emptied + cost_of(oldest_first, calendar),
  }
}

fn next_places(db: State, importer: Importer, calendar: Calendar, count: Size) -> List<Place> {
  today = calendar.today

  // One that came back today without being marked is taken to have been emptied today.
  recent = importer.containers_out(db) + importer.containers_returned(db, today, today)
  emptied_today =
    recent.count(held => (held.container.emptied else held.container.returned) == today)
  dates = (importer.warehouse(db) else Warehouse {}).next_places(today, emptied_today, count)
  dates.map(date => Place(date, calendar))
}

fn cost_of(turns: [Turn], calendar: Calendar) -> Money {
  turns.sum(turn => final_charges(turn.waiting.stay, turn.place.date, calendar))
}

fn suggest(turn: Turn, importer: Importer, calendar: Calendar) -> Suggestion {
  (date, stay) = (turn.place.date, turn.waiting.stay)
  next_open_day = calendar.first_open_day(day_after(date))
  Suggestion {
    date,
    summary: Summary(Held { id: turn.waiting.id, importer, container: stay }, calendar),
    next_open_day,
    delay_cost: calendar.charge_on(stay, next_open_day),
    is_port_closed: calendar.excused.has(date),
  }
}

// allow(mass-assignment): an importer sets every part of its warehouse.
export mutation set_warehouse(
  user: User,
  edit db: State,
  edit tx: Tx,
  importer_id: Text,
  change: Edit<Warehouse?>,
) -> Warehouse? {
  importer = access.importer(db, user, importer_id)
  access.check_works_for(db, tx, importer.id)
  changed =
    change.over(importer.warehouse(db)) else fail calls.invalid("Enter a number for each day.")
  db.save_warehouse(importer.id, changed)
  changed
}

// This takes a container out of the plan. Its charges go on until an agent records its return.
export mutation set_emptied(user: User, edit db: State, edit tx: Tx, id: Text, is_emptied: Bool) {
  Held { importer, container: stay, .. } = access.held(db, user, id)
  access.check_works_for(db, tx, importer.id)
  if stay.returned is not none {
    fail calls.invalid("{stay.landing.number} has already been returned.")
  }

  if is_emptied == (stay.emptied is not none) { return }

  emptied = if is_emptied { some(db.today(tx.now)) } else { none }
  change: Change = if is_emptied { :emptied } else { :full_again }
  db.save_container(edit tx, importer.id, id, Container { ..stay, emptied }, change)
}
