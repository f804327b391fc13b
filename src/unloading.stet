// An importer's plan, and what its people say about their warehouse.
import calls { Edit }
import time { Date }
import server/backend { Now, Tx, User }
import ../share/terms { Money }
import ./access { Held, Importer }
import ./calendar { Calendar, day_after }
import ./container { Change, Container }
import ./planner { Place, Turn, Waiting, final_charges }
import ./state { State }
import ./summaries { Summary }
import ./warehouse { Warehouse }
import ./billing

// `delay_cost` is what the container costs on `next_open_day`, if it misses its turn.
pub data Suggestion {
  date: Date,
  summary: Summary,
  next_open_day: Date,
  delay_cost: Money,
  is_port_closed: Bool,
}

// Each total is for all the containers that are out.
pub data Plan {
  today: Date,
  warehouse: Warehouse?,
  suggestions: List<Suggestion>,
  emptied: List<Summary>,
  so_far: Money,
  if_followed: Money,
  if_oldest_first: Money,
}

export query plan(user: User, db: State, now: Now, importer_id: Text) -> Plan {
  claim succeeds == access.may_see(db, user, importer_id)

  // Each of this importer's containers that's still full is in the plan once, and no other is.
  claim if succeeds {
    every id: Text {
      result.suggestions.count(it => it.summary.id == id) == turns_due(db, importer_id, id)
    }
  }

  claim if succeeds { is_costliest_first(result.suggestions, db, db.calendar(now)) }
  claim if succeeds {
    (result.warehouse else Warehouse {}).is_kept_busy_by(
      result.suggestions.map(it => it.date),
      db.today(now),
    )
  }

  (importer, calendar) = (access.importer(db, user, importer_id), db.calendar(now))
  all_out = importer.containers_out(db).sorted_by(held => held.container.landing.date)
  emptied = all_out.filter(held => held.container.emptied is not none)
  full = still_full(db, importer, calendar)
  places = next_places(db, importer, all_out, calendar, full.size)
  turns = planner.costliest_first(full, places)
  suggestions = turns.map(turn => suggest(turn, importer, calendar))
  proof order_follows_the_bills(suggestions, turns, full, db, calendar)
  proof order_loses_nothing(suggestions, turns, full)
  prove suggestions.map(it => it.date) == places.map(place => place.date)

  oldest_first = List.filled_by(full.size, i => Turn { place: places[i], waiting: full[i] })
  for_emptied = emptied.sum(held => final_charges(held.container, calendar.today, calendar))
  Plan {
    today: calendar.today,
    warehouse: importer.warehouse(db),
    suggestions,
    emptied: emptied.map(held => Summary(held, calendar)),
    so_far: all_out.sum(held => billing.total(calendar.bill_so_far(held.container))),
    if_followed: for_emptied + cost_of(turns, calendar),
    if_oldest_first: for_emptied + cost_of(oldest_first, calendar),
  }
}

// Returns them with the oldest first.
fn still_full(db: State, importer: Importer, calendar: Calendar) -> List<Waiting> {
  claim every waiting in result { is_as_saved(waiting, db, calendar) }
  claim every id: Text {
    result.count(it => it.id == id) == turns_due(db, importer.id, id)
  }

  all_out = importer.containers_out(db)
  full = all_out.filter(held => held.container.emptied is none)
  prove every id: Text {
    full.count(it => it.id == id) == turns_due(db, importer.id, id)
  }

  full
    .sorted_by(held => held.container.landing.date)
    .map(held => Waiting(held.id, held.container, calendar))
}

fn next_places(
  db: State,
  importer: Importer,
  all_out: [Held],
  calendar: Calendar,
  count: Size,
) -> List<Place> {
  claim result.size == count and every place in result { place.is_counted_by(calendar) }
  claim (importer.warehouse(db) else Warehouse {}).is_kept_busy_by(
    result.map(place => place.date),
    calendar.today,
  )

  today = calendar.today

  // One that came back today without being marked is taken to have been emptied today.
  recent = importer.containers_returned(db, today, today) + all_out
  emptied_today =
    recent.count(held => (held.container.emptied else held.container.returned) == today)
  dates = (importer.warehouse(db) else Warehouse {}).next_places(today, emptied_today, count)
  dates.map(date => Place(date, calendar))
}

fn cost_of(turns: [Turn], calendar: Calendar) -> Money {
  turns.sum(turn => final_charges(turn.waiting.stay, turn.place.date, calendar))
}

fn suggest(turn: Turn, importer: Importer, calendar: Calendar) -> Suggestion {
  claim result.is_for(turn, calendar)

  (date, stay) = (turn.place.date, turn.waiting.stay)
  next_open_day = calendar.first_open_day(day_after(date))
  Suggestion {
    date,
    summary: Summary(Held { id: turn.waiting.id, importer, container: stay }, calendar),
    next_open_day,
    delay_cost: calendar.charge_on(stay, next_open_day),
    is_port_closed: calendar.excused.has(date),
  }
}

// allow(mass-assignment): an importer sets every part of its warehouse.
export mutation set_warehouse(
  user: User,
  edit db: State,
  edit tx: Tx,
  importer_id: Text,
  change: Edit<Warehouse?>,
) -> Warehouse? {
  importer = access.importer(db, user, importer_id)
  access.check_works_for(db, tx, importer.id)
  changed =
    change.over(importer.warehouse(db)) else fail calls.invalid("Enter a number for each day.")
  db.save_warehouse(importer.id, changed)
  changed
}

// This takes a container out of the plan. Its charges go on until an agent records its return.
export mutation set_emptied(user: User, edit db: State, edit tx: Tx, id: Text, is_emptied: Bool) {
  Held { importer, container: stay, .. } = access.held(db, user, id)
  access.check_works_for(db, tx, importer.id)
  if stay.returned is not none {
    fail calls.invalid("{stay.landing.number} has already been returned.")
  }

  if is_emptied == (stay.emptied is not none) { return }

  emptied = if is_emptied { some(db.today(tx.now)) } else { none }
  change: Change = if is_emptied { :emptied } else { :full_again }
  db.save_container(edit tx, importer.id, id, Container { ..stay, emptied }, change)
}

// ## What's proved

spec fn turns_due(db: State, importer_id: Str, id: Str) -> Int {
  is_full = db.saved_stay(id) is some(stay) and stay.emptied is none and stay.returned is none
  if is_full and db.saved_owner(id) == importer_id { 1 } else { 0 }
}

spec fn is_as_saved(waiting: Waiting, db: State, calendar: Calendar) -> Bool {
  db.saved_stay(waiting.id) == waiting.stay and waiting.is_counted_by(calendar)
}

spec fn Suggestion.is_for(self, turn: Turn, calendar: Calendar) -> Bool {
  @summary.id == turn.waiting.id
    and @date == turn.place.date
    and calendar.is_next_open_day(@next_open_day, @date)
    and @delay_cost == calendar.billed_on(turn.waiting.stay, @next_open_day)
}

// Each suggestion shows what its container would be billed on the next day that counts, and none
// that comes after it would be billed more on that day.
spec fn is_costliest_first(suggestions: [Suggestion], db: State, calendar: Calendar) -> Bool {
  every i, first in suggestions {
    calendar.is_next_open_day(first.next_open_day, first.date) and every j in i..suggestions.size {
      db.saved_stay(suggestions[j].summary.id) is some(stay)
        and if i == j {
          calendar.billed_on(stay, first.next_open_day) == first.delay_cost
        } else {
          calendar.billed_on(stay, first.next_open_day) <= first.delay_cost
        }
    }
  }
}

proof fn order_loses_nothing(suggestions: [Suggestion], turns: [Turn], full: [Waiting]) {
  require is_permutation(turns.map(turn => turn.waiting), full)
  require suggestions.map(it => it.summary.id) == turns.map(turn => turn.waiting).map(it => it.id)
  claim every id: Text {
    suggestions.count(it => it.summary.id == id) == full.count(it => it.id == id)
  } by {
    prove suggestions.count(it => it.summary.id == id)
      == suggestions.map(it => it.summary.id).count(it => it == id)
    prove turns.map(turn => turn.waiting).count(it => it.id == id)
      == suggestions.map(it => it.summary.id).count(it => it == id)
  }
}

proof fn order_follows_the_bills(
  suggestions: [Suggestion],
  turns: [Turn],
  full: [Waiting],
  db: State,
  calendar: Calendar,
) {
  require suggestions.size == turns.size and is_permutation(turns.map(turn => turn.waiting), full)
  require every waiting in full { is_as_saved(waiting, db, calendar) }
  require every i, turn in turns {
    suggestions[i].is_for(turn, calendar)
      and turn.place.is_counted_by(calendar)
      and every j in i..turns.size { planner.goes_before(turn, turns[j].waiting) }
  }

  claim is_costliest_first(suggestions, db, calendar)

  ordered = turns.map(turn => turn.waiting)
  prove every waiting in ordered { is_as_saved(waiting, db, calendar) }
  prove every i, turn in turns {
    ordered[i] == turn.waiting and is_as_saved(turn.waiting, db, calendar)
  }

  prove every i, first in suggestions {
    every j in i..turns.size {
      calendar.billed_on(turns[j].waiting.stay, first.next_open_day) <= first.delay_cost
    }
  } by {
    planner.next_charge_is_billed(turns[i].waiting, turns[i].place, calendar, first.next_open_day)
    planner.next_charge_is_billed(turns[j].waiting, turns[i].place, calendar, first.next_open_day)
  }
}
