// An importer's plan, and what its people say about their warehouse.
import calls { Edit }
import time { Date }
import server/backend { Now, Tx, User }
import ../share/terms { Money }
import ./access { Held, Importer }
import ./calendar { Calendar, day_after }
import ./container { Change, Container }
import ./empties { EmptiedContainer, Empties }
import ./planner { Place, Turn, Waiting, final_charges }
import ./state { State }
import ./summaries { Summary }
import ./warehouse { Warehouse }
import ./billing

// `delay_cost` is what the container costs on `next_open_day`, if it misses its turn.
pub data Suggestion {
  date: Date,
  summary: Summary,
  next_open_day: Date,
  delay_cost: Money,
  is_port_closed: Bool,
}

// Each total is for all the containers that are out. The one to return first is `urgent_empty`, or
// else the first suggestion.
pub data Plan {
  today: Date,
  next_open_day: Date,
  warehouse: Warehouse?,
  suggestions: List<Suggestion>,
  emptied: List<EmptiedContainer>,
  urgent_empty: EmptiedContainer?,
  so_far: Money,
  if_followed: Money,
  if_oldest_first: Money,
}

export query plan(user: User, db: State, now: Now, importer_id: Text) -> Plan {
  claim succeeds == access.may_see(db, user, importer_id)
  claim if succeeds { has_each_full_one(result.suggestions, db, importer_id) }
  claim if succeeds { is_costliest_first(result.suggestions, db, db.calendar(now)) }
  claim if succeeds { result.has_saved_figures(db, importer_id, db.calendar(now)) }
  claim if succeeds {
    result.names_the_urgent_empty(db, importer_id, db.calendar(now))
  }

  claim if succeeds { result.warehouse == db.saved_warehouse(importer_id) }
  claim if succeeds {
    (result.warehouse else Warehouse {}).is_kept_busy_by(
      result.suggestions.map(it => it.date),
      db.today(now),
    )
  }

  // A plan may run for decades, so only the days so far are billed one at a time.
  claim never uses billing.bill except [Calendar.bill_so_far]

  (importer, calendar) = (access.importer(db, user, importer_id), db.calendar(now))
  back_today = importer.containers_returned(db, calendar.today, calendar.today)
  plan_for(importer, importer.warehouse(db), importer.containers_out(db), back_today, calendar)
}

// This isn't given the store, so nothing of a rival's can reach it.
fn plan_for(
  importer: Importer,
  capacity: Warehouse?,
  all_out: [Held],
  back_today: [Held],
  calendar: Calendar,
) -> Plan {
  claim result.warehouse == capacity
  claim (capacity else Warehouse {}).is_kept_busy_by(
    result.suggestions.map(it => it.date),
    calendar.today,
  )
  claim every db: State {
    if importer.has_out(db, all_out) {
      has_each_full_one(result.suggestions, db, importer.id)
        and is_costliest_first(result.suggestions, db, calendar)
    }
  }

  claim every db: State {
    if importer.has_out(db, all_out) { result.has_saved_figures(db, importer.id, calendar) }
  }

  claim every db: State {
    if importer.has_out(db, all_out) { result.names_the_urgent_empty(db, importer.id, calendar) }
  }

  full = still_full(all_out, importer, calendar)
  places = next_places(
    capacity else Warehouse {},
    emptied_on(calendar.today, all_out + back_today),
    calendar,
    full.size,
  )
  turns = planner.costliest_first(full, places)
  suggestions = turns.map(turn => suggest(turn, importer, calendar))
  proof order_loses_nothing(suggestions, turns, full)
  prove suggestions.map(it => it.date) == places.map(place => place.date)
  prove every db: State {
    if importer.has_out(db, all_out) { is_costliest_first(suggestions, db, calendar) }
  } by {
    order_follows_the_bills(suggestions, turns, full, db, calendar)
  }

  oldest_first = List.filled_by(full.size, i => Turn { place: places[i], waiting: full[i] })
  next_open_day = calendar.first_open_day(day_after(calendar.today))
  emptied = Empties(importer, all_out, next_open_day, calendar)
  Plan {
    today: calendar.today,
    next_open_day,
    warehouse: capacity,
    suggestions,
    emptied: emptied.listed,
    urgent_empty: emptied.urgent,
    so_far: all_out.sum(held => billing.total(calendar.bill_so_far(held.container))),
    if_followed: emptied.forecast + cost_of(turns, calendar),
    if_oldest_first: emptied.forecast + cost_of(oldest_first, calendar),
  }
}

// Returns them with the oldest first.
fn still_full(all_out: [Held], importer: Importer, calendar: Calendar) -> List<Waiting> {
  claim every db: State {
    if importer.has_out(db, all_out) {
      (every waiting in result { is_as_saved(waiting, db, calendar) }) and every id: Text {
        result.count(it => it.id == id) == turns_due(db, importer.id, id)
      }
    }
  }

  full = all_out.filter(held => held.container.emptied is none)
  prove every db: State {
    if importer.has_out(db, all_out) {
      every id: Text {
        full.count(it => it.id == id) == turns_due(db, importer.id, id)
      }
    }
  }

  spec unsorted = full
  by_age = full.sorted_by(held => held.container.landing.date)
  queue = by_age.map(held => Waiting(held.id, held.container, calendar))
  prove every id: Text {
    queue.count(it => it.id == id) == by_age.count(it => it.id == id)
  }

  prove every id: Text {
    by_age.count(it => it.id == id) == unsorted.count(it => it.id == id)
  }

  queue
}

// One that came back on that day without being marked is taken to have been emptied then.
fn emptied_on(date: Date, stays: [Held]) -> Size {
  stays.count(held => (held.container.emptied else held.container.returned) == date)
}

fn next_places(
  capacity: Warehouse,
  emptied_today: Size,
  calendar: Calendar,
  count: Size,
) -> List<Place> {
  claim result.size == count and every place in result { place.is_counted_by(calendar) }
  claim capacity.is_kept_busy_by(result.map(place => place.date), calendar.today)

  dates = capacity.next_places(calendar.today, emptied_today, count)
  places = dates.map(date => Place(date, calendar))
  prove places.map(place => place.date) == dates
  places
}

fn cost_of(turns: [Turn], calendar: Calendar) -> Money {
  turns.sum(turn => final_charges(turn.waiting.stay, turn.place.date, calendar))
}

fn suggest(turn: Turn, importer: Importer, calendar: Calendar) -> Suggestion {
  claim result.is_for(turn, calendar)

  (date, stay) = (turn.place.date, turn.waiting.stay)
  next_open_day = calendar.first_open_day(day_after(date))
  Suggestion {
    date,
    summary: Summary(Held { id: turn.waiting.id, importer, container: stay }, calendar),
    next_open_day,
    delay_cost: calendar.charge_on(stay, next_open_day),
    is_port_closed: calendar.excused.has(date),
  }
}

// allow(mass-assignment): an importer sets every part of its warehouse.
export mutation set_warehouse(
  user: User,
  edit db: State,
  edit tx: Tx,
  importer_id: Text,
  change: Edit<Warehouse?>,
) -> Warehouse? {
  importer = access.importer(db, user, importer_id)
  access.check_works_for(db, tx, importer.id)
  changed =
    change.over(importer.warehouse(db)) else fail calls.invalid("Enter a number for each day.")
  db.save_warehouse(importer.id, changed)
  changed
}

// This takes a container out of the plan. Its charges go on until an agent records its return.
export mutation set_emptied(user: User, edit db: State, edit tx: Tx, id: Text, is_emptied: Bool) {
  held = access.held(db, user, id)
  Held { importer, container: stay, .. } = held
  access.check_works_for(db, tx, importer.id)
  if stay.returned is not none {
    fail calls.invalid("{stay.landing.number} has already been returned.")
  }

  if is_emptied == (stay.emptied is not none) { return }
  if not held.has_room_in_history(db) {
    fail calls.invalid("{stay.landing.number} has been changed too many times to be marked again.")
  }

  emptied = if is_emptied { some(db.today(tx.now)) } else { none }
  change: Change = if is_emptied { :emptied } else { :full_again }
  db.save_container(edit tx, importer.id, id, Container { ..stay, emptied }, change)
}

// ## What's proved

// Each of the importer's containers that's still full is in the plan once, and no other is.
spec fn has_each_full_one(suggestions: [Suggestion], db: State, importer_id: Str) -> Bool {
  every id: Text {
    suggestions.count(it => it.summary.id == id) == turns_due(db, importer_id, id)
  }
}

spec fn turns_due(db: State, importer_id: Str, id: Str) -> Int {
  is_full = db.saved_stay(id) is some(stay) and stay.emptied is none and stay.returned is none
  if is_full and db.saved_owner(id) == importer_id { 1 } else { 0 }
}

// The figures are those of the saved stays, and those that are listed as emptied are the
// importer's.
spec fn Plan.has_saved_figures(self, db: State, importer_id: Str, calendar: Calendar) -> Bool {
  opaque
  (every it in @suggestions { it.summary.matches_store(db, calendar) })
    and empties.are_own_with_saved_figures(@emptied, db, importer_id, calendar, @next_open_day)
}

spec fn Plan.names_the_urgent_empty(self, db: State, importer_id: Str, calendar: Calendar) -> Bool {
  calendar.is_next_open_day(@next_open_day, calendar.today)
    and empties.is_oldest_urgent(@urgent_empty, db, importer_id, calendar, @next_open_day)
}

spec fn is_as_saved(waiting: Waiting, db: State, calendar: Calendar) -> Bool {
  db.saved_stay(waiting.id) == waiting.stay and waiting.is_counted_by(calendar)
}

spec fn Suggestion.is_for(self, turn: Turn, calendar: Calendar) -> Bool {
  @summary.id == turn.waiting.id
    and @summary.describes(turn.waiting.stay, calendar)
    and @date == turn.place.date
    and calendar.is_next_open_day(@next_open_day, @date)
    and @delay_cost == calendar.billed_on(turn.waiting.stay, @next_open_day)
}

// Each suggestion shows what its container would be billed on the next day that counts, and none
// that comes after it would be billed more on that day.
spec fn is_costliest_first(suggestions: [Suggestion], db: State, calendar: Calendar) -> Bool {
  every i, first in suggestions {
    calendar.is_next_open_day(first.next_open_day, first.date) and every j in i..suggestions.size {
      db.saved_stay(suggestions[j].summary.id) is some(stay)
        and if i == j {
          calendar.billed_on(stay, first.next_open_day) == first.delay_cost
        } else {
          calendar.billed_on(stay, first.next_open_day) <= first.delay_cost
        }
    }
  }
}

proof fn order_loses_nothing(suggestions: [Suggestion], turns: [Turn], full: [Waiting]) {
  require is_permutation(turns.map(turn => turn.waiting), full)
  require suggestions.map(it => it.summary.id) == turns.map(turn => turn.waiting).map(it => it.id)
  claim every id: Text {
    suggestions.count(it => it.summary.id == id) == full.count(it => it.id == id)
  } by {
    prove suggestions.count(it => it.summary.id == id)
      == suggestions.map(it => it.summary.id).count(it => it == id)
    prove turns.map(turn => turn.waiting).count(it => it.id == id)
      == suggestions.map(it => it.summary.id).count(it => it == id)
  }
}

proof fn order_follows_the_bills(
  suggestions: [Suggestion],
  turns: [Turn],
  full: [Waiting],
  db: State,
  calendar: Calendar,
) {
  require suggestions.size == turns.size and is_permutation(turns.map(turn => turn.waiting), full)
  require every waiting in full { is_as_saved(waiting, db, calendar) }
  require every i, turn in turns {
    suggestions[i].is_for(turn, calendar)
      and turn.place.is_counted_by(calendar)
      and every j in i..turns.size { planner.goes_before(turn, turns[j].waiting) }
  }

  claim is_costliest_first(suggestions, db, calendar)

  ordered = turns.map(turn => turn.waiting)
  prove every waiting in ordered { is_as_saved(waiting, db, calendar) }
  prove every i, turn in turns {
    ordered[i] == turn.waiting and is_as_saved(turn.waiting, db, calendar)
  }

  prove every i, first in suggestions {
    every j in i..turns.size {
      calendar.billed_on(turns[j].waiting.stay, first.next_open_day) <= first.delay_cost
    }
  } by {
    planner.next_charge_is_billed(turns[i].waiting, turns[i].place, calendar, first.next_open_day)
    planner.next_charge_is_billed(turns[j].waiting, turns[i].place, calendar, first.next_open_day)
  }
}
