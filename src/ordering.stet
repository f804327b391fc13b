// The part of a plan that's about the containers that are still full: their order, and its cost.
// Importer.has_out, in access.stet, explains the claims that begin `every db: State`.
import time { Date }
import ../share/terms { Money }
import ./access { Held, Importer }
import ./calendar { Calendar, day_after }
import ./planner { Place, Turn, Waiting, final_charges }
import ./state { State }
import ./summaries { Summary }
import ./warehouse { Warehouse }

// `delay_cost` is what the container costs on `next_open_day`, if it misses its turn.
pub data Suggestion {
  date: Date,
  summary: Summary,
  next_open_day: Date,
  delay_cost: Money,
  is_port_closed: Bool,
}

// Each forecast is all that the containers will have cost by the time they're back.
pub data Order { suggestions: List<Suggestion>, forecast: Money, oldest_first_forecast: Money }

// `used_today` is how many of today's places in the warehouse are already taken.
pub fn Order.new(
  importer: Importer,
  all_out: [Held],
  capacity: Warehouse,
  used_today: Size,
  calendar: Calendar,
) -> Order {
  claim capacity.is_kept_busy_by(result.suggestions.map(it => it.date), calendar.today)
  claim every db: State {
    if importer.has_out(db, all_out) {
      has_each_full_one(result.suggestions, db, importer.id)
        and is_costliest_first(result.suggestions, db, calendar)
        and every it in result.suggestions { it.summary.matches_store(db, calendar) }
    }
  }

  full = still_full(all_out, importer, calendar)
  places = next_places(capacity, used_today, calendar, full.size)
  turns = planner.costliest_first(full, places)
  oldest_first = List.filled_by(full.size, i => Turn { place: places[i], waiting: full[i] })
  suggestions = turns.map(turn => suggest(turn, importer, calendar))

  // What the planner claims of its turns carries over to the suggestions.
  proof order_loses_nothing(suggestions, turns, full)
  prove suggestions.map(it => it.date) == places.map(place => place.date)
  prove every db: State {
    if importer.has_out(db, all_out) { is_costliest_first(suggestions, db, calendar) }
  } by {
    order_follows_the_bills(suggestions, turns, full, db, calendar)
  }

  Order {
    suggestions,
    forecast: cost_of(turns, calendar),
    oldest_first_forecast: cost_of(oldest_first, calendar),
  }
}

// Returns them with the oldest first.
fn still_full(all_out: [Held], importer: Importer, calendar: Calendar) -> List<Waiting> {
  claim every db: State {
    if importer.has_out(db, all_out) {
      (every waiting in result { is_as_saved(waiting, db, calendar) }) and every id: Text {
        result.count(it => it.id == id) == turns_due(db, importer.id, id)
      }
    }
  }

  full = all_out.filter(held => held.container.emptied is none)
  prove every db: State {
    if importer.has_out(db, all_out) {
      every id: Text {
        full.count(it => it.id == id) == turns_due(db, importer.id, id)
      }
    }
  }

  spec unsorted = full
  by_age = full.sorted_by(held => held.container.landing.date)
  queue = by_age.map(held => Waiting(held.id, held.container, calendar))
  prove every id: Text {
    queue.count(it => it.id == id) == by_age.count(it => it.id == id)
  }

  prove every id: Text {
    by_age.count(it => it.id == id) == unsorted.count(it => it.id == id)
  }

  queue
}

fn next_places(
  capacity: Warehouse,
  used_today: Size,
  calendar: Calendar,
  count: Size,
) -> List<Place> {
  claim result.size == count and every place in result { place.is_counted_by(calendar) }
  claim capacity.is_kept_busy_by(result.map(place => place.date), calendar.today)

  dates = capacity.next_places(calendar.today, used_today, count)
  places = dates.map(date => Place(date, calendar))
  prove places.map(place => place.date) == dates
  places
}

fn cost_of(turns: [Turn], calendar: Calendar) -> Money {
  turns.sum(turn => final_charges(turn.waiting.stay, turn.place.date, calendar))
}

fn suggest(turn: Turn, importer: Importer, calendar: Calendar) -> Suggestion {
  claim result.is_for(turn, calendar)

  (date, stay) = (turn.place.date, turn.waiting.stay)
  next_open_day = calendar.first_open_day(day_after(date))
  Suggestion {
    date,
    summary: Summary(Held { id: turn.waiting.id, importer, container: stay }, calendar),
    next_open_day,
    delay_cost: calendar.charge_on(stay, next_open_day),
    is_port_closed: calendar.excused.has(date),
  }
}

// ## What's proved

// Each of the importer's containers that's still full is in the plan once, and no other is.
pub spec fn has_each_full_one(suggestions: [Suggestion], db: State, importer_id: Str) -> Bool {
  every id: Text {
    suggestions.count(it => it.summary.id == id) == turns_due(db, importer_id, id)
  }
}

spec fn turns_due(db: State, importer_id: Str, id: Str) -> Int {
  is_full = db.saved_stay(id) is some(stay) and stay.emptied is none and stay.returned is none
  if is_full and db.saved_owner(id) == importer_id { 1 } else { 0 }
}

spec fn is_as_saved(waiting: Waiting, db: State, calendar: Calendar) -> Bool {
  db.saved_stay(waiting.id) == waiting.stay and waiting.is_counted_by(calendar)
}

spec fn Suggestion.is_for(self, turn: Turn, calendar: Calendar) -> Bool {
  @summary.id == turn.waiting.id
    and @summary.describes(turn.waiting.stay, calendar)
    and @date == turn.place.date
    and calendar.is_next_open_day(@next_open_day, @date)
    and @delay_cost == calendar.billed_on(turn.waiting.stay, @next_open_day)
}

// Each suggestion shows what its container would be billed on the next day that counts, and none
// that comes after it would be billed more on that day.
pub spec fn is_costliest_first(suggestions: [Suggestion], db: State, calendar: Calendar) -> Bool {
  every i, first in suggestions {
    calendar.is_next_open_day(first.next_open_day, first.date) and every j in i..suggestions.size {
      db.saved_stay(suggestions[j].summary.id) is some(stay)
        and if i == j {
          calendar.billed_on(stay, first.next_open_day) == first.delay_cost
        } else {
          calendar.billed_on(stay, first.next_open_day) <= first.delay_cost
        }
    }
  }
}

proof fn order_loses_nothing(suggestions: [Suggestion], turns: [Turn], full: [Waiting]) {
  require is_permutation(turns.map(turn => turn.waiting), full)
  require suggestions.map(it => it.summary.id) == turns.map(turn => turn.waiting).map(it => it.id)
  claim every id: Text {
    suggestions.count(it => it.summary.id == id) == full.count(it => it.id == id)
  } by {
    prove suggestions.count(it => it.summary.id == id)
      == suggestions.map(it => it.summary.id).count(it => it == id)
    prove turns.map(turn => turn.waiting).count(it => it.id == id)
      == suggestions.map(it => it.summary.id).count(it => it == id)
  }
}

proof fn order_follows_the_bills(
  suggestions: [Suggestion],
  turns: [Turn],
  full: [Waiting],
  db: State,
  calendar: Calendar,
) {
  require suggestions.size == turns.size and is_permutation(turns.map(turn => turn.waiting), full)
  require every waiting in full { is_as_saved(waiting, db, calendar) }
  require every i, turn in turns {
    suggestions[i].is_for(turn, calendar)
      and turn.place.is_counted_by(calendar)
      and every j in i..turns.size { planner.goes_before(turn, turns[j].waiting) }
  }

  claim is_costliest_first(suggestions, db, calendar)

  ordered = turns.map(turn => turn.waiting)
  prove every waiting in ordered { is_as_saved(waiting, db, calendar) }
  prove every i, turn in turns {
    ordered[i] == turn.waiting and is_as_saved(turn.waiting, db, calendar)
  }

  prove every i, first in suggestions {
    every j in i..turns.size {
      calendar.billed_on(turns[j].waiting.stay, first.next_open_day) <= first.delay_cost
    }
  } by {
    planner.next_charge_is_billed(turns[i].waiting, turns[i].place, calendar, first.next_open_day)
    planner.next_charge_is_billed(turns[j].waiting, turns[i].place, calendar, first.next_open_day)
  }
}
