// An importer's plan, which has the order from ordering.stet and the emptied containers from
// empties.stet. Importer.has_out, in access.stet, explains the claims that begin `every db: State`.
import time { Date }
import ../share/terms { Money }
import ./access { Held, Importer }
import ./billing
import ./calendar { Calendar, day_after }
import ./empties { EmptiedContainer, Empties }
import ./ordering { Order, Suggestion, has_each_full_one, is_costliest_first }
import ./state { State }
import ./warehouse { Warehouse }

// Each total is for all the containers that are out. The one to return first is `urgent_empty`, or
// else the first suggestion.
pub data Plan {
  today: Date,
  next_open_day: Date,
  warehouse: Warehouse?,
  suggestions: List<Suggestion>,
  emptied: List<EmptiedContainer>,
  urgent_empty: EmptiedContainer?,
  so_far: Money,
  if_followed: Money,
  if_oldest_first: Money,
}

// This isn't given the store, so nothing of a rival's can reach it.
pub fn Plan.new(
  importer: Importer,
  capacity: Warehouse?,
  all_out: [Held],
  back_today: [Held],
  calendar: Calendar,
) -> Plan {
  claim result.warehouse == capacity
  claim (capacity else Warehouse {}).is_kept_busy_by(
    result.suggestions.map(it => it.date),
    calendar.today,
  )
  claim every db: State {
    if importer.has_out(db, all_out) {
      has_each_full_one(result.suggestions, db, importer.id)
        and is_costliest_first(result.suggestions, db, calendar)
        and result.names_the_urgent_empty(db, importer.id, calendar)
    }
  }

  claim every db: State {
    if importer.has_out(db, all_out) { result.has_saved_figures(db, importer.id, calendar) }
  }

  used_today = places_used_on(calendar.today, all_out + back_today)
  order = Order(importer, all_out, capacity else Warehouse {}, used_today, calendar)
  next_open_day = calendar.first_open_day(day_after(calendar.today))
  emptied = Empties(importer, all_out, next_open_day, calendar)
  Plan {
    today: calendar.today,
    next_open_day,
    warehouse: capacity,
    so_far: all_out.sum(held => billing.total(calendar.bill_so_far(held.container))),
    if_followed: emptied.forecast + order.forecast,
    if_oldest_first: emptied.forecast + order.oldest_first_forecast,
    suggestions: take order.suggestions,
    emptied: take emptied.listed,
    urgent_empty: emptied.urgent,
  }
}

// A container that came back on that day without being marked is taken to have been emptied then.
fn places_used_on(date: Date, stays: [Held]) -> Size {
  stays.count(held => (held.container.emptied else held.container.returned) == date)
}

// ## What's proved

// The figures are those of the saved stays, and those that are listed as emptied are the
// importer's.
pub spec fn Plan.has_saved_figures(self, db: State, importer_id: Str, calendar: Calendar) -> Bool {
  opaque
  (every it in @suggestions { it.summary.matches_store(db, calendar) })
    and empties.are_own_with_saved_figures(@emptied, db, importer_id, calendar, @next_open_day)
}

pub spec fn Plan.names_the_urgent_empty(
  self,
  db: State,
  importer_id: Str,
  calendar: Calendar,
) -> Bool {
  calendar.is_next_open_day(@next_open_day, calendar.today)
    and empties.is_oldest_urgent(@urgent_empty, db, importer_id, calendar, @next_open_day)
}
