// The part of a plan that's about the containers that have been emptied, but are still out.
// Importer.has_out, in access.stet, explains the claims that begin `every db: State`.
import time { Date }
import ../share/terms { Money }
import ./access { Held, Importer }
import ./calendar { Calendar }
import ./container { Container }
import ./planner { final_charges }
import ./state { State }
import ./summaries { Summary }

// `delay_cost` is what it costs on the plan's `next_open_day`.
pub data EmptiedContainer { summary: Summary, delay_cost: Money }

// `listed` has the oldest first. `forecast` is their charges if they go back as soon as they can.
pub data Empties { listed: List<EmptiedContainer>, urgent: EmptiedContainer?, forecast: Money }

// `day` is the next that counts.
pub fn Empties.new(importer: Importer, all_out: [Held], day: Date, calendar: Calendar) -> Empties {
  claim every db: State {
    if importer.has_out(db, all_out) {
      are_own_with_saved_figures(result.listed, db, importer.id, calendar, day)
        and is_oldest_urgent(result.urgent, db, importer.id, calendar, day)
    }
  }

  emptied = all_out.filter(held => held.container.emptied is not none)
  priced = emptied.map(held => EmptiedContainer(held, day, calendar))
  Empties {
    listed: priced.sorted_by(it => it.summary.landed),
    urgent: oldest_urgent(importer, all_out, emptied, day, calendar),
    forecast: emptied.sum(held => final_charges(held.container, calendar.today, calendar)),
  }
}

fn EmptiedContainer.new(held: Held, day: Date, calendar: Calendar) -> EmptiedContainer {
  delay_cost = calendar.charge_on(held.container, day)
  EmptiedContainer { summary: Summary(held, calendar), delay_cost }
}

// Of the emptied containers that cost something on `day`, and as much as any that's out, this
// returns the oldest.
fn oldest_urgent(
  importer: Importer,
  all_out: [Held],
  emptied: [Held],
  day: Date,
  calendar: Calendar,
) -> EmptiedContainer? {
  proved require emptied == all_out.filter(held => held.container.emptied is not none)
  claim every db: State {
    if importer.has_out(db, all_out) { is_oldest_urgent(result, db, importer.id, calendar, day) }
  }

  highest = try all_out.map(held => calendar.charge_on(held.container, day)).max()
  if highest == 0 { return none }
  urgent = emptied.filter(held => calendar.charge_on(held.container, day) == highest)
  EmptiedContainer(try urgent.min_by(held => held.container.landing.date), day, calendar)
}

// ## What's proved

pub spec fn are_own_with_saved_figures(
  listed: [EmptiedContainer],
  db: State,
  importer_id: Str,
  calendar: Calendar,
  day: Date,
) -> Bool {
  every it in listed {
    it.has_saved_figures(db, calendar, day) and db.saved_owner(it.summary.id) == importer_id
  }
}

// Its summary, and its cost on `day`, are those of the saved stay.
spec fn EmptiedContainer.has_saved_figures(self, db: State, calendar: Calendar, day: Date) -> Bool {
  db.saved_stay(@summary.id) is some(stay)
    and @summary.describes(stay, calendar)
    and @delay_cost == calendar.billed_on(stay, day)
}

// If any emptied container is urgent, this is the oldest of those, and otherwise it's none.
pub spec fn is_oldest_urgent(
  found: EmptiedContainer?,
  db: State,
  importer_id: Str,
  calendar: Calendar,
  day: Date,
) -> Bool {
  opaque
  is_rightly_named = if found is some(named) {
    is_urgent(named.summary.id, db, importer_id, calendar, day)
      and named.has_saved_figures(db, calendar, day)
  }

  is_rightly_named and every id: Text {
    if is_urgent(id, db, importer_id, calendar, day) {
      found is some(named)
        and db.saved_stay(id) is some(stay)
        and named.summary.landed <= stay.landing.date
    }
  }
}

// It's empty and still out, it costs something on `day`, and none of the importer's costs more.
spec fn is_urgent(id: Str, db: State, importer_id: Str, calendar: Calendar, day: Date) -> Bool {
  still_out(id, db, importer_id) is some(stay)
    and stay.emptied is not none
    and calendar.billed_on(stay, day) > 0
    and every other_id: Text {
      if still_out(other_id, db, importer_id) is some(other) {
        calendar.billed_on(other, day) <= calendar.billed_on(stay, day)
      }
    }
}

spec fn still_out(id: Str, db: State, importer_id: Str) -> Container? {
  stay = db.saved_stay(id)
  if db.saved_owner(id) == importer_id and stay?.returned is none { stay } else { none }
}
