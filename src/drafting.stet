// Works out what an importer's next invoice would say.
import time { Date }
import ../share/terms { Money }
import ./access { Importer }
import ./billing
import ./by_hand { Cutoff, counts_as_by_hand, covers }
import ./calendar { Calendar }
import ./container { Container }
import ./invoice { Contents, Invoice, Line, StepCharge }
import ./state { State }

// `earlier` has all of the importer's invoices, oldest first. There's a `cutoff` if it was billed
// by hand.
pub fn draft(
  db: State,
  importer: Importer,
  earlier: [(Int, Invoice)],
  calendar: Calendar,
  last_day: Date,
  cutoff: Cutoff?,
) -> Contents {
  proved require every id: Text { invoice.billed_on(earlier, id) == db.billed(importer.id, id) }
  proved require if cutoff is some(it) { it.is_for(db, importer.id) }
  claim result.last_day == last_day and result.by_hand_through == cutoff?.through
  claim db.is_settled_by(importer.id, result, calendar)
  claim has_right_lines(result, db, importer.id, calendar)

  due_lines = lines_due(db, importer, billed_by_container(earlier), calendar, last_day)
  lines = due_lines.filter(line => not covers(cutoff, line))
  by_hand = due_lines.filter(line => covers(cutoff, line))
  prove every id: Text {
    invoice.cents_for(lines, id) + invoice.cents_for(by_hand, id)
      == invoice.cents_for(due_lines, id)
  } by {
    filter_sum(due_lines, line => covers(cutoff, line), line => line.cents_for(id))
  }

  Contents {
    port: db.settings.name,
    importer: importer.name,
    last_day,
    lines,
    by_hand_through: cutoff?.through,
    by_hand,
  }
}

// All that a container has been billed, and the number that it was last billed under.
data Billed { amount: Money, number: Text }

fn billed_by_container(invoices: [(Int, Invoice)]) -> Map<Text, Billed> {
  claim every id: Text { cents(result.get(id)) == invoice.billed_on(invoices, id) }

  var billed = Map<Text, Billed>()
  for (_, issued) in invoices {
    add_lines(edit billed, issued.contents.by_hand)
    add_lines(edit billed, issued.contents.lines)
  }

  billed
}

fn add_lines(edit billed: Map<Text, Billed>, lines: [Line]) {
  claim every id: Text {
    cents(billed.get(id)) == cents((old billed).get(id)) + invoice.cents_for(lines, id)
  }

  for line in lines {
    amount = (billed.get(line.container_id)?.amount else 0) + line.amount
    billed[line.container_id] = Billed { amount, number: line.number }
  }
}

fn lines_due(
  db: State,
  importer: Importer,
  billed: Map<Text, Billed>,
  calendar: Calendar,
  last_day: Date,
) -> List<Line> {
  proved require every id: Text { cents(billed.get(id)) == db.billed(importer.id, id) }
  claim every line in result { is_right(line, db, importer.id, calendar, last_day) }
  claim every id: Text {
    invoice.cents_for(result, id) == due(db, importer.id, id, calendar, last_day)
  }

  // A container that has been billed may have been removed or moved since.
  var lines = List<Line>()
  ids = Set.of(billed.keys() + importer.container_ids(db))
  for id in ids {
    invariant every line in lines { is_right(line, db, importer.id, calendar, last_day) }
    invariant every other: Text {
      invoice.cents_for(lines, other)
        == if _rest.has(other) { 0 } else { due(db, importer.id, other, calendar, last_day) }
    }

    if line_for(db, importer, id, billed.get(id), calendar, last_day) is some(line) {
      lines.push(line)
    }
  }

  spec unsorted = lines
  lines.sort_by(line => (line.landed, line.number[..]))
  prove every id: Text {
    invoice.cents_for(lines, id) == invoice.cents_for(unsorted, id)
  } by {
    permutation_sum(lines, unsorted, line => line.cents_for(id))
  }

  lines
}

fn line_for(
  db: State,
  importer: Importer,
  id: Str,
  billed: read Billed?,
  calendar: Calendar,
  last_day: Date,
) -> Line? {
  proved require cents(billed) == db.billed(importer.id, id)
  claim if result is some(line) {
    line.container_id == id
      and line.amount.units == due(db, importer.id, id, calendar, last_day)
      and is_right(line, db, importer.id, calendar, last_day)
  } else {
    due(db, importer.id, id, calendar, last_day) == 0
  }

  stay = importer.container(db, id)
  (landing, returned) = if stay is some(it) {
    (copy it.landing, it.returned)
  } else {
    history = importer.history(db, id)
    (container.last_landing(history), container.last_return(history))
  }

  billed_before = billed?.amount else 0
  amount = (stay.map(it => charges_through(it, calendar, last_day)) else 0) - billed_before
  former_number = if billed?.number == landing.number { none } else { billed?.number }
  if amount == 0 and former_number is none { return none }
  is_removed = stay is none and importer.has_removed(db, id)
  Line {
    container_id: id,
    number: landing.number,
    former_number,
    landed: landing.date,
    returned: if returned is some(date) and date <= last_day { date } else { none },
    is_removed,
    is_moved: stay is none and not is_removed,
    steps: stay.map(it => steps_through(it, calendar, last_day)) else [],
    billed_before,
    amount,
  }
}

pub fn charges_through(stay: Container, calendar: Calendar, last_day: Date) -> Money {
  calendar.total_through(stay, last_counted(stay, last_day))
}

fn steps_through(stay: Container, calendar: Calendar, last_day: Date) -> List<StepCharge> {
  claim result.sum(step => step.days * step.rate.units)
    == charges_through(stay, calendar, last_day).units

  days = calendar.bill_through(stay, last_counted(stay, last_day))
  billing.step_totals(stay.terms, days).map(it => StepCharge(it))
}

fn last_counted(stay: Container, last_day: Date) -> Date {
  min(stay.returned else last_day, last_day)
}

// ## What's proved

// Just the containers that were back by the agent's date, and aren't on another importer's invoice,
// count as billed by hand.
pub spec fn has_right_lines(
  contents: Contents,
  db: State,
  importer_id: Str,
  calendar: Calendar,
) -> Bool {
  Contents { last_day, lines, by_hand_through, by_hand, .. } = contents
  are_right = every line in lines {
    is_right(line, db, importer_id, calendar, last_day)
      and not counts_as_by_hand(line, db, importer_id, by_hand_through)
  }

  are_right and every line in by_hand {
    is_right(line, db, importer_id, calendar, last_day)
      and counts_as_by_hand(line, db, importer_id, by_hand_through)
  }
}

// The line's steps add up to the container's charges, and its amount is those less earlier billing.
spec fn is_right(
  line: Line,
  db: State,
  importer_id: Str,
  calendar: Calendar,
  last_day: Date,
) -> Bool {
  opaque
  id = line.container_id
  has_amounts = line.billed_before.units == db.billed(importer_id, id)
    and line.amount.units == due(db, importer_id, id, calendar, last_day)
    and line.steps.sum(step => step.days * step.rate.units)
      == db.charged(importer_id, id, calendar, last_day)

  has_amounts
    and if db.saved_owner(id) == importer_id and db.saved_stay(id) is some(stay) {
      is_back = stay.returned is some(back) and back <= last_day
      not line.is_removed
        and not line.is_moved
        and line.number == stay.landing.number
        and line.landed == stay.landing.date
        and line.returned == if is_back { stay.returned } else { none }
    } else {
      was_removed = db.was_removed_from(importer_id, id)
      line.is_removed == was_removed and line.is_moved == not was_removed
    }
}

spec fn due(db: State, importer_id: Str, id: Str, calendar: Calendar, last_day: Date) -> Int {
  db.charged(importer_id, id, calendar, last_day) - db.billed(importer_id, id)
}

spec fn cents(billed: read Billed?) -> Int { billed?.amount.units else 0 }
