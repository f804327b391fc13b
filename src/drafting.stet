// Works out what an importer's next invoice would say.
import time { Date }
import ../share/terms { Money }
import ./access { Importer }
import ./billing
import ./calendar { Calendar }
import ./container { Container }
import ./invoice { Contents, Invoice, Line, StepCharge }
import ./state { State }

// `earlier` has all of the importer's invoices, oldest first.
pub fn draft(
  db: State,
  importer: Importer,
  earlier: [(Int, Invoice)],
  calendar: Calendar,
  last_day: Date,
  by_hand_through: Date?,
) -> Contents {
  billed = billed_by_container(earlier)

  // A container that has been billed may have been removed since.
  var lines = List<Line>()
  for id in Set.of(billed.keys() + importer.container_ids(db)) {
    if line_for(db, importer, id, billed.get(id), calendar, last_day) is some(line) {
      lines.push(line)
    }
  }

  lines.sort_by(line => (line.landed, line.number[..]))
  Contents {
    port: db.settings.name,
    importer: importer.name,
    last_day,
    lines: lines.filter(line => not is_by_hand(line, by_hand_through)),
    by_hand_through,
    by_hand: lines.filter(line => is_by_hand(line, by_hand_through)),
  }
}

fn is_by_hand(line: Line, through: Date?) -> Bool {
  through is some(last) and line.returned is some(returned) and returned <= last
}

// All that a container has been billed, and the number that it was last billed under.
data Billed { amount: Money, number: Text }

fn billed_by_container(invoices: [(Int, Invoice)]) -> Map<Text, Billed> {
  var billed = Map<Text, Billed>()
  for (_, issued) in invoices {
    add_lines(edit billed, issued.contents.by_hand)
    add_lines(edit billed, issued.contents.lines)
  }

  billed
}

fn add_lines(edit billed: Map<Text, Billed>, lines: [Line]) {
  for line in lines {
    amount = (billed.get(line.container_id)?.amount else 0) + line.amount
    billed[line.container_id] = Billed { amount, number: line.number }
  }
}

fn line_for(
  db: State,
  importer: Importer,
  id: Str,
  billed: read Billed?,
  calendar: Calendar,
  last_day: Date,
) -> Line? {
  stay = importer.container(db, id)
  (landing, returned) = if stay is some(it) {
    (copy it.landing, it.returned)
  } else {
    history = importer.history(db, id)
    (container.last_landing(history), container.last_return(history))
  }

  billed_before = billed?.amount else 0
  amount = (stay.map(it => charges_through(it, calendar, last_day)) else 0) - billed_before
  former_number = if billed?.number == landing.number { none } else { billed?.number }
  if amount == 0 and former_number is none { return none }
  Line {
    container_id: id,
    number: landing.number,
    former_number,
    landed: landing.date,
    returned: if returned is some(date) and date <= last_day { date } else { none },
    is_removed: stay is none,
    steps: stay.map(it => steps_through(it, calendar, last_day)) else [],
    billed_before,
    amount,
  }
}

pub fn charges_through(stay: Container, calendar: Calendar, last_day: Date) -> Money {
  calendar.total_through(stay, last_counted(stay, last_day))
}

fn steps_through(stay: Container, calendar: Calendar, last_day: Date) -> List<StepCharge> {
  days = calendar.bill_through(stay, last_counted(stay, last_day))
  billing.lines(stay.terms, days).map(it => StepCharge { days: it.days, rate: it.rate })
}

fn last_counted(stay: Container, last_day: Date) -> Date {
  min(stay.returned else last_day, last_day)
}
