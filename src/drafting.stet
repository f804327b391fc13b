// Works out what an importer's next invoice would say.
import time { Date }
import ../share/terms { Money }
import ./access { Importer }
import ./billing
import ./calendar { Calendar }
import ./container { Container }
import ./invoice { Contents, Invoice, Line, StepCharge }
import ./state { State }

// `earlier` has all of the importer's invoices, oldest first.
pub fn draft(
  db: State,
  importer: Importer,
  earlier: [(Int, Invoice)],
  calendar: Calendar,
  last_day: Date,
) -> Contents {
  billed = billed_by_container(earlier)
  var lines = importer.container_ids(db).filter_map(id => {
    stay_line(id, try importer.container(db, id), billed.get(id) else 0, calendar, last_day)
  })

  lines.sort_by(line => (line.landed, line.number[..]))
  Contents { port: db.settings.name, importer: importer.name, last_day, lines }
}

fn billed_by_container(invoices: [(Int, Invoice)]) -> Map<Text, Money> {
  var billed = Map<Text, Money>()
  for (_, issued) in invoices {
    for line in issued.contents.lines { billed.get_or_insert(line.container_id, 0) += line.amount }
  }

  billed
}

fn stay_line(id: Str, stay: Container, billed_before: Money, calendar: Calendar, last_day: Date) -> Line? {
  amount = charges_through(stay, calendar, last_day) - billed_before
  if amount == 0 { return none }
  days = calendar.bill_through(stay, last_counted(stay, last_day))
  Line {
    container_id: id,
    number: stay.landing.number,
    landed: stay.landing.date,
    returned: returned_by(stay.returned, last_day),
    steps: billing.lines(stay.terms, days).map(it => StepCharge { days: it.days, rate: it.rate }),
    billed_before,
    amount,
  }
}

pub fn charges_through(stay: Container, calendar: Calendar, last_day: Date) -> Money {
  calendar.total_through(stay, last_counted(stay, last_day))
}

fn last_counted(stay: Container, last_day: Date) -> Date {
  min(stay.returned else last_day, last_day)
}

fn returned_by(returned: Date?, day: Date) -> Date? {
  if returned is some(date) and date <= day { date } else { none }
}
