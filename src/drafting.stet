// Works out what an importer's next invoice would say.
import time { Date }
import ../share/terms { Money }
import ./access { Importer }
import ./billing
import ./calendar { Calendar }
import ./container { Container }
import ./invoice { Contents, Line, StepCharge }
import ./state { State }

pub fn draft(db: State, importer: Importer, calendar: Calendar, last_day: Date) -> Contents {
  var lines = importer.container_ids(db).filter_map(id => {
    stay_line(id, try importer.container(db, id), calendar, last_day)
  })

  lines.sort_by(line => (line.landed, line.number[..]))
  Contents { port: db.settings.name, importer: importer.name, last_day, lines }
}

fn stay_line(id: Str, stay: Container, calendar: Calendar, last_day: Date) -> Line? {
  amount = charges_through(stay, calendar, last_day)
  if amount == 0 { return none }
  days = calendar.bill_through(stay, last_counted(stay, last_day))
  Line {
    container_id: id,
    number: stay.landing.number,
    landed: stay.landing.date,
    returned: returned_by(stay.returned, last_day),
    steps: billing.lines(stay.terms, days).map(it => StepCharge { days: it.days, rate: it.rate }),
    amount,
  }
}

pub fn charges_through(stay: Container, calendar: Calendar, last_day: Date) -> Money {
  calendar.total_through(stay, last_counted(stay, last_day))
}

fn last_counted(stay: Container, last_day: Date) -> Date {
  min(stay.returned else last_day, last_day)
}

fn returned_by(returned: Date?, day: Date) -> Date? {
  if returned is some(date) and date <= day { date } else { none }
}
