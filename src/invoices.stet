// Reading invoices. An agent gets every importer's, and anyone else their own.
import fields
import time { Date }
import server/backend { Now, User }
import ../share/terms { Money }
import ./access { Held }
import ./invoice { Invoice, Sheet }
import ./state { State }

// `importer` is the name on the invoice, which may have changed since.
pub data Listed {
  number: Int,
  date: Date,
  importer_id: Text,
  importer: Text,
  last_day: Date,
  total: Money,
}

pub Listed is fields.Fields

// The latest comes first.
export query list(user: User, db: State) -> List<Listed> {
  all = access.importers(db, user).flat_map(importer => {
    importer.invoices(db).map(((number, issued)) => Listed {
      number,
      date: issued.date,
      importer_id: importer.id,
      importer: issued.contents.importer,
      last_day: issued.contents.last_day,
      total: invoice.total(issued.contents.lines),
    })
  })

  all.sorted_by(listed => -listed.number)
}

pub data Issued { date: Date, agent: Text, sheet: Sheet }

export query issued(user: User, db: State, number: Int) -> Issued {
  found = access.invoice(db, user, number)
  Issued { date: found.date, agent: found.agent, sheet: found.contents.sheet() }
}

// What one invoice billed for a container, or counted as billed by hand.
pub data Entry {
  key number: Int,
  date: Date,
  invoice_total: Money,
  amount: Money,
  is_by_hand: Bool,
}

// `billed` and `unbilled` add up to the container's charges so far.
pub data Billing { entries: List<Entry>, billed: Money, unbilled: Money }

export query of_container(user: User, db: State, now: Now, id: Text) -> Billing {
  Held { importer, container: stay, .. } = access.held(db, user, id)
  entries = importer.invoices(db).filter_map(((number, issued)) => entry_for(id, number, issued))
  billed = entries.sum(entry => entry.amount)
  calendar = db.calendar(now)
  charges = calendar.total_through(stay, stay.returned else calendar.today)
  Billing { entries, billed, unbilled: charges - billed }
}

fn entry_for(id: Str, number: Int, issued: Invoice) -> Entry? {
  lines = issued.contents.lines.filter(line => line.container_id == id)
  by_hand = issued.contents.by_hand.filter(line => line.container_id == id)
  if lines.is_empty() and by_hand.is_empty() { return none }
  Entry {
    number,
    date: issued.date,
    invoice_total: invoice.total(issued.contents.lines),
    amount: invoice.total(lines) + invoice.total(by_hand),
    is_by_hand: lines.is_empty(),
  }
}
