// Reading invoices. An agent gets every importer's, and anyone else their own.
import fields
import time { Date }
import server/backend { Now, User }
import ../share/terms { Money }
import ./access { Held }
import ./invoice { Invoice, Sheet }
import ./state { Name, State }

// `importer` is the name on the invoice, which may have changed since.
pub data Listed {
  number: Int,
  date: Date,
  importer_id: Text,
  importer: Text,
  last_day: Date,
  total: Money,
}

pub Listed is fields.Fields

// The latest comes first.
export query list(user: User, db: State) -> List<Listed> {
  claim if succeeds {
    every listed in result { is_rightly_listed(listed, user, db) }
  }

  all = access.importers(db, user).flat_map(importer => {
    importer.invoices(db).map(((number, issued)) => Listed {
      number,
      date: issued.date,
      importer_id: importer.id,
      importer: issued.contents.importer,
      last_day: issued.contents.last_day,
      total: invoice.total(issued.contents.lines),
    })
  })

  all.sorted_by(listed => -listed.number)
}

pub data Issued { date: Date, agent: Text, sheet: Sheet }

export query issued(user: User, db: State, number: Int) -> Issued {
  claim if succeeds {
    any id: Text {
      access.may_see(db, user, id)
        and db.saved_invoice(id, number) is some(saved)
        and result.sheet.lines == saved.contents.lines
        and result.sheet.total.units == saved.contents.lines.sum(line => line.amount.units)
    }
  }

  found = access.invoice(db, user, number)
  Issued { date: found.date, agent: found.agent, sheet: found.contents.sheet() }
}

// What one invoice billed for a container, or counted as billed by hand.
pub data Entry {
  key number: Int,
  date: Date,
  invoice_total: Money,
  amount: Money,
  is_by_hand: Bool,
  former_importer: Text? = none,  // Whose invoice it is, if the container has been moved from them.
}

// `billed` is what its present importer was billed. That and `unbilled` add up to its charges so
// far.
pub data Billing { entries: List<Entry>, billed: Money, unbilled: Money }

export query of_container(user: User, db: State, now: Now, id: Text) -> Billing {
  claim if succeeds {
    db.saved_owner(id) is some(owner_id)
      and access.may_see(db, user, owner_id)
      and result.billed.units == db.billed(owner_id, id)
  }

  // An importer's people aren't sent a former importer's invoices, or its name.
  claim if succeeds and not access.is_agent(user) {
    db.saved_owner(id) is some(owner_id) and every entry in result.entries {
      entry.former_importer is none and db.saved_invoice(owner_id, entry.number) is not none
    }
  }

  held = access.held(db, user, id)
  Held { importer, container: stay, .. } = held
  own = entries_for(id, importer.invoices(db))
  others = held.former_importers(db, user).map(former => (copy former.name, former.invoices(db)))
  entries = merge(own, id, others)
  billed = Money.units(own.sum(entry => entry.amount.units))
  calendar = db.calendar(now)
  charges = calendar.total_through(stay, stay.returned else calendar.today)
  Billing { entries, billed, unbilled: charges - billed }
}

fn entries_for(id: Str, invoices: [(Int, Invoice)]) -> List<Entry> {
  claim result.sum(entry => entry.amount.units) == invoice.billed_on(invoices, id)
  claim every entry in result {
    entry.former_importer is none and any (number, _) in invoices { number == entry.number }
  }

  invoices.filter_map(((number, issued)) => entry_for(id, number, issued))
}

// Adds the entries from each former importer's invoices, and puts them all in order.
fn merge(own: [Entry], id: Str, others: [(Name, List<(Int, Invoice)>)]) -> List<Entry> {
  added = others.flat_map(((name, invoices)) => {
    entries_for(id, invoices).map(it => Entry { ..it, former_importer: name })
  })

  (own + added).sorted_by(entry => entry.number)
}

fn entry_for(id: Str, number: Int, issued: Invoice) -> Entry? {
  claim (result?.amount.units else 0) == issued.contents.billed_for(id)

  lines = issued.contents.lines.filter(line => line.container_id == id)
  by_hand = issued.contents.by_hand.filter(line => line.container_id == id)
  if lines.is_empty() and by_hand.is_empty() { return none }
  Entry {
    number,
    date: issued.date,
    invoice_total: invoice.total(issued.contents.lines),
    amount: invoice.total(lines) + invoice.total(by_hand),
    is_by_hand: lines.is_empty(),
  }
}

// ## What's proved

// It's an invoice that the user may see, and its total is that of the saved lines.
spec fn is_rightly_listed(listed: Listed, user: User, db: State) -> Bool {
  access.may_see(db, user, listed.importer_id)
    and db.saved_invoice(listed.importer_id, listed.number) is some(saved)
    and listed.total.units == saved.contents.lines.sum(line => line.amount.units)
}
