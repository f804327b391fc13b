// Reading invoices. An agent gets every importer's, and anyone else their own.
import fields
import time { Date }
import server/backend { User }
import ../share/terms { Money }
import ./access
import ./invoice { Sheet }
import ./state { State }

// `importer` is the name on the invoice, which may have changed since.
pub data Listed {
  number: Int,
  date: Date,
  importer_id: Text,
  importer: Text,
  last_day: Date,
  total: Money,
}

pub Listed is fields.Fields

// The latest comes first.
export query list(user: User, db: State) -> List<Listed> {
  all = access.importers(db, user).flat_map(importer => {
    importer.invoices(db).map(((number, issued)) => Listed {
      number,
      date: issued.date,
      importer_id: importer.id,
      importer: issued.contents.importer,
      last_day: issued.contents.last_day,
      total: invoice.total(issued.contents.lines),
    })
  })

  all.sorted_by(listed => -listed.number)
}

pub data Issued { date: Date, agent: Text, sheet: Sheet }

export query issued(user: User, db: State, number: Int) -> Issued {
  found = access.invoice(db, user, number)
  Issued { date: found.date, agent: found.agent, sheet: found.contents.sheet() }
}
