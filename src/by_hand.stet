// An importer's first invoice can give a date through which it was billed by hand. The containers
// that were back by then count as billed, unless they have been on another importer's invoice.
import calls
import time { Date }
import server/backend { Staff }
import ./access { Importer }
import ./invoice { Invoice, Line }
import ./state { State }

pub fn check_date(through: Date, last_day: Date, earlier: [(Int, Invoice)]) {
  if not earlier.is_empty() {
    fail calls.invalid(
      "This importer already has an invoice, and only the first can say what was billed by hand.",
      field: "by_hand_through",
    )
  }

  if through > last_day {
    fail calls.invalid("That can't be after the last day.", field: "by_hand_through")
  }
}

// The agent's date, and the ids of the containers that it doesn't apply to.
pub type Cutoff { pub readonly through: Date, invoiced_to_others: Set<Text> }

// This reads every other importer's invoices, so it's only called if there's a date.
pub fn Cutoff.new(db: State, staff: Staff, importer_id: Str, through: Date) -> Cutoff {
  claim if succeeds { result.through == through and result.is_for(db, importer_id) }

  Cutoff { through, invoiced_to_others: invoiced_to_others(db, staff, importer_id) }
}

// Whether the line counts as billed by hand.
pub fn covers(cutoff: Cutoff?, line: Line) -> Bool {
  cutoff is some(given)
    and line.returned is some(returned)
    and returned <= given.through
    and not given.invoiced_to_others.has(line.container_id)
}

// Of the lines that count as billed by hand, returns those whose container has ever been moved. The
// app can't tell which importer got those bills, so the preview warns of them.
pub fn moved_among(lines: [Line], db: State, importer: Importer) -> List<Line> {
  // The importer has each container now, so the last of any moves is in its part of the history.
  lines.filter(line => importer.history(db, line.container_id).any(it => it.change is :moved(_, _)))
}

// Returns the ids of the containers that are on any other importer's invoice.
fn invoiced_to_others(db: State, staff: Staff, importer_id: Str) -> Set<Text> {
  claim if succeeds {
    every id: Text { result.has(id) == db.is_invoiced_to_another(importer_id, id) }
  }

  var ids = List<Text>()
  invoiced = db.invoiced_importers(staff)
  for other_id in invoiced {
    invariant every id: Text {
      ids.has(id) == any done: Text {
        done != importer_id and not _rest.has(done) and db.is_invoiced_to(done, id)
      }
    }

    if other_id == importer_id { continue }
    ids.append(invoiced_to(db, access.any_importer(db, staff, other_id)))
  }

  Set.of(ids)
}

fn invoiced_to(db: State, importer: Importer) -> List<Text> {
  claim every id: Text { result.has(id) == db.is_invoiced_to(importer.id, id) }

  var ids = List<Text>()
  all = importer.invoices(db)
  for done, (_, issued) in all {
    invariant every id: Text {
      ids.has(id) == any i in 0..done { all[i].1.contents.mentions(id) }
    }

    ids.append(issued.contents.container_ids())
  }

  ids
}

// ## What's proved

// It exempts just the containers that are on the invoices of importers other than this one.
pub spec fn Cutoff.is_for(self, db: State, importer_id: Str) -> Bool {
  every id: Text {
    @invoiced_to_others.has(id) == db.is_invoiced_to_another(importer_id, id)
  }
}

pub spec fn counts_as_by_hand(line: Line, db: State, importer_id: Str, date: Date?) -> Bool {
  line.returned is some(back)
    and date is some(last)
    and last >= back
    and not db.is_invoiced_to_another(importer_id, line.container_id)
}
