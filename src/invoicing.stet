// An agent previews an importer's next invoice, and issues it.
import calls { Seen }
import codec
import fields
import json
import sha256
import time { Date }
import server/backend { Now, Staff, Tx }
import ../share/terms { Money }
import ./access { Importer }
import ./drafting
import ./invoice { Contents, Invoice, Line, Sheet }
import ./state { State }

// `amount` is what an invoice through today would come to, with nothing billed by hand.
pub data Unbilled { importer_id: Text, importer: Text, invoiced_through: Date?, amount: Money }

pub Unbilled is fields.Fields

export query unbilled(staff: Staff, db: State, now: Now) -> List<Unbilled> {
  calendar = db.calendar(now)
  access.all_importers(db, staff).map(importer => {
    earlier = importer.invoices(db)
    stays = importer.container_ids(db).filter_map(id => importer.container(db, id))
    charges = stays.sum(stay => drafting.charges_through(stay, calendar, calendar.today))
    billed = earlier.sum(((_, issued)) => {
      invoice.total(issued.contents.lines) + invoice.total(issued.contents.by_hand)
    })

    Unbilled {
      importer_id: importer.id,
      importer: importer.name,
      invoiced_through: earlier.last().map(((_, issued)) => issued.contents.last_day),
      amount: charges - billed,
    }
  })
}

pub data Request { importer_id: Text, last_day: Date, by_hand_through: Date? = none }

// Stands for a preview, which may have too many lines to send back. `invoices_before` counts the
// importer's, so that a preview is used up even if the same amounts fall due again.
pub data Receipt { request: Request, invoices_before: Int, digest: Text }

// `moved_by_hand` has the containers that will count as billed by hand, and have ever been moved.
// The app can't tell which importer got those bills.
pub data Preview { sheet: Sheet, by_hand_total: Money, moved_by_hand: List<Line>, receipt: Receipt }

export query preview(staff: Staff, db: State, now: Now, request: Request) -> Preview {
  importer = access.any_importer(db, staff, request.importer_id)
  (contents, moved_by_hand, receipt) = prepare(db, staff, importer, now, request)
  Preview {
    sheet: contents.sheet(),
    by_hand_total: invoice.total(contents.by_hand),
    moved_by_hand,
    receipt,
  }
}

// Returns the invoice's number.
// allow(mass-assignment): what was seen is only compared.
export mutation issue(staff: Staff, edit db: State, edit tx: Tx, seen: Seen<Receipt>) -> Int {
  // Nothing is billed twice or missed.
  spec asked = seen.value.request
  claim if succeeds {
    every id: Text {
      db.billed(asked.importer_id, id)
        == old db.charged(asked.importer_id, id, db.calendar(tx.now), asked.last_day)
    }
  }

  claim every id: Text {
    db.saved_stay(id) == old db.saved_stay(id) and db.saved_owner(id) == old db.saved_owner(id)
  }

  request = seen.value.request
  importer = access.any_importer(db, staff, request.importer_id)
  (contents, _, receipt) = prepare(db, staff, importer, tx.now, request)
  seen.check_unchanged(
    receipt,
    message: "This has changed since the preview, or has already been issued. Preview it again.",
  )
  if contents.lines.is_empty() { fail calls.invalid("There's nothing to invoice.") }

  db.add_invoice(tx, importer.id, contents)
}

fn prepare(
  db: State,
  staff: Staff,
  importer: Importer,
  now: Moment,
  request: Request,
) -> (Contents, List<Line>, Receipt) {
  claim if succeeds {
    result.0.last_day == request.last_day
      and result.0.by_hand_through == request.by_hand_through
      and request.last_day <= db.today(now)
      and db.allows_dates(importer.id, request.last_day, result.0.by_hand_through)
      and db.is_settled_by(importer.id, result.0, db.calendar(now))
      and drafting.has_right_lines(result.0, db, importer.id, db.calendar(now))
  }

  (calendar, earlier) = (db.calendar(now), importer.invoices(db))
  check_dates(request, calendar.today, earlier)
  Request { last_day, by_hand_through, .. } = request

  // This reads every invoice, so it's left to the one invoice that needs it.
  elsewhere = if by_hand_through is none {
    Set<Text>()
  } else {
    invoiced_to_others(db, staff, importer.id)
  }

  contents = drafting.draft(db, importer, earlier, calendar, last_day, by_hand_through, elsewhere)
  moved_by_hand = contents.by_hand.filter(line => was_moved(db, importer, line.container_id))
  digest = codec.hex(sha256.sha256(json.encode(contents) + json.encode(moved_by_hand)))
  (contents, moved_by_hand, Receipt { request, invoices_before: earlier.size, digest })
}

// The importer has the container now, so if it was ever moved, the last move is among its lines.
fn was_moved(db: State, importer: Importer, id: Str) -> Bool {
  importer.history(db, id).any(event => event.change is :moved(_, _))
}

// Returns the ids of the containers that are on any other importer's invoice.
fn invoiced_to_others(db: State, staff: Staff, importer_id: Str) -> Set<Text> {
  claim if succeeds {
    every id: Text { result.has(id) == db.is_invoiced_to_another(importer_id, id) }
  }

  var ids = List<Text>()
  invoiced = db.invoiced_importers(staff)
  for other_id in invoiced {
    invariant every id: Text {
      ids.has(id) == any done: Text {
        done != importer_id and not _rest.has(done) and db.is_invoiced_to(done, id)
      }
    }

    if other_id == importer_id { continue }
    ids.append(invoiced_to(db, access.any_importer(db, staff, other_id)))
  }

  Set.of(ids)
}

fn invoiced_to(db: State, importer: Importer) -> List<Text> {
  claim every id: Text { result.has(id) == db.is_invoiced_to(importer.id, id) }

  var ids = List<Text>()
  all = importer.invoices(db)
  for done, (_, issued) in all {
    invariant every id: Text {
      ids.has(id) == any i in 0..done { all[i].1.contents.mentions(id) }
    }

    ids.append(issued.contents.container_ids())
  }

  ids
}

fn check_dates(request: Request, today: Date, earlier: [(Int, Invoice)]) {
  if request.last_day > today {
    fail calls.invalid("The last day can't be after today.", field: "last_day")
  }

  if earlier.last() is some((_, previous)) and request.last_day < previous.contents.last_day {
    fail calls.invalid(
      "The last day can't be before the previous invoice's, which is {previous.contents.last_day}.",
      field: "last_day",
    )
  }

  by_hand_through = request.by_hand_through else return
  if not earlier.is_empty() {
    fail calls.invalid(
      "This importer already has an invoice, and only the first can say what was billed by hand.",
      field: "by_hand_through",
    )
  }

  if by_hand_through > request.last_day {
    fail calls.invalid("That can't be after the last day.", field: "by_hand_through")
  }
}
