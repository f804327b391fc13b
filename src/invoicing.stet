// An agent previews an importer's next invoice, and issues it.
import calls { Seen }
import codec
import fields
import json
import sha256
import time { Date }
import server/backend { Now, Staff, Tx }
import ../share/terms { Money }
import ./access { Importer }
import ./by_hand { Cutoff }
import ./drafting
import ./invoice { Contents, Invoice, Line, Sheet }
import ./state { State }

// `amount` is what an invoice through today would come to, with nothing billed by hand.
pub data Unbilled { importer_id: Text, importer: Text, invoiced_through: Date?, amount: Money }

pub Unbilled is fields.Fields

export query unbilled(staff: Staff, db: State, now: Now) -> List<Unbilled> {
  calendar = db.calendar(now)
  access.all_importers(db, staff).map(importer => {
    earlier = importer.invoices(db)
    stays = importer.container_ids(db).filter_map(id => importer.container(db, id))
    charges = stays.sum(stay => drafting.charges_through(stay, calendar, calendar.today))
    billed = earlier.sum(((_, issued)) => {
      invoice.total(issued.contents.lines) + invoice.total(issued.contents.by_hand)
    })

    Unbilled {
      importer_id: importer.id,
      importer: importer.name,
      invoiced_through: earlier.last().map(((_, issued)) => issued.contents.last_day),
      amount: charges - billed,
    }
  })
}

pub data Request { importer_id: Text, last_day: Date, by_hand_through: Date? = none }

// Stands for a preview, which may have too many lines to send back. `invoices_before` counts the
// importer's, so that a preview is used up even if the same amounts fall due again.
pub data Receipt { request: Request, invoices_before: Int, digest: Text }

// `moved_by_hand` has the containers that will count as billed by hand, and have ever been moved.
pub data Preview { sheet: Sheet, by_hand_total: Money, moved_by_hand: List<Line>, receipt: Receipt }

export query preview(staff: Staff, db: State, now: Now, request: Request) -> Preview {
  importer = access.any_importer(db, staff, request.importer_id)
  Prepared { contents, moved_by_hand, receipt } = prepare(db, staff, importer, now, request)
  Preview {
    sheet: contents.sheet(),
    by_hand_total: invoice.total(contents.by_hand),
    moved_by_hand,
    receipt,
  }
}

// Returns the invoice's number.
// allow(mass-assignment): what was seen is only compared.
export mutation issue(staff: Staff, edit db: State, edit tx: Tx, seen: Seen<Receipt>) -> Int {
  // Nothing is billed twice or missed.
  spec asked = seen.value.request
  claim if succeeds {
    every id: Text {
      db.billed(asked.importer_id, id)
        == old db.charged(asked.importer_id, id, db.calendar(tx.now), asked.last_day)
    }
  }

  claim every id: Text {
    db.saved_stay(id) == old db.saved_stay(id) and db.saved_owner(id) == old db.saved_owner(id)
  }

  request = seen.value.request
  importer = access.any_importer(db, staff, request.importer_id)
  Prepared { contents, receipt, .. } = prepare(db, staff, importer, tx.now, request)
  seen.check_unchanged(
    receipt,
    message: "This has changed since the preview, or has already been issued. Preview it again.",
  )
  if contents.lines.is_empty() { fail calls.invalid("There's nothing to invoice.") }

  db.add_invoice(tx, importer.id, contents)
}

// What's worked out for a preview, and again when that's issued.
data Prepared { contents: Contents, moved_by_hand: List<Line>, receipt: Receipt }

fn prepare(db: State, staff: Staff, importer: Importer, now: Moment, request: Request) -> Prepared {
  claim if succeeds {
    result.contents.last_day == request.last_day
      and result.contents.by_hand_through == request.by_hand_through
      and request.last_day <= db.today(now)
      and db.allows_dates(importer.id, request.last_day, result.contents.by_hand_through)
      and db.is_settled_by(importer.id, result.contents, db.calendar(now))
      and drafting.has_right_lines(result.contents, db, importer.id, db.calendar(now))
  }

  (calendar, earlier) = (db.calendar(now), importer.invoices(db))
  check_dates(request, calendar.today, earlier)
  cutoff = request.by_hand_through.map(date => Cutoff(db, staff, importer.id, date))
  contents = drafting.draft(db, importer, earlier, calendar, request.last_day, cutoff)
  moved_by_hand = by_hand.moved_among(contents.by_hand, db, importer)
  digest = codec.hex(sha256.sha256(json.encode(contents) + json.encode(moved_by_hand)))
  receipt = Receipt { request, invoices_before: earlier.size, digest }
  Prepared { contents, moved_by_hand, receipt }
}

fn check_dates(request: Request, today: Date, earlier: [(Int, Invoice)]) {
  if request.last_day > today {
    fail calls.invalid("The last day can't be after today.", field: "last_day")
  }

  if earlier.last() is some((_, previous)) and request.last_day < previous.contents.last_day {
    fail calls.invalid(
      "The last day can't be before the previous invoice's, which is {previous.contents.last_day}.",
      field: "last_day",
    )
  }

  if request.by_hand_through is some(date) { by_hand.check_date(date, request.last_day, earlier) }
}
