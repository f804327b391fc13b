// An agent records that containers have come back, which stops their charges.
import calls { Edit, Seen }
import time { Date }
import server/backend { Staff, Tx }
import ./access { Held }
import ./container { Container }
import ./records { Record, still_as_seen }
import ./state { State }
import ./stay_checks { check_no_overlap, check_return_date, check_return_not_ahead }

// The number is the one that the agent saw, in case it has been corrected since.
pub data Chosen { id: Text, number: Text }

// Records all of the returns or none of them.
export mutation record(
  staff: Staff,
  edit db: State,
  edit tx: Tx,
  chosen: List<Chosen>,
  date: Date,
) {
  check_return_not_ahead(date, db.today(tx.now), "date")
  for choice in chosen {
    invariant if old db.stays_are_apart() { db.stays_are_apart() }
    invariant db.has_history_since(old db, tx.user_id)

    Held { id, importer, container: stay } = access.any_container(db, staff, choice.id)
    check_can_return(stay, choice.number, date)
    db.save_container(
      edit tx,
      importer.id,
      id,
      Container { ..stay, returned: date },
      :returned(date),
    )
  }
}

fn check_can_return(stay: Container, number: Str, date: Date) {
  claim succeeds
    == (stay.landing.number == number and stay.returned is none and stay.landing.date <= date)

  if stay.landing.number != number {
    fail calls.invalid("{number} has been corrected to {stay.landing.number}. Choose it again.")
  }

  if stay.returned is not none {
    fail calls.invalid("{number}'s return has already been recorded.")
  }

  if date < stay.landing.date {
    fail calls.invalid("{number} hadn't landed by then.", field: "date")
  }
}

// This is for a return that was recorded on the wrong day.
export mutation correct(
  staff: Staff,
  edit db: State,
  edit tx: Tx,
  id: Text,
  change: Edit<Date>,
) -> Date {
  Held { importer, container: stay, .. } = access.any_container(db, staff, id)
  saved = stay.returned else fail calls.invalid("It hasn't been returned.")
  date = change.over(saved)
  if date == saved { return date }
  check_return_date(date, stay.landing.date, db.today(tx.now), "change")
  corrected = Container { ..stay, returned: date }
  check_no_overlap(db, staff, id, corrected)
  db.save_container(edit tx, importer.id, id, corrected, :returned(date))
  date
}

// This is for a return that was recorded by mistake.
// allow(mass-assignment): what was seen is only compared.
export mutation take_back(staff: Staff, edit db: State, edit tx: Tx, seen: Seen<Record>) {
  Held { id, importer, container: stay } = still_as_seen(db, staff, seen)
  if stay.returned is none { fail calls.invalid("It hasn't been returned.") }
  still_out = Container { ..stay, returned: none }
  check_no_overlap(db, staff, id, still_out)
  db.save_container(edit tx, importer.id, id, still_out, :return_withdrawn)
}
