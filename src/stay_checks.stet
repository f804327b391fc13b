// The tests that a stay's dates have to pass, whether a landing or a return is being changed.
import calls
import time { Date }
import server/backend { Staff }
import ./access
import ./container { Container }
import ./state { State }

pub fn check_landing_date(date: Date, today: Date) {
  if date > today {
    fail calls.invalid("A landing can't be recorded ahead of time.", field: "date")
  }

  if time.days_between(date, today) > 365 {
    fail calls.invalid("That's over a year ago. Check the date.", field: "date")
  }
}

pub fn check_return_date(date: Date, landed: Date, today: Date, field: Str) {
  claim succeeds == (landed <= date <= today)

  check_return_not_ahead(date, today, field)
  if date < landed {
    fail calls.invalid("It hadn't landed by then.", field: field)
  }
}

pub fn check_return_not_ahead(date: Date, today: Date, field: Str) {
  if date > today {
    fail calls.invalid("A return can't be recorded ahead of time.", field: field)
  }
}

pub fn check_no_overlap(db: State, staff: Staff, id: Str, stay: Container) {
  claim if succeeds { db.has_room_for(id, stay) }

  number = stay.landing.number
  for other_id in db.ids_with_number(staff, number) {
    other = access.any_container(db, staff, other_id)
    if other_id != id and other.container.overlaps(stay) {
      fail calls.invalid(
        "{number} is already recorded as out with {other.importer.name} on some of those days."
      )
    }
  }
}
