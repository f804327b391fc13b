// Reading and changing the port's settings.
import calls { Edit }
import time { Date }
import tzdata
import server/backend { Now, Staff, Tx, User }
import ./access
import ./port_settings { PortSettings }
import ./state { State }

export query settings(_: User, db: State) -> PortSettings { db.settings }

export query today(_: User, db: State, now: Now) -> Date { db.today(now) }

export query zones(_: Staff) -> List<Text> { tzdata.names() }

// allow(mass-assignment): an admin may change every setting.
export mutation change_settings(
  staff: Staff,
  edit db: State,
  edit tx: Tx,
  change: Edit<PortSettings>,
) -> PortSettings {
  access.check_is_admin(staff)
  changed = change.over(db.settings)
  if changed.zone is some(zone) and tzdata.load(zone) is none {
    fail calls.invalid("Choose a time zone from the list.", field: "zone")
  }

  if changed.currency != db.settings.currency and db.has_any_terms(staff) {
    fail calls.invalid(
      "Terms have been set in this currency, so it can't change.",
      field: "currency",
    )
  }

  if db.has_any_terms(staff) { db.day_reached = db.day_for_terms(tx.now) }
  db.settings = changed
  changed
}
