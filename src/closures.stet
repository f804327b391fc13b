// The days on which the port was closed. They're excused for every importer.
import calls { Seen }
import fields
import time { Date }
import server/backend { Now, Staff, Tx, User }
import ./account
import ./state { Closure, Reason, Recount, State }

pub data ExcusedDay { date: Date, reason: Text, agent: Text }

pub ExcusedDay is fields.Fields

// These limits catch a mistyped month or year, which would wipe out every importer's charges.
const max_days_at_once = 31
const max_days_from_today = 365

fn shown(db: State, date: Date, closure: Closure) -> ExcusedDay {
  ExcusedDay { date, reason: closure.reason, agent: account.name_of(db, closure.agent_id) }
}

export query list(_: User, db: State) -> List<ExcusedDay> {
  db.closures.all().map(row => shown(db, row.key(), row.value()))
}

// A day that's already excused keeps its reason.
export mutation excuse(
  staff: Staff,
  edit db: State,
  now: Now,
  first: Date,
  last: Date?,
  reason: Reason,
) {
  if time.days_between(db.today(now), first).abs() > max_days_from_today {
    fail calls.invalid("Choose a day that's within a year of today.", field: "first")
  }

  length = time.days_between(first, last else first) + 1
  if length < 1 {
    fail calls.invalid("The last day can't be before the first.", field: "last")
  }

  if length > max_days_at_once {
    fail calls.invalid("Excuse up to {max_days_at_once} days at a time.", field: "last")
  }

  dates = first.through(last else first).filter(date => not db.closures.has(date))
  if dates.is_empty() {
    fail calls.invalid("That's already excused.", field: "first")
  }

  for date in dates {
    invariant every day: Date {
      if old db.closures.row(day) is not none { db.closures.row(day) is not none }
    }

    db.closures.insert(date, Closure { reason, agent_id: staff.id })
  }
}

export mutation count_again(_: Staff, edit db: State, edit tx: Tx, seen: Seen<List<ExcusedDay>>) {
  saved = seen.value.filter_map(day => db.closures.get(day.date).map(it => shown(db, day.date, it)))
  seen.check_unchanged(saved)
  for date in saved.map(day => day.date) {
    invariant db.has_recounts_since(old db, tx.user_id, tx.now)

    closure = db.closures.get(date) else continue  // The request has this day twice.
    if time.days_between(date, db.today(tx.now)) > max_days_from_today {
      fail calls.invalid("{date} is too long ago to be excused again, so it has to stay excused.")
    }

    recount = Recount { reason: closure.reason, agent_id: tx.user_id, at: tx.now }
    db.recounts.put(date, (db.recounts.get(date) else []) + [recount])
    db.closures.remove(date)
  }
}

// `reason` is why the day had been excused.
pub data RecountedDay { id: Text, date: Date, reason: Text, agent: Text, at: Moment }

pub RecountedDay is fields.Fields

export query counted_again(_: User, db: State) -> List<RecountedDay> {
  var days = List<RecountedDay>()
  for (date, recounts) in db.recounts.all().to_list() {
    for i, recount in recounts {
      agent = account.name_of(db, recount.agent_id)
      days.push(RecountedDay {
        id: "{date} {i}",
        date,
        reason: recount.reason,
        agent,
        at: recount.at,
      })
    }
  }

  days
}
