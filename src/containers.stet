// Reading containers and their charges. An agent gets every importer's, and anyone else their own.
import time { Date }
import server/backend { Now, User }
import ../share/terms { Terms }
import ./access { Held, Importer }
import ./account
import ./billing { BilledDay, StepTotal }
import ./calendar { Calendar }
import ./container { Change, Container, Event }
import ./records { Record }
import ./state { State }
import ./summaries { Summary }

export query out(user: User, db: State, now: Now) -> List<Summary> {
  claim if succeeds {
    every summary in result { is_rightly_shown(summary, user, db, now) }
  }

  calendar = db.calendar(now)
  all_out = access.importers(db, user).flat_map(importer => importer.containers_out(db))
  prove every held in all_out { is_open_to(user, held, db) }
  all_out.map(held => Summary(held, calendar))
}

// The containers that came back from `first` through `last`.
pub data Statement { first: Date, last: Date, containers: List<Summary> }

// With no `until` this runs through today, and with no `since` it covers 30 days.
export query returned(user: User, db: State, now: Now, since: Date?, until: Date?) -> Statement {
  claim if succeeds {
    every summary in result.containers { is_rightly_shown(summary, user, db, now) }
  }

  calendar = db.calendar(now)
  last = until else calendar.today
  first = since else last.plus_days(-29) else last
  back = access.importers(db, user).flat_map(it => it.containers_returned(db, first, last))
  prove every held in back { is_open_to(user, held, db) }
  Statement { first, last, containers: back.map(held => Summary(held, calendar)) }
}

pub data Parties { former: Text, next: Text }

// Only a move has `parties`, and only for an agent.
pub data HistoryLine { at: Moment, person: Text, change: Change, parties: Parties? }

pub data Details {
  summary: Summary,
  record: Record,
  today: Date,
  days: List<BilledDay>,  // If it's still out, these go on to the end of next week.
  lines: List<StepTotal>,
  history: List<HistoryLine>,
  newer_terms: Terms?,  // The importer's current terms, if they aren't this container's.
}

export query details(user: User, db: State, now: Now, id: Text) -> Details {
  claim succeeds == may_see_container(db, user, id)
  claim if succeeds {
    result.summary.id == id and is_rightly_shown(result.summary, user, db, now)
  }

  claim if succeeds {
    db.saved_stay(id) is some(stay) and result.has_bill_of(stay, db.calendar(now))
  }

  claim if succeeds and not access.is_agent(user) {
    db.saved_owner(id) is some(owner_id)
      and every line in result.history { is_own_line(line, db, owner_id, id) }
  }

  held = access.held(db, user, id)
  current_terms = held.importer.current_terms(db, held.container.landing.kind)
  Details(held, db.calendar(now), current_terms, history_lines(db, user, held))
}

fn Details.new(
  held: Held,
  calendar: Calendar,
  current_terms: Terms?,
  history: [HistoryLine],
) -> Details {
  claim result.summary.id == held.id and result.summary.describes(held.container, calendar)
  claim result.has_bill_of(held.container, calendar)

  stay = held.container
  end_of_next_week = calendar.today.monday().plus_days(13) else calendar.today
  Details {
    summary: Summary(held, calendar),
    record: Record(held),
    today: calendar.today,
    days: calendar.bill_through(stay, stay.returned else end_of_next_week),
    lines: billing.step_totals(stay.terms, calendar.bill_so_far(stay)),
    history,
    newer_terms: if current_terms == stay.terms { none } else { current_terms },
  }
}

fn history_lines(db: State, user: User, held: Held) -> List<HistoryLine> {
  with_parties(held.history(db, user)).map(((event, parties)) => HistoryLine {
    at: event.at,
    person: account.name_of(db, event.user_id),
    change: event.change,
    parties,
  })
}

// A move is a line that belongs to another importer than the one before it.
fn with_parties(history: [(Importer, Event)]) -> List<(Event, Parties?)> {
  List.filled_by(history.size, i => {
    (owner, event) = history[i]
    former = if i == 0 { owner } else { history[i - 1].0 }
    parties = Parties { former: former.name, next: owner.name }
    (copy event, if former.id == owner.id { none } else { some(parties) })
  })
}

// ## What's proved

spec fn may_see_container(db: State, user: User, id: Str) -> Bool {
  db.saved_owner(id) is some(owner_id) and access.may_see(db, user, owner_id)
}

spec fn is_open_to(user: User, held: Held, db: State) -> Bool {
  held.is_saved_in(db) and access.may_see(db, user, held.importer.id)
}

// It's from when the container was with this importer, and names no other.
spec fn is_own_line(line: HistoryLine, db: State, importer_id: Str, id: Str) -> Bool {
  line.parties is none and db.has_line(importer_id, id, line.at, line.change)
}

// It's a container that the user may see, and its figures are those of the saved stay.
spec fn is_rightly_shown(summary: Summary, user: User, db: State, now: Now) -> Bool {
  may_see_container(db, user, summary.id) and summary.matches_store(db, db.calendar(now))
}

// The calendar is the stay's bill, through its return or else at least today. Each line is one
// step of the bill so far, and the lines add up to the total that's shown below them.
spec fn Details.has_bill_of(self, stay: Container, calendar: Calendar) -> Bool {
  has_days = any last: Date {
    calendar.today <= last and calendar.is_bill_through(@days, stay, stay.returned else last)
  }

  has_days
    and @lines.sum(line => line.amount.units) == @summary.charges.units
    and every line in @lines {
      billing.is_total_of(line, stay.terms, calendar.bill_so_far(stay))
    }
}
