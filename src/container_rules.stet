// The part of `State.rules` that's about containers and their history.
part of state

fn limit_who_changes_what(before: State, after: State, edit tx: Tx) {
  containers = after.containers
  is_agent = is_by_agent(tx)

  returns_stay = containers.all_changes(before.containers, (_, was, now) => {
    inside(was)?.returned == inside(now)?.returned
  })

  kept_returns =
    tx.keeps_rule("only an agent can record a return, or take one back", is_agent or returns_stay)
  proved require kept_returns

  landings_stay = containers.all_changes(before.containers, (_, was, now) => {
    was?.owner == now?.owner
      and inside(was)?.landing == inside(now)?.landing
      and inside(was)?.terms == inside(now)?.terms
  })

  kept_landings = tx.keeps_rule(
    "only an agent can record, correct, move or remove a landing",
    is_agent or landings_stay,
  )
  proved require kept_landings

  only_own_marks = containers.all_changes(before.containers, (_, was, now) => {
    owner = now?.owner else return true

    // One importer's mark doesn't speak for the next.
    if was is some(earlier) and earlier.owner != owner { return inside(now)?.emptied is none }
    inside(was)?.emptied == inside(now)?.emptied or before.employers.get(tx.user_id) == owner
  })

  kept_marks = tx.keeps_rule(
    "only an importer's own people can say which containers it has emptied",
    only_own_marks,
  )
  proved require kept_marks
}

// No two saved stays of one container have a day in common.
pub spec fn State.stays_are_apart(self) -> Bool {
  every id: Text {
    if @saved_stay(id) is some(stay) { @has_room_for(id, stay) }
  }
}

pub spec fn State.has_room_for(self, id: Str, stay: Container) -> Bool {
  every other_id: Text {
    if other_id != id and @saved_stay(other_id) is some(other) { not other.overlaps(stay) }
  }
}

fn guard_overlaps(before: State, after: State, edit tx: Tx) {
  containers = after.containers
  are_apart = containers.all_changes(before.containers, (id, _, now) => {
    stay = inside(now) else return true
    namesakes = containers.all_with_key(it => it.number, stay.landing.number).keys()
    not namesakes.any(
      other_id => other_id != id
        and inside(containers.get(other_id)) is some(other)
        and other.overlaps(stay)
    )
  })

  tx.guard_rule("nobody is charged twice for the same container on the same day", are_apart)

  // A proof starts from any rows at all, so this one goes by induction from a new store.
  if not tx.skips_proof {
    proved require if before.stays_are_apart() { are_apart and after.stays_are_apart() }
  }
}

pub proof fn a_new_store_has_no_overlaps() { claim State {}.stays_are_apart() }

// Whichever importers they were for, two stays of one container never have a date on both bills.
pub proof fn nobody_is_charged_twice(db: State, calendar: Calendar, id: Text, other_id: Text) {
  require db.stays_are_apart() and id != other_id
  claim if db.saved_stay(id) is some(stay)
      and db.saved_stay(other_id) is some(other)
      and stay.landing.number == other.landing.number {
    every day in calendar.bill_so_far(stay) {
      every other_day in calendar.bill_so_far(other) { day.date != other_day.date }
    }
  }
}

// This only tests a date as it's recorded, since a change of time zone can move today back past it.
fn guard_dates(before: State, after: State, edit tx: Tx) {
  have_landed = after.containers.all_new_values(
    before.containers,
    stored => inside(some(stored))?.landing.date,
    landed => not (landed is some(date) and date > after.today(tx.now)),
  )
  are_back = after.containers.all_new_values(
    before.containers,
    stored => inside(some(stored))?.returned,
    returned => not (returned is some(date) and date > after.today(tx.now)),
  )

  kept_dates =
    tx.keeps_rule("a landing or a return isn't recorded ahead of time", have_landed and are_back)
  proved require kept_dates
}

fn guard_history(before: State, after: State, edit tx: Tx) {
  State { containers, history, .. } = after
  is_recorded = containers.all_changes(before.containers, (id, _, _) => {
    history.count_under(id) > before.history.count_under(id)
  })

  kept_recorded = tx.keeps_rule("every change to a container is in its history", is_recorded)
  proved require kept_recorded

  is_truthful = history.all_changes(before.history, (_, was, now) => {
    was is none and inside(now)?.user_id == tx.user_id
  })

  kept_truthful =
    tx.keeps_rule("the history says who made each change, and is never rewritten", is_truthful)
  proved require kept_truthful
}

// Far more than a real stay has, even with its mistakes.
const max_history_lines = 100

// History is never removed, and it's the only table to which an importer's people can keep adding.
fn limit_growth(before: State, after: State, edit tx: Tx) {
  State { containers, history, .. } = after
  is_bounded = history.all_changes(before.history, (key, _, _) => {
    containers.has(key.0) and history.count_under(key.0) <= max_history_lines
  })

  kept_bounded = tx.keeps_rule(
    "only an agent can take a container's history past its limit",
    is_by_agent(tx) or is_bounded,
  )
  proved require kept_bounded
}

// The two rules about history, for a loop that saves several containers to keep as it goes.
pub spec fn State.has_history_since(self, before: State, user_id: Str) -> Bool {
  (every key: (Text, Text) {
    identical(@history.row(key), before.history.row(key))
      or (before.history.row(key) is none and inside(@history.row(key))?.user_id == user_id)
  })
    and every id: Text {
      added = @history.count_in(:under(id)) - before.history.count_in(:under(id))
      added > 0 or (added == 0 and identical(@containers.row(id), before.containers.row(id)))
    }
}

pub spec fn State.has_same_marks(self, before: State) -> Bool {
  every id: Text { @saved_stay(id)?.emptied == before.saved_stay(id)?.emptied }
}
