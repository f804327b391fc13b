// The part of `State.rules` that's about invoices, and what's proved of each one as it's issued.
part of state

fn guard_invoices(before: State, after: State, edit tx: Tx) {
  invoices = after.invoices

  kept_issuers = tx.keeps_rule(
    "only an agent can issue an invoice",
    is_by_agent(tx) or invoices.all_changes(before.invoices, (_, _, _) => false),
  )
  proved require kept_issuers

  kept_issued = tx.keeps_rule(
    "an issued invoice never changes or disappears",
    invoices.all_old_rows(before.invoices, _ => false),
  )
  proved require kept_issued

  kept_numbers = tx.keeps_rule(
    "an invoice takes the next number",
    invoices.all_changes(before.invoices, (number, _, _) => number == before.invoices.size() + 1),
  )
  proved require kept_numbers

  today = after.today(tx.now)
  is_truthful = invoices.all_changes(before.invoices, (_, _, now) => {
    issued = inside(now) else return true
    issued.agent_id == tx.user_id and issued.date == today and issued.contents.last_day <= today
  })

  kept_truthful =
    tx.keeps_rule("an invoice says who issued it and when, and bills no day to come", is_truthful)
  proved require kept_truthful
}

// ## What's proved

// The invoices' numbers are 1, 2, 3 and so on. They're keys, so none is repeated.
spec fn State.has_no_gaps(self) -> Bool {
  every number: Int {
    (@invoices.row(number) is not none) == (1 <= number <= @invoices.size())
  }
}

pub proof fn a_new_store_has_no_gaps() { claim State {}.has_no_gaps() }

// With this invoice too, each container has been billed just its charges through the last day.
pub spec fn State.is_settled_by(
  self,
  importer_id: Str,
  contents: Contents,
  calendar: Calendar,
) -> Bool {
  every id: Text {
    @billed(importer_id, id) + contents.billed_for(id)
      == @charged(importer_id, id, calendar, contents.last_day)
  }
}

// The last day isn't before that of the importer's latest invoice, and only its first can say what
// was billed by hand.
pub spec fn State.allows_dates(
  self,
  importer_id: Str,
  last_day: Date,
  by_hand_through: Date?,
) -> Bool {
  (by_hand_through else last_day) <= last_day and every number: Int {
    if @saved_invoice(importer_id, number) is some(earlier) {
      is_latest = every later: Int {
        later <= number or @saved_invoice(importer_id, later) is none
      }

      by_hand_through is none and if is_latest { earlier.contents.last_day <= last_day }
    }
  }
}

// What an importer is charged for a container through a day, in cents. One that has been removed,
// or is another importer's, costs it nothing.
pub spec fn State.charged(
  self,
  importer_id: Str,
  id: Str,
  calendar: Calendar,
  last_day: Date,
) -> Int {
  stay = @saved_stay(id) else return 0
  if @saved_owner(id) != importer_id { return 0 }
  calendar.owed_through(
    stay,
    if stay.returned is some(back) and back < last_day { back } else { last_day },
  )
}

pub spec fn State.has_same_invoices(self, before: State) -> Bool {
  identical(@invoices, before.invoices)
}

pub spec fn State.saved_invoice(self, importer_id: Str, number: Int) -> Invoice? {
  stored = @invoices.row(number)
  if stored?.owner == importer_id { inside(stored) } else { none }
}

// All that an importer has been billed for a container, by hand too and less credits, in cents.
pub spec fn State.billed(self, importer_id: Str, id: Str) -> Int {
  @invoices.entries().sum(((_, stored)) => billed_by(stored, importer_id, id))
}

spec fn billed_by(stored: Private<Invoice>, importer_id: Str, id: Str) -> Int {
  if stored.owner == importer_id and inside(some(stored)) is some(issued) {
    issued.contents.billed_for(id)
  } else {
    0
  }
}

// One of the importer's invoices has a line for the container, or counted it as billed by hand. It
// makes no difference whether that has been credited since.
pub spec fn State.is_invoiced_to(self, importer_id: Str, id: Str) -> Bool {
  any number: Int {
    @saved_invoice(importer_id, number) is some(issued) and issued.contents.mentions(id)
  }
}

pub spec fn State.is_invoiced_to_another(self, importer_id: Str, id: Str) -> Bool {
  any other_id: Text { other_id != importer_id and @is_invoiced_to(other_id, id) }
}

// These are just the importer's invoices, in the order of their numbers.
pub spec fn State.has_invoices(self, importer_id: Str, all: [(Int, Invoice)]) -> Bool {
  are_its_own = every (number, issued) in all {
    @saved_invoice(importer_id, number) is some(saved) and identical(saved, issued)
  }

  none_is_missed = every number: Int {
    if @saved_invoice(importer_id, number) is not none {
      any (found, _) in all { found == number }
    }
  }

  are_its_own and none_is_missed and every i in 0..all.size {
    every j in 0..i { all[j].0 < all[i].0 }
  }
}

proof fn State.billed_is_on_own_invoices(self, importer_id: Text, own: [(Int, Invoice)], id: Text) {
  require @has_invoices(importer_id, own)
  claim invoice.billed_on(own, id) == @billed(importer_id, id)

  rows = @invoices.entries().filter(entry => entry.1.owner == importer_id)
  same_members_sorted(own.map(it => it.0), rows.map(it => it.0), (a, b) => a < b)
  prove own.size == rows.size
  prove every i in 0..own.size { own[i].0 == rows[i].0 }
  prove own.map(it => it.1.contents.billed_for(id))
    == rows.map(it => billed_by(it.1, importer_id, id))
  filter_sum(
    @invoices.entries(),
    entry => entry.1.owner == importer_id,
    entry => billed_by(entry.1, importer_id, id),
  )
}
