// What the server saves, and the rules that it follows. Rows are held in memory, and each change is
// synced to a log on disk before the reply is sent.
part closure_rules, container_rules, contract_rules, importer_rules, invoice_rules
part people_rules, settings_rules
part importer_rows

import time { Date }
import server/backend { Staff }
import server/members
import server/private_rows { Private, Reader }
import server/saved_state { Tx }
import server/store
import ../share/terms { Kind }
import ./calendar { Calendar }
import ./container { Change, Container, Event }
import ./contract { Contract }
import ./drafting
import ./invoice { Contents, Invoice }
import ./port_settings { PortSettings }
import ./roles { Role }
import ./warehouse { Warehouse }

// A form shows the message that follows each `where`.
pub type Name = Text
  where not it.is_blank() and it.char_count() <= 100, "Enter a name of up to 100 characters."

pub type Reason = Text
  where not it.is_blank() and it.char_count() <= 200, "Give a reason of up to 200 characters."

pub data Closure { reason: Reason, agent_id: Text }

// One time that an excused day was counted again. `reason` is why it had been excused.
pub data Recount { reason: Reason, agent_id: Text, at: Moment }

// `out` and `returned` begin with the importer's id.
pub data ContainerIndexes {
  number: store.Index<Text>,
  importer: store.Index<Text>,
  out: store.Index<Text>,
  returned: store.Index<(Text, Date)>,
}

pub ContainerIndexes is store.Indexes<Text, Private<Container>> {
  fn add_keys(edit self, _id: Text, stored: Private<Container>) {
    Container { landing, returned, .. } = copy stored.read_for_index(@number)
    @number.add(landing.number)
    @importer.add(stored.owner)
    if returned is some(date) {
      @returned.add((stored.owner, date))
    } else {
      @out.add(stored.owner)
    }
  }
}

// The lines that remove a container, by their own ids, which sort in the order they were made.
pub data HistoryIndexes { removals: store.Index<Text> }

pub HistoryIndexes is store.Indexes<(Text, Text), Private<Event>> {
  fn add_keys(edit self, key: (Text, Text), stored: Private<Event>) {
    if stored.read_for_index(@removals).change is :removed { @removals.add(key.1) }
  }
}

pub data InvoiceIndexes { importer: store.Index<Text> }

pub InvoiceIndexes is store.Indexes<Int, Private<Invoice>> {
  fn add_keys(edit self, _number: Int, stored: Private<Invoice>) { @importer.add(stored.owner) }
}

pub type State {
  pub settings: PortSettings = PortSettings {},

  // The furthest date that the port had reached when its settings last changed, if it had terms.
  pub day_reached: Date? = none,
  pub closures: store.Table<Date, Closure> = store.Table(),        // the days that are excused
  pub recounts: store.Table<Date, List<Recount>> = store.Table(),  // oldest first

  // By user id. Show these to others, and not email addresses.
  pub names: store.Table<Text, Name> = store.Table(),
  importers: store.Table<Text, Name> = store.Table(),  // by id

  // The id of the importer that each of the importers' people works for, by user id.
  pub employers: store.Table<Text, Text> = store.Table(),

  // The id of whoever last sent each person an invitation, by user id. It stays once they accept.
  // Those who were invited before this was kept have none.
  pub inviters: store.Table<Text, Text> = store.Table(),

  // Each private row's owner is an importer. A contract is under that and the kind's name.
  contracts: store.Table<(Text, Text), Private<Contract>> = store.Table(),
  warehouses: store.Table<Text, Private<Warehouse>> = store.Table(),  // by importer
  containers: store.Table<Text, Private<Container>, store.InMemory, ContainerIndexes> =
    store.Table(),

  // By container and id.
  history: store.Table<(Text, Text), Private<Event>, store.InMemory, HistoryIndexes> =
    store.Table(),

  // By number. These are the only record of what has been billed.
  invoices: store.Table<Int, Private<Invoice>, store.InMemory, InvoiceIndexes> = store.Table(),
}

pub State is store.Tables

pub fn State.today(self, now: Moment) -> Date { @settings.date_at(now) }

pub fn State.calendar(self, now: Moment) -> Calendar {
  claim result.today == @today(now)
  claim every date: Date {
    result.excused.has(date) == (@closures.row(date) is not none)
  }

  Calendar { today: @today(now), excused: Set.of(@closures.all().keys()) }
}

pub const database = saved_state.Database<State>.new()

// Users sign in with an email address that they've shown is theirs. Their session is in a cookie.
pub const store_options: saved_state.Options = saved_state.Options {
  members: members.Options {
    token_transport: :cookie,
    names: :confirmed_emails,
    // So that an admin who leaves can be removed by another. Any admin can then demote or disable
    // the rest.
    top_role: Role.admin.rank(),
  },
}

pub State is saved_state.Stored {
  keeps_members = true
  keeps_jobs = true
  staff_role = Role.agent.rank()  // The lowest rank for an export that takes `Staff`.

  // This runs after every change, whichever mutation or job made it. If a rule is broken, nothing
  // is saved. Each is in one of src/*_rules.stet, whose tests break it on purpose.
  fn rules(before: State, after: State, edit tx: Tx) {
    // A new table won't compile until it's listed here, as a reminder to give it a rule.
    State {
      settings: _,
      day_reached: _,
      closures: _,
      recounts: _,
      names: _,
      importers: _,
      employers: _,
      inviters: _,
      contracts: _,
      warehouses: _,
      containers: _,
      history: _,
      invoices: _,
    } = after

    guard_settings(before, after, edit tx)
    guard_people(before, after, edit tx)
    guard_importers(before, after, edit tx)
    guard_closures(before, after, edit tx)
    guard_terms(before, after, edit tx)
    limit_who_changes_what(before, after, edit tx)
    guard_overlaps(before, after, edit tx)
    guard_dates(before, after, edit tx)
    guard_history(before, after, edit tx)
    limit_growth(before, after, edit tx)
    guard_invoices(before, after, edit tx)

    // Invoices' numbers have no gaps, by induction from a new store. Keep this line here, since
    // `rules` only leaves its helpers' `proved require` lines to the mutations if it has one too.
    if not tx.skips_proof {
      proved require if before.has_no_gaps() { after.has_no_gaps() }
    }
  }
}

fn is_by_agent(tx: Tx) -> Bool { tx.role >= Role.agent.rank() }

// Rules and claims read every importer's rows. A claim in main.stet stops any query calling this.
fn inside<T: Copy>(stored: Private<T>?) -> T? {
  row = try stored
  row.read(private_rows.read_as(row.owner))
}
