// What the server saves, and the rules that it follows. Rows are held in memory, and each change is
// synced to a log on disk before the reply is sent.
part closure_rules, container_rules, contract_rules, importer_rows, invoice_rules

import time { Date }
import server/backend { Staff }
import server/members
import server/private_rows { Private, Reader }
import server/saved_state { Tx }
import server/store
import ../share/terms { Kind }
import ./calendar { Calendar }
import ./container { Change, Container, Event }
import ./contract { Contract }
import ./drafting
import ./invoice { Contents, Invoice }
import ./port_settings { PortSettings }
import ./roles { Role }
import ./warehouse { Warehouse }

// A form shows the message that follows each `where`.
pub type Name = Text
  where not it.is_blank() and it.char_count() <= 100, "Enter a name of up to 100 characters."

pub type Reason = Text
  where not it.is_blank() and it.char_count() <= 200, "Give a reason of up to 200 characters."

pub data Closure { reason: Reason, agent_id: Text }

// One time that an excused day was counted again. `reason` is why it had been excused.
pub data Recount { reason: Reason, agent_id: Text, at: Moment }

// `out` and `returned` begin with the importer's id.
pub data ContainerIndexes {
  number: store.Index<Text>,
  importer: store.Index<Text>,
  out: store.Index<Text>,
  returned: store.Index<(Text, Date)>,
}

pub ContainerIndexes is store.Indexes<Text, Private<Container>> {
  fn add_keys(edit self, _id: Text, stored: Private<Container>) {
    Container { landing, returned, .. } = copy stored.read_for_index(@number)
    @number.add(landing.number)
    @importer.add(stored.owner)
    if returned is some(date) {
      @returned.add((stored.owner, date))
    } else {
      @out.add(stored.owner)
    }
  }
}

// The lines that remove a container, by their own ids, which sort in the order they were made.
pub data HistoryIndexes { removals: store.Index<Text> }

pub HistoryIndexes is store.Indexes<(Text, Text), Private<Event>> {
  fn add_keys(edit self, key: (Text, Text), stored: Private<Event>) {
    if stored.read_for_index(@removals).change is :removed { @removals.add(key.1) }
  }
}

pub data InvoiceIndexes { importer: store.Index<Text> }

pub InvoiceIndexes is store.Indexes<Int, Private<Invoice>> {
  fn add_keys(edit self, _number: Int, stored: Private<Invoice>) { @importer.add(stored.owner) }
}

pub type State {
  pub settings: PortSettings = PortSettings {},

  // The furthest date that the port had reached when its settings last changed, if it had terms.
  pub day_reached: Date? = none,
  pub closures: store.Table<Date, Closure> = store.Table(),        // the days that are excused
  pub recounts: store.Table<Date, List<Recount>> = store.Table(),  // oldest first

  // By user id. Show these to others, and not email addresses.
  pub names: store.Table<Text, Name> = store.Table(),
  importers: store.Table<Text, Name> = store.Table(),  // by id

  // The id of the importer that each of the importers' people works for, by user id.
  pub employers: store.Table<Text, Text> = store.Table(),

  // The id of whoever last sent each person an invitation, by user id. It stays once they accept.
  // Those who were invited before this was kept have none.
  pub inviters: store.Table<Text, Text> = store.Table(),

  // Each private row's owner is an importer. A contract is under that and the kind's name.
  contracts: store.Table<(Text, Text), Private<Contract>> = store.Table(),
  warehouses: store.Table<Text, Private<Warehouse>> = store.Table(),  // by importer
  containers: store.Table<Text, Private<Container>, store.InMemory, ContainerIndexes> =
    store.Table(),

  // By container and id.
  history: store.Table<(Text, Text), Private<Event>, store.InMemory, HistoryIndexes> =
    store.Table(),

  // By number. These are the only record of what has been billed.
  invoices: store.Table<Int, Private<Invoice>, store.InMemory, InvoiceIndexes> = store.Table(),
}

pub State is store.Tables

pub fn State.today(self, now: Moment) -> Date { @settings.date_at(now) }

pub fn State.calendar(self, now: Moment) -> Calendar {
  claim result.today == @today(now)
  claim every date: Date {
    result.excused.has(date) == (@closures.row(date) is not none)
  }

  Calendar { today: @today(now), excused: Set.of(@closures.all().keys()) }
}

pub const database = saved_state.Database<State>.new()

// Users sign in with an email address that they've shown is theirs. Their session is in a cookie.
pub const store_options: saved_state.Options = saved_state.Options {
  members: members.Options {
    token_transport: :cookie,
    names: :confirmed_emails,
    // So that an admin who leaves can be removed by another. Any admin can then demote or disable
    // the rest.
    top_role: Role.admin.rank(),
  },
}

pub State is saved_state.Stored {
  keeps_members = true
  keeps_jobs = true
  staff_role = Role.agent.rank()  // The lowest rank for an export that takes `Staff`.

  // This runs after every change, whichever mutation, job or sign-up made it. If a rule is broken,
  // nothing is saved. To add a rule, copy one of these, and test it in state.tests.
  fn rules(before: State, after: State, edit tx: Tx) {
    // A new table won't compile until it's listed here. Give it a rule, or write `name: _`.
    State {
      settings,
      day_reached,
      closures,
      recounts: _,
      names,
      importers,
      employers,
      inviters,
      contracts,
      warehouses,
      containers: _,
      history: _,
      invoices: _,
    } = after

    is_agent = tx.role >= Role.agent.rank()

    only_own_name = names.all_changes(before.names, (member_id, _, _) => member_id == tx.user_id)
    tx.guard_rule("only an agent can set someone else's name", only_own_name or is_agent)

    kept_settings = tx.keeps_rule(
      "only an admin can change the port's settings",
      tx.role >= Role.admin.rank()
        or (settings == before.settings and day_reached == before.day_reached),
    )
    proved require kept_settings

    kept_importers = tx.keeps_rule(
      "only an agent can add or rename an importer",
      is_agent or importers.all_changes(before.importers, (_, _, _) => false),
    )
    proved require kept_importers

    kept_employers = tx.keeps_rule(
      "only an agent can say which importer someone works for",
      is_agent or employers.all_changes(before.employers, (_, _, _) => false),
    )
    proved require kept_employers

    only_own_invitations = inviters.all_changes(before.inviters, (_, _, sender_id) => {
      is_agent and (sender_id is none or sender_id == tx.user_id)
    })

    kept_inviters =
      tx.keeps_rule("an invitation is recorded under the agent who sent it", only_own_invitations)
    proved require kept_inviters

    kept_contracts = tx.keeps_rule(
      "only an agent can set terms",
      is_agent or contracts.all_changes(before.contracts, (_, _, _) => false),
    )
    proved require kept_contracts

    kept_closures = tx.keeps_rule(
      "only an agent can excuse a day, or make it count again",
      is_agent or closures.all_changes(before.closures, (_, _, _) => false),
    )
    proved require kept_closures

    only_own_warehouse = warehouses.all_changes(before.warehouses, (importer_id, _, _) => {
      before.employers.get(tx.user_id) == importer_id
    })

    kept_warehouses =
      tx.keeps_rule("only an importer's own people can change its warehouse", only_own_warehouse)
    proved require kept_warehouses

    kept_currency = tx.keeps_rule(
      "the currency can't change once any terms have been set",
      before.contracts.size() == 0 or settings.currency == before.settings.currency,
    )
    proved require kept_currency

    guard_recounts(before, after, edit tx)
    guard_past_terms(before, after, edit tx)
    limit_who_changes_what(before, after, edit tx)
    guard_overlaps(before, after, edit tx)
    guard_dates(before, after, edit tx)
    guard_history(before, after, edit tx)
    limit_growth(before, after, edit tx)
    guard_invoices(before, after, edit tx)
  }
}
