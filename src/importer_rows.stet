// The only ways to the tables that hold importers' records. Those are private to this module, since
// even their keys, counts and indexes would tell one importer about another. So a function here
// takes a Reader and answers about that importer alone, or else it takes `Staff`.
part of state

pub fn State.importer_name(self, reader: Reader) -> Name? { @importers.get(reader.owner) }

pub fn State.contract(self, reader: Reader, kind: Kind) -> Contract? {
  stored = try @contracts.get((reader.owner, kind.name))
  stored.read(reader)
}

pub fn State.warehouse(self, reader: Reader) -> Warehouse? {
  stored = try @warehouses.get(reader.owner)
  stored.read(reader)
}

pub fn State.container(self, reader: Reader, id: Str) -> Container? {
  claim result == if @saved_owner(id) == reader.owner { @saved_stay(id) } else { none }

  stored = try @containers.get(id)
  stored.read(reader)
}

pub fn State.events(self, reader: Reader, container_id: Str) -> List<Event> {
  claim every event in result {
    @has_line(reader.owner, container_id, event.at, event.change)
  }

  @history.all().under(container_id).values().filter_map(stored => copy stored.read(reader))
}

// This is false for a container that was moved away, whatever has become of it since.
pub fn State.has_removed(self, reader: Reader, container_id: Str) -> Bool {
  claim result == @was_removed_from(reader.owner, container_id)

  not @containers.has(container_id)
    and @events(reader, container_id).any(it => it.change is :removed)
}

pub fn State.has_room_in_history(self, reader: Reader, container_id: Str) -> Bool {
  @containers.get(container_id)?.owner == reader.owner
    and @history.count_under(container_id) < max_history_lines
}

pub fn State.container_ids(self, reader: Reader) -> List<Text> {
  claim every id: Text { result.has(id) == (@saved_owner(id) == reader.owner) }

  @containers.all_with_key(it => it.importer, reader.owner).keys()
}

pub fn State.ids_out(self, reader: Reader) -> List<Text> {
  claim every id: Text {
    result.has(id) == (@saved_owner(id) == reader.owner and @saved_stay(id)?.returned is none)
  }

  claim has_no_repeats(result)

  @containers.all_with_key(it => it.out, reader.owner).keys()
}

pub fn State.ids_returned(self, reader: Reader, first: Date, last: Date) -> List<Text> {
  claim every id in result { @saved_owner(id) == reader.owner }

  by_date = @containers.all_by(it => it.returned)
  ids = by_date.from((reader.owner, first)).through((reader.owner, last)).keys()

  // The range's ends are only tested, so privacy doesn't rest on them.
  ids.filter(id => @containers.get(id)?.owner == reader.owner)
}

pub fn State.invoice(self, reader: Reader, number: Int) -> Invoice? {
  claim identical(result, @saved_invoice(reader.owner, number))

  stored = try @invoices.get(number)
  stored.read(reader)
}

// Returns each with its number, oldest first.
pub fn State.invoices_of(self, reader: Reader) -> List<(Int, Invoice)> {
  claim every id: Text { invoice.billed_on(result, id) == @billed(reader.owner, id) }
  claim @has_invoices(reader.owner, result)

  own = @invoices.all_with_key(it => it.importer, reader.owner).keys().map(number => {
    (number, @invoice(reader, number) else panic("an importer's index has only its own"))
  })

  prove @has_invoices(reader.owner, own)
  prove every id: Text { invoice.billed_on(own, id) == @billed(reader.owner, id) } by {
    @billed_is_on_own_invoices(reader.owner, own, id)
  }

  own
}

pub fn State.ids_with_number(self, _: Staff, number: Str) -> List<Text> {
  claim every id: Text {
    result.has(id) == (@saved_stay(id)?.landing.number == number)
  }

  @containers.all_with_key(it => it.number, number).keys()
}

// Returns each one's importer and its own id, with the latest removal first.
pub fn State.removed_containers(self, _: Staff) -> List<(Text, Text)> {
  @history.all_by(it => it.removals).reversed().map(row => (row.value().owner, row.key().0))
}

// Returns the importers that have had an invoice.
pub fn State.invoiced_importers(self, _: Staff) -> Set<Text> {
  claim every id: Text {
    every number: Int { @saved_invoice(id, number) is none or result.has(id) }
  }

  Set.of(@invoices.all().values().map(stored => stored.owner))
}

pub fn State.has_importer(self, _: Staff, id: Str) -> Bool { @importers.has(id) }
pub fn State.has_any_terms(self, _: Staff) -> Bool { @contracts.size() > 0 }

// access.stet needs these three before it has a Reader. Claims in main.stet keep other code from
// them.
pub fn State.importer_ids(self) -> List<Text> { @importers.all().keys() }
pub fn State.owner_of(self, container_id: Str) -> Text? { @containers.get(container_id)?.owner }

pub fn State.whole_history(self, container_id: Str) -> List<Private<Event>> {
  @history.all().under(container_id).values()
}

// ## Saving

pub fn State.save_importer(edit self, id: Str, name: Name) { @importers.put(id, name) }

pub fn State.save_contract(edit self, importer_id: Str, kind: Kind, saved: Contract) {
  @contracts.put((importer_id, kind.name), Private(importer_id, saved))
}

pub fn State.save_warehouse(edit self, importer_id: Str, saved: Warehouse) {
  @warehouses.put(importer_id, Private(importer_id, saved))
}

// A proof can't tell that a new id is unused, so this tests it.
pub fn State.new_container_id(self, edit tx: Tx) -> Text {
  id = tx.new_id()
  if @containers.has(id) { panic("a new id isn't in use") }
  id
}

// Saves a container, or removes it if it's none, and adds the change to its history.
pub fn State.save_container(
  edit self,
  edit tx: Tx,
  importer_id: Str,
  id: Str,
  saved: Container?,
  change: Change,
) {
  // The list of removed containers is made from these lines.
  proved require (saved is none) == (change is :removed)

  // A move's line is where the history changes hands, and the new importer's copy of the dates.
  proved require (change is :moved(_, _))
    == (@saved_owner(id) is some(owner_id) and owner_id != importer_id)
  proved require if change is :moved(landing, returned) {
    saved is some(stay) and stay.landing == landing and stay.returned == returned
  }

  claim @saved_stay(id) == saved and @has_history_since(old self, tx.user_id)
  claim every other_id: Text {
    other_id == id or @saved_stay(other_id) == old @saved_stay(other_id)
  }

  claim if old @stays_are_apart() and (if saved is some(stay) { old @has_room_for(id, stay) }) {
    @stays_are_apart()
  }

  if saved is some(row) {
    @containers.put(id, Private(importer_id, row))
  } else {
    @containers.remove(id)
  }

  event = Event { at: tx.now, user_id: tx.user_id, change }
  @history.insert((id, tx.new_id()), Private(importer_id, event))
}

// This is the only way to issue an invoice. It returns the number that it's given.
pub fn State.add_invoice(edit self, tx: Tx, importer_id: Str, contents: Contents) -> Int {
  proved require @is_settled_by(importer_id, contents, @calendar(tx.now))
  proved require @allows_dates(importer_id, contents.last_day, contents.by_hand_through)
  proved require drafting.has_right_lines(contents, self, importer_id, @calendar(tx.now))
  proved require not contents.lines.is_empty()

  // Otherwise the other importer is credited, this one is never billed, and nobody pays.
  proved require every line in contents.by_hand {
    not @is_invoiced_to_another(importer_id, line.container_id)
  }

  claim @saved_invoice(importer_id, result) is some(saved) and saved.contents.value == contents
  claim every id: Text {
    @billed(importer_id, id) == old @billed(importer_id, id) + contents.billed_for(id)
  }

  number = @invoices.size() + 1
  spec earlier = @invoices.entries()
  @invoices.insert(number, Private(importer_id, Invoice {
    date: @today(tx.now),
    agent_id: tx.user_id,
    agent: @names.get(tx.user_id) else "",
    contents: Frozen.of(contents),
  }))

  spec rows = @invoices.entries()
  spec at = rows.find_where(row => row.0 == number) else 0
  prove 0 <= at < rows.size and rows[at].0 == number
  prove every id: Text {
    billed_by(rows[at].1, importer_id, id) == contents.billed_for(id)
  }

  prove identical(rows.without(at), earlier)
  prove every id: Text {
    @billed(importer_id, id)
      == old @billed(importer_id, id) + billed_by(rows[at].1, importer_id, id)
  } by {
    sum_without(rows, at, row => billed_by(row.1, importer_id, id))
  }

  number
}

// ## What claims can see

pub spec fn State.saved_name(self, importer_id: Str) -> Name? { @importers.row(importer_id) }
pub spec fn State.saved_owner(self, id: Str) -> Text? { @containers.row(id)?.owner }
pub spec fn State.saved_stay(self, id: Str) -> Container? { inside(@containers.row(id)) }

pub spec fn State.saved_warehouse(self, importer_id: Str) -> Warehouse? {
  stored = @warehouses.row(importer_id)
  if stored?.owner == importer_id { inside(stored) } else { none }
}

pub spec fn State.saved_contract(self, importer_id: Str, kind: Kind) -> Contract? {
  stored = @contracts.row((importer_id, kind.name))
  if stored?.owner == importer_id { inside(stored) } else { none }
}

// The container's history has this change, from when the importer had it.
pub spec fn State.has_line(self, importer_id: Str, id: Str, at: Moment, change: Change) -> Bool {
  any (key, stored) in @history.entries() {
    key.0 == id
      and stored.owner == importer_id
      and inside(some(stored)) is some(event)
      and event.at == at
      and event.change == change
  }
}

// The container has gone, and was this importer's when it was removed.
pub spec fn State.was_removed_from(self, importer_id: Str, id: Str) -> Bool {
  @saved_stay(id) is none and any line_id: Text {
    stored = @history.row((id, line_id))
    stored?.owner == importer_id and inside(stored)?.change is some(:removed)
  }
}

pub spec fn has_no_repeats(ids: [Text]) -> Bool {
  every i in 0..ids.size {
    every j in 0..i { ids[j] != ids[i] }
  }
}
