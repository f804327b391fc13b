// What an invoice says. It has its own copy of every name, date and amount, so it never changes.
import json { Json }
import time { Date }
import ../share/terms { Money }
import ./billing { StepTotal }

// What an invoice saves of a billing.StepTotal. It's a type of its own so that the way a bill is
// shown can change without changing what has been issued.
pub data StepCharge { days: Int, rate: Money }

pub fn StepCharge.new(step: StepTotal) -> StepCharge {
  StepCharge { days: step.days, rate: step.rate }
}

// `steps` has the whole stay through the last day, and `amount` is that less `billed_before`.
pub data Line {
  key container_id: Text,
  number: Text,
  former_number: Text?,  // The number that it was last billed under, if that was another.
  landed: Date,
  returned: Date?,
  is_removed: Bool,
  steps: List<StepCharge>,
  billed_before: Money,
  amount: Money,
  is_moved: Bool = false,  // It went to another importer, whose name this one isn't told.
}

// All that's known before an invoice is issued. `by_hand` has the lines that it would have had for
// containers that were billed by hand. They count as billed, but aren't shown or in its total.
pub data Contents {
  port: Text,
  importer: Text,
  last_day: Date,
  lines: List<Line>,
  by_hand_through: Date?,
  by_hand: List<Line>,
}

// Its number is the key that it's saved under. `agent` is the name of whoever issued it.
pub data Invoice { date: Date, agent_id: Text, agent: Text, contents: Frozen<Contents> }

pub StepCharge is Json
pub Line is Json
pub Contents is Json

// The contents, as a page is sent them.
pub data Sheet {
  port: Text,
  importer: Text,
  last_day: Date,
  by_hand_through: Date?,
  lines: List<Line>,
  total: Money,
}

pub fn Contents.sheet(self) -> Sheet {
  Contents { port, importer, last_day, by_hand_through, lines, .. } = self
  Sheet { port, importer, last_day, by_hand_through, lines, total: total(lines) }
}

// This includes those that count as billed by hand.
pub fn Contents.container_ids(self) -> List<Text> {
  claim every id: Text { result.has(id) == @mentions(id) }

  @lines.map(line => line.container_id) + @by_hand.map(line => line.container_id)
}

pub fn total(lines: [Line]) -> Money {
  claim result.units == lines.sum(line => line.amount.units)

  Money.units(lines.sum(line => line.amount.units))
}

// ## What claims can see

pub spec fn Line.cents_for(self, id: Str) -> Int {
  if @container_id == id { @amount.units } else { 0 }
}

// What these lines bill for one container, in cents.
pub spec fn cents_for(lines: [Line], id: Str) -> Int { lines.sum(line => line.cents_for(id)) }

// This includes what was billed by hand.
pub spec fn Contents.billed_for(self, id: Str) -> Int {
  cents_for(@lines, id) + cents_for(@by_hand, id)
}

pub spec fn Contents.mentions(self, id: Str) -> Bool {
  (any line in @lines { line.container_id == id })
    or any line in @by_hand { line.container_id == id }
}

pub spec fn billed_on(invoices: [(Int, Invoice)], id: Str) -> Int {
  invoices.sum(((_, issued)) => issued.contents.billed_for(id))
}
