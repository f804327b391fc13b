// An importer's terms give some free days, and then daily charges that rise in steps. Days are
// numbered from 1 here, and billing.stet says which dates get a number.
import json { Json }

pub table Kind | label: Str {
  dry_20       | "20 ft dry"
  dry_40       | "40 ft dry"
  reefer       | "Reefer"
  special      | "Open top or flat rack"
}

pub type Money = Decimal(2)
pub type Rate = Money where 0 < it <= 100_000, "Enter a charge from 0.01 to 100,000."
pub type FreeDays = Int where 0 <= it <= 365, "Enter from 0 to 365 days."
pub type StepDays = Int where 1 <= it <= 365, "Enter from 1 to 365 days."

pub const max_steps = 6

// A step has a length and not a first day, so steps can't overlap or leave a gap.
pub data Step { days: StepDays, rate: Rate }

// The last step never ends, so it has only a rate. Its position is `steps.size`.
pub data Terms { free_days: FreeDays, steps: List<Step>, last_rate: Rate }
  where steps.size < max_steps, "Terms can have up to six steps.",
    rates_rise(steps, last_rate), "Each step has to cost more a day than the one before."

pub Step is Json
pub Terms is Json

fn rates_rise(steps: [Step], last_rate: Rate) -> Bool {
  steps.all(step => step.rate < last_rate) and every i in 0..steps.size {
    every j in 0..i { steps[j].rate < steps[i].rate }
  }
}

pub fn Terms.rate_at(self, step: Size) -> Rate {
  require step <= @steps.size

  if step < @steps.size { @steps[step].rate } else { @last_rate }
}

pub fn Terms.first_day_of(self, step: Size) -> Int {
  require step <= @steps.size

  @free_days + @steps[..step].sum(it => it.days) + 1
}

spec fn Terms.covers(self, step: Int, day: Int) -> Bool {
  days_before = @free_days + @steps[..step].sum(it => it.days)
  day > days_before and (step == @steps.size or day <= days_before + @steps[step].days)
}

// Returns the position of the step that a day is billed at, or none if the day is free.
pub fn Terms.step_on(self, day: Int) -> Size? {
  // Each chargeable day is billed at exactly one step.
  claim (result is none) == (day <= @free_days)
  claim if result is some(step) { step <= @steps.size }
  claim every step in 0..=@steps.size { @covers(step, day) == (result == step) }

  if day <= @free_days { return none }
  var last_day: Int = @free_days
  for position, step in @steps {
    last_day += step.days
    if day <= last_day { return position }
  }

  @steps.size
}

pub fn Terms.charge_on(self, day: Int) -> Money {
  claim result == match @step_on(day) {
    none => 0
    some(step) => @steps.get(step)?.rate else @last_rate
  }

  step = @step_on(day) else return 0
  @rate_at(step)
}
