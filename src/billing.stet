// What a container costs, a day at a time. No charge is ever saved. Each is worked out afresh from
// the dates, so a day that's excused later reaches every bill.
import time { Date }
import ../share/terms { Money, Terms }

pub type Tier = excused | free | step(Size)

pub data BilledDay { key date: Date, tier: Tier, amount: Money }

// Bills each of the dates that a container was out.
pub fn bill(agreed: Terms, excused: Set<Date>, dates: [Date]) -> List<BilledDay> {
  claim result.size == dates.size
  claim every i in 0..dates.size { is_billed_rightly(result[i], agreed, excused, dates, i) }
  claim result.sum(day => day.amount.units) == cost_of(agreed, counted_days(excused, dates))

  var days = List<BilledDay>(), number = 0
  for done, date in dates {
    invariant number == counted_days(excused, dates[..done])
    invariant days.size == done
    invariant every i in 0..done { is_billed_rightly(days[i], agreed, excused, dates, i) }
    invariant days.sum(day => day.amount.units) == cost_of(agreed, number)

    if excused.has(date) {
      days.push(BilledDay { date, tier: :excused, amount: 0 })
    } else {
      number += 1
      days.push(BilledDay { date, tier: tier_on(agreed, number), amount: agreed.charge_on(number) })
    }
  }

  days
}

pub fn tier_on(agreed: Terms, day: Int) -> Tier {
  if agreed.step_on(day) is some(step) { :step(step) } else { :free }
}

pub fn total(days: [BilledDay]) -> Money {
  claim result.units == days.sum(day => day.amount.units)

  Money.units(days.sum(day => day.amount.units))
}

// What a stay costs if this many of its days count, worked out a step at a time.
pub fn total_for(agreed: Terms, days: Size) -> Money {
  claim result.units == cost_of(agreed, days)

  var billed: Size = min(days, agreed.free_days), cents = 0
  proof days_at_one_rate(agreed, 0, billed, 0)
  for position, step in agreed.steps {
    invariant billed == min(days, agreed.first_day_of(position) - 1)
    invariant cents == cost_of(agreed, billed)

    more = min(days - billed, step.days)
    proof days_at_one_rate(agreed, billed, billed + more, step.rate.units)
    cents += more * step.rate.units
    billed += more
  }

  proof days_at_one_rate(agreed, billed, days, agreed.last_rate.units)
  Money.units(cents + (days - billed) * agreed.last_rate.units)
}

// The days of a bill that are at one step.
pub data StepTotal { key step: Size, days: Int, rate: Money, amount: Money }

pub fn step_totals(agreed: Terms, days: [BilledDay]) -> List<StepTotal> {
  proved require every day in days { is_priced_by(agreed, day) }
  claim result.sum(it => it.amount.units) == days.sum(day => day.amount.units)
  claim every it in result { is_total_of(it, agreed, days) }
  claim every i in 0..result.size {
    every j in 0..i { result[j].step < result[i].step }
  }

  var found = List<StepTotal>()
  for step in 0..agreed.steps.size + 1 {
    invariant found.sum(it => it.amount.units) == days.sum(day => billed_below(step, day))
    invariant every it in found { it.step < step and is_total_of(it, agreed, days) }

    proof one_more_step(agreed, days, step)
    billed = days.filter(day => day.tier == :step(step))
    if billed.is_empty() { continue }
    found.push(StepTotal {
      step,
      days: billed.size,
      rate: agreed.rate_at(step),
      amount: total(billed),
    })
  }

  found
}

// ## What's proved

// How many of the dates use up a free day or advance the steps.
pub spec fn counted_days(excused: Set<Date>, dates: [Date]) -> Size {
  dates.count(date => not excused.has(date))
}

// An excused day costs nothing. Any other is billed by its place among those that aren't excused.
pub spec fn is_billed_rightly(
  day: BilledDay,
  agreed: Terms,
  excused: Set<Date>,
  dates: [Date],
  at: Int,
) -> Bool {
  number = dates[..at + 1].count(date => not excused.has(date))
  day.date == dates[at] and match day.tier {
    :excused => excused.has(day.date) and day.amount == 0
    :free => not excused.has(day.date) and number <= agreed.free_days and day.amount == 0
    :step(step) => not excused.has(day.date)
      and agreed.step_on(number) == step
      and day.amount == (agreed.steps.get(step)?.rate else agreed.last_rate)
  }
}

spec fn is_priced_by(agreed: Terms, day: BilledDay) -> Bool {
  match day.tier {
    :excused | :free => day.amount == 0
    :step(step) => step <= agreed.steps.size
      and day.amount == (agreed.steps.get(step)?.rate else agreed.last_rate)
  }
}

// It has all of its step's days, at that step's rate.
pub spec fn is_total_of(shown: StepTotal, agreed: Terms, days: [BilledDay]) -> Bool {
  shown.days == days.count(day => day.tier == :step(shown.step))
    and shown.days > 0
    and shown.rate == (agreed.steps.get(shown.step)?.rate else agreed.last_rate)
    and shown.amount.units == shown.days * shown.rate.units
}

spec fn billed_below(step: Int, day: BilledDay) -> Int {
  if day.tier is :step(own) and own < step { day.amount.units } else { 0 }
}

proof fn one_more_step(agreed: Terms, days: [BilledDay], step: Size) {
  require every day in days { is_priced_by(agreed, day) }

  spec billed = days.filter(day => day.tier == :step(step))
  spec cents = billed.sum(day => day.amount.units)
  claim cents == billed.size * (agreed.steps.get(step)?.rate else agreed.last_rate).units
  claim days.sum(day => billed_below(step + 1, day))
    == days.sum(day => billed_below(step, day)) + cents

  if days.size > 0 { one_more_step(agreed, days[..days.size - 1], step) }
}

// What a stay of this many days costs, in cents, when none is excused.
pub spec fn cost_of(agreed: Terms, days: Size) -> Int {
  if days == 0 { 0 } else { cost_of(agreed, days - 1) + agreed.charge_on(days).units }
}

proof fn days_at_one_rate(agreed: Terms, after: Size, last: Size, cents: Int) {
  require after <= last
  require every day in after + 1..=last { agreed.charge_on(day).units == cents }
  claim cost_of(agreed, last) == cost_of(agreed, after) + (last - after) * cents

  if after < last { days_at_one_rate(agreed, after, last - 1, cents) }
}

proof fn longer_stays_cost_no_less(agreed: Terms, shorter: Size, longer: Size) {
  require shorter <= longer
  claim cost_of(agreed, shorter) <= cost_of(agreed, longer)

  if shorter < longer { longer_stays_cost_no_less(agreed, shorter, longer - 1) }
}

pub proof fn excusing_never_raises_a_bill(
  agreed: Terms,
  few: Set<Date>,
  more: Set<Date>,
  dates: [Date],
) {
  require every date in few { more.has(date) }
  claim total(bill(agreed, more, dates)) <= total(bill(agreed, few, dates))

  longer_stays_cost_no_less(agreed, counted_days(more, dates), counted_days(few, dates))
}
