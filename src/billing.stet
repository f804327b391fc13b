// What a container costs, a day at a time. No amount is ever saved. Each is worked out afresh from
// the dates, so a day that's excused later reaches every bill.
import time { Date }
import ../share/terms { Money, Terms }

pub type Tier = excused | free | step(Size)

pub data BilledDay { key date: Date, tier: Tier, amount: Money }

// Bills each of the dates that a container was out.
pub fn bill(agreed: Terms, excused: Set<Date>, dates: [Date]) -> List<BilledDay> {
  claim result.size == dates.size
  claim every i in 0..dates.size { is_billed_rightly(result[i], agreed, excused, dates, i) }
  claim result.sum(day => day.amount.units) == cost_of(agreed, counted_days(excused, dates))

  var days = List<BilledDay>(), number = 0
  for done, date in dates {
    invariant number == counted_days(excused, dates[..done])
    invariant days.size == done
    invariant every i in 0..done { is_billed_rightly(days[i], agreed, excused, dates, i) }
    invariant days.sum(day => day.amount.units) == cost_of(agreed, number)

    if excused.has(date) {
      days.push(BilledDay { date, tier: :excused, amount: 0 })
    } else {
      number += 1
      days.push(BilledDay { date, tier: tier_on(agreed, number), amount: agreed.charge_on(number) })
    }
  }

  days
}

pub fn tier_on(agreed: Terms, day: Int) -> Tier {
  if agreed.step_on(day) is some(step) { :step(step) } else { :free }
}

pub fn total(days: [BilledDay]) -> Money { Money.units(days.sum(day => day.amount.units)) }

// The days of a bill that are at one step.
pub data Line { key step: Size, days: Int, rate: Money, amount: Money }

pub fn lines(agreed: Terms, days: [BilledDay]) -> List<Line> {
  every_step = List.filled_by(agreed.steps.size + 1, step => {
    billed = days.filter(day => day.tier == :step(step))
    Line { step, days: billed.size, rate: agreed.rate_at(step), amount: total(billed) }
  })

  every_step.filter(line => line.days > 0)
}

// How many of the dates use up a free day or advance the steps.
pub fn counted_days(excused: Set<Date>, dates: [Date]) -> Size {
  dates.count(date => not excused.has(date))
}

// ## What's proved

// An excused day costs nothing. Any other is billed by its place among those that aren't excused.
spec fn is_billed_rightly(
  day: BilledDay,
  agreed: Terms,
  excused: Set<Date>,
  dates: [Date],
  at: Int,
) -> Bool {
  number = dates[..at + 1].count(date => not excused.has(date))
  day.date == dates[at] and match day.tier {
    :excused => excused.has(day.date) and day.amount == 0
    :free => not excused.has(day.date) and number <= agreed.free_days and day.amount == 0
    :step(step) => not excused.has(day.date)
      and agreed.step_on(number) == step
      and day.amount == (agreed.steps.get(step)?.rate else agreed.last_rate)
  }
}

// What a stay of this many days costs, in cents, when none is excused.
spec fn cost_of(agreed: Terms, days: Size) -> Int {
  if days == 0 { 0 } else { cost_of(agreed, days - 1) + agreed.charge_on(days).units }
}

proof fn longer_stays_cost_no_less(agreed: Terms, shorter: Size, longer: Size) {
  require shorter <= longer
  claim cost_of(agreed, shorter) <= cost_of(agreed, longer)

  if shorter < longer { longer_stays_cost_no_less(agreed, shorter, longer - 1) }
}

pub proof fn excusing_never_raises_a_bill(
  agreed: Terms,
  few: Set<Date>,
  more: Set<Date>,
  dates: [Date],
) {
  require every date in few { more.has(date) }
  claim total(bill(agreed, more, dates)) <= total(bill(agreed, few, dates))

  longer_stays_cost_no_less(agreed, counted_days(more, dates), counted_days(few, dates))
}
