// The port's calendar says which day it is, and which days count.
import time { Date }
import ../share/terms { Money }
import ./billing { BilledDay }
import ./container { Container }

pub data Calendar { today: Date, excused: Set<Date> }

pub fn day_after(date: Date) -> Date { date.plus_days(1) else panic("it's not yet the year 9999") }

// Returns `date` itself if the port is open then.
pub fn Calendar.first_open_day(self, date: Date) -> Date {
  var open = date
  while @excused.has(open) { open = day_after(open) }
  open
}

// What a container costs if it's out until the end of `last`.
pub fn Calendar.bill_through(self, stay: Container, last: Date) -> List<BilledDay> {
  claim @is_bill_through(result, stay, last)

  billing.bill(stay.terms, @excused, stay.landing.date.through(last))
}

pub fn Calendar.bill_so_far(self, stay: Container) -> List<BilledDay> {
  claim @is_bill_through(result, stay, stay.returned else @today)

  // Each day from the landing through the return, or else today, is billed once, and no other is.
  claim every date: Date {
    result.count(day => day.date == date)
      == if stay.landing.date <= date <= (stay.returned else @today) { 1 } else { 0 }
  }

  @bill_through(stay, stay.returned else @today)
}

// What a container costs for that one day, if it's still out then.
pub fn Calendar.charge_on(self, stay: Container, date: Date) -> Money {
  claim result
    == if date < stay.landing.date or @excused.has(date) {
      0
    } else {
      stay.terms.charge_on(stay.landing.date.through(date).count(it => not @excused.has(it)))
    }

  @bill_through(stay, date).last()?.amount else 0
}

// Returns none if the terms give no free days.
pub fn Calendar.last_free_day(self, stay: Container) -> Date? {
  if stay.terms.free_days == 0 { return none }
  var last = @first_open_day(stay.landing.date)
  for _ in 1..stay.terms.free_days { last = @first_open_day(day_after(last)) }
  last
}

// ## What's proved

// The bill has each day from the landing through `last`, in order, and each at the right price.
pub spec fn Calendar.is_bill_through(self, days: [BilledDay], stay: Container, last: Date) -> Bool {
  dates = stay.landing.date.through(last)
  days.size == dates.size
    and days.sum(day => day.amount.units) == @owed_through(stay, last)
    and every i, day in days {
      billing.is_billed_rightly(day, stay.terms, @excused, dates, i)
    }
}

// What a container costs, in cents, from its landing through `last`.
pub spec fn Calendar.owed_through(self, stay: Container, last: Date) -> Int {
  billing.cost_of(stay.terms, stay.landing.date.through(last).count(date => not @excused.has(date)))
}
