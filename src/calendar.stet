// The port's calendar says which day it is, and which days count.
import time { Date }
import ../share/terms { Money }
import ./billing { BilledDay }
import ./container { Container }

pub data Calendar { today: Date, excused: Set<Date> }

pub fn day_after(date: Date) -> Date { date.plus_days(1) else panic("it's not yet the year 9999") }

// Returns `date` itself if the port is open then.
pub fn Calendar.first_open_day(self, date: Date) -> Date {
  var open = date
  while @excused.has(open) { open = day_after(open) }
  open
}

// What a container costs if it's out until the end of `last`.
pub fn Calendar.bill_through(self, stay: Container, last: Date) -> List<BilledDay> {
  billing.bill(stay.terms, @excused, stay.landing.date.through(last))
}

pub fn Calendar.bill_so_far(self, stay: Container) -> List<BilledDay> {
  @bill_through(stay, stay.returned else @today)
}

// What a container costs for that one day, if it's still out then.
pub fn Calendar.charge_on(self, stay: Container, date: Date) -> Money {
  @bill_through(stay, date).last()?.amount else 0
}

// Returns none if the terms give no free days.
pub fn Calendar.last_free_day(self, stay: Container) -> Date? {
  if stay.terms.free_days == 0 { return none }
  var last = @first_open_day(stay.landing.date)
  for _ in 1..stay.terms.free_days { last = @first_open_day(day_after(last)) }
  last
}
