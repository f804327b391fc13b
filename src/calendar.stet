// The port's calendar says which day it is, and which days count.
import time { Date }
import ../share/terms { Money }
import ./billing { BilledDay }
import ./container { Container }

pub data Calendar { today: Date, excused: Set<Date> }

pub fn day_after(date: Date) -> Date {
  claim time.epoch_day(result) == time.epoch_day(date) + 1

  date.plus_days(1) else panic("it's not yet the year 9999")
}

// Returns `date` itself if the port is open then.
pub fn Calendar.first_open_day(self, date: Date) -> Date {
  claim date <= result and not @excused.has(result)
  claim every day: Date {
    if date <= day < result { @excused.has(day) }
  }

  var open = date
  while @excused.has(open) { open = day_after(open) }
  open
}

// How many days count from `first` until just before `end`. It's negative if `end` is earlier.
pub fn Calendar.open_days(self, first: Date, end: Date) -> Int {
  claim result == @open_before(end) - @open_before(first)

  (earlier, later) = if first <= end { (first, end) } else { (end, first) }
  proof @days_are_open_or_excused(earlier, later)
  counted = time.days_between(earlier, later) - @excused.count(day => earlier <= day < later)
  if first <= end { counted } else { -counted }
}

// What a container costs if it's out until the end of `last`.
pub fn Calendar.bill_through(self, stay: Container, last: Date) -> List<BilledDay> {
  claim @is_bill_through(result, stay, last)

  billing.bill(stay.terms, @excused, stay.landing.date.through(last))
}

pub fn Calendar.bill_so_far(self, stay: Container) -> List<BilledDay> {
  claim @is_bill_through(result, stay, stay.returned else @today)

  // Each day from the landing through the return, or else today, is billed once, and no other is.
  claim every date: Date {
    result.count(day => day.date == date)
      == if stay.landing.date <= date <= (stay.returned else @today) { 1 } else { 0 }
  }

  @bill_through(stay, stay.returned else @today)
}

// What a container costs for that one day, if it's still out then.
pub fn Calendar.charge_on(self, stay: Container, date: Date) -> Money {
  claim result == @billed_on(stay, date)

  if date < stay.landing.date or @excused.has(date) { return 0 }
  stay.terms.charge_on(@days_used(stay, date))
}

// The total of `bill_through`, without a step for each day.
pub fn Calendar.total_through(self, stay: Container, last: Date) -> Money {
  claim result.units == @owed_through(stay, last)

  billing.total_for(stay.terms, @days_used(stay, last))
}

// How many days count, from the landing through `last`.
fn Calendar.days_used(self, stay: Container, last: Date) -> Size {
  claim result == stay.landing.date.through(last).count(day => not @excused.has(day))

  if last < stay.landing.date { return 0 }
  proof @counts_subtract(stay.landing.date, last)
  @open_days(stay.landing.date, last) + if @excused.has(last) { 0 } else { 1 }
}

// Returns none if the terms give no free days.
pub fn Calendar.last_free_day(self, stay: Container) -> Date? {
  claim @is_last_free_day(result, stay)

  if stay.terms.free_days == 0 { return none }
  var last = @first_open_day(stay.landing.date)
  prove @open_through(last) - @open_before(stay.landing.date) == 1 by {
    if stay.landing.date < last { @next_open_day_adds_one(last, stay.landing.date) }
  }

  for used in 1..stay.terms.free_days {
    invariant stay.landing.date <= last and not @excused.has(last)
    invariant @open_through(last) - @open_before(stay.landing.date) == used

    next = @first_open_day(day_after(last))
    proof @next_open_day_adds_one(next, last)
    last = next
  }

  proof @counts_subtract(stay.landing.date, last)
  last
}

// ## What's proved

// The bill has each day from the landing through `last`, in order, and each at the right price.
pub spec fn Calendar.is_bill_through(self, days: [BilledDay], stay: Container, last: Date) -> Bool {
  dates = stay.landing.date.through(last)
  days.size == dates.size
    and days.sum(day => day.amount.units) == @owed_through(stay, last)
    and every i, day in days {
      billing.is_billed_rightly(day, stay.terms, @excused, dates, i)
    }
}

// What a container costs, in cents, from its landing through `last`.
pub spec fn Calendar.owed_through(self, stay: Container, last: Date) -> Int {
  billing.cost_of(stay.terms, stay.landing.date.through(last).count(date => not @excused.has(date)))
}

// What a container's bill has for one day.
pub spec fn Calendar.billed_on(self, stay: Container, date: Date) -> Money {
  if date < stay.landing.date or @excused.has(date) { return 0 }
  stay.terms.charge_on(stay.landing.date.through(date).count(day => not @excused.has(day)))
}

// It's the day that uses up the last of them, so the next that counts is the first to be charged.
pub spec fn Calendar.is_last_free_day(self, found: Date?, stay: Container) -> Bool {
  (found is none) == (stay.terms.free_days == 0)
    and if found is some(last) {
      not @excused.has(last)
        and stay.landing.date.through(last).count(day => not @excused.has(day))
          == stay.terms.free_days
    }
}

pub spec fn Calendar.is_next_open_day(self, next: Date, date: Date) -> Bool {
  date < next and not @excused.has(next) and every day: Date {
    if date < day < next { @excused.has(day) }
  }
}

// Numbering the open days from the first date of all makes any count of them a subtraction.
pub spec fn Calendar.open_through(self, date: Date) -> Int {
  opaque
  Date { year: 0, month: 1, day: 1 }.through(date).count(day => not @excused.has(day))
}

pub spec fn Calendar.open_before(self, date: Date) -> Int {
  @open_through(date) - if @excused.has(date) { 0 } else { 1 }
}

pub proof fn Calendar.counts_subtract(self, first: Date, last: Date) {
  claim if first <= last {
    first.through(last).count(day => not @excused.has(day))
      == @open_through(last) - @open_before(first)
  }

  if first <= last {
    start = Date { year: 0, month: 1, day: 1 }
    earlier = start.through(first)
    prove earlier == earlier[..earlier.size - 1] + [first]
    prove start.through(last) == earlier[..earlier.size - 1] + first.through(last)
  }
}

pub proof fn Calendar.counts_run_on(self, date: Date, next: Date) {
  require time.epoch_day(next) == time.epoch_day(date) + 1
  claim @open_before(next) == @open_through(date)

  @counts_subtract(date, next)
  prove date.through(next) == [date, next]
}

proof fn Calendar.days_are_open_or_excused(self, first: Date, end: Date) {
  require first <= end
  claim @open_before(end) - @open_before(first) + @excused.count(day => first <= day < end)
    == time.days_between(first, end)
  decreases time.days_between(first, end)

  if first < end {
    next = first.through(end)[1]
    @counts_run_on(first, next)
    @days_are_open_or_excused(next, end)
    prove @excused.count(day => first <= day < end)
      == @excused.count(day => next <= day < end) + @excused.count(day => day == first)
  }
}

pub proof fn Calendar.next_open_day_adds_one(self, next: Date, date: Date) {
  require @is_next_open_day(next, date)
  claim @open_through(next) == @open_through(date) + 1

  @counts_subtract(date, next)
  dates = date.through(next)
  prove dates == [date] + dates[1..dates.size - 1] + [next]
  prove dates[1..dates.size - 1].count(day => not @excused.has(day)) == 0
}
