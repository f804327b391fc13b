// Suggests the order in which to empty an importer's containers.
import time { Date }
import ../share/terms { Money }
import ./calendar { Calendar, day_after }
import ./container { Container }

// The whole calendar, from the year 0 to 9999, has fewer days than this.
pub type DayCount = Int where -4_000_000 <= it <= 4_000_000

// A container that's still full. `days_used` is how many of its days count, through today. It's
// negative if some days that count come before the landing, as when the time zone has moved west.
pub data Waiting { id: Text, stay: Container, days_used: DayCount }

pub fn Waiting.new(id: Str, stay: Container, calendar: Calendar) -> Waiting {
  claim result.id == id and result.stay == stay and result.is_counted_by(calendar)

  proof calendar.counts_run_on(calendar.today, day_after(calendar.today))
  Waiting { id, stay, days_used: calendar.open_days(stay.landing.date, day_after(calendar.today)) }
}

// Room to empty one container. The next day that counts after `date` is the `days_ahead`th after
// today. Every container costs nothing on an excused day, so the plan looks past one to choose.
pub data Place { date: Date, days_ahead: DayCount }

pub fn Place.new(date: Date, calendar: Calendar) -> Place {
  claim result.date == date and result.is_counted_by(calendar)

  proof calendar.counts_run_on(calendar.today, day_after(calendar.today))
  proof calendar.counts_run_on(date, day_after(date))
  Place { date, days_ahead: calendar.open_days(day_after(calendar.today), day_after(date)) + 1 }
}

pub data Turn { place: Place, waiting: Waiting }

// Gives each place to whichever of the remaining containers will cost most the next day.
pub fn costliest_first(full: [Waiting], places: [Place]) -> List<Turn> {
  require places.size == full.size
  claim result.map(turn => turn.place) == places
  claim is_permutation(result.map(turn => turn.waiting), full)
  claim every i, turn in result {
    every j in i..result.size { goes_before(turn, result[j].waiting) }
  }

  var turns = List<Turn>(), left: List<Waiting> = full
  for place in places {
    invariant is_permutation(turns.map(turn => turn.waiting) + left, full)
    invariant every turn in turns {
      every other in left { goes_before(turn, other) }
    }

    turns.push(Turn { place, waiting: left.remove(most_urgent(left, place)) })
  }

  turns
}

pub spec fn goes_before(turn: Turn, other: Waiting) -> Bool {
  next_charge(turn.waiting, turn.place) >= next_charge(other, turn.place)
}

fn next_charge(waiting: Waiting, place: Place) -> Money {
  waiting.stay.terms.charge_on(waiting.days_used + place.days_ahead)
}

// Of two that cost the same, the one whose charge rises sooner goes first, and then the one whose
// charge rises higher. Any that still tie stay in order.
fn most_urgent(left: [Waiting], place: Place) -> Size {
  require not left.is_empty()
  claim result < left.size
  claim every other in left {
    next_charge(left[result], place) >= next_charge(other, place)
  }

  var best: Size = 0
  for i, waiting in left {
    (charge, to_beat) = (next_charge(waiting, place), next_charge(left[best], place))
    if charge > to_beat
        or (charge == to_beat and next_rise(waiting, place) < next_rise(left[best], place)) {
      best = i
    }
  }

  best
}

// Returns the days until the next step begins and minus its rate, so that less is more pressing.
fn next_rise(waiting: Waiting, place: Place) -> (Int, Int) {
  agreed = waiting.stay.terms
  day = waiting.days_used + place.days_ahead
  next = if agreed.step_on(day) is some(step) { step + 1 } else { 0 }
  if next > agreed.steps.size { return (Int.max_value(), 0) }
  (agreed.first_day_of(next) - day, -agreed.rate_at(next).units)
}

// What a container will have cost in all if it's emptied on `date`, and goes back that day or else
// as soon as the port is open.
pub fn final_charges(stay: Container, date: Date, calendar: Calendar) -> Money {
  claim result.units == calendar.owed_through(stay, calendar.first_open_day(date))

  calendar.total_through(stay, calendar.first_open_day(date))
}

// ## What's proved

pub spec fn Waiting.is_counted_by(self, calendar: Calendar) -> Bool {
  @days_used == calendar.open_through(calendar.today) - calendar.open_before(@stay.landing.date)
}

pub spec fn Place.is_counted_by(self, calendar: Calendar) -> Bool {
  @days_ahead == calendar.open_through(@date) - calendar.open_through(calendar.today) + 1
}

// The charge that the order goes by is the one that the bill makes on the next day that counts.
pub proof fn next_charge_is_billed(waiting: Waiting, place: Place, calendar: Calendar, next: Date) {
  require waiting.is_counted_by(calendar) and place.is_counted_by(calendar)
  require calendar.is_next_open_day(next, place.date)
  claim next_charge(waiting, place) == calendar.billed_on(waiting.stay, next)

  calendar.next_open_day_adds_one(next, place.date)
  calendar.counts_subtract(waiting.stay.landing.date, next)
  calendar.counts_subtract(next, waiting.stay.landing.date)
}
