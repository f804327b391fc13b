// What's saved about one stay of a container, from its landing to its return.
import json { Json }
import time { Date }
import ../share/terms { Kind, Terms }

pub type Vessel = Text where it.char_count() <= 60, "Keep the vessel's name to 60 characters."

pub data Landing { number: Text, kind: Kind, vessel: Vessel, date: Date }

// `terms` is a copy, so that agreeing new ones doesn't change what's already owed.
pub data Container { landing: Landing, terms: Terms, emptied: Date? = none, returned: Date? = none }
  where landing.date <= (returned else landing.date)

pub type Change =
  | recorded(Landing)
  | corrected(Landing)
  | terms_replaced
  | emptied
  | full_again
  | returned(Date)
  | return_withdrawn
  | removed

// One line of a container's history.
pub data Event { at: Moment, user_id: Text, change: Change }

pub Landing is Json
pub Change is Json

// All that's left of a removed container is its history, so these two read that.
pub fn last_landing(history: [Event]) -> Landing {
  history.filter_map(landing_in).last() else panic("it was recorded")
}

pub fn last_return(history: [Event]) -> Date? {
  latest = try history.last_where(event => event.change is :returned(_) | :return_withdrawn)
  if latest.change is :returned(date) { date } else { none }
}

fn landing_in(event: Event) -> Landing? {
  match event.change {
    :recorded(landing) | :corrected(landing) => landing
    else => none
  }
}

// Whether these are two stays of the same container that have a day in common.
pub fn Container.overlaps(self, other: Container) -> Bool {
  claim result
    == (@landing.number == other.landing.number
      and any day: Date { @is_out_on(day) and other.is_out_on(day) })

  first_shared = max(@landing.date, other.landing.date)
  @landing.number == other.landing.number
    and first_shared <= (@returned else first_shared)
    and first_shared <= (other.returned else first_shared)
}

pub spec fn Container.is_out_on(self, day: Date) -> Bool {
  @landing.date <= day and if @returned is some(last) { day <= last }
}
