// What's saved about one stay of a container, from its landing to its return.
import json { Json }
import time { Date }
import ../share/terms { Kind, Terms }

pub type Vessel = Text where it.char_count() <= 60, "Keep the vessel's name to 60 characters."

pub data Landing { number: Text, kind: Kind, vessel: Vessel, date: Date }

// `terms` is a copy, so that agreeing new ones doesn't change what's already owed.
pub data Container { landing: Landing, terms: Terms, emptied: Date? = none, returned: Date? = none }
  where landing.date <= (returned else landing.date)

pub type Change =
  | recorded(Landing)
  | corrected(Landing)
  | terms_replaced
  | emptied
  | full_again
  | returned(Date)
  | return_withdrawn
  | moved(landing: Landing, returned: Date?)
  | removed

// One line of a container's history. It belongs to the importer that had the container after the
// change. So a move begins the new importer's lines, and has what it needs from the earlier ones.
pub data Event { at: Moment, user_id: Text, change: Change }

pub Landing is Json
pub Change is Json

// All that an importer keeps of a container that has gone is its lines, so these two read those.
pub fn last_landing(history: [Event]) -> Landing {
  history.filter_map(landing_in).last() else panic("it was recorded or moved here")
}

pub fn last_return(history: [Event]) -> Date? {
  for event in reverse history {
    match event.change {
      :returned(date) => return date
      :return_withdrawn => return none
      :moved(_, returned) => return returned
      else => continue
    }
  }

  none
}

fn landing_in(event: Event) -> Landing? {
  match event.change {
    :recorded(landing) | :corrected(landing) | :moved(landing, _) => landing
    else => none
  }
}

// Whether these are two stays of the same container that have a day in common.
pub fn Container.overlaps(self, other: Container) -> Bool {
  claim result
    == (@landing.number == other.landing.number
      and any day: Date { @is_out_on(day) and other.is_out_on(day) })

  first_shared = max(@landing.date, other.landing.date)
  @landing.number == other.landing.number
    and first_shared <= (@returned else first_shared)
    and first_shared <= (other.returned else first_shared)
}

pub spec fn Container.is_out_on(self, day: Date) -> Bool {
  @landing.date <= day and if @returned is some(last) { day <= last }
}
