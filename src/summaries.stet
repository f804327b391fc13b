// One line about a container, as the lists show it.
import fields
import time { Date }
import ../share/terms { Kind, Money }
import ./access { Held }
import ./billing
import ./calendar { Calendar, day_after }
import ./container { Container }
import ./state { State }

pub table Stage | label: Str {
  full          | "To unload"
  emptied       | "Emptied"
  returned      | "Returned"
}

pub data Summary {
  key id: Text,
  number: Text,
  importer: Text,
  kind: Kind,
  vessel: Text,
  landed: Date,
  returned: Date?,
  stage: Stage,
  last_free_day: Date?,
  free_days_left: Int,  // This includes today, if that's one of them.
  is_last_free_day: Bool,
  charged_days: Int,
  step: Size?,  // The position of the highest step that it has been billed at.
  charges: Money,
  tomorrow: Money,  // What one more day adds.
}

pub Summary is fields.Fields

pub fn Summary.new(held: Held, calendar: Calendar) -> Summary {
  claim result.id == held.id and result.describes(held.container, calendar)
  claim result.charges == billing.total(calendar.bill_so_far(held.container))

  stay = held.container
  days = calendar.bill_so_far(stay)
  day_number = days.count(day => day.tier is not :excused)
  used_before_today = days.count(day => day.tier is :free and day.date < calendar.today)
  last_free_day = calendar.last_free_day(stay)
  Summary {
    id: held.id,
    number: stay.landing.number,
    importer: held.importer.name,
    kind: stay.landing.kind,
    vessel: stay.landing.vessel,
    landed: stay.landing.date,
    returned: stay.returned,
    stage: if stay.returned is not none {
      :returned
    } else if stay.emptied is not none {
      :emptied
    } else {
      :full
    },
    last_free_day,
    free_days_left: stay.terms.free_days - used_before_today,
    is_last_free_day: last_free_day == calendar.today,
    charged_days: days.count(day => day.tier is :step(_)),
    step: stay.terms.step_on(day_number),
    charges: billing.total(days),
    tomorrow: if stay.returned is none {
      calendar.charge_on(stay, day_after(calendar.today))
    } else {
      0
    },
  }
}

// ## What's proved

// It has the stay's number and dates, and its amounts and its last free day are those of the bill.
pub spec fn Summary.describes(self, stay: Container, calendar: Calendar) -> Bool {
  opaque
  next_day = if stay.returned is none {
    calendar.billed_on(stay, day_after(calendar.today))
  } else {
    0
  }

  @number == stay.landing.number
    and @landed == stay.landing.date
    and @returned == stay.returned
    and @charges.units == calendar.owed_through(stay, stay.returned else calendar.today)
    and @tomorrow == next_day
    and calendar.is_last_free_day(@last_free_day, stay)
}

// It describes the stay that's saved under its id.
pub spec fn Summary.matches_store(self, db: State, calendar: Calendar) -> Bool {
  db.saved_stay(@id) is some(stay) and @describes(stay, calendar)
}
