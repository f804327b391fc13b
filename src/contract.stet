// What's saved about an importer's terms for one kind of container: all that have been in force.
import time { Date }
import server/store
import ../share/terms { Terms }

// Terms, and the day at the port on which they were set.
pub data Period { since: Date, terms: Terms }

// The periods are in the order in which they were set.
pub data Contract { periods: List<Period> } where not periods.is_empty()

// Version 1 was the terms alone, with no date. Those count as having always been in force.
pub Contract is store.Row {
  version = 2
  fn upgrade(take old: Terms) -> Contract {
    Contract { periods: [Period { since: Date { year: 0, month: 1, day: 1 }, terms: old }] }
  }
}

pub fn Contract.current(self) -> Terms { @periods[@periods.size - 1].terms }

// Returns the terms that were last set on or before `date`, or else the earliest.
pub fn Contract.terms_on(self, date: Date) -> Terms {
  claim every i, period in @periods {
    is_last = every later in @periods[i + 1..] { date < later.since }
    if is_last and (period.since <= date or i == 0) { result == period.terms }
  }

  (@periods.last_where(it => it.since <= date) else @periods[0]).terms
}

// The new terms replace any that were set earlier on the same day.
pub fn with_terms(saved: Contract?, agreed: Terms, today: Date) -> Contract {
  claim result.current() == agreed
  claim every date: Date {
    if today <= date { result.terms_on(date) == agreed }
  }

  Contract { periods: set_before(saved, today) + [Period { since: today, terms: agreed }] }
}

pub fn set_before(saved: Contract?, date: Date) -> List<Period> {
  contract = saved else return []
  contract.periods.filter(it => it.since < date)
}

// `State.rules` keeps what was set before today. So a day that's over keeps its terms, if it had
// any.
pub proof fn past_days_keep_their_terms(was: Contract, now: Contract, today: Date, landed: Date) {
  require set_before(now, today) == set_before(was, today)
  require landed < today and any period in was.periods { period.since <= landed }
  claim now.terms_on(landed) == was.terms_on(landed)
}
