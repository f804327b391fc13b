// These tests break each rule on purpose, as state.tests explains.
import ./dates { feb }
import ./state { is_allowed, recount_by }

fn may_count_again(user_id: Str, recount: Recount, date: Date = feb(1)) -> Bool {
  is_allowed(user_id, db => {
    db.closures.remove(date)
    db.recounts.put(date, (db.recounts.get(date) else []) + [recount])
  })
}

test "only an agent can excuse a day, or make it count again" {
  fog = Closure { reason: "Fog", agent_id: "agent" }
  expect is_allowed("agent", db => db.closures.put(feb(2), fog))
  expect not is_allowed("ann", db => db.closures.put(feb(2), fog))
  expect may_count_again("agent", recount_by("agent"))
  expect not may_count_again("ann", recount_by("ann"))
}

test "a day that's counted again is recorded, with why it had been excused, who did it and when" {
  truth = recount_by("agent")
  expect not is_allowed("agent", db => db.closures.remove(feb(1)))
  expect not may_count_again("agent", recount_by("admin"))
  expect not may_count_again("agent", Recount { ..truth, reason: "Fog" })
  expect not may_count_again("agent", Recount { ..truth, at: Moment.epoch() })
  expect not is_allowed("agent", db => {
    db.closures.remove(feb(1))
    db.recounts.put(feb(1), [truth])
  })
}

test "nothing else changes that record" {
  expect not is_allowed("agent", db => db.recounts.put(feb(each(1, 2)), [recount_by("agent")]))
  expect not is_allowed("agent", db => db.recounts.remove(feb(1)))
}

test "a day that's over a year old isn't counted again" {
  expect may_count_again("agent", recount_by("agent"), date: Date { ..feb(20), year: 2026 })
  expect not may_count_again("agent", recount_by("agent"), date: Date { ..feb(19), year: 2026 })
}
