// These tests break each rule on purpose, as state.tests explains.
import ./state { is_allowed }

test "only an agent can set someone else's name" {
  expect is_allowed(each("ann", "agent"), db => db.names.put("ann", "Ann"))
  expect not is_allowed("bo", db => db.names.put("ann", "Ann"))
}

test "only an agent can say which importer someone works for" {
  expect is_allowed("agent", db => db.employers.put("bo", "acme"))
  expect not is_allowed(each("ann", "bo"), db => db.employers.put("bo", "acme"))
}

test "an invitation is recorded under the agent who sent it" {
  expect is_allowed("agent", db => db.inviters.put("bo", "agent"))
  expect not is_allowed(each("ann", "admin"), db => db.inviters.put("bo", "agent"))
  expect not is_allowed("ann", db => db.inviters.put("bo", "ann"))
  expect is_allowed("agent", db => db.inviters.remove("ann"))
  expect not is_allowed("ann", db => db.inviters.remove("ann"))
}
