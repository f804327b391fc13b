// These tests break each rule on purpose, as state.tests explains.
import ./state { is_allowed, sample_invoice }

// The sample already has invoice 1.
fn may_issue(user_id: Str, number: Int, issued: Invoice) -> Bool {
  is_allowed(user_id, db => db.invoices.put(number, Private("acme", issued)))
}

test "only an agent can issue an invoice" {
  user_id = each("ann", "agent", "admin")
  expect may_issue(user_id, 2, sample_invoice(user_id, 20, 20)) == (user_id != "ann")
}

test "an issued invoice never changes or disappears" {
  expect not may_issue("admin", 1, sample_invoice("admin", 20, 20))
  expect not is_allowed("admin", db => db.invoices.remove(1))
}

test "an invoice takes the next number" {
  expect not may_issue("agent", each(0, 3), sample_invoice("agent", 20, 20))
}

test "an invoice says who issued it and when, and bills no day to come" {
  expect not may_issue("agent", 2, sample_invoice("admin", 20, 20))
  expect not may_issue("agent", 2, sample_invoice("agent", each(19, 21), 19))
  expect not may_issue("agent", 2, sample_invoice("agent", 20, 21))
}
