import ./dates { feb }
import ./state { sample_container }

test "the last free day moves past each closure, even one that's still to come" {
  stay = sample_container("A", 10, none)
  expect Calendar { today: feb(10), excused: Set() }.last_free_day(stay) == feb(12)
  expect Calendar { today: feb(10), excused: Set.of([feb(13)]) }.last_free_day(stay) == feb(12)
  stormy = Calendar { today: feb(10), excused: Set.of([feb(10), feb(12), feb(13)]) }
  expect stormy.last_free_day(stay) == feb(15)
}

test "a bill runs through today, or stops at the return" {
  calendar = Calendar { today: feb(15), excused: Set() }
  expect billing.total(calendar.bill_so_far(sample_container("A", 10, none))) == 200
  expect billing.total(calendar.bill_so_far(sample_container("A", 10, 13))) == 50
}

test "a total that's worked out by steps is the sum of the bill's days" (is_closed: [Bool; 28]) {
  excused = Set.of(feb(1).through(feb(28)).filter(date => is_closed[date.day - 1]))
  (calendar, stay) = (Calendar { today: feb(1), excused }, sample_container("A", 5, none))
  for last in feb(1).through(feb(28)) {
    days = calendar.bill_through(stay, last)
    expect calendar.total_through(stay, last) == billing.total(days)
    expect calendar.charge_on(stay, last) == (days.last()?.amount else 0)
  }
}
