import ./dates { feb }
import ./state { sample_container }

test "the last free day moves past each closure, even one that's still to come" {
  stay = sample_container("A", 10, none)
  expect Calendar { today: feb(10), excused: Set() }.last_free_day(stay) == feb(12)
  expect Calendar { today: feb(10), excused: Set.of([feb(13)]) }.last_free_day(stay) == feb(12)
  stormy = Calendar { today: feb(10), excused: Set.of([feb(10), feb(12), feb(13)]) }
  expect stormy.last_free_day(stay) == feb(15)
}

test "a bill runs through today, or stops at the return" {
  calendar = Calendar { today: feb(15), excused: Set() }
  expect billing.total(calendar.bill_so_far(sample_container("A", 10, none))) == 200
  expect billing.total(calendar.bill_so_far(sample_container("A", 10, 13))) == 50
}
