import ../share/terms { usual_terms }
import ./dates { feb }

fn amounts(excused: [Date], last: Int) -> List<Money> {
  bill(usual_terms, Set.of(excused), feb(1).through(feb(last))).map(day => day.amount)
}

test "the landing day is the first free day, and the last day is billed too" {
  expect amounts([], 1) == [0]
  expect amounts([], 9) == [0, 0, 0, 50, 50, 100, 100, 100, 200]
}

test "an excused day uses no free day, and puts off every later step" {
  expect amounts([feb(1)], 6) == [0, 0, 0, 0, 50, 50]
  expect amounts([feb(5), feb(6)], 9) == [0, 0, 0, 50, 0, 0, 50, 100, 100]
}

test "a day that's excused outside the stay makes no difference" {
  expect amounts([feb(7)], 6) == amounts([], 6)
}

test "the bill matches a price list that's used up a day at a time" (is_closed: [Bool; 28]) {
  var prices: List<Money> = [0, 0, 0, 50, 50, 100, 100, 100]
  var excused = List<Date>(), expected = List<Money>()
  for i, closed in is_closed {
    if closed { excused.push(feb(i + 1)) }
    expected.push(if closed { 0 } else if prices.is_empty() { 200 } else { prices.remove(0) })
  }

  expect amounts(excused, 28) == expected
}

test "a bill's lines have each chargeable day once" (is_closed: [Bool; 28]) {
  excused = Set.of(feb(1).through(feb(28)).filter(date => is_closed[date.day - 1]))
  days = bill(usual_terms, excused, feb(1).through(feb(28)))
  expect step_totals(usual_terms, days).sum(line => line.days) == max(0, 28 - excused.size - 3)
  expect step_totals(usual_terms, days).sum(line => line.amount) == total(days)
}
