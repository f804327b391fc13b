import ../share/terms { Terms, usual_terms }
import ./dates { feb, march }
import ./firms { reefer_terms }
import ./state { sample_container }
import ./warehouse { Warehouse }

// Each container has an id, the day in February that it landed, and terms.
fn plan(
  stays: [(Text, Int, Terms)],
  excused: [Date] = [],
  a_day: Int = 1,
  today: Date = march(1),
) -> List<Turn> {
  calendar = Calendar { today, excused: Set.of(excused) }
  full = stays.map(
    ((id, landed, agreed)) => Waiting(
      id,
      Container { ..sample_container(id, landed, none), terms: agreed },
      calendar,
    )
  )
  dates = Warehouse { by_weekday: List.filled(7, a_day) }.next_places(today, 0, full.size)
  costliest_first(full, dates.map(date => Place(date, calendar)))
}

fn ids(turns: [Turn]) -> Text { turns.map(turn => turn.waiting.id).join(" ") }

fn flat(free_days: Int, rate: Money) -> Terms { Terms { free_days, steps: [], last_rate: rate } }

test "tomorrow's charge decides, and not today's or the total so far" {
  expect ids(plan([("old", 1, flat(0, 90)), ("new", 28, flat(2, 100))])) == "new old"
}

test "the choice is made afresh each day" {
  stays: List<(Text, Int, Terms)> = [
    ("a", 1, flat(0, 90)), ("b", 1, flat(0, 80)), ("jumps", 28, flat(3, 500)),
  ]
  expect ids(plan(stays)) == "a jumps b"
  expect ids(plan(stays, excused: [march(2)])) == "a b jumps"
}

test "while all are free, the one whose free days end first goes first, and then the dearest" {
  expect ids(plan([
    ("later", 20, flat(30, 900)), ("cheap", 28, flat(9, 10)), ("dear", 28, flat(9, 20)),
  ])) == "dear cheap later"
}

test "of two that cost the same, one that will rise goes before one at its last step" {
  expect ids(plan([("level", 1, flat(0, 50)), ("rising", 27, usual_terms)])) == "rising level"
}

test "if tomorrow is excused, the day after decides" {
  expect ids(plan([("cheap", 1, flat(0, 10)), ("dear", 1, flat(0, 20))], excused: [march(2)]))
    == "dear cheap"
}

test "a container that's emptied while the port is closed is charged until it opens" {
  calendar = Calendar { today: march(1), excused: Set.of([march(1), march(2)]) }
  expect final_charges(sample_container("A", 26, none), march(1), calendar) == 50
}

// Today goes back by up to two days when an admin moves the port's time zone west.
test "a container whose landing is still ahead isn't taken to cost anything yet" {
  stays: List<(Text, Int, Terms)> = [("ahead", 28, flat(0, 500)), ("late", 1, flat(0, 10))]
  expect ids(plan(stays, today: feb(26))) == "late ahead"
  expect ids(plan(stays, today: feb(27))) == "ahead late"
}

type Day = Int where 1 <= it <= 14

test "by the real bills, nothing that's left would cost more the next day" (
  landings: [(Day, Bool); 8],
  closed: [Day; 3],
) {
  stays = landings.map(
    ((day, is_reefer)) => (
      Text("{day}"),
      14 + day,
      if is_reefer { reefer_terms } else { usual_terms },
    )
  )
  excused = closed.map(day => if day <= 7 { march(day) } else { feb(14 + day) })
  calendar = Calendar { today: march(1), excused: Set.of(excused) }
  turns = plan(stays, excused: excused, a_day: each(1, 3))
  for i, turn in turns {
    costs = turns[i..].map(it => calendar.charge_on(it.waiting.stay, day_after(turn.place.date)))
    expect costs.max() == costs[0]
  }
}
