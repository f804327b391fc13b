import ./dates { march }

test "places skip the days off, and those that are already used today" {
  weekdays = Warehouse { by_weekday: [2, 2, 2, 2, 1, 0, 0] }
  expect weekdays.next_places(march(4), 0, 6) == [4, 4, 5, 8, 8, 9].map(march)
  expect weekdays.next_places(march(4), 1, 2) == [4, 5].map(march)
  expect weekdays.next_places(march(4), 3, 2) == [5, 8].map(march)
  expect weekdays.next_places(march(4), 0, 0).is_empty()
}
