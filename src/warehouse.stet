// How many containers an importer's warehouse can empty.
import json { Json }
import time { Date }
import ./calendar { day_after }

pub type Capacity = Int where 0 <= it <= 999, "Enter from 0 to 999."

// `by_weekday` begins with Monday. A plan goes by its default until the importer has set it.
pub data Warehouse { by_weekday: List<Capacity> = [1, 1, 1, 1, 1, 0, 0] }
  where by_weekday.size == 7, "Enter a number for each day of the week.",
    by_weekday.any(it => it > 0), "The warehouse has to empty at least one container a week."

pub Warehouse is Json

pub fn Warehouse.capacity_on(self, date: Date) -> Capacity { @by_weekday[date.weekday() - 1] }

// Returns the days on which the next `count` containers can be emptied, one for each.
pub fn Warehouse.next_places(self, today: Date, emptied_today: Size, count: Size) -> List<Date> {
  claim result.size == count

  // No day is given more containers than the warehouse can empty.
  claim every day: Date {
    result.count(it => it == day) <= @by_weekday[day.weekday() - 1]
  }

  claim result.count(it => it == today) <= max(0, @capacity_on(today) - emptied_today)

  // The places are in date order, and none is in the past.
  claim every i, place in result {
    today <= place and every j in 0..i { result[j] <= place }
  }

  // The warehouse is never idle: a container only waits past a day that has no room left.
  claim every day: Date {
    if result.last() is some(last) and today <= day < last {
      result.count(it => it == day) == @room_on(day, today, emptied_today)
    }
  }

  var places = List<Date>(), date = today, taken: Int = emptied_today
  while places.size < count {
    invariant places.size <= count and taken >= 0 and time.epoch_day(today) <= time.epoch_day(date)
    invariant every day: Date {
      places.count(it => it == day)
        <= if time.epoch_day(day) > time.epoch_day(date) { 0 } else { @capacity_on(day) }
    }

    invariant places.count(it => it == date) + (if date == today { emptied_today } else { 0 })
      == taken
    invariant every i, place in places {
      today <= place <= date and every j in 0..i { places[j] <= place }
    }

    invariant places.count(it => it == date) <= @room_on(date, today, emptied_today)
    invariant every day: Date {
      if time.epoch_day(today) <= time.epoch_day(day) < time.epoch_day(date) {
        places.count(it => it == day) == @room_on(day, today, emptied_today)
      }
    }

    if taken < @capacity_on(date) {
      places.push(date)
      taken += 1
    } else {
      (date, taken) = (day_after(date), 0)
    }
  }

  places
}

pub spec fn Warehouse.room_on(self, day: Date, today: Date, emptied_today: Int) -> Int {
  max(0, @by_weekday[day.weekday() - 1] - if day == today { emptied_today } else { 0 })
}

// The dates run in order from today. No day is overfilled, and each between today and the last is
// full.
pub spec fn Warehouse.is_kept_busy_by(self, dates: [Date], today: Date) -> Bool {
  in_order = every i, date in dates {
    today <= date and every j in 0..i { dates[j] <= date }
  }

  in_order and every day: Date {
    (given, capacity) = (dates.count(it => it == day), @by_weekday[day.weekday() - 1])
    if dates.last() is some(last) and today < day < last {
      given == capacity
    } else {
      given <= capacity
    }
  }
}
