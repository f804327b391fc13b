// Dates near the day on which a scene starts, which is Monday, March 1, 2027.
import time { Date }

pub fn feb(day: Int) -> Date { Date.of(2027, 2, day) else panic("February has no such day") }
pub fn march(day: Int) -> Date { Date.of(2027, 3, day) else panic("March has no such day") }
