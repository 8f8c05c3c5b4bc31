// Values for the tests of the planning code.
import time { Date }

// Day 1 is 2027-03-01.
pub fn march(day: Int) -> Date { Date.from_day_number(20_877 + day) }
