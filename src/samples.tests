// Values that several modules' tests use. A day is given by its number in January 2027.
import time { Date }
import ./reports { Report }

pub fn january(day: Int) -> Date { Date.of(2027, 1, day) else panic("January has that day") }

pub fn report_on(day: Int, user: Str?, release: Str = "r1", message: Str = "Error") -> Report {
  Report { time: january(day).start_of_day(), release, user, message, stack: none }
}
