// Values that several modules' tests use. A day is given by its number in January 2027.
import time { Date }
import ./groups { Group, Groups }
import ./releases { Release, Releases }
import ./reports { Report }

pub fn january(day: Int) -> Date { Date.of(2027, 1, day) else panic("January has that day") }

pub fn report_on(day: Int, user: Str?, release: Str = "r1", message: Str = "Error") -> Report {
  Report { time: january(day).start_of_day(), release, user, message, stack: none }
}

pub const releases_file = """
  release,released_at
  r2,2026-12-02T00:00:00Z
  r3,2026-12-03T00:00:00Z
  r1,2026-12-01T00:00:00Z
  """

pub fn three_releases() -> Releases { Releases.parse(releases_file) }

pub fn release(number: Int) -> Release {
  three_releases().get("r{number}") else panic("the releases are r1 to r3")
}

pub fn group_from(reports: [Report]) -> Group {
  var groups = Groups()
  for report in reports { groups.add(:no_stack("Error"), report) }
  groups.by_id.value_at(0)
}
