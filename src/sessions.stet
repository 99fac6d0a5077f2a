// How many sessions the console had on each day.
import csv
import time { Date }

pub type Sessions { by_day: Map<Date, Size> }

data Row { date: Date, sessions: Size }

Row is csv.Csv

pub data RepeatedDay { day: Date }

pub RepeatedDay is Shown {
  fn text(self) -> LogLine { "{@day} is listed twice" }
}

pub fn Sessions.parse(text: Str) -> Sessions {
  var by_day = Map<Date, Size>()
  for row in csv.decode<Row>(text, ',') {
    if by_day.put(row.date, row.sessions) is not none { fail RepeatedDay { day: row.date } }
  }

  Sessions { by_day }
}

// A total of 0 is treated as a missing one, since neither gives a rate.
pub fn Sessions.on(self, day: Date) -> Size? {
  total = try @by_day.get(day)
  if total > 0 { total } else { none }
}

pub fn Sessions.last_day(self) -> Date? { @by_day.keys().max() }

test "the days can be in any order, but each has one total" {
  sessions = Sessions.parse("date,sessions\n2027-01-06,40\n2027-01-05,0")
  expect sessions.last_day() is some(day) and "{day}" == "2027-01-06" and sessions.on(day) == 40
  expect Sessions.parse("date,sessions\n2027-01-06,1\n2027-01-06,2") fails RepeatedDay { .. }
  expect Sessions.parse("date,sessions\n2027-01-06,-1") fails csv.RecordError { line: 2, .. }
}
