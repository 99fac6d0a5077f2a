// One error, as a browser sent it.
import json { Json }
import time

pub data Report {
  time: Moment,
  release: ShortReleaseName,
  user: Text?,
  message: Text?,
  stack: Text?,
}

pub type ReleaseName = Text where not it.is_blank(), "can't be blank"

// Each untranslated frame has a copy of its release's name. With no limit on that, a report's cost
// could grow with the square of its size.
pub type ShortReleaseName = ReleaseName where it.size <= 255, "can't be over 255 bytes"

Report is Json

pub fn Report.parse(line: [u8]) -> Report {
  var report = json.decode<Report>(line)

  // Otherwise, everyone who isn't signed in would count as one more person.
  if report.user == "" { report.user = none }
  report
}

pub fn Report.day(self) -> time.Date { time.date(@time) }

test "a report belongs to its day in UTC, and may have other fields" {
  report = Report.parse(`{"time":"2027-01-05T23:30:00-08:00","release":"r1","stack":null,"os":1}`)
  expect "{report.day()}" == "2027-01-06"
}

test "a report needs a time and a release" {
  expect Report.parse(`{"release":"r1"}`) fails json.Error { path: "time", .. }
  expect Report.parse(`{"time":"2027-01-05T00:00:00Z","release":""}`) fails json.Error {
    path: "release",
    ..,
  }
}

test "an empty user is no user" {
  expect Report.parse(`{"time":"2027-01-05T00:00:00Z","release":"r1","user":""}`).user is none
}
