// The made-up console that this folder's tests share. A test describes its input as a Folder, and
// `with_folder` puts that in "in" on a simulated machine, where the test runs the real main.
import json
import server/scenarios { CommandResult }
import ../main { with_files }
import ../reports { Report }
import ../samples { january, releases_file }

// The releases are r1, r2 and r3, oldest first.
pub data Folder {
  sessions: List<Int>,  // each day's total, from January 1
  reports: List<Report> = [],
  courses: List<Course> = [],
  releases_with_tables: List<Text> = ["r1", "r2", "r3"],
}

// A bug in r1 that throws in `function`, which may have any name. For each day from January 1, it
// has how many people it hit, and how many reports it sent with no user.
pub data Course { function: Text, people: List<Int>, no_user: List<Int> = [] }

// The scene can add or replace files before it runs a command.
pub fn with_folder(folder: Folder, scene: fn()) { with_files(folder.files(), scene) }

// Each digit in `calls` is one of `numbered_functions`, innermost first. An x is another site's
// script, which no table covers.
pub fn sent(day: Int, user: Str?, release: Str, calls: Str, message: Str? = "Oops") -> Report {
  places = calls.bytes.map(call => match call {
    'x' => "https://cdn.other.example/rum.js:1:500"
    else => place_of(Int(call) - '0', release)
  })

  time = january(day).start_of_day() + 12h
  Report { time, release, user, message, stack: stack_at(places) }
}

// Writes Chrome's stack for these places, each of which is URL:LINE:COLUMN.
pub fn stack_at(places: [Text]) -> Text {
  "Error\n{places.map(place => "    at t ({place})").join("\n")}"
}

const numbered_functions: List<Text> = [
  "readPolicy",   // 1
  "walkFolders",  // 2
  "PolicyPage",   // 3
  "onRoute",      // 4
  "formatSize",   // 5
  "formatBytes",  // 6
  "DiskRow",      // 7
  "BucketRow",    // 8
]

// Each id is named for its group's calls. An untranslated frame makes a group for each release.
// A group that has no name here is only in one test, which gives its id in hex.
pub const id_1 = "d10437b6ecf9ecaa"
pub const id_12 = "6a9b35f7ef531809"
pub const id_123 = "2153b25d15e2fbb6"
pub const id_123x_r1 = "0474c87745b02747"
pub const id_123x_r2 = "3d367d1c04e670d4"
pub const id_1234 = "1a6f62139f94c997"
pub const id_2 = "3ae0044f0e629fd8"
pub const id_21 = "28ad56d7c2f92382"
pub const id_4 = "142109f3274d15a5"
pub const id_5 = "5dc18c9a8a046c7c"
pub const id_527 = "a3f2b38db659a01d"
pub const id_57 = "5c9ccdfb9732ed40"
pub const id_57x_r1 = "81e6364cb010a201"
pub const id_57x_r2 = "5c77861fbe413c82"
pub const id_58 = "b071098c47b7d837"
pub const id_6 = "eb1483ee7a02e18c"
pub const id_67 = "612e87f3922d7b5b"
pub const id_7 = "bcf3347833cf8107"
pub const id_8 = "b40c0a0ffa68b8e2"
pub const id_no_calls = "d482f4d44eb05e18"  // with the message "Oops"

// On January 2, the last day with sessions, id_1 is ongoing and id_2 is new.
pub fn two_bugs() -> Folder {
  reports = [
    sent(1, "ann", "r1", "1"),
    sent(2, "ann", "r1", "1"),
    sent(2, "ann", "r2", "1"),
    sent(2, "bob", "r2", "1"),
    sent(2, "bob", "r2", "2"),
    sent(3, "cy", "r2", "2"),
  ]
  Folder { sessions: [1000, 2000], reports }
}

pub const symbols_header = "script,start_line,start_column,end_line,end_column,function,source\n"

pub fn merges_file(rows: [(Str, Str)]) -> Text {
  "group,into\n{rows.map(((group, into)) => "{group},{into}\n").join("")}"
}

// Lets a test spread the JSON that it expects over several lines.
pub fn one_line(text: Str) -> Text { text.replace("\n", "") }

pub fn refusal(message: Str) -> CommandResult {
  CommandResult { exit_code: 2, stderr: "error-groups: {message}\n" }
}

// Each release moves the functions down a line, so another release's table gives the wrong names.
fn line_of(function: Int, release: Str) -> Int {
  function + match release {
    "r2" => 1
    "r3" => 2
    else => 0
  }
}

fn place_of(function: Int, release: Str) -> Text {
  "https://c.example/app.js:{line_of(function, release)}:5"
}

fn Folder.files(self) -> Map<Text, Text> {
  var functions = numbered_functions, reports = @reports
  for course in @courses {
    functions.push_unique(course.function)
    at = functions.find(course.function) else panic("it was just added")
    reports += course.reports(place_of(at + 1, "r1"))
  }

  var files = Map<Text, Text>()
  files["releases.csv"] = releases_file
  files["reports/a.jsonl"] = reports.map(report => json.encode(report)).join("\n")
  files["sessions.csv"] = "date,sessions\n"
  for at, total in @sessions { files["sessions.csv"].add("{january(at + 1)},{total}\n") }
  for release in @releases_with_tables {
    files["symbols/{release}.csv"] = symbols_file(functions, release)
  }

  files
}

fn symbols_file(functions: [Text], release: Str) -> Text {
  var rows = ""
  for at, name in functions {
    line = line_of(at + 1, release)
    rows.add("app.js,{line},1,{line},80,{name},src/a.ts\n")
  }

  symbols_header + rows
}

fn Course.reports(self, place: Str) -> List<Report> {
  var senders = List<(Int, Text?)>()
  for at, count in @people {
    for user in 0..count { senders.push((at + 1, "u{user}")) }
  }

  // A user can be left out, or be empty.
  for at, count in @no_user {
    for turn in 0..count {
      senders.push((at + 1, if turn % 2 == 0 { none } else { "" }))
    }
  }

  senders.map(((day, user)) => Report {
    ..sent(day, user, "r1", "", none),
    stack: stack_at([place]),
  })
}
