// These tests run the real main on a simulated machine.
import json
import server/scenarios { CommandResult, run_command, start_command, write_file }
import ./model { Merge, Ranking, World }
import ./reports { Report }
import ./samples { january, releases_file }

// Starts a machine that has these files in its folder "in".
pub fn with_files(files: Map<Text, Text>, scene: fn()) {
  scenarios.run(main, autostart: false, () => {
    for name, text in files { write_file("in/{name}", text) }
    scene()
  })
}

const symbols_header = "script,start_line,start_column,end_line,end_column,function,source\n"

// r1 and r2 have the same two functions, in each other's places. r3 has no table.
fn with_folder(reports: [Text], scene: fn()) {
  scenarios.run(main, autostart: false, () => {
    write_file("in/releases.csv", releases_file)
    write_file("in/sessions.csv", "date,sessions\n2027-01-04,1000\n2027-01-05,2000\n")
    write_file(
      "in/symbols/r1.csv",
      "{symbols_header}a.js,1,1,1,9,save,a.ts\na.js,1,10,1,19,load,a.ts",
    )
    write_file(
      "in/symbols/r2.csv",
      "{symbols_header}a.js,1,1,1,9,load,a.ts\na.js,1,10,1,19,save,a.ts",
    )
    write_file("in/reports/a.jsonl", reports.join("\n"))
    scene()
  })
}

fn line(day: Int, user: Str, release: Str, column: Int) -> Text {
  line_with_stack(day, user, release, ["a.js:1:{column}"])
}

fn line_with_stack(day: Int, user: Str, release: Str, places: [Str]) -> Text {
  json.object()
    .put("time", "2027-01-0{day}T12:00:00Z")
    .put("user", user)
    .put("release", release)
    .put("message", "Oops")
    .put("stack", places.map(place => "t@{place}").join("\n"))
    .finish()
}

fn two_bugs() -> List<Text> {
  [
    line(4, "ann", "r1", 5),
    line(5, "ann", "r1", 5),
    line(5, "ann", "r2", 15),
    line(5, "bob", "r2", 15),
    line(5, "bob", "r2", 5),
    line(6, "cy", "r2", 5),
  ]
}

test "the daily report" with scenarios {
  expected = """
    Console errors on 2027-01-05 (UTC)
    4 reports in 2 groups, 2 users affected, 2,000 sessions

    GROUP             STATUS   USERS  REPORTS  PER 1K  USUAL  FIRST IN  FIXED IN  WHERE
    794787809cd33892  ongoing      2        3    1.00   1.00  r1        -         save (a.ts)
    20f9ebe704430017  new          1        1    0.50      -  r2        -         load (a.ts)

    """
  with_folder(two_bugs(), () => {
    expect run_command("report in") == CommandResult { stdout: expected }
    expect run_command("report in --top 1").stdout.ends_with("save (a.ts)\nand 1 more group\n")
    expect run_command("report in --day 2027-01-04").stdout.contains("794787809cd33892  new ")
  })
}

fn check_against_model(world: World, merges: [Merge] = []) {
  scenarios.run(main, autostart: false, () => {
    for name, text in world.files(merges) { write_file("in/{name}", text) }
    outcome = run_command("report in --json --day 2027-01-{world.today.zero_pad(2)}")
    expect outcome.exit_code == 0
    expect json.decode<Ranking>(outcome.stdout) == world.ranking(merges)
  })
}

test "the report matches a model that knows each error's true bug" (world: World) with scenarios {
  check_against_model(world)
}

test "the report matches the model once bugs are merged" (world: World) with scenarios {
  pair = Merge { group: :first, into: :second }
  check_against_model(world, [pair])
  check_against_model(world, [pair, Merge { group: :second, into: :third }])
  check_against_model(world, [pair, Merge { group: :third, into: :second }])
}

test "on each day around its spikes, a bug fades just when the model says" (seed: u64)
    with scenarios {
  for today in 1..=10 { check_against_model(World.with_spikes(seed, today)) }
}

test "after a gap, a bug returns just when the model says" (seed: u64) with scenarios {
  for today in 8..=10 {
    world = World.with_gaps(seed, today)
    check_against_model(world)
    check_against_model(world, [Merge { group: :first, into: :second }])
  }
}

test "it makes no difference whether earlier days with no reports are in sessions.csv" (
  drawn: World,
  seed: u64,
) with scenarios {
  for world in [drawn, World.with_spikes(seed, 10), World.with_gaps(seed, 10)] {
    scenarios.run(main, autostart: false, () => {
      files = world.files([])
      for name, text in files { write_file("in/{name}", text) }
      command = "report in --json --day {january(world.today)}"
      with_every_day = run_command(command)
      expect with_every_day.exit_code == 0

      var totals = files["sessions.csv"]
      for day in 1..world.today {
        if world.has_reports(day) { continue }
        totals = totals.lines().filter(row => not row.starts_with("{january(day)},")).join("\n")
        write_file("in/sessions.csv", totals)
        expect run_command(command) == with_every_day
      }
    })
  }
}

test "show prints one group, and takes a fix into account" with scenarios {
  expected = """
    Group       794787809cd33892
    Where       save (a.ts)
    Message     Oops
    Status      returning on 2027-01-05
    That day    2 users, 3 reports
    Per 1k      1.00 (usual: 1.00)
    First seen  2027-01-04T12:00:00.000Z
    First in    r1
    Fixed in    r2
    Trace       save (a.ts)

    """
  with_folder(two_bugs(), () => {
    write_file("in/fixes.csv", "group,release\n794787809cd33892,r2")
    expect run_command("show in 794787809cd33892") == CommandResult { stdout: expected }
    expect run_command("show in 79") == refusal("there's no group 79 up to 2027-01-05")
  })
}

test "the table goes by people, and has a fading group that the totals leave out" with scenarios {
  looping = List.filled(3, line(5, "ann", "r1", 5))
  wide = ["ann", "bob"].map(user => line_with_stack(5, user, "r1", ["a.js:1:15", "a.js:1:5"]))
  gone = ["ann", "bob"].map(user => line_with_stack(4, user, "r1", ["{"x".repeat(101)}:1:1"]))
  with_folder(gone + looping + wide, () => {
    lines = run_command("report in").stdout.lines().map(text => text.words().list().join(" "))
    expect lines[1] == "5 reports in 2 groups, 2 users affected, 2,000 sessions"
    expect lines[4..].map(text => "{text[17..]}") == [
      "new 2 2 1.00 - r1 - load (a.ts)",
      "new 1 3 0.50 - r1 - save (a.ts)",
      "fading 0 0 0.00 2.00 r1 - {"x".repeat(100)}...",
    ]
  })
}

test "show prints the whole trace, innermost first" with scenarios {
  expected = """
    Where       save (a.ts)
    Message     Oops
    Status      ongoing on 2027-01-05
    That day    1 user, 1 report
    Per 1k      0.50 (usual: 1.00)
    First seen  2027-01-04T12:00:00.000Z
    First in    r1
    Fixed in    -
    Trace       save (a.ts)
                load (a.ts)

    """
  with_folder(
    [4, 5].map(day => line_with_stack(day, "ann", "r1", ["a.js:1:5", "a.js:1:15"])),
    () => {
      id = run_command("report in").stdout.lines()[4].first_bytes(16)
      expect run_command("show in {id}") == CommandResult { stdout: "Group       {id}\n{expected}" }
    },
  )
}

test "FIXED IN is the newest fix, whichever row it's in" with scenarios {
  rows = each(["r1", "r2", "r3"], ["r3", "r2", "r1"], ["r1", "r3", "r2"])
    .map(release => "794787809cd33892,{release}")
  with_folder(two_bugs(), () => {
    write_file("in/fixes.csv", "group,release\n{rows.join("\n")}")
    expect run_command("report in").stdout.lines()[4]
      == "794787809cd33892  ongoing      2        3    1.00   1.00  r1        r3        save (a.ts)"
    expect run_command("show in 794787809cd33892").stdout.lines().has("Fixed in    r3")
  })
}

test "both commands can print JSON" with scenarios {
  group = `{"id":"794787809cd33892","status":"fading","users":2,"reports":3,`
    + `"users_per_1000_sessions":0.5,"usual_users_per_1000_sessions":2.5,`
    + `"first_seen":"2027-01-04T12:00:00.000Z","first_release":"r1","fixed_in":null,`
    + `"message":"Oops","trace":["save (a.ts)"]}`
  daily = `{"day":"2027-01-05","users":2,"reports":4,"sessions":4000,"groups":[` + group + `]}`
  with_folder(two_bugs(), () => {
    write_file("in/sessions.csv", "date,sessions\n2027-01-04,400\n2027-01-05,4000")
    expect run_command("show in 794787809cd33892 --json") == CommandResult { stdout: "{group}\n" }
    expect run_command("report in --json --top 1") == CommandResult { stdout: "{daily}\n" }
  })
}

test "a report can't send control codes to the terminal, or add a line" with scenarios {
  hostile = `{"time":"2027-01-05T00:00:00Z","release":"\u001b[31m\nx","message":"\u001b[H\nx"}`
  with_folder([hostile], () => {
    report = run_command("report in")
    show = run_command("show in {report.stdout.lines()[4].first_bytes(16)}")
    expect report.exit_code == 0 and show.exit_code == 0
    for text in [report.stdout, report.stderr, show.stdout] {
      expect not text.contains("\u{1b}") and not text.contains("\nx")
    }
  })
}

test "damaged reports are named, and the rest are counted" with scenarios {
  with_folder(
    [line(5, "ann", "r1", 5), "", `{"release":"r1"}`, "[", line(5, "bob", "r1", 5)],
    () => {
      write_file("in/reports/b.jsonl.gz", "")
      write_file("in/reports/.DS_Store", "")
      outcome = run_command("report in")
      expect outcome.exit_code == 1 and outcome.stdout.contains("2 reports in 1 group")
      expect outcome.stderr.lines() == [
        `error-groups: warning: reports/a.jsonl: skipped 2 lines, starting with line 3: "time": is needed`,
        "error-groups: warning: reports/b.jsonl.gz: skipped, since it isn't a .jsonl file",
      ]
    },
  )
}

test "either kind of skipped input gives exit code 1, and a hidden file doesn't" with scenarios {
  (name, text, exit_code) = each(
    ("b.jsonl", "[", 1),
    ("b.json", line(5, "cy", "r1", 5), 1),
    (".b.jsonl", line(5, "cy", "r1", 5), 0),
  )
  command = each("report in", "report in --json", "show in 794787809cd33892", "suggest in")
  with_folder(two_bugs(), () => {
    without = run_command(command)
    write_file("in/reports/{name}", text)
    outcome = run_command(command)
    expect outcome.exit_code == exit_code and outcome.stdout == without.stdout
  })
}

test "an optional file that can't be read isn't taken for a missing one" with scenarios {
  name = each("fixes.csv", "merges.csv", "framework.txt", "symbols/r1.csv")
  with_folder(two_bugs(), () => {
    write_file("in/{name}", [u8(0xff)])
    expect run_command("report in") == refusal("in/{name}: it isn't UTF-8 text")
  })
}

test "a day with no reports is pointed out, even if other days have some" with scenarios {
  with_folder([line(4, "ann", "r1", 5)], () => {
    expect run_command("report in").stderr
      == "error-groups: warning: there are no reports for 2027-01-05\n"
  })
}

test "only the first five unlisted releases are named" with scenarios {
  with_folder(["g", "f", "e", "d", "c", "b", "a"].map(name => line(5, "ann", name, 5)), () => {
    expect run_command("report in").stderr.lines() == [
      "error-groups: warning: releases.csv doesn't list a, b, c, d, e and 2 more, whose traces are untranslated",
    ]
  })
}

test "gaps that could hide bad news are pointed out" with scenarios {
  with_folder([], () => {
    write_file("in/fixes.csv", "group,release\n0123456789abcdef,r2")
    outcome = run_command("report in --day 2027-01-09")
    expect outcome.exit_code == 0
    expect outcome.stdout.ends_with("0 reports in 0 groups, 0 users affected, no session total\n")
    expect outcome.stderr.lines() == [
      "error-groups: warning: sessions.csv has no sessions for 2027-01-09, so there are no rates for it",
      "error-groups: warning: there are no reports for 2027-01-09",
      "error-groups: warning: fixes.csv names groups that have no reports: 0123456789abcdef",
    ]
  })
}

table Mistake | file: Str         | text: Str                                   | message: Str {
  no_days     | "in/sessions.csv" | "date,sessions"                             | "sessions.csv has no days, so choose one with --day"
  repeat      | "in/sessions.csv" | "date,sessions\n2027-01-05,1\n2027-01-05,1" | `sessions.csv: "2027-01-05" is listed twice`
  bad_fix     | "in/fixes.csv"    | "group,release\n794787809cd33892,r9"        | "fixes.csv: release r9 isn't in releases.csv"
}

fn refusal(message: Str) -> CommandResult {
  CommandResult { exit_code: 2, stderr: "error-groups: {message}\n" }
}

test "a mistake in the operator's own files stops the run" with scenarios {
  mistake = each(Mistake.all)
  with_folder(two_bugs(), () => {
    write_file(mistake.file, mistake.text)
    expect run_command("report in") == refusal(mistake.message)
  })
}

test "a damaged table or a missing folder stops the run" with scenarios {
  with_folder(two_bugs(), () => {
    write_file("in/symbols/r1.csv", "{symbols_header}a.js,1,1,1,9,f,a.ts\na.js,1,5,1,19,g,a.ts")
    expect run_command("report in")
      == refusal("symbols/r1.csv: in a.js, f and g overlap, and neither is inside the other")
    expect run_command("report x") == refusal("x/releases.csv: no such file or folder")
  })
}

test "a reader that goes away ends the tool with 141" with scenarios {
  with_folder(two_bugs(), () => {
    process = start_command("report in")
    process.close_output()
    expect process.wait_for_exit(1m) == 141
  })
}

// In the tests of merging, each release has these functions on lines 1 to 8 of app.js.
const console_functions =
  "readPolicy walkFolders PolicyPage onRoute formatSize formatBytes DiskRow BucketRow"

// There are 1,000 sessions a day, from January 1 to `last_day`.
fn with_console(last_day: Int, reports: [Text], scene: fn()) {
  var totals = "date,sessions\n", rows = ""
  for day in 1..=last_day { totals.add("{january(day)},1000\n") }
  for at, name in console_functions.words().list() {
    rows.add("app.js,{at + 1},1,{at + 1},80,{name},src/a.ts\n")
  }

  with_folder(reports, () => {
    write_file("in/sessions.csv", totals)
    for release in 1..=3 {
      write_file("in/symbols/r{release}.csv", symbols_header + rows)
    }

    scene()
  })
}

// Each digit in `calls` is a line of app.js, and an x is another site's script.
fn sent(day: Int, release: Str, user: Str, calls: Str, message: Str = "Oops") -> Text {
  frames = calls.bytes.map(call => match call {
    'x' => "    at t (https://cdn.other.example/rum.js:1:500)"
    else => "    at t (https://c.example/app.js:{Char(call)}:5)"
  })

  stack = "Error\n{frames.join("\n")}"
  json.encode(Report { time: january(day).start_of_day() + 12h, release, user, message, stack })
}

test "a report whose release is over 255 bytes is skipped, and that name isn't printed"
    with scenarios {
  longest = "v".repeat(255)
  reports = [
    sent(1, "r1", "a", ""),
    sent(1, longest, "b", ""),
    line_with_stack(1, "c", "v".repeat(256), []),
    line_with_stack(1, "d", "é".repeat(128), []),
  ]
  stdout = """
    Console errors on 2027-01-01 (UTC)
    2 reports in 1 group, 2 users affected, 1,000 sessions

    GROUP             STATUS  USERS  REPORTS  PER 1K  USUAL  FIRST IN  FIXED IN  WHERE
    d482f4d44eb05e18  new         2        2    2.00      -  r1        -         no stack: Oops

    """
  stderr = """
    error-groups: warning: reports/a.jsonl: skipped 2 lines, starting with line 3: "release": can't be over 255 bytes
    error-groups: warning: releases.csv doesn't list {longest}, whose traces are untranslated

    """
  with_console(1, reports, () => {
    expect run_command("report in") == CommandResult { exit_code: 1, stdout, stderr }
  })
}

test "a release of over 255 bytes in releases.csv doesn't stop the run" with scenarios {
  with_folder(two_bugs(), () => {
    without = run_command("report in")
    write_file("in/releases.csv", "{releases_file}\n{"v".repeat(256)},2026-12-04T00:00:00Z")
    expect run_command("report in") == without
  })
}
