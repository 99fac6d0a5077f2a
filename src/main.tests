// These tests run the real main on a simulated machine.
import json
import server/scenarios { CommandResult, run_command, start_command, write_file }
import ./model { Merge, Ranking, World }
import ./reports { Report }
import ./samples { january, releases_file, report_on }

// Starts a machine that has these files in its folder "in".
pub fn with_files(files: Map<Text, Text>, scene: fn()) {
  scenarios.run(main, autostart: false, () => {
    for name, text in files { write_file("in/{name}", text) }
    scene()
  })
}

const symbols_header = "script,start_line,start_column,end_line,end_column,function,source\n"

// r1 and r2 have the same two functions, in each other's places. r3 has no table.
fn with_folder(reports: [Text], scene: fn()) {
  scenarios.run(main, autostart: false, () => {
    write_file("in/releases.csv", releases_file)
    write_file("in/sessions.csv", "date,sessions\n2027-01-04,1000\n2027-01-05,2000\n")
    write_file(
      "in/symbols/r1.csv",
      "{symbols_header}a.js,1,1,1,9,save,a.ts\na.js,1,10,1,19,load,a.ts",
    )
    write_file(
      "in/symbols/r2.csv",
      "{symbols_header}a.js,1,1,1,9,load,a.ts\na.js,1,10,1,19,save,a.ts",
    )
    write_file("in/reports/a.jsonl", reports.join("\n"))
    scene()
  })
}

fn line(day: Int, user: Str, release: Str, column: Int) -> Text {
  line_with_stack(day, user, release, ["a.js:1:{column}"])
}

fn line_with_stack(day: Int, user: Str, release: Str, places: [Str]) -> Text {
  json.object()
    .put("time", "2027-01-0{day}T12:00:00Z")
    .put("user", user)
    .put("release", release)
    .put("message", "Oops")
    .put("stack", places.map(place => "t@{place}").join("\n"))
    .finish()
}

// Runs the report, and gives each group's trace on one line, in the ranking's order.
fn ranked_traces() -> List<Text> {
  outcome = run_command("report in --json")
  expect outcome.exit_code == 0
  json.decode<Traces>(outcome.stdout).groups.map(group => group.trace.join(", "))
}

data Traces { groups: List<Trace> }
data Trace { trace: List<Text> }

Traces is json.Json

fn two_bugs() -> List<Text> {
  [
    line(4, "ann", "r1", 5),
    line(5, "ann", "r1", 5),
    line(5, "ann", "r2", 15),
    line(5, "bob", "r2", 15),
    line(5, "bob", "r2", 5),
    line(6, "cy", "r2", 5),
  ]
}

test "the daily report" with scenarios {
  expected = """
    Console errors on 2027-01-05 (UTC)
    4 reports in 2 groups, 2 users affected, 2,000 sessions

    GROUP             STATUS   USERS  REPORTS  PER 1K  USUAL  FIRST IN  FIXED IN  WHERE
    794787809cd33892  ongoing      2        3    1.00   1.00  r1        -         save (a.ts)
    20f9ebe704430017  new          1        1    0.50      -  r2        -         load (a.ts)

    """
  with_folder(two_bugs(), () => {
    expect run_command("report in") == CommandResult { stdout: expected }
    expect run_command("report in --top 1").stdout.ends_with("save (a.ts)\nand 1 more group\n")
    expect run_command("report in --day 2027-01-04").stdout.contains("794787809cd33892  new ")
  })
}

fn check_against_model(world: World, merges: [Merge] = []) {
  scenarios.run(main, autostart: false, () => {
    for name, text in world.files(merges) { write_file("in/{name}", text) }
    outcome = run_command("report in --json --day 2027-01-{world.today.zero_pad(2)}")
    expect outcome.exit_code == 0
    expect json.decode<Ranking>(outcome.stdout) == world.ranking(merges)
  })
}

test "the report matches a model that knows each error's true bug" (world: World) with scenarios {
  check_against_model(world)
}

test "the report matches the model once bugs are merged" (world: World) with scenarios {
  pair = Merge { group: :first, into: :second }
  check_against_model(world, [pair])
  check_against_model(world, [pair, Merge { group: :second, into: :third }])
  check_against_model(world, [pair, Merge { group: :third, into: :second }])
}

test "on each day around its spikes, a bug fades just when the model says" (seed: u64)
    with scenarios {
  for today in 1..=10 { check_against_model(World.with_spikes(seed, today)) }
}

test "after a gap, a bug returns just when the model says" (seed: u64) with scenarios {
  for today in 8..=10 {
    world = World.with_gaps(seed, today)
    check_against_model(world)
    check_against_model(world, [Merge { group: :first, into: :second }])
  }
}

test "it makes no difference whether earlier days with no reports are in sessions.csv" (
  drawn: World,
  seed: u64,
) with scenarios {
  for world in [drawn, World.with_spikes(seed, 10), World.with_gaps(seed, 10)] {
    scenarios.run(main, autostart: false, () => {
      files = world.files([])
      for name, text in files { write_file("in/{name}", text) }
      command = "report in --json --day {january(world.today)}"
      with_every_day = run_command(command)
      expect with_every_day.exit_code == 0

      var totals = files["sessions.csv"]
      for day in 1..world.today {
        if world.has_reports(day) { continue }
        totals = totals.lines().filter(row => not row.starts_with("{january(day)},")).join("\n")
        write_file("in/sessions.csv", totals)
        expect run_command(command) == with_every_day
      }
    })
  }
}

test "show prints one group, and takes a fix into account" with scenarios {
  expected = """
    Group       794787809cd33892
    Where       save (a.ts)
    Message     Oops
    Status      returning on 2027-01-05
    That day    2 users, 3 reports
    Per 1k      1.00 (usual: 1.00)
    First seen  2027-01-04T12:00:00.000Z
    First in    r1
    Fixed in    r2
    Trace       save (a.ts)

    """
  with_folder(two_bugs(), () => {
    write_file("in/fixes.csv", "group,release\n794787809cd33892,r2")
    expect run_command("show in 794787809cd33892") == CommandResult { stdout: expected }
    expect run_command("show in 79") == refusal("there's no group 79 up to 2027-01-05")
  })
}

test "the table goes by people, and has a fading group that the totals leave out" with scenarios {
  looping = List.filled(3, line(5, "ann", "r1", 5))
  wide = ["ann", "bob"].map(user => line_with_stack(5, user, "r1", ["a.js:1:15", "a.js:1:5"]))
  gone = ["ann", "bob"].map(user => line_with_stack(4, user, "r1", ["{"x".repeat(101)}:1:1"]))
  with_folder(gone + looping + wide, () => {
    lines = run_command("report in").stdout.lines().map(text => text.words().list().join(" "))
    expect lines[1] == "5 reports in 2 groups, 2 users affected, 2,000 sessions"
    expect lines[4..].map(text => "{text[17..]}") == [
      "new 2 2 1.00 - r1 - load (a.ts)",
      "new 1 3 0.50 - r1 - save (a.ts)",
      "fading 0 0 0.00 2.00 r1 - {"x".repeat(100)}...",
    ]
  })
}

test "show prints the whole trace, innermost first" with scenarios {
  expected = """
    Where       save (a.ts)
    Message     Oops
    Status      ongoing on 2027-01-05
    That day    1 user, 1 report
    Per 1k      0.50 (usual: 1.00)
    First seen  2027-01-04T12:00:00.000Z
    First in    r1
    Fixed in    -
    Trace       save (a.ts)
                load (a.ts)

    """
  with_folder(
    [4, 5].map(day => line_with_stack(day, "ann", "r1", ["a.js:1:5", "a.js:1:15"])),
    () => {
      id = run_command("report in").stdout.lines()[4].first_bytes(16)
      expect run_command("show in {id}") == CommandResult { stdout: "Group       {id}\n{expected}" }
    },
  )
}

test "FIXED IN is the newest fix, whichever row it's in" with scenarios {
  rows = each(["r1", "r2", "r3"], ["r3", "r2", "r1"], ["r1", "r3", "r2"])
    .map(release => "794787809cd33892,{release}")
  with_folder(two_bugs(), () => {
    write_file("in/fixes.csv", "group,release\n{rows.join("\n")}")
    expect run_command("report in").stdout.lines()[4]
      == "794787809cd33892  ongoing      2        3    1.00   1.00  r1        r3        save (a.ts)"
    expect run_command("show in 794787809cd33892").stdout.lines().has("Fixed in    r3")
  })
}

test "both commands can print JSON" with scenarios {
  group = `{"id":"794787809cd33892","status":"fading","users":2,"reports":3,`
    + `"users_per_1000_sessions":0.5,"usual_users_per_1000_sessions":2.5,`
    + `"first_seen":"2027-01-04T12:00:00.000Z","first_release":"r1","fixed_in":null,`
    + `"message":"Oops","trace":["save (a.ts)"]}`
  daily = `{"day":"2027-01-05","users":2,"reports":4,"sessions":4000,"groups":[` + group + `]}`
  with_folder(two_bugs(), () => {
    write_file("in/sessions.csv", "date,sessions\n2027-01-04,400\n2027-01-05,4000")
    expect run_command("show in 794787809cd33892 --json") == CommandResult { stdout: "{group}\n" }
    expect run_command("report in --json --top 1") == CommandResult { stdout: "{daily}\n" }
  })
}

test "a report can't send control codes to the terminal, or add a line" with scenarios {
  hostile = `{"time":"2027-01-05T00:00:00Z","release":"\u001b[31m\nx","message":"\u001b[H\nx"}`
  with_folder([hostile], () => {
    report = run_command("report in")
    show = run_command("show in {report.stdout.lines()[4].first_bytes(16)}")
    expect report.exit_code == 0 and show.exit_code == 0
    for text in [report.stdout, report.stderr, show.stdout] {
      expect not text.contains("\u{1b}") and not text.contains("\nx")
    }
  })
}

test "damaged reports are named, and the rest are counted" with scenarios {
  with_folder(
    [line(5, "ann", "r1", 5), "", `{"release":"r1"}`, "[", line(5, "bob", "r1", 5)],
    () => {
      write_file("in/reports/b.jsonl.gz", "")
      write_file("in/reports/.DS_Store", "")
      outcome = run_command("report in")
      expect outcome.exit_code == 1 and outcome.stdout.contains("2 reports in 1 group")
      expect outcome.stderr.lines() == [
        `error-groups: warning: reports/a.jsonl: skipped 2 lines, starting with line 3: "time": is needed`,
        "error-groups: warning: reports/b.jsonl.gz: skipped, since it isn't a .jsonl file",
      ]
    },
  )
}

test "either kind of skipped input gives exit code 1, and a hidden file doesn't" with scenarios {
  (name, text, exit_code) = each(
    ("b.jsonl", "[", 1),
    ("b.json", line(5, "cy", "r1", 5), 1),
    (".b.jsonl", line(5, "cy", "r1", 5), 0),
  )
  command = each("report in", "report in --json", "show in 794787809cd33892", "suggest in")
  with_folder(two_bugs(), () => {
    without = run_command(command)
    write_file("in/reports/{name}", text)
    outcome = run_command(command)
    expect outcome.exit_code == exit_code and outcome.stdout == without.stdout
  })
}

test "an optional file that can't be read isn't taken for a missing one" with scenarios {
  name = each("fixes.csv", "merges.csv", "framework.txt", "symbols/r1.csv")
  with_folder(two_bugs(), () => {
    write_file("in/{name}", [u8(0xff)])
    expect run_command("report in") == refusal("in/{name}: it isn't UTF-8 text")
  })
}

test "a day with no reports is pointed out, even if other days have some" with scenarios {
  with_folder([line(4, "ann", "r1", 5)], () => {
    expect run_command("report in").stderr
      == "error-groups: warning: there are no reports for 2027-01-05\n"
  })
}

test "only the first five unlisted releases are named" with scenarios {
  with_folder(["g", "f", "e", "d", "c", "b", "a"].map(name => line(5, "ann", name, 5)), () => {
    expect run_command("report in").stderr.lines() == [
      "error-groups: warning: releases.csv doesn't list a, b, c, d, e and 2 more, whose traces are untranslated",
    ]
  })
}

test "a release with no table never borrows another's" with scenarios {
  with_folder(["r1", "r3", "../symbols/r1"].map(release => line(5, "ann", release, 5)), () => {
    outcome = run_command("report in")
    expect outcome.exit_code == 0 and outcome.stdout.contains("3 reports in 3 groups")
    expect outcome.stdout.count("a.js:1:5") == 2
    expect outcome.stderr.lines() == [
      "error-groups: warning: symbols/r3.csv is missing, so that release's traces are untranslated",
      "error-groups: warning: releases.csv doesn't list ../symbols/r1, whose traces are untranslated",
    ]
  })
}

test "releases and users whose names are nearly alike are kept apart" with scenarios {
  names: List<Text> = ["v1.0", "V1.0", "v1.0+2", "v1.0-rc", "v1.0.0", "v1.00", "1.0", "v1.0.csv"]
  with_folder(names.map(name => line(5, name, name, 5)), () => {
    var releases = "release,released_at\n"
    for at, name in names {
      releases.add("{name},2026-12-01T00:00:0{at}Z\n")
      write_file("in/symbols/{name}.csv", "{symbols_header}a.js,1,1,1,9,save,{name}.ts")
    }

    write_file("in/releases.csv", releases)
    expect ranked_traces().sorted() == names.map(name => "save ({name}.ts)").sorted()
    expect run_command("report in").stdout.contains(", {names.size} users affected")
  })
}

test "a long trace is printed whole, and warned of even if it has no user" with scenarios {
  places = List.filled_by(30, at => "b.js:1:{at + 1}")
  with_folder([line_with_stack(5, "", "r1", places.map(place => place[..]))], () => {
    expect ranked_traces() == [places.join(", ")]
    expect run_command("report in").stderr.contains("1 group can't be matched")
  })
}

test "framework.txt takes the place of the default pattern" with scenarios {
  rows = "a.js,1,1,1,9,save,a.ts\na.js,2,1,2,9,grid,vendor/b.ts\na.js,3,1,3,9,run,node_modules/c.js"
  with_folder([line_with_stack(5, "ann", "r1", ["a.js:1:5", "a.js:2:5", "a.js:3:5"])], () => {
    write_file("in/symbols/r1.csv", "{symbols_header}{rows}")
    expect ranked_traces() == ["save (a.ts), grid (vendor/b.ts)"]
    write_file("in/framework.txt", "vendor/*")
    expect ranked_traces() == ["save (a.ts), run (node_modules/c.js)"]
    write_file("in/framework.txt", "")
    expect ranked_traces() == ["save (a.ts), grid (vendor/b.ts), run (node_modules/c.js)"]
  })
}

test "a script with no table splits a bug by release, until a pattern matches its URL"
    with scenarios {
  widget = "https://other.example/widget.js?v=2:1:7"
  reports = [
    line_with_stack(5, "ann", "r1", ["a.js:1:5", widget]),
    line_with_stack(5, "bob", "r2", ["a.js:1:15", widget]),
  ]
  with_folder(reports, () => {
    split = "save (a.ts), https://other.example/widget.js:1:7"
    expect ranked_traces() == [split, split]
    write_file("in/framework.txt", "https://other.example/*.js")
    expect ranked_traces() == ["save (a.ts)"]
  })
}

test "a return that an incomplete table hides is warned of" with scenarios {
  with_folder([line(4, "ann", "r1", 5), line(5, "ann", "r2", 15)], () => {
    write_file("in/fixes.csv", "group,release\n794787809cd33892,r2")
    write_file("in/symbols/r2.csv", symbols_header)
    outcome = run_command("report in")
    expect outcome.exit_code == 0 and outcome.stdout.contains(" new ")
    expect outcome.stderr.lines() == [
      "error-groups: warning: 1 group can't be matched across releases, since the tables lack positions in a.js",
    ]
  })
}

table Place    | text: Str {
  covered      | "a.js:1:5"
  gap          | "a.js:7:7"
  other_script | "b.js:1:5"
  framework    | "node_modules/c.js:1:5"
}

test "there's a warning just when one of that day's bugs is split between two releases" (
  earlier: List<Place>,
  today: List<Place>,
) with scenarios {
  reports = ["r1", "r2"].flat_map(release => {
    [(4, earlier), (5, today)].map(((day, places)) => {
      line_with_stack(day, "ann", release, places.map(place => place.text))
    })
  })

  with_folder(reports, () => {
    write_file("in/symbols/r2.csv", "{symbols_header}a.js,1,1,1,9,save,a.ts")
    is_split = ranked_traces().size > 1
    expect run_command("report in").stderr.contains("2 groups can't be matched") == is_split
    expect is_split or run_command("report in").stderr == ""
  })
}

test "a pattern isn't matched with the URL of a translated frame" with scenarios {
  with_folder([line_with_stack(5, "ann", "r1", ["a.js:1:5", "a.js:9:9", "b.js:1:1"])], () => {
    write_file("in/framework.txt", "a.js")
    expect ranked_traces() == ["save (a.ts), b.js:1:1"]
  })
}

test "gaps that could hide bad news are pointed out" with scenarios {
  with_folder([], () => {
    write_file("in/fixes.csv", "group,release\n0123456789abcdef,r2")
    outcome = run_command("report in --day 2027-01-09")
    expect outcome.exit_code == 0
    expect outcome.stdout.ends_with("0 reports in 0 groups, 0 users affected, no session total\n")
    expect outcome.stderr.lines() == [
      "error-groups: warning: sessions.csv has no sessions for 2027-01-09, so there are no rates for it",
      "error-groups: warning: there are no reports for 2027-01-09",
      "error-groups: warning: fixes.csv names groups that have no reports: 0123456789abcdef",
    ]
  })
}

table Mistake | file: Str         | text: Str                                   | message: Str {
  no_days     | "in/sessions.csv" | "date,sessions"                             | "sessions.csv has no days, so choose one with --day"
  repeat      | "in/sessions.csv" | "date,sessions\n2027-01-05,1\n2027-01-05,1" | `sessions.csv: "2027-01-05" is listed twice`
  bad_fix     | "in/fixes.csv"    | "group,release\n794787809cd33892,r9"        | "fixes.csv: release r9 isn't in releases.csv"
}

fn refusal(message: Str) -> CommandResult {
  CommandResult { exit_code: 2, stderr: "error-groups: {message}\n" }
}

test "a mistake in the operator's own files stops the run" with scenarios {
  mistake = each(Mistake.all)
  with_folder(two_bugs(), () => {
    write_file(mistake.file, mistake.text)
    expect run_command("report in") == refusal(mistake.message)
  })
}

test "a damaged table or a missing folder stops the run" with scenarios {
  with_folder(two_bugs(), () => {
    write_file("in/symbols/r1.csv", "{symbols_header}a.js,1,1,1,9,f,a.ts\na.js,1,5,1,19,g,a.ts")
    expect run_command("report in")
      == refusal("symbols/r1.csv: in a.js, f and g overlap, and neither is inside the other")
    expect run_command("report x") == refusal("x/releases.csv: no such file or folder")
  })
}

test "a reader that goes away ends the tool with 141" with scenarios {
  with_folder(two_bugs(), () => {
    process = start_command("report in")
    process.close_output()
    expect process.wait_for_exit(1m) == 141
  })
}

// In the tests of merging, each release has these functions on lines 1 to 8 of app.js.
const console_functions =
  "readPolicy walkFolders PolicyPage onRoute formatSize formatBytes DiskRow BucketRow"

// Each id is named for the lines in its trace.
const id_123 = "2153b25d15e2fbb6"

// There are 1,000 sessions a day, from January 1 to `last_day`.
fn with_console(last_day: Int, reports: [Text], scene: fn()) {
  var totals = "date,sessions\n", rows = ""
  for day in 1..=last_day { totals.add("{january(day)},1000\n") }
  for at, name in console_functions.words().list() {
    rows.add("app.js,{at + 1},1,{at + 1},80,{name},src/a.ts\n")
  }

  with_folder(reports, () => {
    write_file("in/sessions.csv", totals)
    for release in 1..=3 {
      write_file("in/symbols/r{release}.csv", symbols_header + rows)
    }

    scene()
  })
}

// Each digit in `calls` is a line of app.js, and an x is another site's script.
fn sent(day: Int, release: Str, user: Str, calls: Str, message: Str = "Oops") -> Text {
  frames = calls.bytes.map(call => match call {
    'x' => "    at t (https://cdn.other.example/rum.js:1:500)"
    else => "    at t (https://c.example/app.js:{Char(call)}:5)"
  })

  stack = "Error\n{frames.join("\n")}"
  json.encode(Report { time: january(day).start_of_day() + 12h, release, user, message, stack })
}

test "a report whose release is over 255 bytes is skipped, and that name isn't printed"
    with scenarios {
  longest = "v".repeat(255)
  reports = [
    sent(1, "r1", "a", ""),
    sent(1, longest, "b", ""),
    line_with_stack(1, "c", "v".repeat(256), []),
    line_with_stack(1, "d", "é".repeat(128), []),
  ]
  stdout = """
    Console errors on 2027-01-01 (UTC)
    2 reports in 1 group, 2 users affected, 1,000 sessions

    GROUP             STATUS  USERS  REPORTS  PER 1K  USUAL  FIRST IN  FIXED IN  WHERE
    d482f4d44eb05e18  new         2        2    2.00      -  r1        -         no stack: Oops

    """
  stderr = """
    error-groups: warning: reports/a.jsonl: skipped 2 lines, starting with line 3: "release": can't be over 255 bytes
    error-groups: warning: releases.csv doesn't list {longest}, whose traces are untranslated

    """
  with_console(1, reports, () => {
    expect run_command("report in") == CommandResult { exit_code: 1, stdout, stderr }
  })
}

test "a release of over 255 bytes in releases.csv doesn't stop the run" with scenarios {
  with_folder(two_bugs(), () => {
    without = run_command("report in")
    write_file("in/releases.csv", "{releases_file}\n{"v".repeat(256)},2026-12-04T00:00:00Z")
    expect run_command("report in") == without
  })
}

test "errors with no stack whose messages are different JSON are different groups" with scenarios {
  reports = [
    sent(1, "r1", "a", "", `{"code":403,"error":"PermissionDenied"}`),
    sent(2, "r1", "a", "", `{"code":401,"error":"PermissionDenied"}`),
    sent(2, "r2", "b", "", `{"code":429,"error":"QuotaExceeded"}`),
    sent(2, "r2", "c", "", `{"code":429,"error":"QuotaExceeded"}`),
    sent(2, "r2", "d", "", `{"code":429,"error":"QuotaExceeded"}`),
    sent(2, "r2", "e", "", `No disk "vol-1" found`),
    sent(2, "r2", "f", "", `No disk "vol-22" found`),
  ]
  expected = [
    "Console errors on 2027-01-02 (UTC)",
    "6 reports in 3 groups, 6 users affected, 1,000 sessions",
    "",
    "GROUP             STATUS   USERS  REPORTS  PER 1K  USUAL  FIRST IN  FIXED IN  WHERE",
    `75f537ab8c8105b5  new          3        3    3.00      -  r2        -         no stack: {"code"#"error":"QuotaExceeded"}`,
    "56c1b8f2ec3d5ebc  new          2        2    2.00      -  r2        -         no stack: No disk # found",
    `de86709487e363e9  ongoing      1        1    1.00   1.00  r1        r2        no stack: {"code"#"error":"PermissionDenied"}`,
    "",
  ]
  with_console(2, reports, () => {
    write_file("in/fixes.csv", "group,release\nde86709487e363e9,r2")
    expect run_command("report in") == CommandResult { stdout: expected.join("\n") }
  })
}

test "a message with few spaces or none loses only its ids" with scenarios {
  reports = [
    sent(1, "r1", "a", "", "无法删除S3存储桶"),
    sent(1, "r1", "b", "", "无法删除logs-2027存储桶"),
    sent(1, "r1", "c", "", "无法删除logs-2027存储桶"),
    sent(1, "r1", "d", "", "无法删除logs-2027存储桶"),
    sent(1, "r1", "e", "", "EC2实例启动失败"),
    sent(1, "r1", "f", "", `Error 500: {"id":"req/a1","error":"Disk full"}`),
    sent(1, "r1", "g", "", `Error 507: {"id":"b2:x","error":"Disk full"}`),
  ]
  expected = [
    "Console errors on 2027-01-01 (UTC)",
    "7 reports in 3 groups, 7 users affected, 1,000 sessions",
    "",
    "GROUP             STATUS  USERS  REPORTS  PER 1K  USUAL  FIRST IN  FIXED IN  WHERE",
    "1e528bd6de2ad491  new         4        4    4.00      -  r1        -         no stack: 无法删除#存储桶",
    `f65c260e30a46a7b  new         2        2    2.00      -  r1        -         no stack: Error # {"id":"#","error":"Disk full"}`,
    "d28da2d774bdf849  new         1        1    1.00      -  r1        -         no stack: #实例启动失败",
    "",
  ]
  with_console(1, reports, () => {
    expect run_command("report in") == CommandResult { stdout: expected.join("\n") }
  })
}

test "errors that only quote a stack overflow are grouped by their calls" with scenarios {
  reports = [
    sent(1, "r1", "a", "1223", "Save failed: Maximum call stack size exceeded"),
    sent(2, "r1", "a", "1223", "Save failed: Maximum call stack size exceeded"),
    sent(2, "r1", "b", "123", "Save failed: timeout"),
    sent(2, "r1", "c", "1223", "too much recursion in the policy"),
    sent(2, "r2", "d", "5227", "Invoke failed: Maximum call stack size exceeded"),
  ]
  expected = """
    Console errors on 2027-01-02 (UTC)
    4 reports in 2 groups, 4 users affected, 1,000 sessions

    GROUP             STATUS   USERS  REPORTS  PER 1K  USUAL  FIRST IN  FIXED IN  WHERE
    2153b25d15e2fbb6  ongoing      3        3    3.00   1.00  r1        r2        readPolicy (src/a.ts)
    a3f2b38db659a01d  new          1        1    1.00      -  r2        -         formatSize (src/a.ts)

    """
  with_console(2, reports, () => {
    write_file("in/fixes.csv", "group,release\n{id_123},r2")
    expect run_command("report in") == CommandResult { stdout: expected }
  })
}

test "a stack overflow is known by its whole message, or its stack's whole first line"
    with scenarios {
  words = "Maximum call stack size exceeded"
  reports = [
    sent(1, "r1", "a", "121212", "Uncaught RangeError: {words}"),
    sent(1, "r1", "b", "212121", "{words}."),
    sent(1, "r1", "c", "121212", "InternalError: too much recursion"),
    sent(1, "r1", "d", "212121", "Uncaught (in promise) RangeError: {words} "),
    sent(1, "r1", "e", "212121", "Save failed: {words}").replace("Error", "RangeError: {words}"),
    sent(1, "r1", "f", "212121", "Error: {words}"),
  ]
  expected = """
    Console errors on 2027-01-01 (UTC)
    6 reports in 2 groups, 6 users affected, 1,000 sessions

    GROUP             STATUS  USERS  REPORTS  PER 1K  USUAL  FIRST IN  FIXED IN  WHERE
    657fd634715d9ded  new         5        5    5.00      -  r1        -         stack overflow in readPolicy (src/a.ts)
    28ad56d7c2f92382  new         1        1    1.00      -  r1        -         walkFolders (src/a.ts)

    """
  with_console(1, reports, () => {
    expect run_command("report in") == CommandResult { stdout: expected }
  })
}

test "a message's line isn't a frame, even if the stack has no others" with scenarios {
  errors = [
    ("a", "Backup failed\nat 10:30:00"),
    ("b", "Session expired\nat 10:30:00"),
    ("c", "Backup failed\nat 10:31:00"),
  ]
  reports = errors.map(((user, message)) => {
    json.encode(Report { ..report_on(1, user, "r1", message), stack: "Error: {message}" })
  })

  expected = """
    Console errors on 2027-01-01 (UTC)
    3 reports in 2 groups, 3 users affected, 1,000 sessions

    GROUP             STATUS  USERS  REPORTS  PER 1K  USUAL  FIRST IN  FIXED IN  WHERE
    64aef516ebfb2dfd  new         2        2    2.00      -  r1        -         no stack: Backup failed at #
    ed56e7c512b21026  new         1        1    1.00      -  r1        -         no stack: Session expired at #

    """
  with_console(1, reports, () => {
    expect run_command("report in") == CommandResult { stdout: expected }
  })
}
