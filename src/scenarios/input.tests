// Reading the folder: what is counted, what is skipped, what stops the run and what gets a warning.
import json
import server/scenarios { CommandResult, run_command, write_file }
import ../reports { Report }
import ../samples { releases_file }
import ./console {
  Folder, id_1, id_2, id_no_calls, refusal, sent, symbols_header, two_bugs, with_folder,
}

test "a report's day is in UTC, whatever zone its time is written in" with scenarios {
  lines = [
    ("2027-01-02T05:29:59+05:30", "a", "1"),
    ("2027-01-01T16:00:00-08:00", "b", "1"),
    ("2027-01-02T23:59:59Z", "c", "1"),
    ("2027-01-02T05:30:00+05:30", "d", "2"),
    ("2027-01-02T16:00:00-08:00", "e", "2"),
  ].map(((time, user, calls)) => {
    json.encode(sent(9, user, "r1", calls)).replace("2027-01-09T12:00:00.000Z", time)
  })

  expected = """
    Console errors on 2027-01-02 (UTC)
    3 reports in 2 groups, 3 users affected, 1,000 sessions

    GROUP             STATUS   USERS  REPORTS  PER 1K  USUAL  FIRST IN  FIXED IN  WHERE
    {id_1}  ongoing      2        2    2.00   1.00  r1        -         readPolicy (src/a.ts)
    {id_2}  new          1        1    1.00      -  r1        -         walkFolders (src/a.ts)

    """
  with_folder(Folder { sessions: [1000; 2] }, () => {
    write_file("in/reports/a.jsonl", lines.join("\n"))
    expect run_command("report in") == CommandResult { stdout: expected }
  })
}

test "each .jsonl file that isn't hidden is read, and a repeated report counts twice"
    with scenarios {
  lines = ["a", "b", "c", "d"].map(user => json.encode(sent(1, user, "r1", "1")))
  stdout = """
    Console errors on 2027-01-01 (UTC)
    3 reports in 1 group, 2 users affected, 1,000 sessions

    GROUP             STATUS  USERS  REPORTS  PER 1K  USUAL  FIRST IN  FIXED IN  WHERE
    {id_1}  new         2        3    2.00      -  r1        -         readPolicy (src/a.ts)

    """
  stderr = "error-groups: warning: reports/c.json: skipped, since it isn't a .jsonl file\n"
  with_folder(Folder { sessions: [1000] }, () => {
    write_file("in/reports/a.jsonl", lines[0])
    write_file("in/reports/b.jsonl", lines[..2].join("\n"))
    write_file("in/reports/c.json", lines[2])
    write_file("in/reports/.d.jsonl", lines[3])
    expect run_command("report in") == CommandResult { exit_code: 1, stdout, stderr }
  })
}

test "damaged reports are named, and the rest are counted" with scenarios {
  sound = ["ann", "bob"].map(user => json.encode(sent(1, user, "r1", "1")))
  with_folder(Folder { sessions: [1000] }, () => {
    write_file("in/reports/a.jsonl", [sound[0], "", `{"release":"r1"}`, "[", sound[1]].join("\n"))
    write_file("in/reports/b.jsonl.gz", "")
    write_file("in/reports/.DS_Store", "")
    outcome = run_command("report in")
    expect outcome.exit_code == 1 and outcome.stdout.contains("2 reports in 1 group")
    expect outcome.stderr.lines() == [
      `error-groups: warning: reports/a.jsonl: skipped 2 lines, starting with line 3: "time": is needed`,
      "error-groups: warning: reports/b.jsonl.gz: skipped, since it isn't a .jsonl file",
    ]
  })
}

test "either kind of skipped input gives exit code 1, and a hidden file doesn't" with scenarios {
  (name, text, exit_code) = each(
    ("b.jsonl", "[", 1),
    ("b.json", json.encode(sent(2, "cy", "r1", "1")), 1),
    (".b.jsonl", json.encode(sent(2, "cy", "r1", "1")), 0),
  )
  command = each("report in", "report in --json", "show in {id_1}", "suggest in")
  with_folder(two_bugs(), () => {
    without = run_command(command)
    write_file("in/reports/{name}", text)
    outcome = run_command(command)
    expect outcome.exit_code == exit_code and outcome.stdout == without.stdout
  })
}

test "a report whose release is over 255 bytes is skipped, and that name isn't printed"
    with scenarios {
  longest = "v".repeat(255)

  // A Report can't hold a longer name, so each goes into the JSON.
  lines = [("a", "r1"), ("b", longest[..]), ("c", "{longest}v"), ("d", "é".repeat(128))].map(
    ((user, release)) => json.encode(sent(1, user, "NAME", "")).replace("NAME", release)
  )
  stdout = """
    Console errors on 2027-01-01 (UTC)
    2 reports in 1 group, 2 users affected, 1,000 sessions

    GROUP             STATUS  USERS  REPORTS  PER 1K  USUAL  FIRST IN  FIXED IN  WHERE
    {id_no_calls}  new         2        2    2.00      -  r1        -         no stack: Oops

    """
  stderr = """
    error-groups: warning: reports/a.jsonl: skipped 2 lines, starting with line 3: "release": can't be over 255 bytes
    error-groups: warning: releases.csv doesn't list {longest}, whose traces are untranslated

    """
  with_folder(Folder { sessions: [1000] }, () => {
    write_file("in/reports/a.jsonl", lines.join("\n"))
    expect run_command("report in") == CommandResult { exit_code: 1, stdout, stderr }
  })
}

test "a release of over 255 bytes in releases.csv doesn't stop the run" with scenarios {
  with_folder(two_bugs(), () => {
    without = run_command("report in")
    write_file("in/releases.csv", "{releases_file}\n{"v".repeat(256)},2026-12-04T00:00:00Z")
    expect run_command("report in") == without
  })
}

table Mistake | file: Str         | text: Str                                   | message: Str {
  no_days     | "in/sessions.csv" | "date,sessions"                             | "sessions.csv has no days, so choose one with --day"
  repeat      | "in/sessions.csv" | "date,sessions\n2027-01-02,1\n2027-01-02,1" | `sessions.csv: "2027-01-02" is listed twice`
  bad_fix     | "in/fixes.csv"    | "group,release\n{id_1},r9"                  | "fixes.csv: release r9 isn't in releases.csv"
}

test "a mistake in the operator's own files stops the run" with scenarios {
  mistake = each(Mistake.all)
  with_folder(two_bugs(), () => {
    write_file(mistake.file, mistake.text)
    expect run_command("report in") == refusal(mistake.message)
  })
}

test "a damaged table or a missing folder stops the run" with scenarios {
  with_folder(two_bugs(), () => {
    write_file("in/symbols/r1.csv", "{symbols_header}a.js,1,1,1,9,f,a.ts\na.js,1,5,1,19,g,a.ts")
    expect run_command("report in")
      == refusal("symbols/r1.csv: in a.js, f and g overlap, and neither is inside the other")
    expect run_command("report x") == refusal("x/releases.csv: no such file or folder")
  })
}

test "an optional file that can't be read isn't taken for a missing one" with scenarios {
  name = each("fixes.csv", "merges.csv", "framework.txt", "symbols/r1.csv")
  with_folder(two_bugs(), () => {
    write_file("in/{name}", [u8(0xff)])
    expect run_command("report in") == refusal("in/{name}: it isn't UTF-8 text")
  })
}

test "gaps that could hide bad news are pointed out" with scenarios {
  with_folder(Folder { sessions: [1000] }, () => {
    write_file("in/fixes.csv", "group,release\n0123456789abcdef,r2")
    outcome = run_command("report in --day 2027-01-09")
    expect outcome.exit_code == 0
    expect outcome.stdout.ends_with("0 reports in 0 groups, 0 users affected, no session total\n")
    expect outcome.stderr.lines() == [
      "error-groups: warning: sessions.csv has no sessions for 2027-01-09, so there are no rates for it",
      "error-groups: warning: there are no reports for 2027-01-09",
      "error-groups: warning: fixes.csv names groups that have no reports: 0123456789abcdef",
    ]
  })
}

test "a day with no reports is pointed out, even if other days have some" with scenarios {
  with_folder(Folder { sessions: [1000; 2], reports: [sent(1, "ann", "r1", "1")] }, () => {
    expect run_command("report in").stderr
      == "error-groups: warning: there are no reports for 2027-01-02\n"
  })
}

test "only the first five unlisted releases are named" with scenarios {
  reports = ["g", "f", "e", "d", "c", "b", "a"].map(release => sent(1, "ann", release, "1"))
  with_folder(Folder { sessions: [1000], reports }, () => {
    expect run_command("report in").stderr.lines() == [
      "error-groups: warning: releases.csv doesn't list a, b, c, d, e and 2 more, whose traces are untranslated",
    ]
  })
}
