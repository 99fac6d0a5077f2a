// What `report` and `show` print.
import server/scenarios { CommandResult, run_command, start_command, write_file }
import ../reports { Report }
import ./console {
  Folder, id_1, id_12, id_2, one_line, refusal, sent, stack_at, two_bugs, with_folder,
}

test "the daily report" with scenarios {
  expected = """
    Console errors on 2027-01-02 (UTC)
    4 reports in 2 groups, 2 users affected, 2,000 sessions

    GROUP             STATUS   USERS  REPORTS  PER 1K  USUAL  FIRST IN  FIXED IN  WHERE
    {id_1}  ongoing      2        3    1.00   1.00  r1        -         readPolicy (src/a.ts)
    {id_2}  new          1        1    0.50      -  r2        -         walkFolders (src/a.ts)

    """
  with_folder(two_bugs(), () => {
    expect run_command("report in") == CommandResult { stdout: expected }
    expect run_command("report in --top 1").stdout
      .ends_with("readPolicy (src/a.ts)\nand 1 more group\n")
    expect run_command("report in --day 2027-01-01").stdout.contains("{id_1}  new ")
  })
}

test "the table goes by people, and has a fading group that the totals leave out" with scenarios {
  looping = List.filled(3, sent(2, "ann", "r1", "1"))
  wide = ["ann", "bob"].map(user => sent(2, user, "r1", "21"))
  stack = stack_at(["{"x".repeat(101)}:1:1"])
  gone = ["ann", "bob"].map(user => Report { ..sent(1, user, "r1", ""), stack })
  with_folder(Folder { sessions: [1000, 2000], reports: gone + looping + wide }, () => {
    lines = run_command("report in").stdout.lines().map(text => text.words().list().join(" "))
    expect lines[1] == "5 reports in 2 groups, 2 users affected, 2,000 sessions"
    expect lines[4..].map(text => "{text[17..]}") == [
      "new 2 2 1.00 - r1 - walkFolders (src/a.ts)",
      "new 1 3 0.50 - r1 - readPolicy (src/a.ts)",
      "fading 0 0 0.00 2.00 r1 - {"x".repeat(100)}...",
    ]
  })
}

test "--top counts the groups that it leaves out, and a tiny rate isn't shown as zero"
    with scenarios {
  reports = [sent(1, "a", "r1", "1"), sent(1, "b", "r1", "1")]
    + List.filled(4, sent(1, "a", "r1", "2"))
    + [sent(1, "c", "r1", "3"), sent(1, "d", "r1", "5")]
  expected = """
    Console errors on 2027-01-01 (UTC)
    8 reports in 4 groups, 4 users affected, 5,000,000 sessions

    GROUP             STATUS  USERS  REPORTS  PER 1K  USUAL  FIRST IN  FIXED IN  WHERE
    {id_1}  new         2        2   <0.01      -  r1        -         readPolicy (src/a.ts)
    {id_2}  new         1        4   <0.01      -  r1        -         walkFolders (src/a.ts)
    and 2 more groups

    """
  with_folder(Folder { sessions: [5_000_000], reports }, () => {
    expect run_command("report in --top 2") == CommandResult { stdout: expected }
  })
}

test "FIXED IN is the newest fix, whichever row it's in" with scenarios {
  rows = each(["r1", "r2", "r3"], ["r3", "r2", "r1"], ["r1", "r3", "r2"])
    .map(release => "{id_1},{release}")
  with_folder(two_bugs(), () => {
    write_file("in/fixes.csv", "group,release\n{rows.join("\n")}")
    expect run_command("report in").stdout.lines()[4]
      == "{id_1}  ongoing      2        3    1.00   1.00  r1        r3        readPolicy (src/a.ts)"
    expect run_command("show in {id_1}").stdout.lines().has("Fixed in    r3")
  })
}

test "show prints one group, and takes a fix into account" with scenarios {
  expected = """
    Group       {id_1}
    Where       readPolicy (src/a.ts)
    Message     Oops
    Status      returning on 2027-01-02
    That day    2 users, 3 reports
    Per 1k      1.00 (usual: 1.00)
    First seen  2027-01-01T12:00:00.000Z
    First in    r1
    Fixed in    r2
    Trace       readPolicy (src/a.ts)

    """
  with_folder(two_bugs(), () => {
    write_file("in/fixes.csv", "group,release\n{id_1},r2")
    expect run_command("show in {id_1}") == CommandResult { stdout: expected }
    expect run_command("show in d1") == refusal("there's no group d1 up to 2027-01-02")
  })
}

test "show prints the whole trace, innermost first" with scenarios {
  expected = """
    Group       {id_12}
    Where       readPolicy (src/a.ts)
    Message     Oops
    Status      ongoing on 2027-01-02
    That day    1 user, 1 report
    Per 1k      0.50 (usual: 1.00)
    First seen  2027-01-01T12:00:00.000Z
    First in    r1
    Fixed in    -
    Trace       readPolicy (src/a.ts)
                walkFolders (src/a.ts)

    """
  reports = [1, 2].map(day => sent(day, "ann", "r1", "12"))
  with_folder(Folder { sessions: [1000, 2000], reports }, () => {
    expect run_command("report in").stdout.lines()[4].starts_with(id_12)
    expect run_command("show in {id_12}") == CommandResult { stdout: expected }
  })
}

test "both commands can print JSON" with scenarios {
  group = one_line("""
    \{"id":"{id_1}","status":"fading","users":2,"reports":3,
    "users_per_1000_sessions":0.5,"usual_users_per_1000_sessions":2.5,
    "first_seen":"2027-01-01T12:00:00.000Z","first_release":"r1","fixed_in":null,
    "message":"Oops","trace":["readPolicy (src/a.ts)"]}
    """)
  daily = `{"day":"2027-01-02","users":2,"reports":4,"sessions":4000,"groups":[` + group + `]}`
  with_folder(two_bugs(), () => {
    write_file("in/sessions.csv", "date,sessions\n2027-01-01,400\n2027-01-02,4000")
    expect run_command("show in {id_1} --json") == CommandResult { stdout: "{group}\n" }
    expect run_command("report in --json --top 1") == CommandResult { stdout: "{daily}\n" }
  })
}

test "a report can't send control codes to the terminal, or add a line" with scenarios {
  hostile = sent(1, none, "\u{1b}[31m\nx", "", "\u{1b}[H\nx")
  with_folder(Folder { sessions: [1000], reports: [hostile] }, () => {
    report = run_command("report in")
    show = run_command("show in {report.stdout.lines()[4].first_bytes(16)}")
    expect report.exit_code == 0 and show.exit_code == 0
    for text in [report.stdout, report.stderr, show.stdout] {
      expect not text.contains("\u{1b}") and not text.contains("\nx")
    }
  })
}

test "a reader that goes away ends the tool with 141" with scenarios {
  with_folder(two_bugs(), () => {
    process = start_command("report in")
    process.close_output()
    expect process.wait_for_exit(1m) == 141
  })
}
