// What merges.csv does to the ranking, and to `show`.
import server/scenarios { CommandResult, run_command, write_file }
import ./console {
  Folder, id_1, id_12, id_123, id_123x_r1, id_123x_r2, id_5, id_57, id_67, merges_file, one_line,
  refusal, sent, with_folder,
}

test "a chain of merges makes one group, in which a person counts once" with scenarios {
  reports = [
    sent(1, "a", "r1", "1"),
    sent(1, "b", "r1", "1"),
    sent(1, "b", "r1", "12"),
    sent(2, "a", "r2", "1"),
    sent(2, "b", "r2", "1"),
    sent(2, "b", "r2", "12"),
    sent(2, "c", "r2", "12"),
    sent(2, "c", "r2", "123"),
    sent(2, "d", "r2", "123"),
    sent(2, "a", "r2", "57"),
    sent(2, "e", "r2", "57"),
    sent(2, "f", "r2", "57"),
  ]
  expected = """
    Console errors on 2027-01-02 (UTC)
    9 reports in 2 groups, 6 users affected, 1,000 sessions

    GROUP             STATUS   USERS  REPORTS  PER 1K  USUAL  FIRST IN  FIXED IN  WHERE
    {id_123}  ongoing      4        6    4.00   2.00  r1        -         readPolicy (src/a.ts)
    {id_57}  new          3        3    3.00      -  r2        -         formatSize (src/a.ts)

    """
  with_folder(Folder { sessions: [1000; 2], reports }, () => {
    write_file("in/merges.csv", merges_file([(id_12, id_123), (id_1, id_12), (id_12, id_123)]))
    expect run_command("report in") == CommandResult { stdout: expected }
    for id in [id_1, id_12] {
      expect run_command("show in {id}") == run_command("show in {id_123}")
    }
  })
}

test "show lists the other members, and a renamed bug returns after its fix" with scenarios {
  reports = [
    sent(1, "b", "r1", "5", "x is null"),
    sent(1, "a", "r1", "57", "e is null"),
    sent(1, "b", "r1", "57", "e is null"),
    sent(2, "c", "r3", "67", "t is null"),
  ]
  expected = """
    Group       {id_67}
    Where       formatBytes (src/a.ts)
    Message     e is null
    Status      returning on 2027-01-02
    That day    1 user, 1 report
    Per 1k      1.00 (usual: 2.00)
    First seen  2027-01-01T12:00:00.000Z
    First in    r1
    Fixed in    r2
    Merged      {id_57}  formatSize (src/a.ts)
                {id_5}  formatSize (src/a.ts)
    Trace       formatBytes (src/a.ts)
                DiskRow (src/a.ts)

    """
  with_folder(Folder { sessions: [1000; 2], reports: each(reports, reports.reversed()) }, () => {
    write_file("in/merges.csv", merges_file([(id_57, id_67), (id_5, id_67)]))
    write_file("in/fixes.csv", "group,release\n{id_57},r2")
    expect run_command("show in {id_57}") == CommandResult { stdout: expected }
  })
}

test "JSON ends with the other members, even if the group's own id has no reports yet"
    with scenarios {
  reports = [
    sent(1, "a", "r1", "57"),
    sent(2, "a", "r2", "57"),
    sent(2, "b", "r2", "57"),
    sent(2, "b", "r2", "5"),
    sent(3, "c", "r3", "67"),
  ]
  group = one_line("""
    \{"id":"{id_67}","status":"ongoing","users":2,"reports":3,
    "users_per_1000_sessions":2,"usual_users_per_1000_sessions":1,
    "first_seen":"2027-01-01T12:00:00.000Z","first_release":"r1","fixed_in":"r3",
    "message":"Oops","trace":["formatSize (src/a.ts)","DiskRow (src/a.ts)"],
    "merged":["{id_57}","{id_5}"]}
    """)
  daily = `{"day":"2027-01-02","users":2,"reports":3,"sessions":1000,"groups":[` + group + `]}`
  stderr = "error-groups: warning: merges.csv names ids that have no reports: {id_67}\n"
  with_folder(Folder { sessions: [1000; 3], reports }, () => {
    write_file("in/merges.csv", merges_file([(id_57, id_67), (id_5, id_67)]))
    write_file("in/fixes.csv", "group,release\n{id_57},r2\n{id_67},r3")
    expect run_command("report in --day 2027-01-02 --json")
      == CommandResult { stdout: "{daily}\n", stderr }
    expect run_command("show in {id_67} --day 2027-01-02 --json")
      == CommandResult { stdout: "{group}\n", stderr }
    expect run_command("show in {id_5} --day 2027-01-01 --json").stdout
      .contains(`"merged":["` + id_57 + `"]}`)
  })
}

test "a merged group has its own trace, or until that has reports, its smallest member's"
    with scenarios {
  reports = [
    sent(1, "a", "r1", "1"),
    sent(1, "a", "r1", "57"),
    sent(1, "a", "r1", "12"),
    sent(2, "a", "r1", "67"),
  ]
  with_folder(Folder { sessions: [1000; 2], reports }, () => {
    write_file("in/merges.csv", merges_file([(id_1, id_67), (id_57, id_67), (id_12, id_67)]))
    expect run_command("show in {id_1}").stdout
      .starts_with("Group       {id_67}\nWhere       formatBytes ")
    expect run_command("show in {id_1} --day 2027-01-01").stdout
      .starts_with("Group       {id_67}\nWhere       formatSize ")
  })
}

test "any member's fix is the group's, and is only warned of if no member has reports"
    with scenarios {
  with_folder(Folder { sessions: [1000; 1], reports: [sent(1, "a", "r2", "57")] }, () => {
    write_file("in/merges.csv", merges_file([(id_5, id_57), (id_57, id_67), (id_1, id_12)]))
    write_file("in/fixes.csv", "group,release\n{id_5},r2\n{id_1},r2")
    outcome = run_command("show in {id_5}")
    expect outcome.exit_code == 0 and outcome.stdout.contains("returning")
    expect outcome.stderr.lines() == [
      "error-groups: warning: fixes.csv names groups that have no reports: {id_1}",
      "error-groups: warning: merges.csv names ids that have no reports: {id_5}, {id_1}, {id_67}, {id_12}",
    ]

    write_file("in/fixes.csv", "group,release\n{id_57},r1\n{id_5},r3\n{id_67},r2")
    details = run_command("show in {id_57}").stdout
    expect details.contains("Status      new ") and details.contains("Fixed in    r3")

    missing = run_command("show in {id_1}")
    expect missing.exit_code == 2 and missing.stderr.contains("there's no group {id_1} up to")
  })
}

test "a merged group's uncovered scripts are warned of once, on the days that they're seen"
    with scenarios {
  reports = [
    sent(1, "a", "r1", "123x"),
    sent(1, "a", "r2", "123x"),
    sent(2, "a", "r1", "123"),
    sent(1, "a", "r1", "123"),
  ]
  with_folder(Folder { sessions: [1000; 2], reports }, () => {
    write_file("in/merges.csv", merges_file([(id_123x_r1, id_123), (id_123x_r2, id_123)]))
    expect run_command("report in --day 2027-01-01").stderr.contains("1 group can't be matched")
    expect run_command("report in").stderr == ""
  })
}

test "a member's WHERE can't send control codes to the terminal" with scenarios {
  folder = Folder { sessions: [1000; 1], reports: [sent(1, none, "r1", "", "\u{1b}[H")] }
  with_folder(folder, () => {
    id = run_command("report in").stdout.lines()[4].first_bytes(16)
    write_file("in/merges.csv", merges_file([(id, id_1)]))
    details = run_command("show in {id}").stdout
    expect details.contains("Merged      {id}  no stack: ") and not details.contains("\u{1b}")
  })
}

test "a mistake in merges.csv stops the run" with scenarios {
  command = each("report in", "show in {id_1}", "suggest in")
  reports = [sent(1, "a", "r1", "1"), sent(1, "b", "r1", "12"), sent(1, "c", "r1", "123")]
  with_folder(Folder { sessions: [1000; 1], reports }, () => {
    write_file("in/merges.csv", merges_file([(id_1, id_12), (id_12, id_123), (id_123, id_1)]))
    expect run_command(command) == refusal("merges.csv: {id_1} is in a loop of merges")

    write_file("in/merges.csv", merges_file([(id_1, id_12), (id_1, id_123)]))
    expect run_command(command)
      == refusal("merges.csv: {id_1} is merged into both {id_12} and {id_123}")

    write_file("in/merges.csv", merges_file([(id_1, "6a9b")]))
    expect run_command(command)
      == refusal("merges.csv: into: must be a group's id, as the report prints it, on line 2")
  })
}
