// When a bug is back after a clear week.
import server/scenarios { CommandResult, run_command, write_file }
import ../reports { Report }
import ../samples { january }
import ./console {
  Course, Folder, id_1, id_12, id_123, id_4, id_5, id_6, id_7, id_8, id_no_calls, merges_file,
  one_line, sent, with_folder,
}

// It has a report on each day, so that none is missing.
fn steady_bug(days: Int) -> Course { Course { function: "onRoute", people: List.filled(days, 1) } }

test "a bug returns if it hits 3 people after seven clear days" with scenarios {
  courses = [
    Course { function: "readPolicy", people: [1, 0, 0, 0, 0, 0, 0, 0, 3] },
    Course { function: "formatSize", people: [0, 1, 0, 0, 0, 0, 0, 0, 4] },
    Course { function: "DiskRow", people: [1, 0, 0, 0, 0, 0, 0, 0, 2] },
    Course { function: "BucketRow", people: [0, 0, 0, 0, 0, 0, 0, 0, 5] },
    steady_bug(9),
  ]
  expected = """
    Console errors on 2027-01-09 (UTC)
    15 reports in 5 groups, 5 users affected, 1,000 sessions

    GROUP             STATUS     USERS  REPORTS  PER 1K  USUAL  FIRST IN  FIXED IN  WHERE
    {id_8}  new            5        5    5.00      -  r1        -         BucketRow (src/a.ts)
    {id_5}  ongoing        4        4    4.00   0.14  r1        -         formatSize (src/a.ts)
    {id_1}  returning      3        3    3.00   0.00  r1        -         readPolicy (src/a.ts)
    {id_7}  ongoing        2        2    2.00   0.00  r1        -         DiskRow (src/a.ts)
    {id_4}  ongoing        1        1    1.00   1.00  r1        -         onRoute (src/a.ts)

    """
  with_folder(Folder { sessions: [1000; 9], courses }, () => {
    expect run_command("report in") == CommandResult { stdout: expected }
  })
}

test "a report with no user spoils a clear week, and isn't one of the 3 people" with scenarios {
  courses = [
    Course { function: "readPolicy", people: [0, 0, 0, 0, 0, 0, 0, 0, 3], no_user: [1] },
    Course { function: "formatSize", people: [1, 0, 0, 0, 0, 0, 0, 0, 4], no_user: [0, 0, 0, 1] },
    Course {
      function: "DiskRow",
      people: [1, 0, 0, 0, 0, 0, 0, 0, 2],
      no_user: [0, 0, 0, 0, 0, 0, 0, 0, 3],
    },
    Course { function: "onRoute", people: [], no_user: List.filled(9, 1) },
  ]
  expected = """
    Console errors on 2027-01-09 (UTC)
    13 reports in 4 groups, 4 users affected, 1,000 sessions

    GROUP             STATUS     USERS  REPORTS  PER 1K  USUAL  FIRST IN  FIXED IN  WHERE
    {id_5}  ongoing        4        4    4.00   0.00  r1        -         formatSize (src/a.ts)
    {id_1}  returning      3        3    3.00   0.00  r1        -         readPolicy (src/a.ts)
    {id_7}  ongoing        2        5    2.00   0.00  r1        -         DiskRow (src/a.ts)
    {id_4}  ongoing        0        1    0.00   0.00  r1        -         onRoute (src/a.ts)

    """
  with_folder(Folder { sessions: [1000; 9], courses }, () => {
    expect run_command("report in") == CommandResult { stdout: expected }
  })
}

fn bug_back_on_ninth() -> Course {
  Course { function: "readPolicy", people: [1, 0, 0, 0, 0, 0, 0, 0, 3] }
}

test "a day with no reports at all isn't a clear day" with scenarios {
  var steady = steady_bug(9)
  steady.people[each(2..=8) - 1] = 0
  expected = """
    Console errors on 2027-01-09 (UTC)
    4 reports in 2 groups, 3 users affected, 1,000 sessions

    GROUP             STATUS   USERS  REPORTS  PER 1K  USUAL  FIRST IN  FIXED IN  WHERE
    {id_1}  ongoing      3        3    3.00   0.00  r1        -         readPolicy (src/a.ts)
    {id_4}  ongoing      1        1    1.00   1.00  r1        -         onRoute (src/a.ts)

    """
  with_folder(Folder { sessions: [1000; 9], courses: [bug_back_on_ninth(), steady] }, () => {
    expect run_command("report in") == CommandResult { stdout: expected }
  })
}

test "a day whose sessions are 0 or missing isn't a clear day" with scenarios {
  day = each(2..=8)
  var sessions = [1000; 9]
  sessions[day - 1] = 0
  expected = """
    Console errors on 2027-01-09 (UTC)
    4 reports in 2 groups, 3 users affected, 1,000 sessions

    GROUP             STATUS   USERS  REPORTS  PER 1K  USUAL  FIRST IN  FIXED IN  WHERE
    {id_1}  ongoing      3        3    3.00   0.00  r1        -         readPolicy (src/a.ts)
    {id_4}  ongoing      1        1    1.00   1.00  r1        -         onRoute (src/a.ts)

    """
  with_folder(Folder { sessions, courses: [bug_back_on_ninth(), steady_bug(9)] }, () => {
    expect run_command("report in") == CommandResult { stdout: expected }

    totals = scenarios.read_file("in/sessions.csv") else panic("it was just written")
    write_file("in/sessions.csv", totals.replace("{january(day)},0\n", ""))
    expect run_command("report in") == CommandResult { stdout: expected }
  })
}

test "only the seven days before need sessions, and a bug is back for just one day" with scenarios {
  sessions = [1000, 0, 1000, 1000, 1000, 1000, 1000, 1000, 1000, 0, 1000]
  courses = [
    Course { function: "readPolicy", people: [1, 0, 0, 0, 0, 0, 0, 0, 0, 3, 3] },
    Course { function: "onRoute", people: [1, 0, 1, 1, 1, 1, 1, 1, 1, 1, 1] },
  ]
  day_back = one_line("""
    \{"day":"2027-01-10","users":3,"reports":4,"sessions":null,"groups":[
    \{"id":"{id_1}","status":"returning","users":3,"reports":3,
    "users_per_1000_sessions":null,"usual_users_per_1000_sessions":0,
    "first_seen":"2027-01-01T12:00:00.000Z","first_release":"r1","fixed_in":null,
    "message":"","trace":["readPolicy (src/a.ts)"]},
    \{"id":"{id_4}","status":"ongoing","users":1,"reports":1,
    "users_per_1000_sessions":null,"usual_users_per_1000_sessions":1,
    "first_seen":"2027-01-01T12:00:00.000Z","first_release":"r1","fixed_in":null,
    "message":"","trace":["onRoute (src/a.ts)"]}]}
    """)
  day_after = """
    Console errors on 2027-01-11 (UTC)
    4 reports in 2 groups, 3 users affected, 1,000 sessions

    GROUP             STATUS   USERS  REPORTS  PER 1K  USUAL  FIRST IN  FIXED IN  WHERE
    {id_1}  ongoing      3        3    3.00   0.00  r1        -         readPolicy (src/a.ts)
    {id_4}  ongoing      1        1    1.00   1.00  r1        -         onRoute (src/a.ts)

    """
  stderr = "error-groups: warning: sessions.csv has no sessions for 2027-01-10, so there are no rates for it\n"
  with_folder(Folder { sessions, courses }, () => {
    expect run_command("report in --day 2027-01-10 --json")
      == CommandResult { stdout: "{day_back}\n", stderr }
    expect run_command("report in") == CommandResult { stdout: day_after }
  })
}

// Every day up to January 9 is on record.
fn nine_days_with(reports: [Report]) -> Folder {
  Folder { sessions: [1000; 9], reports, courses: [steady_bug(9)] }
}

test "a merged group's members count together toward a return" with scenarios {
  reports = [
    sent(1, "a", "r1", "123"),
    sent(9, "a", "r2", "123"),
    sent(9, "b", "r2", "123"),
    sent(9, "b", "r2", "12"),
    sent(9, "c", "r2", "12"),
  ]
  expected = """
    Group       {id_123}
    Where       readPolicy (src/a.ts)
    Message     Oops
    Status      returning on 2027-01-09
    That day    3 users, 4 reports
    Per 1k      3.00 (usual: 0.00)
    First seen  2027-01-01T12:00:00.000Z
    First in    r1
    Fixed in    -
    Merged      {id_12}  readPolicy (src/a.ts)
    Trace       readPolicy (src/a.ts)
                walkFolders (src/a.ts)
                PolicyPage (src/a.ts)

    """
  with_folder(nine_days_with(reports), () => {
    write_file("in/merges.csv", merges_file([(id_12, id_123)]))
    expect run_command("show in {id_12}") == CommandResult { stdout: expected }
    expect run_command("show in {id_12} --json").stdout.contains(`"status":"returning"`)
  })
}

test "a return needs every member clear and a listed release, but after a fix, not 3 people"
    with scenarios {
  unlisted = [sent(1, "a", "r1", "")] + ["a", "b", "c"].map(user => sent(9, user, "dev", ""))
  merged = [sent(1, "a", "r1", "5"), sent(5, "a", "r1", "6")]
    + ["a", "b", "c", "d"].map(user => sent(9, user, "r1", "5"))
  fixed = [sent(1, "a", "r1", "7"), sent(9, "a", "r2", "7"), sent(9, "b", "r2", "7")]
  expected = """
    Console errors on 2027-01-09 (UTC)
    10 reports in 4 groups, 5 users affected, 1,000 sessions

    GROUP             STATUS     USERS  REPORTS  PER 1K  USUAL  FIRST IN  FIXED IN  WHERE
    {id_5}  ongoing        4        4    4.00   0.14  r1        -         formatSize (src/a.ts)
    {id_no_calls}  ongoing        3        3    3.00   0.00  r1        -         no stack: Oops
    {id_7}  returning      2        2    2.00   0.00  r1        r2        DiskRow (src/a.ts)
    {id_4}  ongoing        1        1    1.00   1.00  r1        -         onRoute (src/a.ts)

    """
  stderr = "error-groups: warning: releases.csv doesn't list dev, whose traces are untranslated\n"
  with_folder(nine_days_with(unlisted + merged + fixed), () => {
    write_file("in/merges.csv", merges_file([(id_6, id_5)]))
    write_file("in/fixes.csv", "group,release\n{id_7},r2")
    expect run_command("report in") == CommandResult { stdout: expected, stderr }
  })
}

test "one report from a listed release is enough, even if it has no user" with scenarios {
  unlisted = ["a", "b", "c"].map(user => sent(9, user, "dev", ""))
  reports = [sent(1, "a", "dev", ""), sent(9, "", "r1", "")] + unlisted
  with_folder(nine_days_with(reports), () => {
    expect run_command("show in {id_no_calls}").stdout.contains("Status      returning ")
  })
}

test "releases older than a fix don't bring a bug back, even after a clear week" with scenarios {
  fixes = each("{id_123},r3", "{id_12},r3", "{id_123},r1\n{id_12},r3")
  back = ["a", "b", "c"].map(user => sent(9, user, "r2", "123"))
  with_folder(nine_days_with([sent(1, "a", "r1", "12")] + back), () => {
    write_file("in/merges.csv", merges_file([(id_12, id_123)]))
    expect run_command("show in {id_123}").stdout.contains("Status      returning ")

    write_file("in/fixes.csv", "group,release\n{fixes}")
    expect run_command("show in {id_123}").stdout.contains("Status      ongoing ")
  })
}
