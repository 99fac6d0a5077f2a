// When a bug is fading, and which days make up its usual rate.
import json
import server/scenarios { CommandResult, run_command, write_file }
import ./console { Course, Folder, id_1, id_4, sent, with_folder }

test "a bug that has picked up again is ongoing" with scenarios {
  expected = """
    Console errors on 2027-01-05 (UTC)
    6 reports in 1 group, 6 users affected, 1,000 sessions

    GROUP             STATUS   USERS  REPORTS  PER 1K  USUAL  FIRST IN  FIXED IN  WHERE
    {id_1}  ongoing      6        6    6.00  13.25  r1        -         readPolicy (src/a.ts)

    """
  folder = Folder {
    sessions: [1000; 5],
    courses: [Course { function: "readPolicy", people: [50, 1, 1, 1, 6] }],
  }

  with_folder(folder, () => {
    expect run_command("report in") == CommandResult { stdout: expected }
    expect run_command("show in {id_1} --json").stdout.contains(`"status":"ongoing"`)
  })
}

test "picking up takes 3 people, and over twice the rate of a day after the worst" with scenarios {
  courses = [
    Course { function: "justTwice", people: [0, 20, 2, 4] },
    Course { function: "overTwice", people: [0, 20, 2, 5] },
    Course { function: "twoPeople", people: [0, 14, 0, 2] },
    Course { function: "threePeople", people: [0, 14, 0, 3] },
    Course { function: "lowBeforeWorst", people: [0, 1, 20, 5] },
    Course { function: "tiedWorst", people: [12, 1, 12, 4] },
    Course { function: "upForTwoDays", people: [20, 1, 4, 4] },
  ]
  expected = """
    Console errors on 2027-01-04 (UTC)
    27 reports in 7 groups, 5 users affected, 1,000 sessions

    GROUP             STATUS   USERS  REPORTS  PER 1K  USUAL  FIRST IN  FIXED IN  WHERE
    bafce6e5e5522f15  ongoing      5        5    5.00  11.00  r1        -         overTwice (src/a.ts)
    f82be288ee79aa5b  fading       5        5    5.00  10.50  r1        -         lowBeforeWorst (src/a.ts)
    18742cde494d4c70  fading       4        4    4.00  11.00  r1        -         justTwice (src/a.ts)
    84816ae06557785b  fading       4        4    4.00   8.33  r1        -         tiedWorst (src/a.ts)
    bc7b1307b63071cd  ongoing      4        4    4.00   8.33  r1        -         upForTwoDays (src/a.ts)
    6a28b86cbe5182b8  ongoing      3        3    3.00   7.00  r1        -         threePeople (src/a.ts)
    3a4b8bb618a41211  fading       2        2    2.00   7.00  r1        -         twoPeople (src/a.ts)

    """
  with_folder(Folder { sessions: [1000; 4], courses }, () => {
    expect run_command("report in") == CommandResult { stdout: expected }
  })
}

test "picking up goes by rates, and leaves out a day with no sessions" with scenarios {
  courses = [
    Course { function: "readPolicy", people: [40, 1, 0, 12] },
    Course { function: "gone", people: [5, 1, 0, 0] },
  ]
  expected = """
    Console errors on 2027-01-04 (UTC)
    12 reports in 1 group, 12 users affected, 1,000 sessions

    GROUP             STATUS  USERS  REPORTS  PER 1K  USUAL  FIRST IN  FIXED IN  WHERE
    {id_1}  fading     12       12   12.00  37.27  r1        -         readPolicy (src/a.ts)
    e411edca87863d4a  fading      0        0    0.00   5.45  r1        -         gone (src/a.ts)

    """
  with_folder(Folder { sessions: [1000, 100, 0, 1000], courses }, () => {
    expect run_command("report in") == CommandResult { stdout: expected }
  })
}

test "a bug whose reports have lost their user is ongoing" with scenarios {
  expected = """
    Console errors on 2027-01-02 (UTC)
    50 reports in 1 group, 0 users affected, 1,000 sessions

    GROUP             STATUS   USERS  REPORTS  PER 1K  USUAL  FIRST IN  FIXED IN  WHERE
    {id_1}  ongoing      0       50    0.00   5.00  r1        -         readPolicy (src/a.ts)

    """
  folder = Folder {
    sessions: [1000; 2],
    courses: [Course { function: "readPolicy", people: [5], no_user: [0, 50] }],
  }

  with_folder(folder, () => {
    expect run_command("report in") == CommandResult { stdout: expected }
    expect run_command("show in {id_1} --json").stdout
      .contains(`"status":"ongoing","users":0,"reports":50,"users_per_1000_sessions":0,`)
  })
}

test "a report with no user is a person only for fading, and only on the chosen day"
    with scenarios {
  courses = [
    Course { function: "half", people: [0, 10, 2], no_user: [0, 0, 3] },
    Course { function: "overHalf", people: [0, 10, 2], no_user: [0, 0, 4] },
    Course { function: "noUserEarlier", people: [0, 2, 1], no_user: [0, 10, 0] },
    Course { function: "noUserPicksUp", people: [14, 0, 1], no_user: [0, 0, 2] },
  ]
  expected = """
    Console errors on 2027-01-03 (UTC)
    15 reports in 4 groups, 2 users affected, 1,000 sessions

    GROUP             STATUS   USERS  REPORTS  PER 1K  USUAL  FIRST IN  FIXED IN  WHERE
    a04eb8fa26aa8f14  ongoing      2        6    2.00  10.00  r1        -         overHalf (src/a.ts)
    14364ccd38f0d211  fading       2        5    2.00  10.00  r1        -         half (src/a.ts)
    c5a6655e12cf5298  ongoing      1        3    1.00   7.00  r1        -         noUserPicksUp (src/a.ts)
    55bc463a52f22672  ongoing      1        1    1.00   2.00  r1        -         noUserEarlier (src/a.ts)

    """
  with_folder(Folder { sessions: [1000; 3], courses }, () => {
    expect run_command("report in") == CommandResult { stdout: expected }
  })
}

test "a bug is quiet on a day whose reports haven't arrived" with scenarios {
  daily = """
    Console errors on 2027-01-02 (UTC)
    0 reports in 0 groups, 0 users affected, 1,000 sessions

    """
  details = """
    Group       {id_1}
    Where       readPolicy (src/a.ts)
    Message
    Status      quiet on 2027-01-02
    That day    0 users, 0 reports
    Per 1k      0.00 (usual: 5.00)
    First seen  2027-01-01T12:00:00.000Z
    First in    r1
    Fixed in    -
    Trace       readPolicy (src/a.ts)

    """
  stderr = "error-groups: warning: there are no reports for 2027-01-02\n"

  // A later day's report makes no difference.
  folder = Folder {
    sessions: [1000; 2],
    courses: [Course { function: "readPolicy", people: [5, 0, each(0, 1)] }],
  }

  with_folder(folder, () => {
    expect run_command("report in") == CommandResult { stdout: daily, stderr }
    expect run_command("show in {id_1}") == CommandResult { stdout: details, stderr }
    expect run_command("report in --json").stdout.contains(`"groups":[]`)
    expect run_command("show in {id_1} --json").stdout.contains(`"status":"quiet"`)
  })
}

test "a day whose reports were lost isn't in the usual rate" with scenarios {
  (people, totals, rates) = each(
    ([20, 20, 20, 20, 20, 20, 0, 4], "4 reports in 1 group, 4 users", "4        4    4.00  20.00"),
    ([0, 0, 0, 4, 4, 4, 0, 2], "2 reports in 1 group, 2 users", "2        2    2.00   4.00"),
  )
  expected = """
    Console errors on 2027-01-08 (UTC)
    {totals} affected, 1,000 sessions

    GROUP             STATUS  USERS  REPORTS  PER 1K  USUAL  FIRST IN  FIXED IN  WHERE
    {id_1}  fading      {rates}  r1        -         readPolicy (src/a.ts)

    """
  folder = Folder {
    sessions: [1000; 8],
    courses: [Course { function: "readPolicy", people: people[..] }],
  }

  with_folder(folder, () => {
    expect run_command("report in") == CommandResult { stdout: expected }
  })
}

test "a bug doesn't pick up from a lost day, but one report makes that day count" with scenarios {
  courses = [
    Course { function: "readPolicy", people: [8, 8, 0, 3] },
    Course { function: "onRoute", people: [2, 0, 0, 1] },
  ]
  expected = """
    Console errors on 2027-01-04 (UTC)
    4 reports in 2 groups, 3 users affected, 1,000 sessions

    GROUP             STATUS   USERS  REPORTS  PER 1K  USUAL  FIRST IN  FIXED IN  WHERE
    {id_1}  fading       3        3    3.00   8.00  r1        -         readPolicy (src/a.ts)
    {id_4}  ongoing      1        1    1.00   1.00  r1        -         onRoute (src/a.ts)

    """
  with_folder(Folder { sessions: [1000; 4], courses }, () => {
    expect run_command("report in") == CommandResult { stdout: expected }

    write_file("in/reports/b.jsonl", json.encode(sent(3, none, "dev", "", none)))
    details = run_command("show in {id_1}").stdout
    expect details.contains("Status      ongoing ") and details.contains("(usual: 5.33)")
  })
}
