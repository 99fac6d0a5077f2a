// How the tables and framework.txt turn a stack into a trace.
import json
import server/scenarios { CommandResult, run_command, write_file }
import ../reports { Report }
import ./console { Folder, id_1, id_123, id_7, sent, stack_at, symbols_header, with_folder }

// Runs the report, and gives each group's trace on one line, in the ranking's order.
fn ranked_traces() -> List<Text> {
  outcome = run_command("report in --json")
  expect outcome.exit_code == 0
  json.decode<Traces>(outcome.stdout).groups.map(group => group.trace.join(", "))
}

data Traces { groups: List<Trace> }
data Trace { trace: List<Text> }

Traces is json.Json

test "one bug is one group across browsers, releases, framework frames and recursion"
    with scenarios {
  url = "https://c.example/app.js"
  chrome = """
    TypeError: Oops
        at t ({url}?v=1:1:5)
        at Array.map (<anonymous>)
        at u ({url}?v=1:2:9)
        at r ({url}?v=1:4:5)
        at u ({url}?v=1:2:30)
        at x (chrome-extension://abc/x.js:1:2)
        at async {url}?v=1:3:5
    """
  firefox = "t@{url}:4:70\nu/<@{url}:3:5\nr@{url}:1:5\nasync*@{url}:2:5\n"
  safari = "t@{url}:4:5\nmap@[native code]\nu@{url}:3:5\n{url}:2:5"
  reports = [
    Report { ..sent(1, "a", "r1", ""), stack: chrome },
    Report { ..sent(1, "b", "r2", "", "e is null"), stack: firefox },
    Report { ..sent(1, "a", "r2", "", "null is not an object"), stack: safari },

    // These are the first bug's positions in r1, but in r2 they're other code.
    Report { ..sent(1, "c", "r2", ""), stack: "t@{url}:1:5\nt@{url}:2:5\nt@{url}:3:5" },
  ]
  r1_rows = """
    app.js,1,1,1,80,readPolicy,src/a.ts
    app.js,2,1,2,80,walkFolders,src/a.ts
    app.js,3,1,3,80,PolicyPage,src/a.ts
    app.js,4,1,4,80,render,node_modules/ui/dom.js
    """
  r2_rows = """
    app.js,1,1,1,80,render,node_modules/ui/dom.js
    app.js,2,1,2,80,PolicyPage,src/a.ts
    app.js,3,1,3,80,walkFolders,src/a.ts
    app.js,4,1,4,80,readPolicy,src/a.ts
    """
  expected = """
    Console errors on 2027-01-01 (UTC)
    4 reports in 2 groups, 3 users affected, 1,000 sessions

    GROUP             STATUS  USERS  REPORTS  PER 1K  USUAL  FIRST IN  FIXED IN  WHERE
    {id_123}  new         2        3    2.00      -  r1        -         readPolicy (src/a.ts)
    0d510b119622f5e9  new         1        1    1.00      -  r2        -         PolicyPage (src/a.ts)

    """
  with_folder(Folder { sessions: [1000], reports }, () => {
    write_file("in/symbols/r1.csv", "{symbols_header}{r1_rows}")
    write_file("in/symbols/r2.csv", "{symbols_header}{r2_rows}")
    expect run_command("report in") == CommandResult { stdout: expected }
  })
}

test "a position goes to the innermost function, in the script with the longest name"
    with scenarios {
  hits = [
    ("a", "app.js:1:20"),
    ("b", "app.js:1:30"),
    ("c", "app.js:1:25"),
    ("d", "app.js:1:25"),
    ("a", "app.js:1:19"),
    ("b", "app.js:1:31"),
    ("c", "app.js:1:80"),
    ("a", "iam/app.js:1:25"),
    ("b", "iam/app.js:1:1"),
    ("a", "app.js:1:81"),
  ]
  reports = hits.map(((user, place)) => {
    Report { ..sent(1, user, "r1", ""), stack: stack_at(["https://c.example/{place}"]) }
  })

  rows = """
    app.js,1,1,1,80,DiskRow,src/a.ts
    app.js,1,20,1,30,DiskRow/onClick,src/a.ts
    iam/app.js,1,1,1,80,readPolicy,src/a.ts
    """
  stdout = """
    Console errors on 2027-01-01 (UTC)
    10 reports in 4 groups, 4 users affected, 1,000 sessions

    GROUP             STATUS  USERS  REPORTS  PER 1K  USUAL  FIRST IN  FIXED IN  WHERE
    49c0691c4d46412b  new         4        4    4.00      -  r1        -         DiskRow/onClick (src/a.ts)
    {id_7}  new         3        3    3.00      -  r1        -         DiskRow (src/a.ts)
    {id_1}  new         2        2    2.00      -  r1        -         readPolicy (src/a.ts)
    54943fc97ddaa8e7  new         1        1    1.00      -  r1        -         https://c.example/app.js:1:81

    """
  stderr = "error-groups: warning: 1 group can't be matched across releases, since the tables lack positions in https://c.example/app.js\n"
  with_folder(Folder { sessions: [1000], reports }, () => {
    write_file("in/symbols/r1.csv", "{symbols_header}{rows}")
    expect run_command("report in") == CommandResult { stdout, stderr }
  })
}

test "a release whose table is missing has its own groups, untranslated" with scenarios {
  reports = [
    sent(1, "a", "r1", "1"),
    sent(1, "b", "r1", "1"),
    Report { ..sent(1, "c", "r2", ""), stack: stack_at(["https://c.example/app.js:1:5"]) },
  ]
  stdout = """
    Console errors on 2027-01-01 (UTC)
    3 reports in 2 groups, 3 users affected, 1,000 sessions

    GROUP             STATUS  USERS  REPORTS  PER 1K  USUAL  FIRST IN  FIXED IN  WHERE
    {id_1}  new         2        2    2.00      -  r1        -         readPolicy (src/a.ts)
    388d5ae54748d9bc  new         1        1    1.00      -  r2        -         https://c.example/app.js:1:5

    """
  stderr =
    "error-groups: warning: symbols/r2.csv is missing, so that release's traces are untranslated\n"
  with_folder(Folder { sessions: [1000], reports, releases_with_tables: ["r1"] }, () => {
    expect run_command("report in") == CommandResult { stdout, stderr }
  })
}

test "a release with no table never borrows another's" with scenarios {
  reports =
    ["r1", "r3", "../symbols/r1"].map(release => Report { ..sent(1, "ann", "r1", "1"), release })
  with_folder(Folder { sessions: [1000], reports, releases_with_tables: ["r1", "r2"] }, () => {
    outcome = run_command("report in")
    expect outcome.exit_code == 0 and outcome.stdout.contains("3 reports in 3 groups")
    expect outcome.stdout.count("app.js:1:5") == 2
    expect outcome.stderr.lines() == [
      "error-groups: warning: symbols/r3.csv is missing, so that release's traces are untranslated",
      "error-groups: warning: releases.csv doesn't list ../symbols/r1, whose traces are untranslated",
    ]
  })
}

test "releases and users whose names are nearly alike are kept apart" with scenarios {
  names: List<Text> = ["v1.0", "V1.0", "v1.0+2", "v1.0-rc", "v1.0.0", "v1.00", "1.0", "v1.0.csv"]
  folder = Folder { sessions: [1000], reports: names.map(name => sent(1, name, name, "1")) }
  with_folder(folder, () => {
    var releases = "release,released_at\n"
    for at, name in names {
      releases.add("{name},2026-12-01T00:00:0{at}Z\n")
      write_file("in/symbols/{name}.csv", "{symbols_header}app.js,1,1,1,9,save,{name}.ts")
    }

    write_file("in/releases.csv", releases)
    expect ranked_traces().sorted() == names.map(name => "save ({name}.ts)").sorted()
    expect run_command("report in").stdout.contains(", {names.size} users affected")
  })
}

test "a long trace is printed whole, and warned of even if it has no user" with scenarios {
  places = List.filled_by(30, at => "b.js:1:{at + 1}")
  report = Report { ..sent(1, "", "r1", ""), stack: stack_at(places) }
  with_folder(Folder { sessions: [1000], reports: [report] }, () => {
    expect ranked_traces() == [places.join(", ")]
    expect run_command("report in").stderr.contains("1 group can't be matched")
  })
}

test "a return that an incomplete table hides is warned of" with scenarios {
  reports = [sent(1, "ann", "r1", "1"), sent(2, "ann", "r2", "1")]
  with_folder(Folder { sessions: [1000; 2], reports }, () => {
    write_file("in/fixes.csv", "group,release\n{id_1},r2")
    write_file("in/symbols/r2.csv", symbols_header)
    outcome = run_command("report in")
    expect outcome.exit_code == 0 and outcome.stdout.contains(" new ")
    expect outcome.stderr.lines() == [
      "error-groups: warning: 1 group can't be matched across releases, since the tables lack positions in https://c.example/app.js",
    ]
  })
}

table Place    | text: Str {
  covered      | "app.js:1:5"
  gap          | "app.js:70:7"
  other_script | "b.js:1:5"
  framework    | "node_modules/c.js:1:5"
}

test "there's a warning just when one of that day's bugs is split between two releases" (
  earlier: List<Place>,
  today: List<Place>,
) with scenarios {
  reports = ["r1", "r2"].flat_map(release => {
    [(1, earlier), (2, today)].map(((day, places)) => {
      Report {
        ..sent(day, "ann", release, ""),
        stack: stack_at(places.map(place => "{place.text}")),
      }
    })
  })

  with_folder(Folder { sessions: [1000; 2], reports }, () => {
    write_file("in/symbols/r2.csv", "{symbols_header}app.js,1,1,1,80,readPolicy,src/a.ts")
    is_split = ranked_traces().size > 1
    expect run_command("report in").stderr.contains("2 groups can't be matched") == is_split
    expect is_split or run_command("report in").stderr == ""
  })
}

test "framework.txt takes the place of the default pattern" with scenarios {
  rows = """
    app.js,1,1,1,9,save,a.ts
    app.js,2,1,2,9,grid,vendor/b.ts
    app.js,3,1,3,9,run,node_modules/c.js
    """
  with_folder(Folder { sessions: [1000], reports: [sent(1, "ann", "r1", "123")] }, () => {
    write_file("in/symbols/r1.csv", "{symbols_header}{rows}")
    expect ranked_traces() == ["save (a.ts), grid (vendor/b.ts)"]
    write_file("in/framework.txt", "vendor/*")
    expect ranked_traces() == ["save (a.ts), run (node_modules/c.js)"]
    write_file("in/framework.txt", "")
    expect ranked_traces() == ["save (a.ts), grid (vendor/b.ts), run (node_modules/c.js)"]
  })
}

test "framework.txt can have comments, and patterns for both sources and URLs" with scenarios {
  stack = stack_at(["app.js:1:5", "app.js:3:5", "https://cdn.other.example/rum.js?v=2:1:500"])
  reports = [sent(1, "a", "r1", "123"), Report { ..sent(1, "b", "r1", ""), stack }]
  rows = """
    app.js,1,1,1,80,readPolicy,src/a.ts
    app.js,2,1,2,80,grid,vendor/grid.js
    app.js,3,1,3,80,render,node_modules/ui/dom.js
    """
  expected = """
    Group       860b5833c07c63d9
    Where       readPolicy (src/a.ts)
    Message     Oops
    Status      new on 2027-01-01
    That day    2 users, 2 reports
    Per 1k      2.00 (usual: -)
    First seen  2027-01-01T12:00:00.000Z
    First in    r1
    Fixed in    -
    Trace       readPolicy (src/a.ts)
                render (node_modules/ui/dom.js)

    """
  with_folder(Folder { sessions: [1000], reports }, () => {
    write_file("in/symbols/r1.csv", "{symbols_header}{rows}")
    write_file("in/framework.txt", "# Not ours\nvendor/*\n\nhttps://cdn.other.example/*.js\n")
    expect run_command("show in 860b5833c07c63d9") == CommandResult { stdout: expected }
  })
}

test "a script with no table splits a bug by release, until a pattern matches its URL"
    with scenarios {
  widget = "https://other.example/widget.js?v=2:1:7"
  reports = [
    Report { ..sent(1, "ann", "r1", ""), stack: stack_at(["app.js:1:5", widget]) },
    Report { ..sent(1, "bob", "r2", ""), stack: stack_at(["app.js:2:5", widget]) },
  ]
  with_folder(Folder { sessions: [1000], reports }, () => {
    split = "readPolicy (src/a.ts), https://other.example/widget.js:1:7"
    expect ranked_traces() == [split, split]
    write_file("in/framework.txt", "https://other.example/*.js")
    expect ranked_traces() == ["readPolicy (src/a.ts)"]
  })
}

test "a pattern isn't matched with the URL of a translated frame" with scenarios {
  stack = stack_at(["app.js:1:5", "app.js:90:9", "b.js:1:1"])
  report = Report { ..sent(1, "ann", "r1", ""), stack }
  with_folder(Folder { sessions: [1000], reports: [report] }, () => {
    write_file("in/framework.txt", "app.js")
    expect ranked_traces() == ["readPolicy (src/a.ts), b.js:1:1"]
  })
}
