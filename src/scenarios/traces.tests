// How the tables and framework.txt turn a stack into a trace.
import json
import server/scenarios { run_command, write_file }
import ../reports { Report }
import ../samples { releases_file }
import ./console { Folder, id_1, sent, stack_at, symbols_header, with_folder }

// Runs the report, and gives each group's trace on one line, in the ranking's order.
fn ranked_traces() -> List<Text> {
  outcome = run_command("report in --json")
  expect outcome.exit_code == 0
  json.decode<Traces>(outcome.stdout).groups.map(group => group.trace.join(", "))
}

data Traces { groups: List<Trace> }
data Trace { trace: List<Text> }

Traces is json.Json

test "a release with no table never borrows another's" with scenarios {
  reports = ["r1", "r4", "../symbols/r1"].map(release => sent(1, "ann", release, "1"))
  with_folder(Folder { sessions: [1000], reports }, () => {
    write_file("in/releases.csv", "{releases_file}\nr4,2026-12-04T00:00:00Z")
    outcome = run_command("report in")
    expect outcome.exit_code == 0 and outcome.stdout.contains("3 reports in 3 groups")
    expect outcome.stdout.count("app.js:1:5") == 2
    expect outcome.stderr.lines() == [
      "error-groups: warning: symbols/r4.csv is missing, so that release's traces are untranslated",
      "error-groups: warning: releases.csv doesn't list ../symbols/r1, whose traces are untranslated",
    ]
  })
}

test "releases and users whose names are nearly alike are kept apart" with scenarios {
  names: List<Text> = ["v1.0", "V1.0", "v1.0+2", "v1.0-rc", "v1.0.0", "v1.00", "1.0", "v1.0.csv"]
  folder = Folder { sessions: [1000], reports: names.map(name => sent(1, name, name, "1")) }
  with_folder(folder, () => {
    var releases = "release,released_at\n"
    for at, name in names {
      releases.add("{name},2026-12-01T00:00:0{at}Z\n")
      write_file("in/symbols/{name}.csv", "{symbols_header}app.js,1,1,1,9,save,{name}.ts")
    }

    write_file("in/releases.csv", releases)
    expect ranked_traces().sorted() == names.map(name => "save ({name}.ts)").sorted()
    expect run_command("report in").stdout.contains(", {names.size} users affected")
  })
}

test "a long trace is printed whole, and warned of even if it has no user" with scenarios {
  places = List.filled_by(30, at => "b.js:1:{at + 1}")
  report = Report { ..sent(1, "", "r1", ""), stack: stack_at(places) }
  with_folder(Folder { sessions: [1000], reports: [report] }, () => {
    expect ranked_traces() == [places.join(", ")]
    expect run_command("report in").stderr.contains("1 group can't be matched")
  })
}

test "a return that an incomplete table hides is warned of" with scenarios {
  reports = [sent(1, "ann", "r1", "1"), sent(2, "ann", "r2", "1")]
  with_folder(Folder { sessions: [1000; 2], reports }, () => {
    write_file("in/fixes.csv", "group,release\n{id_1},r2")
    write_file("in/symbols/r2.csv", symbols_header)
    outcome = run_command("report in")
    expect outcome.exit_code == 0 and outcome.stdout.contains(" new ")
    expect outcome.stderr.lines() == [
      "error-groups: warning: 1 group can't be matched across releases, since the tables lack positions in https://c.example/app.js",
    ]
  })
}

table Place    | text: Str {
  covered      | "app.js:1:5"
  gap          | "app.js:70:7"
  other_script | "b.js:1:5"
  framework    | "node_modules/c.js:1:5"
}

test "there's a warning just when one of that day's bugs is split between two releases" (
  earlier: List<Place>,
  today: List<Place>,
) with scenarios {
  reports = ["r1", "r2"].flat_map(release => {
    [(1, earlier), (2, today)].map(((day, places)) => {
      Report {
        ..sent(day, "ann", release, ""),
        stack: stack_at(places.map(place => "{place.text}")),
      }
    })
  })

  with_folder(Folder { sessions: [1000; 2], reports }, () => {
    write_file("in/symbols/r2.csv", "{symbols_header}app.js,1,1,1,80,readPolicy,src/a.ts")
    is_split = ranked_traces().size > 1
    expect run_command("report in").stderr.contains("2 groups can't be matched") == is_split
    expect is_split or run_command("report in").stderr == ""
  })
}

test "framework.txt takes the place of the default pattern" with scenarios {
  rows = """
    app.js,1,1,1,9,save,a.ts
    app.js,2,1,2,9,grid,vendor/b.ts
    app.js,3,1,3,9,run,node_modules/c.js
    """
  with_folder(Folder { sessions: [1000], reports: [sent(1, "ann", "r1", "123")] }, () => {
    write_file("in/symbols/r1.csv", "{symbols_header}{rows}")
    expect ranked_traces() == ["save (a.ts), grid (vendor/b.ts)"]
    write_file("in/framework.txt", "vendor/*")
    expect ranked_traces() == ["save (a.ts), run (node_modules/c.js)"]
    write_file("in/framework.txt", "")
    expect ranked_traces() == ["save (a.ts), grid (vendor/b.ts), run (node_modules/c.js)"]
  })
}

test "a script with no table splits a bug by release, until a pattern matches its URL"
    with scenarios {
  widget = "https://other.example/widget.js?v=2:1:7"
  reports = [
    Report { ..sent(1, "ann", "r1", ""), stack: stack_at(["app.js:1:5", widget]) },
    Report { ..sent(1, "bob", "r2", ""), stack: stack_at(["app.js:2:5", widget]) },
  ]
  with_folder(Folder { sessions: [1000], reports }, () => {
    split = "readPolicy (src/a.ts), https://other.example/widget.js:1:7"
    expect ranked_traces() == [split, split]
    write_file("in/framework.txt", "https://other.example/*.js")
    expect ranked_traces() == ["readPolicy (src/a.ts)"]
  })
}

test "a pattern isn't matched with the URL of a translated frame" with scenarios {
  stack = stack_at(["app.js:1:5", "app.js:90:9", "b.js:1:1"])
  report = Report { ..sent(1, "ann", "r1", ""), stack }
  with_folder(Folder { sessions: [1000], reports: [report] }, () => {
    write_file("in/framework.txt", "app.js")
    expect ranked_traces() == ["readPolicy (src/a.ts), b.js:1:1"]
  })
}
