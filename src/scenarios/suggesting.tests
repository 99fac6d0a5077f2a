// The rows that `suggest` prints.
import server/scenarios { CommandResult, run_command, write_file }
import ../reports { Report }
import ./console {
  Folder, id_1, id_12, id_123, id_1234, id_123x_r1, id_123x_r2, id_5, id_57, id_57x_r1, id_57x_r2,
  id_58, merges_file, one_line, sent, with_folder,
}

fn split_bugs() -> List<Report> {
  [
    sent(1, "a", "r1", "1"),
    sent(1, "b", "r1", "12"),
    sent(2, "c", "r1", "123"),
    sent(3, "d", "r1", "123x"),
    sent(3, "e", "r2", "123x"),
    sent(3, "f", "r2", "x123"),
    sent(3, "g", "r2", "1111111111", "RangeError: Maximum call stack size exceeded"),
    sent(3, "h", "r2", "5"),
    sent(3, "i", "r2", "57"),
    sent(3, "j", "r2", "58"),
  ]
}

test "suggest prints rows for cut stacks and other sites' scripts, with the report's warnings"
    with scenarios {
  expected = """
    group,into
    {id_123x_r1},{id_123}
    {id_123x_r2},{id_123}
    {id_12},{id_123}
    {id_1},{id_123}

    """
  with_folder(Folder { sessions: [1000; 3], reports: split_bugs() }, () => {
    stderr = run_command("report in").stderr
    expect stderr.contains("3 groups can't be matched")
    expect run_command("suggest in") == CommandResult { stdout: expected, stderr }
    expect scenarios.read_file("in/merges.csv") is none

    write_file("in/merges.csv", expected)
    expect run_command("suggest in").stdout == "group,into\n"
    expect run_command("suggest in --json").stdout == "[]\n"
  })
}

test "suggest applies the existing merges, and can print JSON" with scenarios {
  expected = one_line("""
    [\{"group":"{id_123}","into":"{id_1234}"},
    \{"group":"{id_5}","into":"{id_57}"}]
    """)
  rows = [id_123x_r1, id_123x_r2, id_12, id_1].map(id => (id, id_123)) + [(id_58, id_57)]
  folder = Folder { sessions: [1000; 3], reports: split_bugs() + [sent(3, "k", "r2", "1234")] }
  with_folder(folder, () => {
    write_file("in/merges.csv", merges_file(rows))
    outcome = run_command("suggest in --json")
    expect outcome.exit_code == 0 and outcome.stdout == "{expected}\n"
  })
}

test "suggest ignores later days, and a tie goes to the smallest id" with scenarios {
  reports = [
    sent(1, "a", "r1", "57x"),
    sent(1, "b", "r2", "57x"),
    sent(1, "c", "r1", "5"),
    sent(2, "d", "r2", "58"),
  ]
  expected = """
    group,into
    {id_5},{id_57x_r2}
    {id_57x_r1},{id_57x_r2}

    """
  with_folder(Folder { sessions: [1000; 2], reports }, () => {
    outcome = run_command("suggest in --day 2027-01-01")
    expect outcome.exit_code == 0 and outcome.stdout == expected
  })
}
