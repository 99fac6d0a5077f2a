// When a report's message decides its group: with no frames, or in a stack overflow.
import server/scenarios { CommandResult, run_command, write_file }
import ../reports { Report }
import ./console { Folder, id_123, id_21, id_527, sent, with_folder }

test "errors with no stack whose messages are different JSON are different groups" with scenarios {
  reports = [
    sent(1, "a", "r1", "", `{"code":403,"error":"PermissionDenied"}`),
    sent(2, "a", "r1", "", `{"code":401,"error":"PermissionDenied"}`),
    sent(2, "b", "r2", "", `{"code":429,"error":"QuotaExceeded"}`),
    sent(2, "c", "r2", "", `{"code":429,"error":"QuotaExceeded"}`),
    sent(2, "d", "r2", "", `{"code":429,"error":"QuotaExceeded"}`),
    sent(2, "e", "r2", "", `No disk "vol-1" found`),
    sent(2, "f", "r2", "", `No disk "vol-22" found`),
  ]
  expected = [
    "Console errors on 2027-01-02 (UTC)",
    "6 reports in 3 groups, 6 users affected, 1,000 sessions",
    "",
    "GROUP             STATUS   USERS  REPORTS  PER 1K  USUAL  FIRST IN  FIXED IN  WHERE",
    `75f537ab8c8105b5  new          3        3    3.00      -  r2        -         no stack: {"code"#"error":"QuotaExceeded"}`,
    "56c1b8f2ec3d5ebc  new          2        2    2.00      -  r2        -         no stack: No disk # found",
    `de86709487e363e9  ongoing      1        1    1.00   1.00  r1        r2        no stack: {"code"#"error":"PermissionDenied"}`,
    "",
  ]
  with_folder(Folder { sessions: [1000; 2], reports }, () => {
    write_file("in/fixes.csv", "group,release\nde86709487e363e9,r2")
    expect run_command("report in") == CommandResult { stdout: expected.join("\n") }
  })
}

test "a message with few spaces or none loses only its pieces with a digit" with scenarios {
  reports = [
    sent(1, "a", "r1", "", "无法删除S3存储桶"),
    sent(1, "b", "r1", "", "无法删除logs-2027存储桶"),
    sent(1, "c", "r1", "", "无法删除logs-2027存储桶"),
    sent(1, "d", "r1", "", "无法删除logs-2027存储桶"),
    sent(1, "e", "r1", "", "EC2实例启动失败"),
    sent(1, "f", "r1", "", `Error 500: {"id":"req/a1","error":"Disk full"}`),
    sent(1, "g", "r1", "", `Error 507: {"id":"b2:x","error":"Disk full"}`),
  ]
  expected = [
    "Console errors on 2027-01-01 (UTC)",
    "7 reports in 3 groups, 7 users affected, 1,000 sessions",
    "",
    "GROUP             STATUS  USERS  REPORTS  PER 1K  USUAL  FIRST IN  FIXED IN  WHERE",
    "1e528bd6de2ad491  new         4        4    4.00      -  r1        -         no stack: 无法删除#存储桶",
    `f65c260e30a46a7b  new         2        2    2.00      -  r1        -         no stack: Error # {"id":"#","error":"Disk full"}`,
    "d28da2d774bdf849  new         1        1    1.00      -  r1        -         no stack: #实例启动失败",
    "",
  ]
  with_folder(Folder { sessions: [1000; 1], reports }, () => {
    expect run_command("report in") == CommandResult { stdout: expected.join("\n") }
  })
}

test "a message's line isn't a frame, even if the stack has no others" with scenarios {
  errors = [
    ("a", "Backup failed\nat 10:30:00"),
    ("b", "Session expired\nat 10:30:00"),
    ("c", "Backup failed\nat 10:31:00"),
  ]
  reports = errors.map(((user, message)) => {
    Report { ..sent(1, user, "r1", "", message), stack: "Error: {message}" }
  })

  expected = """
    Console errors on 2027-01-01 (UTC)
    3 reports in 2 groups, 3 users affected, 1,000 sessions

    GROUP             STATUS  USERS  REPORTS  PER 1K  USUAL  FIRST IN  FIXED IN  WHERE
    64aef516ebfb2dfd  new         2        2    2.00      -  r1        -         no stack: Backup failed at #
    ed56e7c512b21026  new         1        1    1.00      -  r1        -         no stack: Session expired at #

    """
  with_folder(Folder { sessions: [1000; 1], reports }, () => {
    expect run_command("report in") == CommandResult { stdout: expected }
  })
}

test "errors that only quote a stack overflow are grouped by their calls" with scenarios {
  reports = [
    sent(1, "a", "r1", "1223", "Save failed: Maximum call stack size exceeded"),
    sent(2, "a", "r1", "1223", "Save failed: Maximum call stack size exceeded"),
    sent(2, "b", "r1", "123", "Save failed: timeout"),
    sent(2, "c", "r1", "1223", "too much recursion in the policy"),
    sent(2, "d", "r2", "5227", "Invoke failed: Maximum call stack size exceeded"),
  ]
  expected = """
    Console errors on 2027-01-02 (UTC)
    4 reports in 2 groups, 4 users affected, 1,000 sessions

    GROUP             STATUS   USERS  REPORTS  PER 1K  USUAL  FIRST IN  FIXED IN  WHERE
    {id_123}  ongoing      3        3    3.00   1.00  r1        r2        readPolicy (src/a.ts)
    {id_527}  new          1        1    1.00      -  r2        -         formatSize (src/a.ts)

    """
  with_folder(Folder { sessions: [1000; 2], reports }, () => {
    write_file("in/fixes.csv", "group,release\n{id_123},r2")
    expect run_command("report in") == CommandResult { stdout: expected }
  })
}

test "a stack overflow is known by its whole message, or its stack's whole first line"
    with scenarios {
  words = "Maximum call stack size exceeded"
  reworded = sent(1, "e", "r1", "212121", "Save failed: {words}")
  reports = [
    sent(1, "a", "r1", "121212", "Uncaught RangeError: {words}"),
    sent(1, "b", "r1", "212121", "{words}."),
    sent(1, "c", "r1", "121212", "InternalError: too much recursion"),
    sent(1, "d", "r1", "212121", "Uncaught (in promise) RangeError: {words} "),
    Report { ..reworded, stack: reworded.stack?.replace("Error", "RangeError: {words}") },
    sent(1, "f", "r1", "212121", "Error: {words}"),
  ]
  expected = """
    Console errors on 2027-01-01 (UTC)
    6 reports in 2 groups, 6 users affected, 1,000 sessions

    GROUP             STATUS  USERS  REPORTS  PER 1K  USUAL  FIRST IN  FIXED IN  WHERE
    657fd634715d9ded  new         5        5    5.00      -  r1        -         stack overflow in readPolicy (src/a.ts)
    {id_21}  new         1        1    1.00      -  r1        -         walkFolders (src/a.ts)

    """
  with_folder(Folder { sessions: [1000; 1], reports }, () => {
    expect run_command("report in") == CommandResult { stdout: expected }
  })
}
