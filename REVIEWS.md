# Reviews

## 2027-01-08, of d6e6df9

I ran the built program on:
- 2,500 generated folders, against a separate model written from README.md. They had merges, fixes, lost
  days, reports with no user and time zones. Every ranking, status and suggestion agreed.
- Odd text and times, a 300 MB line, and files that were empty, cut short, doubled or broken links.
- Hand-written Chrome, Firefox and Safari stacks, with quoted stacks, `eval`, wasm and overflows. None
  came from a real browser.
- 100,000 groups, also merged as a chain and as a star (about 1 second each), and 100 releases with
  100,000 functions each (4 seconds, 1.2 GB).

Nothing panicked or was slow. Below, every day has 1,000 sessions, and releases are listed and have
tables unless it says otherwise.

### Bugs

**1. Unrelated errors with no stack are one group, if each message has a digit and no space.**
- Input: with empty stacks, ann reports `{"code":403,"error":"PermissionDenied"}` from r1. Its group is
  recorded as fixed in r2. The next day, bob reports `{"code":429,"error":"QuotaExceeded"}` from r2.
  `无法删除S3存储桶` ("can't delete the S3 bucket") and `EC2实例启动失败` ("the EC2 instance failed to
  start") do the same.
- Right: bob's error is a new group. NOTES.md ignores each *word* with a digit, and these messages differ
  in their other words. README.md's "When different bugs are one group" doesn't have this case.
- Seen: all four messages are group `ddd6484d7541068e`, shown as `no stack: #`. It's **returning**, and
  `show` gives only ann's message, so bob's error appears nowhere. There's no warning.

**2. A day whose reports are missing counts as a day without the bug, for USUAL and fading.**
- Input: a bug hits 20 people on each of January 13 to 18, and 4 on the 20th. The 19th is in
  sessions.csv, but has no report in any group.
- Right: fading, with USUAL 20.00, as it is when the 19th is left out of sessions.csv too. Rule 15 in
  NOTES.md says "A day whose reports or sessions are missing never counts as a day without the bug."
- Seen: **ongoing**, with USUAL 17.14, and no warning. With the 14th to the 19th missing, a steady 20
  people a day shows PER 1K 20.00 against USUAL 2.86, like a sevenfold rise.
- The rule comes from the ticket for the clear week, which also forbade changing other answers. If the
  owner meant it for the clear week alone, it's rule 15's wording that is wrong.

**3. Framework frames inside its cycle can split a stack overflow between browsers.**
- Input: `a`, `b` and `c` are the console's, and `x` is in node_modules. Innermost first, Chrome sends
  `b c a x b x a x b x` with "Maximum call stack size exceeded". Firefox sends `b c` and then `a x b x`
  repeated up to 128 frames, with "too much recursion".
- Right: one group. Rule 5 says that framework frames make no difference, and README.md's exception
  doesn't apply: the cycle shows twice, and the last calls, `b c`, are under a quarter of the frames.
  Without `x`, `b c a b a b a b a b` does share Firefox's group.
- Seen: two groups of one person each, with the traces `a, b, c` and `a, b`, and no warning. `suggest`
  leaves overflows out, so it won't point to them.

### For the owner to decide

Each of these follows a rule or a limit that's written down, but could mislead whoever reads the report.
- **An incomplete table can fake a clear week, with no warning.** A bug hits 30 people on each of nine
  days, from r1, then r2 for seven days, then r3. If r2's table lacks its script, it's "returning" on the
  last day, and its untranslated twin is "fading". The warning only covers the chosen day's reports.
- **One report makes a day count.** If only one unrelated report has arrived today, a bug that hits 30
  people daily is "fading", with no warning. One on each of the seven days likewise makes a clear week.
- **A recorded fix hides a return after a clear week.** A bug that hit 30 people, none for seven days and
  then 40 from r1 is "returning". With a fix in r3, it's "ongoing". This is NOTES.md's open question.
- **With no stack, numbers never tell errors apart, and wording always does.** "Request failed with status
  code 403" and "… 500" are one group, and one marks the other as returning. Each browser's wording of a
  failed `fetch` is its own group. README.md's lists of such limits have neither.
- **One report can mark a fixed bug as returning,** even with no user, and anyone can send one.
- **A file of reports that's there twice doubles REPORTS,** with no warning. USERS stays right.
