# Reviews

## 2027-01-08, of d6e6df9

I ran the built program on:
- 2,500 generated folders, against a separate model written from README.md. They had merges, fixes, lost
  days, reports with no user and time zones. Every ranking, status and suggestion agreed.
- Odd text and times, a 300 MB line, and files that were empty, cut short, doubled or broken links.
- Hand-written Chrome, Firefox and Safari stacks, with quoted stacks, `eval`, wasm and overflows. None
  came from a real browser.
- 100,000 groups, also merged as a chain and as a star (about 1 second each), and 100 releases with
  100,000 functions each (4 seconds, 1.2 GB).

Nothing panicked or was slow. Below, every day has 1,000 sessions, and releases are listed and have
tables unless it says otherwise.

### Bugs

**1. Unrelated errors with no stack are one group, if each message has a digit and no space.**
- Input: with empty stacks, ann reports `{"code":403,"error":"PermissionDenied"}` from r1. Its group is
  recorded as fixed in r2. The next day, bob reports `{"code":429,"error":"QuotaExceeded"}` from r2.
  `无法删除S3存储桶` ("can't delete the S3 bucket") and `EC2实例启动失败` ("the EC2 instance failed to
  start") do the same.
- Right: bob's error is a new group. NOTES.md ignores each *word* with a digit, and these messages differ
  in their other words. README.md's "When different bugs are one group" doesn't have this case.
- Seen: all four messages are group `ddd6484d7541068e`, shown as `no stack: #`. It's **returning**, and
  `show` gives only ann's message, so bob's error appears nowhere. There's no warning.

**2. A day whose reports are missing counts as a day without the bug, for USUAL and fading.**
- Input: a bug hits 20 people on each of January 13 to 18, and 4 on the 20th. The 19th is in
  sessions.csv, but has no report in any group.
- Right: fading, with USUAL 20.00, as it is when the 19th is left out of sessions.csv too. Rule 15 in
  NOTES.md says "A day whose reports or sessions are missing never counts as a day without the bug."
- Seen: **ongoing**, with USUAL 17.14, and no warning. With the 14th to the 19th missing, a steady 20
  people a day shows PER 1K 20.00 against USUAL 2.86, like a sevenfold rise.
- The rule comes from the ticket for the clear week, which also forbade changing other answers. If the
  owner meant it for the clear week alone, it's rule 15's wording that is wrong.

**3. Framework frames inside its cycle can split a stack overflow between browsers.**
- Input: `a`, `b` and `c` are the console's, and `x` is in node_modules. Innermost first, Chrome sends
  `b c a x b x a x b x` with "Maximum call stack size exceeded". Firefox sends `b c` and then `a x b x`
  repeated up to 128 frames, with "too much recursion".
- Right: one group. Rule 5 says that framework frames make no difference, and README.md's exception
  doesn't apply: the cycle shows twice, and the last calls, `b c`, are under a quarter of the frames.
  Without `x`, `b c a b a b a b a b` does share Firefox's group.
- Seen: two groups of one person each, with the traces `a, b, c` and `a, b`, and no warning. `suggest`
  leaves overflows out, so it won't point to them.

### For the owner to decide

Each of these follows a rule or a limit that's written down, but could mislead whoever reads the report.
- **An incomplete table can fake a clear week, with no warning.** A bug hits 30 people on each of nine
  days, from r1, then r2 for seven days, then r3. If r2's table lacks its script, it's "returning" on the
  last day, and its untranslated twin is "fading". The warning only covers the chosen day's reports.
- **One report makes a day count.** If only one unrelated report has arrived today, a bug that hits 30
  people daily is "fading", with no warning. One on each of the seven days likewise makes a clear week.
- **A recorded fix hides a return after a clear week.** A bug that hit 30 people, none for seven days and
  then 40 from r1 is "returning". With a fix in r3, it's "ongoing". This is NOTES.md's open question.
- **With no stack, numbers never tell errors apart, and wording always does.** "Request failed with status
  code 403" and "… 500" are one group, and one marks the other as returning. Each browser's wording of a
  failed `fetch` is its own group. README.md's lists of such limits have neither.
- **One report can mark a fixed bug as returning,** even with no user, and anyone can send one.
- **A file of reports that's there twice doubles REPORTS,** with no warning. USERS stays right.

## 2027-01-08, of 72ab9ef

The code is the same as above, so those bugs stand. Looking where that review didn't, I ran the built
program on:
- CSV files with no header, swapped or extra columns, stray quotes, other separators, line endings and
  encodings. Also odd arguments and release names, control codes, and unusual JSON. Each was read
  rightly, or refused with a message.
- 200 generated folders, each run again with its reports shuffled and split between files. Rankings and
  suggestions were the same.
- 2,340 overflows, with cycles of 1 to 8 functions at each phase, cut at 10 to 200 frames.
- Messages that resemble frames or overflows, and the patterns in framework.txt.
- 50,000 files, a million people in a group, and 100,000 unlisted releases (under 2 seconds each), and
  reports that are large in two fields at once.
- A file replaced or rotated during a run, and one input folder inside another.

My stacks were hand-written too. Below, they're innermost first, and each letter is one of the console's
functions, in the tables of r1 and r2.

### Bugs

**1. One report of 430 KB takes 11 GB of memory.**
- Input: beside an ordinary report, one whose `release` is 200,000 `v`s, and whose `stack` is the 20,000
  lines `@a:1:1` to `@a:1:20000`.
- Right: a few megabytes, at once. With the release `vv`, it takes 15 MB and under 0.1 seconds. As
  test/hostile.sh says, "Anyone can send a report, so no single one may hold up the built program".
- Seen: 11,464 MB and 16 seconds. Half the size takes 2,869 MB, and a quarter 722 MB. At that rate 1 MB
  would need about 60 GB, which I didn't try. Twenty such reports of 58 KB each take 2,875 MB, so a
  collector's limit of 64 KB wouldn't stop it. Reports are kept, so each later day's run reads them too.

**2. An error that only quotes "Maximum call stack size exceeded" is grouped as a stack overflow.**
- Input: the console passes on a server's error, from two levels down a tree. From r1, ann sends `a c c d`
  with "Save failed: Maximum call stack size exceeded". Its group is recorded as fixed in r2. The next
  day, from r2, bob sends `b c c e` with "Invoke failed: Maximum call stack size exceeded".
- Right: bob's is a new group, `b, c, e`, as it is with "Invoke failed: timeout". Neither stack overflowed,
  and they differ in both the function that threw and its caller. NOTES.md says that the message doesn't
  affect the group, and a test says "only a browser's own words make an error a stack overflow".
- Seen: one group, "stack overflow in c", which is **returning**, with no warning. `show` has only ann's
  message and the frame `c`, so bob's error appears nowhere.
- It splits a bug too, against rule 5. With ann's message, `a c c d` and `a c d` are two groups, and
  `suggest` doesn't join them. With "Save failed: timeout", they're one.

**3. A framework.txt of 100 lines makes a run take minutes.**
- Input: two million reports, as in README.md, each with the same ten frames. framework.txt names 100
  packages, from `*node_modules/p0/*` to `*node_modules/p99/*`.
- Right: seconds, since there are only ten sources to match. With one pattern, it takes 6.
- Seen: 114 seconds. The answer is right.

**4. A built-in function's frame is kept if Firefox gives its place as `self-hosted`.**
- Input: Chrome sends `a b` from r1, and its group is recorded as fixed in r2. From r2, Firefox sends the
  same with the line `next@self-hosted:1154:9` between the two. Firefox usually hides such frames, and I
  had no browser to see how often it sends them.
- Right: one group, returning. NOTES.md says that frames of built-in functions are dropped.
- Seen: a second group, marked **new**, with the warning "the tables lack positions in self-hosted".

**5. If Chrome's stack has no frames, a line of its message can be read as one.**
- Input: the messages `Backup failed\nat 10:30:00`, `Session expired\nat 10:30:00` and
  `Backup failed\nat 10:31:00`. Each stack is just `Error: ` and the message.
- Right: the two backups are one group, and the session is another. NOTES.md says that lines which repeat
  the message aren't frames, and that a report with no frames goes by its message.
- Seen: the first backup and the session are one group, at `10:30:0`, and the other backup is at
  `10:31:0`. The warning is "the tables lack positions in 10".

### For the owner to decide

Each of these follows a rule or a limit that's written down, or has no rule. None gives a warning.
- **A hotfix of an old branch marks a bug as returning.** With a fix in 4.9, one error from a 4.8.1 that
  shipped after it is enough. README.md says so, but SPEC.md's "older than a fix" may mean the version.
- **Chrome's ten frames can hide a return.** Firefox sends `a b`, eight framework frames and `c`, and that
  group is fixed in r2. From r2, Chrome's cut stack is "new". `suggest` does find it.
- **A browser extension's own error can mark a bug as returning,** if the console's `a b` called it and
  `a b` has a fix. Two different WebAssembly functions that fail under `a b` are likewise one group.
- **Reports with no message and no frames are all one group,** even if one's stack is "TypeError: Failed
  to fetch" and another's is "QuotaExceededError: storage is full". One marks the other as returning.
- **A helper that's called twice joins different bugs,** as in `a g b g` and `a g c g`.
- **An overflow can still split with no framework frames.** With a cycle of `a b c d e` and the last calls
  `b p`, Chrome's `b p e a b c d e a b` isn't grouped with Firefox's 128 frames. With no `message`,
  Firefox's `a b a b …` and `b a b a …` are two groups, and Chrome's is a third.
- **A bug that has grown every day for a week can be fading.** After 1,000, 50, 60, 70, 80, 90 and 95
  people, 100 is "fading", since it isn't over twice 50.
- **One wrong clock makes a new bug returning.** It hits 3 people on its first day, and a fourth report,
  from the same release, is dated 1970, long before that release was out.
- **Whole URLs don't keep releases' scripts apart if only the query differs.** A frame in `app.js?v=1` is
  translated by a table that names `https://c.example/app.js?v=2`.
- **Sources with Windows' backslashes keep their framework frames.** `node_modules\x.js` isn't matched by
  the default pattern, by `*node_modules\*`, or even by itself as a pattern. `*node_modules\\*` works, but
  README.md doesn't say that a backslash is special.
- **A file that's rotated during a run can be left out.** If current.jsonl is renamed and made afresh
  while an earlier file is being read, its reports aren't counted, and the exit code is 0.
