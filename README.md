# error-groups

A web console sends back a flood of error reports, and many of them are one bug in different disguises.
This command groups the reports by their underlying stack trace, and ranks a day's groups by the people
that they affected. It also marks the bugs that are new, returning or fading, so you can see what to fix
first.

Build it, and run it on the folder example/:

    stet build -o tmp/error-groups
    tmp/error-groups report example

```
Console errors on 2027-01-06 (UTC)
12 reports in 5 groups, 8 users affected, 2,000 sessions

GROUP             STATUS     USERS  REPORTS  PER 1K  USUAL  FIRST IN  FIXED IN  WHERE
5ca82d8e5fd3669b  new            4        5    2.00      -  4.10      -         readPolicy (src/iam/policy.ts)
a2e06c2857c1c352  returning      2        2    1.00   0.50  4.8       4.9       formatSize (src/disks/format.ts)
7809835343e8e1c7  fading         1        3    0.50   2.00  4.8       4.9       drawCostChart (src/billing/chart.ts)
07ae23e32cac2c87  ongoing        1        1    0.50   0.25  4.8       -         no stack: Script error.
73ce9912bdd9dfd9  new            1        1    0.50      -  4.10      -         formatSize (src/disks/format.ts)
```

Each line is one group. USERS counts each person once. A report with a missing or empty user counts in
REPORTS, but not in USERS. PER 1K is users per 1,000 sessions, and USUAL is the same over the seven days
before. FIRST IN is the oldest release that the group has come from, and FIXED IN is its newest fix. A
group has the first status that fits:

| Status | Meaning |
|-|-|
| returning | That day, it came from the release of its newest fix, or from a later one. Or it has no recorded fix, and is back after a clear week. |
| new | Its first report is on that day. |
| fading | Its rate is half the usual one or less, the usual rate would have hit at least 3 people, and it hasn't picked up. |
| ongoing | It has reports that day. |
| quiet | It has none, and isn't in the ranking. |

"A clear week" and "picked up" are defined under [How a status is decided](#how-a-status-is-decided). To
know how far to trust the answers, see [What's proved, and what's tested](#whats-proved-and-whats-tested).

## What goes in the folder

The command reads one folder, and saves nothing between runs. So keep earlier days' reports there, since
they're how it knows what's new. Each CSV file begins with its column names. Times are RFC 3339, and days
are in UTC.

| File | What it holds |
|-|-|
| `reports/*.jsonl` | Each line is one report. It's a JSON object with the strings `time` and `release`, and optionally `user`, `message` and `stack` (the browser's `error.stack`). Use the time that your server received it, since browsers' clocks can be wrong. |
| `releases.csv` | Each row is a release, as `release,released_at`. |
| `sessions.csv` | Each row is a day's total, as `date,sessions`. |
| `symbols/RELEASE.csv` | This is a release's table for translating compressed positions. Each row is a function, as `script,start_line,start_column,end_line,end_column,function,source`. |
| `fixes.csv` (optional) | Each row is a group's id and a release that fixed it, as `group,release`. |
| `merges.csv` (optional) | Each row is a group's id and the id of the group that it joins, as `group,into`. |
| `framework.txt` (optional) | Each line is a pattern for files that are a framework's and not the console's. These take the place of the default, `*node_modules/*`. |

## Daily use

Each day, add the new reports and a row of sessions.csv, and run `report`. For each new release, add its
row and its table. The report is for the last day in sessions.csv, unless you pass `--day`. `--top` lists
only the first groups, and `--json` prints JSON.

    tmp/error-groups report example --day 2027-01-04 --top 2 --json

Warnings go to standard error. The command exits with 1 if it had to skip some reports (the rest are
counted), with 2 for a mistake in the command or in another file, and with 3 if output was lost.

### Looking at one group

`show` prints a group's message and its whole trace, innermost call first. It also takes `--day` and
`--json`.

    tmp/error-groups show example 5ca82d8e5fd3669b

```
Group       5ca82d8e5fd3669b
Where       readPolicy (src/iam/policy.ts)
Message     TypeError: e is null
Status      new on 2027-01-06
That day    4 users, 5 reports
Per 1k      2.00 (usual: -)
First seen  2027-01-06T10:12:00.000Z
First in    4.10
Fixed in    -
Trace       readPolicy (src/iam/policy.ts)
            walkFolders (src/iam/tree.ts)
```

### Recording a fix

You record fixes by hand. Say that release 4.11 fixes the group above. List that release, and add the
group's id to fixes.csv. This does so in a copy of the example:

    cp -R example tmp/console
    echo 4.11,2027-01-07T09:00:00Z >> tmp/console/releases.csv
    echo 5ca82d8e5fd3669b,4.11 >> tmp/console/fixes.csv
    tmp/error-groups report tmp/console --top 1

```
Console errors on 2027-01-06 (UTC)
12 reports in 5 groups, 8 users affected, 2,000 sessions

GROUP             STATUS  USERS  REPORTS  PER 1K  USUAL  FIRST IN  FIXED IN  WHERE
5ca82d8e5fd3669b  new         4        5    2.00      -  4.10      4.11      readPolicy (src/iam/policy.ts)
and 4 more groups
```

From now on, one error from 4.11 or a later release marks the group as returning. Errors from tabs that
are still on an older release never do. If it returns and you fix it again, add another row.

### Merging the groups of one bug

The last group in the first report isn't really new. It's the second one's bug, with a stack that Chrome
cut short. `suggest` prints rows for merges.csv that would join such groups, and changes no file. It also
takes `--day` and `--json`.

    tmp/error-groups suggest tmp/console

```
group,into
73ce9912bdd9dfd9,a2e06c2857c1c352
```

**Don't redirect `suggest` into merges.csv.** `>` empties the file before it's read, and `>>` repeats the
header. Copy in the rows that you want.

**Check each suggestion,** with `show`, since different bugs can begin alike. **Renames aren't
suggested,** so if a function or its file is renamed, write that row yourself. Once the row is in
merges.csv, the groups are ranked as one, and `show` takes either id:

    printf 'group,into\n73ce9912bdd9dfd9,a2e06c2857c1c352\n' > tmp/console/merges.csv
    tmp/error-groups show tmp/console 73ce9912bdd9dfd9

```
Group       a2e06c2857c1c352
Where       formatSize (src/disks/format.ts)
Message     TypeError: Cannot read properties of null (reading 'bytes')
Status      returning on 2027-01-06
That day    3 users, 3 reports
Per 1k      1.50 (usual: 0.50)
First seen  2027-01-04T10:01:00.000Z
First in    4.8
Fixed in    4.9
Merged      73ce9912bdd9dfd9  formatSize (src/disks/format.ts)
Trace       formatSize (src/disks/format.ts)
            DiskRow (src/disks/row.tsx)
```

That's all that daily use needs. The rest of this page gives the exact rules and their limits.

## How a status is decided

A day is **on record** if it has sessions above 0, and a report in some group. On any other day, there's
no telling whether a bug was gone. One report is enough, even if the rest were lost or skipped, or are
still to arrive. A day that really had no errors can't be told from one whose reports were lost.

### Returning

A release's age is its time in releases.csv, so releases form one line. A hotfix of an old branch that
ships after a fix is taken to contain that fix, so its errors mark a return.

A group with a recorded fix goes by that alone. So if it's back only from older or unlisted releases, it
isn't returning, however long it was gone. A group with no fix is **back after a clear week** if all of
these hold:
- Its first report is before that day, and it has none, with or without a user, on the seven days before.
- Each of those seven days is on record. The day itself needs no sessions.
- It hit at least 3 people that day, as USERS counts them.
- At least one of its reports that day is from a release in releases.csv.

Each day is judged by itself, so on the next one, the week before is no longer clear.

These can mark a false return:
- A bug that was only in the week's lost or skipped reports looks as if it was gone.
- So does one whose script was missing from that week's tables. The warning about such scripts only covers
  the chosen day.
- One report that a wrong clock dates long ago can make a new bug look as if it's back.
- After a fix, one report is enough, even with no user, and anyone can send one.

### Fading

USUAL, fading and picking up leave out the earlier days that aren't on record, and those before the
group's first report.

A group has **picked up** if it hit at least 3 people that day, at more than twice the rate of any one
day after its worst. Only the days in its usual rate count. The worst is the one with the highest rate,
or the latest of those that tie. So with the same sessions each day, 20, 2 and then 4 people is fading,
but 20, 2, 5 and 20, 1, 4, 4 aren't. A slow rise after a spike, as in 1,000, 50, 70, 90, 100, is still
fading.

In deciding whether a group is fading or has picked up, each of its reports that day with **a missing or
empty user** counts as one more person. It doesn't on earlier days, in the users and rates that are
printed, or in the ranking's order. So one signed-out person who sends many reports can keep a bug from
fading.

On **a day with no reports at all,** every group is quiet, and there's a warning. Once the day is on
record, a group with no reports can fade.

## The rules of merging

- Rows chain, in any order: A into B and B into C make one group, with id C. It's treated as if all its
  members' reports had one trace, and a fix under any member's id is the group's. Groups that
  merges.csv doesn't name aren't affected.
- Its trace and WHERE are C's. If C has no reports up to the chosen day, they're those of the member
  with the smallest id that has some.
- "Merged" lists the members other than C that have reports. In JSON, their ids are the group's last
  field, `merged`. With no such members, both are left out.
- A repeated row is harmless, and an id with no reports gets a warning. A malformed id, one id merged
  into two, or a loop stops the run with exit code 2.

Suggestions use all reports up to the chosen day, with the existing merges applied. A trace's
**outline** is its translated frames, innermost first. A trace that's shown as a stack overflow, has no
frames or begins with an untranslated one has none. An outline is **full** if no longer one begins with
it, and its **owner** is the group of its earliest report, or on a tie, the one with the smallest id. A
group is suggested for another if that one owns every full outline that equals or begins with any of its
members' outlines. So a cut stack that fits two bugs gets no suggestion.

## The details of the input

A report whose `release` is over 255 bytes is skipped like any faulty line, with a warning that leaves
out the name, and exit code 1. That's so even if releases.csv lists the name, which it may. A report's
other fields have no limit.

A file of reports that's there twice doubles REPORTS, though not USERS. One that's rotated during a run
can be left out. Neither gets a warning.

In a table of symbols, `script` is the script's URL, or what follows any of its slashes. A query or
fragment is ignored. Positions count from 1, and include both ends. Functions may nest, and the
innermost wins. A function is known by its name and source, so give anonymous ones different names,
such as `DiskRow/onClick`.

A pattern in framework.txt is matched with the whole of a frame's source, or if it's untranslated, of its
URL without a query or fragment. `*` matches any text, `?` matches one character, and a backslash makes
the next character literal. So sources with Windows' backslashes aren't matched by the default, and need
`*node_modules\\*`. A line that begins with `#` is a comment. Changing the patterns can change groups' ids.

Two million reports (1.3 GB) in 1,000 groups took 11 seconds and 72 MB. Memory grows with the tables,
the groups, and the people in each group on each day. Each pattern is tried on each frame, so with 100
patterns, two million reports took 114 seconds, against 6 with one.

## How reports are grouped

Each position in a stack is translated into a function, with the table of the release that sent it. The
frames of the framework, built-in functions and `eval` are dropped, and recursion is collapsed. What's
left is the report's **trace**. Reports with the same trace are one group, whatever the browser, release,
framework frames or depth of recursion.

### When the message matters

**A report with no frames** is grouped by its message, in which each word with a digit becomes `#`. If a
word has `":` or a character outside ASCII, it's first cut into pieces at its double quotes and at those
characters. They're kept, and only each piece with a digit becomes `#`. Only 0 to 9 are digits, and only
ASCII white space ends a word.

| Message | Grouped by |
|-|-|
| `No disk "vol-1" found` | `No disk # found` |
| `{"code":403,"error":"PermissionDenied"}` | `{"code"#"error":"PermissionDenied"}` |
| `无法删除S3存储桶` | `无法删除#存储桶` |

**A stack that's only an error's type, `: ` and the report's whole message** has no frames, even if a line
looks like one, as `at 10:30:00` does. But a message that's a copy of the whole stack, type and all, can't
show where the frames begin. There, such a line is still read as a frame, as it is if the message is
missing or reworded.

**A stack overflow** is grouped by the functions in its cycle. A report is one only if its whole message,
or its stack's whole first line, ignoring white space at either end, is these in order:
- optionally `Uncaught ` or `Uncaught (in promise) `
- optionally `RangeError: ` or `InternalError: `
- `Maximum call stack size exceeded` or `too much recursion`
- optionally a full stop.

So `Save failed: too much recursion` is an ordinary error, and so is a real overflow that's been reworded
in both places. An error that passes on another's words with nothing added, in its message or on its
stack's first line, is still taken for an overflow.

**Some ids have changed.** Earlier versions lacked the three rules above on pieces of words, stacks with
no frames and quoted overflows. Reports that those rules regroup have the ids of what they're now grouped
by, so **record their fixes and merges again,** under the new ids. There's only a warning if an old id has
no reports left. Every other id is the same.

### When one bug is still several groups

In these cases, each extra group has its own id, people and fixes. So until you merge them, the bug may
rank too low, or come back as "new" and not as "returning".

- **A script or a position that no table covers,** such as another site's script. Its frames are kept
  untranslated, since they may be all that tells two bugs apart. They only match the same position in the
  same release, so a bug with one on its stack is a new group in each release, and its return in a later
  one isn't marked. If its URL varies, as a `blob:` or a page's own does, it's a group for each URL. A
  warning names such scripts. Add them to the tables, or put their URLs in framework.txt along with
  `*node_modules/*`.
- **A stack that the browser cut short.** Chrome keeps 10 frames, counting the framework's and each
  level of a recursion. If that loses one of the console's own callers, the report doesn't match the
  whole stack, or one that was cut elsewhere. Have the console raise `Error.stackTraceLimit`.
- **A stack overflow whose frames don't show its cycle plainly.** They have to show it repeating, and
  the calls in which the stack ran out can pass for part of it if they fill over a quarter of them. A
  cycle that's all the framework's is only seen if none of the console's frames is on the stack.
- **A stack overflow with framework frames in its cycle.** They can leave too few of the console's in
  Chrome's ten, so that it doesn't match Firefox's. You have to write that merge yourself.
- **A stack overflow from Firefox or Safari with no `message`.** It's taken for an ordinary error.
- **Firefox's `self-hosted` frames.** They're kept, unlike other built-in functions', and warned of like
  a script that no table covers. Add `self-hosted` to framework.txt.
- **A recursion that also passes through the function that threw,** or another between it and the
  recursion. Different routes through that recursion can leave different traces, so `list, walk, list,
  object, walk` isn't grouped with `list, walk`.
- **Callers beyond an `await`.** They're kept, so a stack without them doesn't match one that has them.
- **A stack that's all framework frames.** They're kept, so they have to match.
- **An error with no frames, whose message varies** by browser or language, or has a name or an id with
  no digit. So does an id's part that's outside ASCII, or cut off from its digits, as in `résumé-1.pdf`.
- **A message that quotes another error's stack, if the report doesn't have it whole.** Chrome puts the
  message in `error.stack`, and only the report's `message` shows where it ends. If that's missing, cut
  or reworded, the quoted frames join the trace there, and not in other browsers.
- **A message that's just the first lines of its own stack,** in Chrome. The frames in those lines are
  taken for a part of the message, and left out of the trace. So the report may even join the group of a
  bug in its caller. Send the error's own message.
- **A stack whose first ": " is in a line below its frames,** such as `Caused by: offline`. If the report's
  message is `offline` or `Save failed: offline`, the frames above that line are lost.
- **A Safari frame with no name, whose URL has `@https://` in it,** or an @ before another scheme. What's
  before the @ is taken for a name, and only the rest for the URL. So a table or a pattern that gives the
  whole URL misses it, and untranslated, it doesn't match the same frame from another browser.

### When different bugs are one group

Their people are added together, and one of them can mark the other as returning.

- **They throw in the same function, with the same callers.** The message, the error's type and the
  position inside the function don't count.
- **They have no frames, and their messages differ only in words or pieces with a digit,** as `status 403`
  and `status 500` do, or `{"code":403}` and `{"code":429}`. An ASCII word with no `":`, such as
  `code=403&error=Denied`, is never cut. Reports with no frames and no message are all one group.
- **They differ only between two calls of one helper,** which looks like recursion, as `assert, guard,
  saveDisk, guard` and `assert, guard, deleteUser, guard` do. Add the helper's source to framework.txt.
- **One is a stack overflow whose nine-frame cycle looks like the other's shorter one,** in Chrome's ten
  frames. If the outer eight only repeat the shorter cycle, as in `a, b, a, a, a, a, a, a, a, a`, the
  report goes in that one's group. The bug's other reports may not. Raise `Error.stackTraceLimit`.
- **They differ only in the framework's frames,** and the stack has another frame, even one of another
  site's script. Add that script's URL to framework.txt.
- **They throw in a browser extension or in WebAssembly,** whose frames are dropped, under the same
  calls of the console's.
- **Another script has the same name as one in the table,** and is translated as if it were that one.
  A table's `app.js` matches any site's or folder's, even another release's that a page still loads.
  Name scripts by their whole URLs. That doesn't help if they differ only in a query, such as `?v=2`.

## What's proved, and what's tested

A rule that's proved has been checked by `stet prove` for every input. One that's only tested has been
tried on examples and generated inputs, by `stet test --scripts`. In short, each group's counts, the order
by people and most rules of the statuses are proved. **That one bug's reports share a group, and that
different bugs' don't, is only tested.** That includes collapsing each report's trace, giving different
traces different ids, and grouping stack overflows and reports with no stack.

These are proved of each entry in the ranking, and of the one that `show` finds, from the reports in its
group:
- With a recorded fix, it's returning just when one of that day's errors came from the release of its
  newest fix, or a later listed one. So errors from releases older than a fix never mark it as returning.
- With no recorded fix, it's returning just when it's back after a clear week. So it isn't if one of the
  seven days before isn't on record.
- If it isn't returning, it's new just when its earliest report is on that day.
- It counts each of that day's reports, and each person once.
- FIXED IN is its newest fix. FIRST IN is a release that it came from, and it came from no listed one
  that's older.
- It's only fading if its rate is below that of one of the seven days before, and would be even with one
  more person hit. That the rate has to halve, that the usual rate has to mean 3 people, and that every
  such group is marked and listed, are only tested.
- It's never fading if it has picked up. In both rules on fading, each of that day's reports with no user
  counts as a person. Reading an empty user as none is only tested.
- If it isn't fading, it still isn't once the user is taken off any of its reports that day. That those
  reports stay in the same group is only tested.
- It's quiet if no group has a report that day.

These are also proved:
- A clear week can turn an ongoing group into a returning one, and changes no other status.
- Whether an earlier day with no reports is in sessions.csv doesn't change the rates that PER 1K, USUAL,
  fading and picking up go by. That the whole ranking stays the same is only tested.
- Adding a report counts it once, in the group that its trace is merged into, and changes no other group.
  So the rules above hold for a merged group, over all its members' reports and fixes.
- The two ids in a row of merges.csv are in one group, and an id that no row merges into another stays
  as it is. That unrelated chains stay apart, and that just the faulty files are refused, are only tested.
- A group's trace is one of its members'. Which one, and the list under "Merged", are only tested.
- Adding any of the suggested rows can't merge an id into two, or make a loop. If merging A into B is
  suggested, each of A's outlines is the start, or the whole, of one of B's. The rest is only tested:
  working out outlines and owners, that no suggestion is missed, and that adding them all leaves no more.
- The ranking lists each group with a report that day once, and its REPORTS add up to all of that day's
  reports. No group is ranked above one that affected more people.
- Looking up a release gives what its own row says, and a group's fixes are those in its members' rows,
  once the CSV has been read.
- A report is only translated with a table that was loaded under its own release's name. Each frame of
  its trace is a place in its stack, and only gets a name that the table has for that place. Building the
  table from the right file, choosing the script, and finding the innermost function are only tested.
- If a stack has one of the console's own frames, its trace has no framework frames. Unless it's a stack
  overflow, the trace keeps the console's first and last frames, and all of them if none repeats. Any
  frame that no pattern matches counts as the console's. Matching the patterns, and recognizing an
  overflow, are only tested.

These are proved of the step that collapses recursion, taken by itself:
- It leaves no function twice, keeps both ends, and doesn't change a trace with no recursion. What's kept
  is in the same order, and each function in it called the one before.
- Going round a cycle of calls more times gives the same trace. So does any route from a function back to
  itself, unless it passes through the function that threw, or another between that and the recursion.

The proofs start from the reports, stacks and rows as they were read, and stop before anything is printed.
All else is only tested, including reading the folder and the stacks, which day a report falls on, looking
up a day's sessions, PER 1K and USUAL, the totals above the ranking, the order of ties and the warnings.
Four tests compare whole rankings with a model that knows each error's true bug, two of them with merges,
and another compares suggestions with a slow model. The Firefox and Safari stacks in the tests are written
by hand, and so are Chrome's odd names, quoted stacks and overflows. That a report's time is in proportion
to its size is tested on fields of 2 MB. Its memory was only measured by hand.

In src/, each claim is on the function or type that it's about, and promises/ has the terms and lemmas
behind the ranking's. The tests that run the whole command are in scenarios/.
