# error-groups

Groups a web console's error reports by their underlying stack trace, and ranks a day's groups by the
people that they affected. It translates compressed positions into function names, removes framework
frames and collapses recursion, so that one bug is one group across browsers and releases.

    stet build -o tmp/error-groups
    tmp/error-groups report example

```
Console errors on 2027-01-06 (UTC)
11 reports in 4 groups, 7 users affected, 2,000 sessions

GROUP             STATUS     USERS  REPORTS  PER 1K  USUAL  FIRST IN  FIXED IN  WHERE
5ca82d8e5fd3669b  new            4        5    2.00      -  4.10      -         readPolicy (src/iam/policy.ts)
a2e06c2857c1c352  returning      2        2    1.00   0.50  4.8       4.9       formatSize (src/disks/format.ts)
7809835343e8e1c7  fading         1        3    0.50   2.00  4.8       4.9       drawCostChart (src/billing/chart.ts)
07ae23e32cac2c87  ongoing        1        1    0.50   0.25  4.8       -         no stack: Script error.
```

PER 1K is users per 1,000 sessions, and USUAL is the same over the seven days before. FIRST IN is the
oldest release that the group has come from. A group has the first status that fits:

| Status | Meaning |
|-|-|
| returning | That day, it came from the release of its newest fix, or from a later one. |
| new | Its first report is on that day. |
| fading | Its rate is half the usual one or less, and the usual rate would have hit at least 3 people. |
| ongoing | It has reports that day. |
| quiet | It has none, and isn't in the ranking. |

To see one group's trace, another day, or JSON:

    tmp/error-groups show example 5ca82d8e5fd3669b
    tmp/error-groups report example --day 2027-01-04 --top 2 --json

It exits with 1 if it had to skip some reports (the rest are counted), with 2 for a mistake in the
command or in another file, and with 3 if output was lost.

## The input folder

Nothing is saved between runs, so keep earlier days' reports: they're how it knows what's new. Each
CSV file begins with its column names. Times are RFC 3339, and days are in UTC.

| File | What it holds |
|-|-|
| `reports/*.jsonl` | A JSON object on each line, with the strings `time` and `release`, and optionally `user`, `message` and `stack` (the browser's `error.stack`). Use the time that your server received it, since browsers' clocks can be wrong. |
| `releases.csv` | `release,released_at` |
| `sessions.csv` | `date,sessions`. The report is for the last of these days, unless you pass `--day`. |
| `symbols/RELEASE.csv` | `script,start_line,start_column,end_line,end_column,function,source` |
| `fixes.csv` (optional) | `group,release`: a group's id, and a release that fixed it. If it returns and you fix it again, add a row. |
| `framework.txt` (optional) | A pattern on each line, in place of the default `*node_modules/*`. It's matched with a frame's source, or with its URL if it's untranslated. Changing these can change groups' ids. |

In a table of symbols, `script` is the script's URL, or what follows any of its slashes. Positions
count from 1, and include both ends. Functions may nest, and the innermost wins. A function is known
by its name and source, so give anonymous ones different names, such as `DiskRow/onClick`.

Two million reports (1.3 GB) in 1,000 groups took 11 seconds and 72 MB. Memory grows with the tables,
the groups, and the people in each group on each day.

## What's proved, and what's tested

Proved:
- Adding a report counts it once in the group for its trace, and changes no other group. The counts
  in a day's ranking add up to all that the groups hold for that day.
- A group's count of people for a day goes up the first time that a person is hit, and at no other time.
- A report is only translated with a table that was loaded under its own release's name, and a name
  only comes from a row that covers the position. Reading the right file, and finding the innermost
  row, are only tested.
- Errors from releases older than any of a group's fixes never mark it as returning, and one from a
  release that has all its fixes always does. Looking up its fixes and releases is only tested.
- A collapsed trace has no function twice and keeps both its ends, and a trace with no recursion
  isn't changed.
- No group is ranked above one that affected more people.
- A day's rate only counts as fading if it would be below the usual one even with one more person
  hit. Working out the two rates is only tested.

All else is only tested, including reading stacks and files, removing framework frames, "new", the
first release and the printing. One test compares whole rankings with a model that knows each
error's true bug.
