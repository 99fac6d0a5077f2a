# Notes

## Open questions
None.

## Rules that must always hold
1. Every report is counted in exactly one group, and a person counts once in a group, however often the
   error hits them. Both hold for merged groups too.
2. A position is translated only with the table of the release that sent it.
3. An error from a release older than a fix never marks that bug as returning. In a merged group, that
   goes for any member's fix.
4. Reports of the same calls are one group, whatever the browser, release, framework frames or depth of
   recursion, and even if a message quotes an overflow's words. README.md, under "When one bug is still
   several groups", says where this stops.
5. A trace's id depends only on what it's grouped by, and doesn't change between versions.
6. No group is ranked above one that affected more people.
7. A quiet day for the whole console doesn't make a bug look as if it's fading, and nothing is fading on a
   day with no reports or no sessions.
8. A bug that has picked up is never marked as fading.
9. Taking the user off any of the chosen day's reports never turns a group that isn't fading into one
   that is.
10. A day whose reports or sessions are missing never counts as a day without the bug. So whether an
    earlier day with no reports at all is in sessions.csv changes nothing in the ranking.
11. Adding any of the suggested rows to merges.csv leaves it valid. Once all are added, nothing more is
    suggested for that day.
12. A report costs time and memory roughly in proportion to its size, even if several of its fields are
    large.

## Other rules
Neither SPEC.md nor README.md gives these.

### Reading the folder
- In reports/, hidden files are ignored, and anything else that isn't .jsonl is skipped with exit code 1.
- A skipped line or file belongs to no day.
- These stop the run: two releases with one name or time, a slash in a release's name, a day listed
  twice, a fix in an unlisted release, rows of a table that cross or have the same span, and two scripts
  in a table that differ only in their query or fragment.
- An optional file or a table that's there but can't be read, such as a broken link, also stops the run.
- Reports from a release with no table, or one that isn't in releases.csv, are grouped untranslated,
  with a warning.

### Grouping
- Whole lines at the top of Chrome's stack that repeat the report's message aren't frames, unless the
  message is a copy of the whole stack, type and all. An error's type is whatever comes before the first
  ": " on the stack's first line. White space after the message makes no difference.
- Collapsing recursion drops everything between a function's first and last frames.
- The white space that's ignored around an overflow's message includes Unicode's.
- If a stack overflow has several cycles, it's grouped by the set of functions in the outermost. Of over
  128 frames, only the middle half is searched. Of fewer, the innermost quarter is left out if the rest
  is one cycle at least twice over.

### The ranking
- Reports after the chosen day are ignored. Fixes aren't, even if they were released later. So recording
  a later fix for a bug that came back after a clear week makes it ongoing on that day.
- Groups that affected equally many people are ranked by reports, and then by id.
- A group's message is that of its earliest report.
- People on an unlisted release count toward the 3 after a clear week. Such a release is named as the
  first only if the group has no listed one.

### Merging
- The warning for merges.csv lists each id, in either column, that has no reports of its own.
- Merging doesn't silence the warning about scripts that no table covers, since the next release will
  split the bug again. It goes by the members with reports that day, and counts a merged group once.
- An outline leaves out untranslated frames wherever they are. Its frames match by name and source.
- A stack overflow in which no cycle is found has an ordinary trace, and so it can have an outline.
- A tie for an outline's owner goes by the merged groups' ids, and not by their members'.
