# Notes

## Open questions
None.

## Rules that must always hold
1. Every report is counted in exactly one group.
2. A person counts once in a group, however often the error hits them.
3. A position is translated only with the table of the release that sent it.
4. An error from a release older than a fix never marks that bug as returning.
5. Reports of the same calls are one group, whatever the browser, release, framework frames or depth of
   recursion. README.md, under "When one bug is still several groups", says where this stops.
6. No group is ranked above one that affected more people.
7. A quiet day for the whole console doesn't make a bug look as if it's fading.
8. A bug that has picked up is never marked as fading.
9. Taking the user off any of the chosen day's reports never turns a group that isn't fading into one
   that is.
10. Nothing is fading on a day with no reports at all.
11. Merging loses no report and counts none twice, and a person counts once in a merged group.
12. Groups that merges.csv doesn't name keep their ids, counts and statuses.
13. An error from a release older than any member's fix never marks the merged group as returning.
14. Adding any of the suggested rows to merges.csv leaves it valid. Once all are added, nothing more is
    suggested for that day.
15. A day whose reports or sessions are missing never counts as a day without the bug.
16. A clear week only ever turns an ongoing group into a returning one, and changes no other answer.
17. A report costs time and memory roughly in proportion to its size, even if several of its fields are
    large.
18. Whether an earlier day with no reports at all is in sessions.csv changes nothing in the ranking.
19. Merely quoting an overflow's words never changes the group of an error with frames.

## Other rules
- The message and the error's type don't affect the group, since browsers word them differently. Nor
  does the position inside a function.
- Frames of built-in functions, `eval` and browser extensions are dropped, apart from Firefox's
  `self-hosted` ones.
- Whole lines at the top of Chrome's stack that repeat the report's message aren't frames, unless the
  message is a copy of the whole stack, type and all. An error's type is whatever comes before the first
  ": " on the stack's first line. White space after the message makes no difference.
- A trace that's all framework frames keeps them.
- Collapsing recursion drops everything between a function's first and last frames.
- The white space that's ignored around an overflow's message includes Unicode's.
- A stack overflow is grouped by the set of functions in its outermost cycle. Of over 128 frames, only
  the middle half is searched. Of fewer, the innermost quarter is left out if the rest is one cycle at
  least twice over.
- A position that its release's table doesn't cover stays untranslated, and only matches the same
  position in the same release.
- Reports from a release with no table, or one that isn't in releases.csv, are grouped untranslated,
  with a warning. An unlisted release never marks a bug as returning by itself, though its people count
  toward the 3 after a clear week. It's named as the first release only if the group has no listed one.
- releases.csv may list a name of over 255 bytes, though that release's reports are all skipped.
- A report with a missing or empty user counts as a report, but not as a person, except in deciding
  whether a group is fading on that report's day.
- Reports after the chosen day are ignored. Fixes aren't, even if they were released later. So recording
  a later fix for a bug that came back after a clear week makes it ongoing on that day.
- A day's reports are missing if no group has one that day. A skipped line or file belongs to no day.
- Groups that affected equally many people are ranked by reports, and then by id.
- On a day with no sessions, nothing is fading.
- A group's message is that of its earliest report.
- A trace's id depends only on what it's grouped by, and mustn't change between versions. A merged group
  has the id at the end of its chain.
- The warning for merges.csv lists each id, in either column, that has no reports of its own.
- Merging doesn't silence the warning about scripts that no table covers, since the next release will
  split the bug again. It goes by the members with reports that day, and counts a merged group once.
- An outline leaves out untranslated frames wherever they are. Its frames match by name and source.
- A stack overflow in which no cycle is found has an ordinary trace, and so it can have an outline.
- A tie for an outline's owner goes by the merged groups' ids, and not by their members'.
- These stop the run: two releases with one name or time, a slash in a release's name, a day listed
  twice, a fix in an unlisted release, rows of a table that cross or have the same span, and two scripts
  in a table that differ only in their query or fragment.
- An optional file or a table that's there but can't be read, such as a broken link, also stops the run.
- In reports/, hidden files are ignored, and anything else that isn't .jsonl is skipped with exit code 1.
