# Notes

## Open questions
- **What makes one release older than another?** The spec doesn't say. Here it's the time in
  releases.csv, so releases form one line. A hotfix of an old branch that ships after a fix is taken
  to contain that fix.
- **Where do fixes come from?** The spec speaks of fixes but doesn't list them as an input. Here
  they're recorded by hand in fixes.csv, and a bug with no recorded fix is never "returning", however
  long it was quiet.
- **Should a stack that the browser cut short match the whole one?** Here it doesn't, unless the
  error is a stack overflow, since a few shared frames don't show that two errors are one bug. Chrome
  keeps 10 frames unless the console raises `Error.stackTraceLimit`.

## Rules that must always hold
1. Every report is counted in exactly one group.
2. A person counts once in a group, however often the error hits them.
3. A position is translated only with the table of the release that sent it.
4. An error from a release older than a fix never marks that bug as returning.
5. One bug is one group, whatever the browser, release, framework frames or depth of recursion.
6. No group is ranked above one that affected more people.
7. A quiet day for the whole console doesn't make a bug look as if it's fading.
