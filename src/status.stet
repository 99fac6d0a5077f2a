// Decides whether a group is new, returning or fading on a day.
part promises/status

import time { Date }
import ./calendar { Calendar }
import ./clear_week { is_back, is_back_after_gap }
import ./groups { Group, Groups, was_sent }
import ./releases { Release }
import ./sessions { Sessions }
import ./trend { Trend, fading_means_dropped, has_dropped }

pub type Status = returning | new | fading | ongoing | quiet

// Gives the first status that fits, in the order of README.md's table. `releases` are the listed
// ones that the group was seen in, and `fixes` are those that were to fix it.
pub fn Status.of(
  group: Group,
  calendar: Calendar,
  trend: Trend,
  releases: [Release],
  fixes: [Release],
) -> Status {
  // Errors from releases older than a fix never mark the bug as having returned.
  claim every fix in fixes {
    if releases.all(
      release => not was_sent(release.name, calendar.day, group.added)
        or release.released_at < fix.released_at
    ) {
      result is not :returning
    }
  }

  // A bug with no recorded fix can only return after a clear week.
  claim if fixes.is_empty() and result is :returning {
    calendar.has_week_on_record() and is_back_after_gap(calendar.day, group.added)
  }

  // One error from a release that has every fix is enough.
  claim every release in releases {
    if not fixes.is_empty()
        and was_sent(release.name, calendar.day, group.added)
        and not fixes.any(fix => release.released_at < fix.released_at) {
      result is :returning
    }
  }

  if has_returned(group, calendar, releases, fixes) { return :returning }
  if time.date(group.first_seen) == calendar.day { return :new }
  if trend.is_fading() { return :fading }
  if group.reports_on(calendar.day) > 0 { return :ongoing }
  :quiet
}

// A group with a fix goes by that alone, since older releases can't mark a return however long the
// bug was gone. Unlisted ones never can.
fn has_returned(group: Group, calendar: Calendar, releases: [Release], fixes: [Release]) -> Bool {
  day = calendar.day
  if fixes.is_empty() {
    calendar.has_week_on_record()
      and is_back(group, day)
      and releases.any(release => group.came_from(release.name, day))
  } else {
    releases.any(release => has_every_fix(release, fixes) and group.came_from(release.name, day))
  }
}

fn has_every_fix(release: Release, fixes: [Release]) -> Bool {
  fixes.all(fix => fix.released_at <= release.released_at)
}
