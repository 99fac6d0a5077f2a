// Decides whether a group is new, returning or fading on a day.
import time { Date }
import ./groups { Group, was_sent }
import ./releases { Release }
import ./trend { Trend }

pub type Status = returning | new | fading | ongoing | quiet

// `releases` are those that the group was seen in, and `fixes` are those that were to fix it.
pub fn Status.of(
  group: Group,
  day: Date,
  day_has_reports: Bool,  // in any group
  trend: Trend,
  releases: [Release],
  fixes: [Release],
) -> Status {
  // Errors from releases older than a fix never mark the bug as having returned.
  claim every fix in fixes {
    if releases.all(
      release => not was_sent(release.name, day, group.added)
        or release.released_at < fix.released_at
    ) {
      result is not :returning
    }
  }

  // A bug that was never fixed can't return.
  claim if fixes.is_empty() { result is not :returning }

  // One error from a release that has every fix is enough.
  claim every release in releases {
    if not fixes.is_empty()
        and was_sent(release.name, day, group.added)
        and not fixes.any(fix => release.released_at < fix.released_at) {
      result is :returning
    }
  }

  if releases.any(
    release => should_be_fixed(release, fixes) and group.came_from(release.name, day)
  ) {
    return :returning
  }

  if time.date(group.first_seen) == day { return :new }
  if day_has_reports and trend.is_fading() { return :fading }
  if group.reports_on(day) > 0 { :ongoing } else { :quiet }
}

fn should_be_fixed(release: Release, fixes: [Release]) -> Bool {
  not fixes.is_empty() and fixes.all(fix => fix.released_at <= release.released_at)
}
