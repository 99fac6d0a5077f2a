// Decides whether a group is new, returning or fading on a day.
import time
import ./calendar { Calendar }
import ./clear_week { is_back, is_back_after_gap }
import ./groups { Group, was_sent }
import ./releases { Release }
import ./trend { Trend }

pub type Status = returning | new | fading | ongoing | quiet

// `releases` are those that the group was seen in, and `fixes` are those that were to fix it.
pub fn Status.of(
  group: Group,
  calendar: Calendar,
  trend: Trend,
  releases: [Release],
  fixes: [Release],
) -> Status {
  // Errors from releases older than a fix never mark the bug as having returned.
  claim every fix in fixes {
    if releases.all(
      release => not was_sent(release.name, calendar.day, group.added)
        or release.released_at < fix.released_at
    ) {
      result is not :returning
    }
  }

  // A bug with no recorded fix can only return after a clear week.
  claim if fixes.is_empty() and result is :returning {
    calendar.has_week_on_record() and is_back_after_gap(calendar.day, group.added)
  }

  // One error from a release that has every fix is enough.
  claim every release in releases {
    if not fixes.is_empty()
        and was_sent(release.name, calendar.day, group.added)
        and not fixes.any(fix => release.released_at < fix.released_at) {
      result is :returning
    }
  }

  day = calendar.day
  if releases.any(
    release => should_be_fixed(release, fixes) and group.came_from(release.name, day)
  ) {
    return :returning
  }

  if time.date(group.first_seen) == day { return :new }
  if trend.is_fading() { return :fading }
  if group.reports_on(day) == 0 { return :quiet }

  // If there's a fix, the day's errors are all from older or unlisted releases, which can't mark a
  // return however long the bug was gone.
  has_returned = fixes.is_empty()
    and calendar.has_week_on_record()
    and is_back(group, day)
    and releases.any(release => group.came_from(release.name, day))
  if has_returned { :returning } else { :ongoing }
}

fn should_be_fixed(release: Release, fixes: [Release]) -> Bool {
  not fixes.is_empty() and fixes.all(fix => fix.released_at <= release.released_at)
}

// A clear week only turns an ongoing group into a returning one.
pub proof fn only_ongoing_changes(
  group: Group,
  calendar: Calendar,
  trend: Trend,
  releases: [Release],
  fixes: [Release],
) {
  spec without_rule =
    Status.of(group, Calendar { ..calendar, week_before: [] }, trend, releases, fixes)
  spec with_rule = Status.of(group, calendar, trend, releases, fixes)
  claim with_rule == without_rule or (without_rule is :ongoing and with_rule is :returning)
}
