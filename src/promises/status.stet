// What's promised of the statuses as a whole. The program runs none of this.
part of status

// A clear week only turns an ongoing group into a returning one.
pub proof fn only_ongoing_changes(
  group: Group,
  calendar: Calendar,
  releases: [Release],
  fixes: [Release],
  sessions: Sessions,
  groups: Groups,
) {
  require calendar.agrees_with(sessions, groups)

  spec trend = Trend.of(group, calendar)
  spec without_rule =
    Status.of(group, Calendar { ..calendar, week_before: [] }, trend, releases, fixes)
  spec with_rule = Status.of(group, calendar, trend, releases, fixes)
  claim with_rule == without_rule or (without_rule is :ongoing and with_rule is :returning)

  fading_means_dropped(group, calendar, sessions, groups)
  back_is_not_new_or_fading(group, calendar.day, sessions)
}

// A bug that's back isn't new, and has no rate to drop from, so it can't be fading.
pub proof fn back_is_not_new_or_fading(group: Group, day: Date, sessions: Sessions) {
  claim if is_back_after_gap(day, group.added) {
    time.date(group.first_seen) < day and not has_dropped(group, day, sessions)
  }
}
