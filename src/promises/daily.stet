// What's promised of a day's ranking and its entries. The program runs none of this.
part of daily

// No group is above one that affected more people.
spec fn is_ranked_by_people(ranking: [Entry]) -> Bool {
  every j in 0..ranking.size {
    every i in 0..j { ranking[i].users >= ranking[j].users }
  }
}

// No group is listed twice, and none with a report that day is left out.
spec fn History.lists_each_group_once(self, ranking: [Entry]) -> Bool {
  has_no_repeats = every j in 0..ranking.size {
    every i in 0..j { ranking[i].id != ranking[j].id }
  }

  has_no_repeats and every id, group in @groups.by_id {
    if group.reports_on(@day) > 0 { ranking.any(entry => entry.id == id) }
  }
}

// Errors from releases older than a fix never mark the bug as having returned.
spec fn History.ignores_releases_before_fix(self, entry: Entry) -> Bool {
  every fix in @fixes.of(entry.id) {
    if @only_came_from_before(fix, entry.id) { entry.status is not :returning }
  }
}

// A day whose reports or sessions are missing never counts as a day without the bug.
spec fn History.ignores_missing_days(self, entry: Entry) -> Bool {
  not (entry.fixed_in is none and lacks_recent_day(@groups, @sessions, @day))
    or entry.status is not :returning
}

spec fn History.reports_that_day(self) -> Int {
  @groups.by_id.entry_list().sum(each => each.value.reports_on(@day))
}

// Whether an entry says what the reports in its own group show.
spec fn History.describes(self, entry: Entry) -> Bool {
  @groups.by_id.get(entry.id) is some(group)
    and @counts(entry, group.added)
    and @marks_returns(entry, group.added)
    and @marks_new(entry, group.added)
    and @marks_fading(entry, group)
    and (@groups.were_sent_any(@day) or entry.status is :quiet)
    and @names_first_release(entry, group.added)
    and @names_newest_fix(entry)
}

spec fn History.counts(self, entry: Entry, reports: [Report]) -> Bool {
  entry.users == people_hit(@day, reports)
    and entry.reports == reports.count(report => report.day() == @day)
}

spec fn History.marks_new(self, entry: Entry, reports: [Report]) -> Bool {
  is_earliest(entry.first_seen, entry.message, reports)
    and (entry.status is :returning
      or (entry.status is :new) == (time.date(entry.first_seen) == @day))
}

// A quiet day for the whole console doesn't make a bug look as if it's fading, and a bug that has
// picked up is never marked so.
spec fn History.marks_fading(self, entry: Entry, group: Group) -> Bool {
  match entry.status {
    :fading =>
      has_dropped(group, @day, @sessions) and not has_picked_up(group, @day, @sessions, @groups)
    :ongoing | :quiet => not entry.trend.is_fading()
    :returning | :new => true
  }
}

// The group came from that release, and from no listed one that's older.
spec fn History.names_first_release(self, entry: Entry, reports: [Report]) -> Bool {
  reports.any(report => report.release == entry.first_release) and every report in reports {
    if @releases.get(report.release) is some(release) {
      @releases.get(entry.first_release) is some(first) and first.released_at <= release.released_at
    }
  }
}

// A bug is returning just when one of that day's errors came from a listed release that's older
// than none of its fixes, and it either has a fix or is back after a clear week.
spec fn History.marks_returns(self, entry: Entry, reports: [Report]) -> Bool {
  fixes = @fixes.of(entry.id)
  is_back = is_week_on_record(@groups, @sessions, @day) and is_back_after_gap(@day, reports)
  (entry.status is :returning)
    == ((not fixes.is_empty() or is_back) and any report in reports {
      report.day() == @day
        and @releases.get(report.release) is some(release)
        and not fixes.any(fix => release.released_at < fix.released_at)
    })
}

spec fn History.only_came_from_before(self, fix: Release, id: Str) -> Bool {
  every report in @groups.reports_of(id) {
    if report.day() == @day and @releases.get(report.release) is some(release) {
      release.released_at < fix.released_at
    }
  }
}

spec fn History.names_newest_fix(self, entry: Entry) -> Bool {
  fixes = @fixes.of(entry.id)
  name = entry.fixed_in else return fixes.is_empty()
  any newest in fixes {
    newest.name == name and fixes.all(fix => fix.released_at <= newest.released_at)
  }
}

// Taking the user off any of the day's reports never makes a group fade.
// Nothing calls this: it's here for its claim, which is about two calls that both return.
pub fn losing_users_never_fades(history: History, id: Str, group: Group, stripped: Group) -> Bool {
  proved require not group.added.is_empty()
  proved require has_lost_users(history.day, group.added, stripped.added)

  claim result

  with_users = history.entry(id, group)
  without = history.entry(id, stripped)
  proof fades_with_users_too(group, stripped, history.calendar, history.sessions, history.groups)
  proof back_is_not_new_or_fading(group, history.day, history.sessions)
  with_users.status is :fading or without.status is not :fading
}
