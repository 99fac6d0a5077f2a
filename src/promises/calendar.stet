// What's promised of a calendar, and the lemmas that prove it. The program runs none of this.
part of calendar

// Whether the calendar says just what the sessions and the reports do.
pub spec fn Calendar.agrees_with(self, sessions: Sessions, groups: Groups) -> Bool {
  @sessions == sessions.on(@day)
    and @today == recorded_day(@day, sessions, groups)
    and @week_before == days_on_record(@day, sessions, groups, 7)
}

spec fn recorded_day(date: Date, sessions: Sessions, groups: Groups) -> RecordedDay? {
  total = sessions.on(date) else return none
  if groups.were_sent_any(date) { RecordedDay { date, sessions: total } } else { none }
}

// The `days` days before `day`, latest first, leaving out any that has no sessions, or no report in
// any group.
pub spec fn days_on_record(
  day: Date,
  sessions: Sessions,
  groups: Groups,
  days: Int,
) -> [RecordedDay] {
  claim every recorded in result {
    sessions.on(recorded.date) == recorded.sessions
      and any days_ago in 1..8 { day.plus_days(-days_ago) == recorded.date }
  }

  if not (1 <= days <= 7) { return [] }
  later = days_on_record(day, sessions, groups, days - 1)
  earliest = day.plus_days(-days) else return later
  recorded = recorded_day(earliest, sessions, groups) else return later
  later + [recorded]
}

pub spec fn is_week_on_record(groups: Groups, sessions: Sessions, day: Date) -> Bool {
  opaque
  every days_ago in 1..8 {
    day.plus_days(-days_ago) is some(earlier)
      and sessions.on(earlier) is some(total)
      and total > 0
      and groups.were_sent_any(earlier)
  }
}

pub spec fn lacks_recent_day(groups: Groups, sessions: Sessions, day: Date) -> Bool {
  opaque
  any missing: Date {
    1 <= day.day_number() - missing.day_number() <= 7
      and (sessions.on(missing) is none or not groups.were_sent_any(missing))
  }
}

// Counting a calendar's days is enough to tell whether each of the seven is on record.
pub proof fn week_is_counted(calendar: Calendar, sessions: Sessions, groups: Groups) {
  require calendar.agrees_with(sessions, groups)

  claim calendar.has_week_on_record() == is_week_on_record(groups, sessions, calendar.day)

  days_are_counted(calendar.day, sessions, groups, 7)
}

proof fn days_are_counted(day: Date, sessions: Sessions, groups: Groups, days: Int) {
  require 0 <= days <= 7

  claim days_on_record(day, sessions, groups, days).size <= days
  claim (days_on_record(day, sessions, groups, days).size == days)
    == every days_ago in 1..days + 1 {
      day.plus_days(-days_ago) is some(earlier)
        and recorded_day(earlier, sessions, groups) is not none
    }

  if days > 0 { days_are_counted(day, sessions, groups, days - 1) }
}

pub proof fn gap_spoils_week(groups: Groups, sessions: Sessions, day: Date) {
  claim if lacks_recent_day(groups, sessions, day) { not is_week_on_record(groups, sessions, day) }

  prove every missing: Date {
    day.plus_days(missing.day_number() - day.day_number()) == missing
  }
}

// The sessions of days with no reports make no difference to which are on record.
pub proof fn same_without_lost_days(
  day: Date,
  sessions: Sessions,
  edited: Sessions,
  groups: Groups,
  days: Int,
) {
  require every other: Date {
    if groups.were_sent_any(other) { edited.on(other) == sessions.on(other) }
  }

  claim days_on_record(day, edited, groups, days) == days_on_record(day, sessions, groups, days)

  if days > 0 {
    same_without_lost_days(day, sessions, edited, groups, days - 1)
  }
}
