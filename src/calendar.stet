// Which days are on record. A day is if it has sessions, and a report in some group. On any other
// day, a bug may only seem to be rare or gone.
part promises/calendar

import time { Date }
import ./groups { Groups }
import ./sessions { Sessions }

pub const days_in_week = 7

pub type SessionTotal = Size where it > 0

pub data RecordedDay { date: Date, sessions: SessionTotal }

// The chosen day and the week before it, which are the same for every group.
pub data Calendar {
  day: Date,
  sessions: SessionTotal?,         // that day's, even if it has no reports
  today: RecordedDay?,             // that day, if it's on record
  week_before: List<RecordedDay>,  // those of the seven days that are on record, latest first
}

pub fn Calendar.of(day: Date, sessions: Sessions, groups: Groups) -> Calendar {
  claim result.day == day and result.agrees_with(sessions, groups)

  var week_before = List<RecordedDay>()
  for days_ago in 1..=days_in_week {
    invariant week_before == days_on_record(day, sessions, groups, days_ago - 1)

    earlier = day.plus_days(-days_ago) else continue
    if on_record(earlier, sessions, groups) is some(recorded) { week_before.push(recorded) }
  }

  Calendar { day, sessions: sessions.on(day), today: on_record(day, sessions, groups), week_before }
}

pub fn Calendar.has_week_on_record(self) -> Bool { @week_before.size == days_in_week }

fn on_record(date: Date, sessions: Sessions, groups: Groups) -> RecordedDay? {
  if not groups.has_reports_on(date) { return none }
  RecordedDay { date, sessions: try sessions.on(date) }
}
