// Tells whether a bug was gone for the week before a day.
import time { Date }
import ./groups { Group, Groups }
import ./sessions { Sessions }

const days_in_week = 7

// Whether each of the seven days before has sessions, and a report in some group. If not, a bug may
// only seem to have been gone.
pub fn has_whole_week(groups: Groups, sessions: Sessions, day: Date) -> Bool {
  claim result == is_week_on_record(groups, sessions, day)

  for days_ago in 1..=days_in_week {
    earlier = day.plus_days(-days_ago) else return false
    if sessions.on(earlier) is none or not groups.has_reports_on(earlier) { return false }
  }

  true
}

pub spec fn is_week_on_record(groups: Groups, sessions: Sessions, day: Date) -> Bool {
  every days_ago in 1..8 {
    day.plus_days(-days_ago) is some(earlier)
      and sessions.on(earlier) is some(total)
      and total > 0
      and groups.were_sent_any(earlier)
  }
}

pub fn was_absent_all_week(group: Group, day: Date) -> Bool {
  for days_ago in 1..=days_in_week {
    earlier = day.plus_days(-days_ago) else return false
    if group.reports_on(earlier) > 0 { return false }
  }

  true
}
