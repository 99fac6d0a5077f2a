// Tells whether a bug was gone for the week before a day.
import time { Date }
import ./calendar { days_in_week }
import ./groups { Group, people_hit }
import ./reports { Report }

// Below this, a bug that's back may just be a rare one.
const min_users_to_return = 3

// Whether an older bug hit enough people that day, with no report on the seven days before.
pub fn is_back(group: Group, day: Date) -> Bool {
  claim result == is_back_after_gap(day, group.added)

  if group.users_on(day) < min_users_to_return or time.date(group.first_seen) >= day {
    return false
  }

  for days_ago in 1..=days_in_week {
    earlier = day.plus_days(-days_ago) else return false
    if group.reports_on(earlier) > 0 { return false }
  }

  true
}

pub spec fn is_back_after_gap(day: Date, reports: [Report]) -> Bool {
  opaque
  reports.any(report => report.day() < day)
    and people_hit(day, reports) >= 3
    and every days_ago in 1..8 {
      day.plus_days(-days_ago) is some(earlier)
        and not reports.any(report => report.day() == earlier)
    }
}
