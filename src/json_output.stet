// Writes reports as JSON, for dashboards and alerts.
import format { Flat }
import json { Json }
import time { Date }
import ./daily { Daily, Entry }
import ./status { Status }
import ./suggestions { Suggestion }

data DailyJson { day: Date, users: Int, reports: Int, sessions: Int?, groups: List<GroupJson> }

data GroupJson {
  id: Text,
  status: Status,
  users: Int,
  reports: Int,
  users_per_1000_sessions: F64?,
  usual_users_per_1000_sessions: F64?,
  first_seen: Moment,
  first_release: Text,
  fixed_in: Text?,
  message: Text,
  trace: List<Text>,
  members: Flat<MembersJson>,
}

// This is its own record so that a none is left out, where a group's other fields are null.
data MembersJson { merged: List<Text>? }

DailyJson is Json { writes_null = true }
GroupJson is Json { writes_null = true }
MembersJson is Json

pub fn daily_report(daily: Daily, top: Size?) -> Text {
  groups = daily.ranking.first_items(top else daily.ranking.size).map(group_json)
  document = DailyJson {
    day: daily.day,
    users: daily.users,
    reports: daily.reports,
    sessions: daily.sessions,
    groups,
  }

  "{json.encode(document)}\n"
}

pub fn group_details(entry: Entry) -> Text { "{json.encode(group_json(entry))}\n" }

pub fn merge_rows(rows: List<Suggestion>) -> Text { "{json.encode(rows)}\n" }

fn group_json(entry: Entry) -> GroupJson {
  merged = entry.merged.map(member => member.id)
  GroupJson {
    id: entry.id,
    status: entry.status,
    users: entry.users,
    reports: entry.reports,
    users_per_1000_sessions: entry.trend.today.map(rate => rate.per_thousand()),
    usual_users_per_1000_sessions: entry.trend.usual.map(rate => rate.per_thousand()),
    first_seen: entry.first_seen,
    first_release: entry.first_release,
    fixed_in: entry.fixed_in,
    message: entry.message,
    trace: entry.signature.trace(),
    members: Flat(MembersJson { merged: if merged.is_empty() { none } else { merged } }),
  }
}
