// Works out all that a day's report says.
part promises/daily

import time { Date }
import ./calendar {
  Calendar, gap_spoils_week, is_week_on_record, lacks_recent_day, week_is_counted,
}
import ./clear_week { is_back_after_gap }
import ./fixes { Fixes }
import ./groups { Group, Groups, OtherMember, has_lost_users, is_earliest, people_hit, was_sent }
import ./releases { Release, Releases }
import ./reports { Report }
import ./sessions { Sessions }
import ./signature { Signature }
import ./status { Status, back_is_not_new_or_fading }
import ./trend { Trend, fades_with_users_too, fading_means_dropped, has_dropped, has_picked_up }

// What's known at the end of `day`.
pub type History {
  pub readonly day: Date,
  pub readonly calendar: Calendar,
  pub readonly groups: Groups,
  pub readonly fixes: Fixes,
  releases: Releases,
  sessions: ProofOnly<Sessions>,  // The code asks the calendar, and the claims go by these.
}
  claim @calendar.day == @day and @calendar.agrees_with(@sessions, @groups)

// One group, on one day.
pub data Entry {
  id: Text,
  signature: Signature,
  status: Status,
  users: Size,
  reports: Size,
  trend: Trend,
  message: Text,
  first_seen: Moment,
  first_release: Text,
  fixed_in: Text?,
  merged: List<OtherMember>,
}

pub data Daily { day: Date, users: Size, reports: Int, sessions: Size?, ranking: List<Entry> }

pub fn History.new(
  day: Date,
  take groups: Groups,
  take releases: Releases,
  take fixes: Fixes,
  sessions: Sessions,
) -> History {
  calendar = Calendar.of(day, sessions, groups)
  History { day, calendar, groups, fixes, releases, sessions: proof_only(sessions) }
}

pub fn History.daily(self) -> Daily {
  claim is_ranked_by_people(result.ranking)
  claim @lists_each_group_once(result.ranking)
  claim result.ranking.sum(entry => entry.reports) == @reports_that_day()

  // Each line is about its own group, and has the id that people record its fixes by.
  claim every entry in result.ranking { @describes(entry) }
  claim every entry in result.ranking { entry.id == @group_of(entry.signature.id()) }

  // These are two false alarms that must never be raised.
  claim every entry in result.ranking { @ignores_releases_before_fix(entry) }
  claim every entry in result.ranking { @ignores_missing_days(entry) }

  proof gap_spoils_week(@groups, @sessions, @day)
  var ranking = @entries()
  ranking.retain(entry => entry.reports > 0 or entry.status is :fading)
  ranking.sort_by(entry => (-entry.users, -entry.reports, entry.id[..]))
  Daily {
    day: @day,
    users: @groups.users_on(@day),
    reports: ranking.sum(entry => entry.reports),
    sessions: @calendar.sessions,
    ranking,
  }
}

pub fn History.find(self, member_id: Str) -> Entry? {
  claim if result is some(entry) {
    @describes(entry)
      and entry.id == @group_of(member_id)
      and entry.id == @group_of(entry.signature.id())
  }

  claim if result is none { @groups.reports_of(@group_of(member_id)).is_empty() }

  id = @group_of(member_id)
  group = try @groups.by_id.get(id)
  entry = @entry(id, group)
  prove @groups.were_sent_any(@day) or entry.status is :quiet
  entry
}

fn History.entries(self) -> List<Entry> {
  claim result.sum(entry => entry.reports) == @reports_that_day()
  claim every entry in result { @describes(entry) }
  claim every entry in result { entry.id == @group_of(entry.signature.id()) }
  claim result.map(entry => entry.id) == @groups.by_id.keys()

  @groups.by_id.map((id, group) => @entry(id, group))
}

fn History.entry(self, id: Str, group: Group) -> Entry {
  proved require not group.added.is_empty()

  claim result.id == id and @group_of(result.signature.id()) == id
  claim @counts(result, group.added)
  claim @marks_returns(result, group.added)
  claim @marks_new(result, group.added)
  claim @marks_fading(result, group)
  claim @names_first_release(result, group.added)
  claim @names_newest_fix(result)

  fixes = @fixes.of(id)
  release_names = group.releases()
  releases = @releases.oldest_first(release_names)
  trend = Trend.of(group, @calendar)
  proof week_is_counted(@calendar, @sessions, @groups)
  proof fading_means_dropped(group, @calendar, @sessions, @groups)

  prove every report in group.added {
    if @releases.get(report.release) is some(release) {
      releases.has(release) and was_sent(release.name, report.day(), group.added)
    }
  } by {
    prove release_names.has(report.release)
  }

  // A release that isn't listed has no age, so it's named only if there's no other.
  first_release =
    releases.first()?.name else release_names.keys().min() else panic("a group has a report")
  Entry {
    id,
    signature: @groups.signature_of(id),
    status: Status.of(group, @calendar, trend, releases, fixes),
    users: group.users_on(@day),
    reports: group.reports_on(@day),
    trend,
    message: group.first_message,
    first_seen: group.first_seen,
    first_release,
    fixed_in: fixes.max_by(fix => fix.released_at)?.name,
    merged: @groups.other_members(id),
  }
}

fn History.group_of(self, member_id: Str) -> Str { @groups.merges.group_of(member_id) }
