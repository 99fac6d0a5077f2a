// Works out all that a day's report says.
import time { Date }
import ./fixes { Fixes }
import ./groups { Group, Groups }
import ./releases { Releases }
import ./sessions { Sessions }
import ./signature { Signature }
import ./status { Status }
import ./trend { Trend }

// What's known at the end of `day`.
pub data History { day: Date, groups: Groups, releases: Releases, fixes: Fixes, sessions: Sessions }

// One group, on one day.
pub data Entry {
  id: Text,
  signature: Signature,
  status: Status,
  users: Size,
  reports: Size,
  trend: Trend,
  message: Text,
  first_seen: Moment,
  first_release: Text,
  fixed_in: Text?,
}

pub data Daily { day: Date, users: Size, reports: Int, sessions: Size?, ranking: List<Entry> }

pub fn History.daily(self) -> Daily {
  // No group is above one that affected more people.
  claim every j in 0..result.ranking.size {
    every i in 0..j { result.ranking[i].users >= result.ranking[j].users }
  }

  // The ranking accounts for all of the day's reports.
  claim result.ranking.sum(entry => entry.reports) == @reports_that_day()

  var ranking = @entries()
  ranking.retain(entry => entry.reports > 0 or entry.status is :fading)
  ranking.sort_by(entry => (-entry.users, -entry.reports, entry.id[..]))
  Daily {
    day: @day,
    users: @groups.users_on(@day),
    reports: ranking.sum(entry => entry.reports),
    sessions: @sessions.on(@day),
    ranking,
  }
}

spec fn History.reports_that_day(self) -> Int {
  @groups.by_signature.entry_list().sum(each => each.value.reports_on(@day))
}

pub fn History.find(self, id: Str) -> Entry? {
  for signature, group in @groups.by_signature {
    if signature.id() == id { return @entry(signature, group) }
  }

  none
}

fn History.entries(self) -> List<Entry> {
  claim result.sum(entry => entry.reports) == @reports_that_day()

  @groups.by_signature.map((signature, group) => @entry(signature, group))
}

fn History.entry(self, signature: Signature, group: Group) -> Entry {
  id = signature.id()
  fixes = @fixes.of(id)
  release_names = group.releases()
  releases = @releases.oldest_first(release_names)
  trend = Trend.of(group, @day, @sessions)

  // A release that isn't listed has no age, so it's named only if there's no other.
  first_release =
    releases.first()?.name else release_names.keys().min() else panic("a group has a report")
  Entry {
    id,
    signature,
    status: Status.of(group, @day, trend, releases, fixes),
    users: group.users_on(@day),
    reports: group.reports_on(@day),
    trend,
    message: group.first_message,
    first_seen: group.first_seen,
    first_release,
    fixed_in: fixes.max_by(fix => fix.released_at)?.name,
  }
}

// Lists the gaps in the input that could make a bad day look like a good one.
pub fn History.warnings(self) -> List<Text> {
  var warnings = List<Text>()
  if @sessions.on(@day) is none {
    warnings.push("sessions.csv has no sessions for {@day}, so there are no rates for it")
  }

  if @groups.by_signature.all((_, group) => group.reports_on(@day) == 0) {
    warnings.push("there are no reports for {@day}")
  }

  ids = Set.of(@groups.by_signature.map((signature, _) => signature.id()))
  unmatched = @fixes.group_ids().filter(id => not ids.has(id))
  if not unmatched.is_empty() {
    warnings.push("fixes.csv names groups that have no reports: {unmatched.join(", ")}")
  }

  warnings
}
