// Counts reports and people for each group. The order of the reports makes no difference.
import time { Date }
import ./merges { Merges }
import ./reports { Report }
import ./signature { Signature }

// What one group did on one day. A report with no user adds no person.
type Activity {
  reports: Size = 0,
  reports_with_no_user: Size = 0,
  users: Set<Text> = Set(),
  releases: Set<Text> = Set(),
}

pub type Group {
  pub readonly first_seen: Moment,
  pub readonly first_message: Text,
  days: Map<Date, Activity> = Map(),
  member_positions: List<Size> = [],  // in `Groups.members`
  pub readonly added: ProofOnly<List<Report>> = proof_only([]),
}
  // What's kept for a day is just what that day's reports say.
  claim every day: Date {
    @reports_on(day) == @added.count(report => report.day() == day)
  }
  claim every day: Date, user: Text { @counts(user, day) == was_hit(user, day, @added) }
  claim every day: Date, release: Text {
    @came_from(release, day) == was_sent(release, day, @added)
  }
  claim every day: Date { @users_on(day) == people_hit(day, @added) }
  claim every day: Date { @most_users_on(day) == most_people_hit(day, @added) }

  // Only `Groups.add` ever holds an empty group.
  claim @added.is_empty() or is_earliest(@first_seen, @first_message, @added)

spec fn Group.counts(self, user: Str, day: Date) -> Bool {
  @days.get(day) is some(activity) and activity.users.has(user)
}

spec fn was_hit(user: Str, day: Date, reports: [Report]) -> Bool {
  reports.any(report => report.day() == day and report.user == user)
}

// Counts each person at their first report of the day.
pub spec fn people_hit(day: Date, reports: [Report]) -> Int {
  claim 0 <= result <= reports.count(report => report.day() == day)

  report = reports.last() else return 0
  earlier = reports[..reports.size - 1]
  is_first = report.day() == day and report.user is some(user) and not was_hit(user, day, earlier)
  people_hit(day, earlier) + if is_first { 1 } else { 0 }
}

// Each report with no user could be from one more person.
pub spec fn most_people_hit(day: Date, reports: [Report]) -> Int {
  people_hit(day, reports) + reports.count(report => report.day() == day and report.user is none)
}

// Whether `stripped` is `reports`, with the user taken off any number of that day's.
pub spec fn has_lost_users(day: Date, reports: [Report], stripped: [Report]) -> Bool {
  stripped.size == reports.size and every at, report in reports {
    stripped[at] == report
      or (report.day() == day and stripped[at] == Report { ..report, user: none })
  }
}

// Losing users can only raise that day's highest count of people, and changes no other day's count.
pub proof fn counts_after_losing_users(day: Date, reports: [Report], stripped: [Report]) {
  require has_lost_users(day, reports, stripped)

  claim most_people_hit(day, stripped) >= most_people_hit(day, reports)
  claim every other: Date {
    other == day or people_hit(other, stripped) == people_hit(other, reports)
  }

  last = reports.size - 1
  if last >= 0 {
    counts_after_losing_users(day, reports[..last], stripped[..last])
  }
}

pub spec fn is_earliest(seen: Moment, message: Str, reports: [Report]) -> Bool {
  reports.any(report => report.time == seen and (report.message else "") == message)
    and reports.all(report => seen <= report.time)
}

pub spec fn was_sent(release: Str, day: Date, reports: [Report]) -> Bool {
  reports.any(report => report.day() == day and report.release == release)
}

fn Group.add(edit self, report: Report) {
  proved require not @added.is_empty() or is_earliest(@first_seen, @first_message, [report])

  claim @added == old @added + [report]

  // A person is counted the first time that they're hit on a day, and never again.
  spec is_first_time = report.user is some(user) and not was_hit(user, report.day(), old @added)
  claim @users_on(report.day())
    == (old self).users_on(report.day()) + if is_first_time { 1 } else { 0 }
  claim every day: Date {
    day == report.day() or @users_on(day) == (old self).users_on(day)
  }

  prove is_first_time == (report.user is some(user) and not @counts(user, report.day()))
  message = report.message else ""
  if (report.time, message[..]) < (@first_seen, @first_message[..]) {
    @first_seen = report.time
    @first_message = message
  }

  edit activity = @days.get_or_insert(report.day(), Activity {})
  activity.reports += 1
  activity.releases.add(report.release)
  match report.user {
    some(user) => activity.users.add(user)
    none => activity.reports_with_no_user += 1
  }

  @added = proof_only(@added + [report])
}

pub fn Group.reports_on(self, day: Date) -> Size { @days.get(day)?.reports else 0 }

pub fn Group.users_on(self, day: Date) -> Size { @days.get(day)?.users.size else 0 }

// Counts each report with no user as one more person.
pub fn Group.most_users_on(self, day: Date) -> Int {
  @users_on(day) + (@days.get(day)?.reports_with_no_user else 0)
}

pub fn Group.came_from(self, release: Str, day: Date) -> Bool {
  @days.get(day) is some(activity) and activity.releases.has(release)
}

pub fn Group.releases(self) -> Set<Text> {
  claim every release: Text {
    result.has(release) == @added.any(report => report.release == release)
  }

  var releases = Set<Text>()
  for _, activity in @days { releases.add_all(activity.releases) }
  prove every release in releases {
    any day, _ in @days { @came_from(release, day) }
  }

  prove every report in @added { @came_from(report.release, report.day()) }
  releases
}

// The reports with one signature. A group has several members if merges.csv joins them.
pub data Member {
  id: Text,
  group_position: Size,  // in `Groups.by_id`, which saves a lookup for each report
  first_seen: Moment,
  last_seen: Moment,
}

pub type Groups {
  pub readonly merges: Merges,
  pub readonly members: Map<Signature, Member> = Map(),
  pub readonly by_id: Map<Text, Group> = Map(),
  days_with_reports: Set<Date> = Set(),  // Each group asks about these, so a search would be slow.
}
  claim every day: Date { @days_with_reports.has(day) == @were_sent_any(day) }
  claim every _, group in @by_id { not group.added.is_empty() }
  claim every signature, member in @members {
    member.id == signature.id()
      and member.group_position < @by_id.size
      and @by_id.key_at(member.group_position) == @merges.group_of(member.id)
  }
  claim every id, group in @by_id {
    every at in group.member_positions {
      at < @members.size and @merges.group_of(@members.value_at(at).id) == id
    }
  }

pub fn Groups.new(merges: Merges = Merges()) -> Groups { Groups { merges } }

pub fn Groups.add(edit self, signature: Signature, report: Report) {
  // The report joins the group that its signature is merged into, once, and no other group changes.
  spec id = (old @merges).group_of(signature.id())
  claim @by_id.has(id) and identical(@merges, old @merges)
  claim @reports_of(id) == (old self).reports_of(id) + [report]
  claim every other: Text {
    other == id or identical(@by_id.get(other), (old @by_id).get(other))
  }

  new_position = @members.size
  edit member = @members.get_or_insert_by(signature, () => {
    own_id = signature.id()
    empty = Group { first_seen: report.time, first_message: report.message else "" }
    group_position = @by_id.position_or_insert(@merges.group_of(own_id), empty)
    @by_id.value_at(group_position).member_positions.push(new_position)
    Member { id: own_id, group_position, first_seen: report.time, last_seen: report.time }
  })

  member.first_seen = min(member.first_seen, report.time)
  member.last_seen = max(member.last_seen, report.time)
  @by_id.value_at(member.group_position).add(report)
  @days_with_reports.add(report.day())

  prove @by_id.has(id) and @reports_of(id) == (old self).reports_of(id) + [report]
  prove @were_sent_any(report.day())
  prove every day: Date {
    if (old self).were_sent_any(day) { @were_sent_any(day) }
  }
}

pub spec fn Groups.reports_of(self, id: Str) -> [Report] {
  if @by_id.get(id) is some(group) { group.added } else { [] }
}

// A group shows its own trace, or if that has no reports, that of its member with the smallest id.
pub fn Groups.signature_of(self, id: Str) -> read Signature {
  claim @members.has(result) and @merges.group_of(result.id()) == id

  shown = @by_id[id].member_positions.min_by(at => {
    member = @members.value_at(at)
    (member.id != id, member.id[..])
  }) else panic("a group has a member")

  @members.key_at(shown)
}

pub data OtherMember { id: Text, summary: Text }

// Lists a group's members that have reports, by id, apart from the one whose id it has.
pub fn Groups.other_members(self, id: Str) -> List<OtherMember> {
  var others = List<OtherMember>()
  for at in @by_id[id].member_positions {
    member = @members.value_at(at)
    if member.id == id { continue }
    others.push(OtherMember { id: member.id, summary: @members.key_at(at).summary() })
  }

  others.sort_by(other => other.id[..])
  others
}

pub fn Groups.has_reports_on(self, day: Date) -> Bool {
  claim result == @were_sent_any(day)

  @days_with_reports.has(day)
}

pub spec fn Groups.were_sent_any(self, day: Date) -> Bool {
  any _, group in @by_id { group.added.any(report => report.day() == day) }
}

// A person who is in several groups counts once here too.
pub fn Groups.users_on(self, day: Date) -> Size {
  var users = Set<Text>()
  for _, group in @by_id {
    if group.days.get(day) is some(activity) { users.add_all(activity.users) }
  }

  users.size
}
