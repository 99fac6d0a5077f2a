// A made-up console, in which each error's true bug is known. It writes the input files, and works
// out the right report the slow way, with none of the program's code.
import json { Json }
import random

// Each letter is a function, innermost first. Two of the bugs throw in the same one.
pub table Bug | calls: Str | id: Str {
  first       | "abd"      | "2187f04a9379c26b"
  second      | "acd"      | "b631ff461a961c85"
  third       | "cbd"      | "f620901c18e3d697"
}

pub type Day = Int where 1 <= it <= 10
pub type ReleaseNumber = Int where 1 <= it <= 3
pub type Few = Int where 0 <= it <= 3

// One bug hitting several people, whose numbers run on from `first_user`. User 0 isn't signed in.
pub data Burst {
  bug: Bug,
  day: Day,
  release: ReleaseNumber,
  first_user: Few,
  spread: Few,
  recursion: Few,
  is_chrome: Bool,
}

// A row of merges.csv.
pub data Merge { group: Bug, into: Bug }

pub data World {
  bursts: List<Burst>,
  fixes: List<(Bug, ReleaseNumber)>,
  traffic: [Few; 10],
  today: Day,
}

// One bug that hits a few people a day, and many on the days of its spikes. A World that's drawn
// whole is seldom this close to the line between fading and ongoing.
pub fn World.with_spikes(seed: u64, today: Day) -> World {
  var rng = random.new(seed), bursts = List<Burst>(), traffic: [Few; 10] = [0; 10]
  for day in 1..=10 {
    traffic[day - 1] = rng.below(4)
    if rng.below(3) == 0 {
      bursts.push(plain_burst(day, first_user: 1, spread: rng.below(4)))
    }

    for _ in 0..rng.below(7) {
      bursts.push(plain_burst(day, first_user: rng.below(4), spread: 0))
    }
  }

  World { bursts, fixes: [], traffic, today }
}

// Two bugs that are mostly gone from day 2 until `today`, and a third that's seen on most days. A
// World that's drawn whole seldom has a clear week.
pub fn World.with_gaps(seed: u64, today: Day) -> World {
  var rng = random.new(seed), bursts = List<Burst>(), traffic: [Few; 10] = [1; 10]
  for day in 1..=10 {
    if rng.below(20) == 0 { traffic[day - 1] = 0 }
    if rng.below(20) > 0 {
      bursts.push(Burst { ..plain_burst(day, first_user: 0, spread: 0), bug: :third })
    }

    for bug in [Bug.first, Bug.second] {
      is_seen = day == 1 or day == today or rng.below(20) == 0
      if not is_seen { continue }
      for _ in 0..rng.below(16) {
        burst = plain_burst(day, first_user: rng.below(4), spread: 0)
        bursts.push(Burst { ..burst, bug, release: 1 + rng.below(2) })
      }
    }
  }

  var fixes = List<(Bug, ReleaseNumber)>()
  if rng.below(2) == 0 { fixes.push((:first, 3)) }
  if rng.below(4) == 0 { fixes.push((:second, 2)) }
  World { bursts, fixes, traffic, today }
}

fn plain_burst(day: Day, first_user: Few, spread: Few) -> Burst {
  Burst { bug: :first, day, release: 1, first_user, spread, recursion: 0, is_chrome: false }
}

pub data Line {
  id: Text,
  status: Text,
  users: Int,
  reports: Int,
  first_release: Text,
  fixed_in: Text?,
  trace: List<Text>,
  merged: List<Text> = [],
}

pub data Ranking { users: Int, reports: Int, groups: List<Line> }

Ranking is Json

// F is the framework's. Each release puts the functions in a different order.
const functions = "abcdF"

fn start_column(function: u8, release: Int) -> Int {
  index = functions.bytes.find(function) else panic("it's one of the functions")
  (index + release) % functions.size * 10 + 1
}

fn Burst.users(self) -> List<Int> { List.filled_by(@spread * 5 + 1, at => @first_user + at) }

fn Burst.stack(self) -> Text {
  calls = @bug.calls
  disguised = "{calls[..2]}{"F{calls[1..2]}".repeat(@recursion)}{calls[2..]}F"
  frames = disguised.bytes.map(function => {
    place = "https://c.example/app.js:1:{start_column(function, @release) + @first_user * 3}"
    if @is_chrome { "    at t ({place})" } else { "t@{place}" }
  })

  frames.join("\n")
}

// The releases' names sort the other way from their ages.
fn release_name(release: Int) -> Text { "r{9 - release}" }

fn date(day: Int) -> Text { "2027-01-{day.zero_pad(2)}" }

pub fn World.files(self, merges: [Merge]) -> Map<Text, Text> {
  var files = Map<Text, Text>()
  files["releases.csv"] = "release,released_at\n"
  for release in 1..=3 {
    files["releases.csv"].add("{release_name(release)},2026-12-0{release}T00:00:00Z\n")
    var rows = "script,start_line,start_column,end_line,end_column,function,source\n"
    for function in functions.bytes {
      start = start_column(function, release)
      source = if function == 'F' { "node_modules/ui.js" } else { "a.ts" }
      rows.add("app.js,1,{start},1,{start + 9},{Char(function)},{source}\n")
    }

    files["symbols/{release_name(release)}.csv"] = rows
  }

  files["sessions.csv"] = "date,sessions\n"
  for day in 1..=10 { files["sessions.csv"].add("{date(day)},{@sessions(day)}\n") }
  files["fixes.csv"] = "group,release\n"
  for (bug, release) in @fixes { files["fixes.csv"].add("{bug.id},{release_name(release)}\n") }
  files["merges.csv"] = "group,into\n"
  for merge in merges {
    files["merges.csv"].add("{merge.group.id},{merge.into.id}\n")
  }

  // Each burst is spread over the files, so that one person can be in several.
  lines = @bursts.flat_map(burst => burst.lines())
  for part in 0..3 { files["reports/{part}.jsonl"] = "" }
  for at, line in lines { files["reports/{at % 3}.jsonl"].add("{line}\n") }
  files
}

fn Burst.lines(self) -> List<Text> {
  @users().map(user => {
    name: Text? = if user == 0 { none } else { "u{user}" }
    json.object()
      .put("time", "{date(@day)}T12:00:00Z")
      .put("release", release_name(@release))
      .put("user", name)
      .put("stack", @stack())
      .finish()
  })
}

fn World.sessions(self, day: Int) -> Int { @traffic[day - 1] * 100 }

pub fn World.has_reports(self, day: Int) -> Bool { @bursts.any(burst => burst.day == day) }

fn World.is_known(self, day: Int) -> Bool { @has_reports(day) and @sessions(day) > 0 }

fn people(bursts: [Burst], day: Int) -> Int {
  everyone = bursts.filter(burst => burst.day == day).flat_map(burst => burst.users())
  Set.of(everyone).count(user => user != 0)
}

fn Bug.group(self, merges: [Merge]) -> Bug {
  merge = merges.first_where(row => row.group == self) else return self
  merge.into.group(merges)
}

pub fn World.ranking(self, merges: [Merge]) -> Ranking {
  lines = Bug.all.filter_map(bug => @line(bug, merges))
  Ranking {
    users: people(@bursts, @today),
    reports: @bursts.filter(burst => burst.day == @today).sum(burst => burst.users().size),
    groups: lines.sorted_by(line => (-line.users, -line.reports, line.id[..])),
  }
}

fn World.line(self, bug: Bug, merges: [Merge]) -> Line? {
  seen = @bursts.filter(burst => burst.bug.group(merges) == bug and burst.day <= @today)
  first_day = try seen.map(burst => burst.day).min()
  todays = seen.filter(burst => burst.day == @today)
  last_fix = @fixes.filter(fix => fix.0.group(merges) == bug).map(fix => fix.1).max()
  members = Bug.all.filter(member => seen.any(burst => burst.bug == member))
  shown = if members.has(bug) { bug } else { try members.min_by(member => member.id) }

  var status = "ongoing"
  if @is_fading(seen, first_day) { status = "fading" }
  if first_day == @today { status = "new" }
  if @is_back(seen, first_day) and last_fix is none { status = "returning" }
  if last_fix is some(fix) and todays.any(burst => burst.release >= fix) { status = "returning" }
  if todays.is_empty() and status != "fading" { return none }
  Line {
    id: bug.id,
    status,
    users: people(seen, @today),
    reports: todays.sum(burst => burst.users().size),
    first_release: release_name(try seen.map(burst => burst.release).min()),
    fixed_in: last_fix.map(fix => release_name(fix)),
    trace: shown.calls.bytes.map(function => "{Char(function)} (a.ts)"),
    merged: members.filter(member => member != bug).map(member => "{member.id}").sorted(),
  }
}

// All of the model's releases are listed.
fn World.is_back(self, seen: [Burst], first_day: Int) -> Bool {
  if first_day == @today or people(seen, @today) < 3 { return false }
  for day in @today - 7..@today {
    if not @is_known(day) or seen.any(burst => burst.day == day) { return false }
  }

  true
}

fn World.is_fading(self, seen: [Burst], first_day: Int) -> Bool {
  if not @is_known(@today) { return false }
  no_user = seen.count(burst => burst.day == @today and burst.users().has(0))
  hit_today = people(seen, @today) + no_user
  var users = 0, sessions = 0, worst_rate = 0, has_doubled = false
  for day in 1..@today {
    if day < first_day or day < @today - 7 or not @is_known(day) { continue }
    users += people(seen, day)
    sessions += @sessions(day)
    rate = @rate(people(seen, day), day)
    if rate >= worst_rate {
      worst_rate = rate
      has_doubled = false
    } else if @rate(hit_today, @today) > 2 * rate {
      has_doubled = true
    }
  }

  if sessions == 0 or (hit_today >= 3 and has_doubled) { return false }
  expected = users * @sessions(@today) / sessions
  expected >= 3 and hit_today * 2 <= expected
}

// People per 600 sessions, which is a whole number for each of the totals.
fn World.rate(self, hit: Int, day: Int) -> Int { hit * 600 / @sessions(day) }
