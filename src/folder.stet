// Reads the input folder. README.md describes its files.
import file_details
import io
import time { Date }
import ./daily { History }
import ./fixes { Fixes }
import ./framework { Framework }
import ./groups { Groups }
import ./merges { Merges }
import ./releases { Releases }
import ./reports { Report, ShortReleaseName }
import ./sessions { Sessions }
import ./signature { Signature }
import ./symbols { Table }

// Input that no report can be made from.
pub data BadInput { message: Text }

pub data Loaded { history: History, warnings: List<Text>, has_skipped_input: Bool }

// With no `chosen_day`, this takes the last one in sessions.csv, since a report's time may come
// from a browser whose clock is wrong.
pub fn load(folder: Path, chosen_day: Date?) -> Loaded {
  releases = parse_file(folder, "releases.csv", none, text => Releases.parse(text))
  sessions = parse_file(folder, "sessions.csv", none, text => Sessions.parse(text))
  merged = parse_file(folder, "merges.csv", merges.empty_file, text => Merges.parse(text))
  recorded =
    parse_file(folder, "fixes.csv", fixes.empty_file, text => Fixes.parse(text, releases, merged))
  patterns = read_optional("{folder}/framework.txt") else framework.default_patterns
  day = chosen_day
    else sessions.last_day()
    else fail BadInput { message: "sessions.csv has no days, so choose one with --day" }

  var loader = Loader {
    day,
    releases,
    framework: Framework.parse(patterns),
    groups: Groups(merged),
  }

  for name in io.list_names("{folder}/reports") { loader.read_reports(folder, name) }
  warnings = loader.warnings + loader.unlisted_warning() + loader.uncovered_warning()
  history = History(day, take loader.groups, releases, recorded, sessions)
  Loaded {
    warnings: warnings + gap_warnings(history),
    has_skipped_input: loader.has_skipped_input,
    history,
  }
}

// `if_missing` is the text that stands in for an optional file.
fn parse_file<T: Owned, E: Shown>(
  folder: Path,
  name: Str,
  if_missing: Str?,
  parse: fn(Str) -> T fails E,
) -> T {
  path: Path = "{folder}/{name}"
  text = read_optional(path) else if_missing else fail io.error(path, :missing)
  parse(text) catch e { fail BadInput { message: "{name}: {e}" } }
}

fn read_optional(path: Path) -> Text? {
  // A broken link is a mistake, and not a file that was left out.
  if file_details.metadata(path, follow: false) is none { return none }
  io.read_text(path)
}

type Loader {
  day: Date,
  releases: Releases,
  framework: Framework,
  tables: Map<Text, Table> = Map(),         // Each is read when a report first needs it.
  releases_with_tables: Set<Text> = Set(),  // The rest of `tables` are empty stand-ins.
  groups: Groups,
  warnings: List<Text> = [],
  has_skipped_input: Bool = false,
}
  claim every release, symbols in @tables { symbols.release == release }

fn Loader.read_reports(edit self, folder: Path, name: Str) {
  if name.starts_with(".") { return }
  if not name.ends_with(".jsonl") {
    return @skip("reports/{name}: skipped, since it isn't a .jsonl file")
  }

  var reader = io.reader("{folder}/reports/{name}")
  var line_number = 0, bad_lines = 0, first_problem = ""
  while reader.read_line() is some(line) {
    line_number += 1
    if line.trim().is_empty() { continue }
    report = Report.parse(line) catch e {
      if bad_lines == 0 { first_problem = "line {line_number}: {e}" }
      bad_lines += 1
      continue
    }

    if report.day() <= @day { @add(folder, report) }
  }

  if bad_lines > 0 {
    @skip(
      "reports/{name}: skipped {bad_lines.with_noun("line", "lines")}, starting with {first_problem}"
    )
  }
}

fn Loader.skip(edit self, warning: Str) {
  @warnings.push(warning)
  @has_skipped_input = true
}

fn Loader.add(edit self, folder: Path, report: Report) {
  if not @tables.has(report.release) {
    symbols = @read_table(folder, report.release)
    @tables[report.release] = symbols
  }

  @groups.add(Signature.of(report, @tables[report.release], @framework), report)
}

fn Loader.read_table(edit self, folder: Path, release: ShortReleaseName) -> Table {
  claim if succeeds { result.release == release }

  // Anyone can send a report, so only a listed release gets to name a file.
  if @releases.get(release) is none { return Table.empty(release) }
  text = read_optional("{folder}/symbols/{release}.csv") else {
    @warnings.push("symbols/{release}.csv is missing, so that release's traces are untranslated")
    return Table.empty(release)
  }

  @releases_with_tables.add(release)
  Table.parse(release, text) catch e { fail BadInput { message: "symbols/{release}.csv: {e}" } }
}

fn Loader.unlisted_warning(self) -> List<Text> {
  names = @tables.keys().filter(name => @releases.get(name) is none)
  if names.is_empty() { return [] }
  ["releases.csv doesn't list {first_few(names)}, whose traces are untranslated"]
}

// Such a group looks new in each release, even if it's a fixed bug that has returned. A release
// with no table at all has its own warning.
fn Loader.uncovered_warning(self) -> List<Text> {
  var scripts = Set<Text>(), group_ids = Set<Text>()
  for signature, member in @groups.members {
    if time.date(member.last_seen) != @day { continue }
    uncovered = signature.untranslated_scripts(@releases_with_tables)
    if not uncovered.is_empty() { group_ids.add(@groups.merges.group_of(member.id)) }
    scripts.extend(uncovered)
  }

  if group_ids.is_empty() { return [] }
  problem = "{group_ids.size.with_noun("group", "groups")} can't be matched across releases"
  ["{problem}, since the tables lack positions in {first_few(scripts.keys())}"]
}

// Lists the gaps in the input that could make a bad day look like a good one.
fn gap_warnings(history: History) -> List<Text> {
  var warnings = List<Text>()
  if history.calendar.sessions is none {
    warnings.push("sessions.csv has no sessions for {history.day}, so there are no rates for it")
  }

  if not history.groups.has_reports_on(history.day) {
    warnings.push("there are no reports for {history.day}")
  }

  unmatched = history.fixes.ids()
    .filter(id => not history.groups.by_id.has(history.groups.merges.group_of(id)))
  if not unmatched.is_empty() {
    warnings.push("fixes.csv names groups that have no reports: {unmatched.join(", ")}")
  }

  member_ids = Set.of(history.groups.members.map((_, member) => member.id))
  unseen = history.groups.merges.ids().filter(id => not member_ids.has(id))
  if not unseen.is_empty() {
    warnings.push("merges.csv names ids that have no reports: {unseen.join(", ")}")
  }

  warnings
}

const max_names_shown = 5

fn first_few(names: [Text]) -> Text {
  shown = names.sorted().first_items(max_names_shown).join(", ")
  if names.size <= max_names_shown { return shown }
  "{shown} and {names.size - max_names_shown} more"
}
