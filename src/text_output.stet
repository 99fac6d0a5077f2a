// Lays reports out for a terminal. Messages and URLs come from browsers, so none is printed raw.
import time { Date }
import unicode
import ./daily { Daily, Entry }
import ./suggestions { Suggestion }
import ./trend { Rate }

// In the ranking, FIRST IN and WHERE are cut to this, since a report can make either very long.
const max_cell_bytes = 100

pub fn daily_report(daily: Daily, top: Size?) -> Text {
  heading = "Console errors on {daily.day} (UTC)\n{totals(daily)}\n"
  if daily.ranking.is_empty() { return heading }

  shown = daily.ranking.first_items(top else daily.ranking.size)
  var rows: List<List<Text>> = [
    ["GROUP", "STATUS", "USERS", "REPORTS", "PER 1K", "USUAL", "FIRST IN", "FIXED IN", "WHERE"],
  ]
  for entry in shown { rows.push(row(entry)) }

  var text =
    "{heading}\n{unicode.format_table(rows, [:left, :left, :right, :right, :right, :right])}"
  hidden = daily.ranking.size - shown.size
  if hidden > 0 { text.add("and {counted(hidden, "more group")}\n") }
  text
}

pub fn group_details(entry: Entry, day: Date) -> Text {
  rates = "{rate_text(entry.trend.today)} (usual: {rate_text(entry.trend.usual)})"
  var rows: List<List<Text>> = [
    ["Group", entry.id],
    ["Where", entry.signature.summary()],
    ["Message", entry.message],
    ["Status", "{entry.status.name} on {day}"],
    ["That day", "{counted(entry.users, "user")}, {counted(entry.reports, "report")}"],
    ["Per 1k", rates],
    ["First seen", "{entry.first_seen}"],
    ["First in", entry.first_release],
    ["Fixed in", entry.fixed_in else "-"],
  ]
  for at, member in entry.merged {
    rows.push([if at == 0 { "Merged" } else { "" }, "{member.id}  {member.summary}"])
  }

  for at, frame in entry.signature.trace() {
    rows.push([if at == 0 { "Trace" } else { "" }, frame])
  }

  unicode.format_table(rows, [])
}

pub fn merge_rows(rows: [Suggestion]) -> Text {
  "group,into\n{rows.map(merge => "{merge.group},{merge.into}\n").join("")}"
}

fn totals(daily: Daily) -> Text {
  groups = daily.ranking.count(entry => entry.reports > 0)
  sessions = daily.sessions.map(total => counted(total, "session")) else "no session total"
  reports = "{counted(daily.reports, "report")} in {counted(groups, "group")}"
  "{reports}, {counted(daily.users, "user")} affected, {sessions}"
}

fn counted(count: Int, noun: Str) -> Text {
  "{count.with_commas()} {noun}{if count == 1 { "" } else { "s" }}"
}

fn row(entry: Entry) -> List<Text> {
  [
    entry.id,
    entry.status.name,
    entry.users.with_commas(),
    entry.reports.with_commas(),
    rate_text(entry.trend.today),
    rate_text(entry.trend.usual),
    shortened(entry.first_release),
    entry.fixed_in else "-",
    shortened(entry.signature.summary()),
  ]
}

fn rate_text(rate: Rate?) -> Text {
  known = rate else return "-"
  if 0.0 < known.per_thousand() < 0.01 { "<0.01" } else { known.per_thousand().to_fixed(2) }
}

fn shortened(text: Str) -> Text {
  if text.size <= max_cell_bytes { text } else { "{text.first_bytes(max_cell_bytes)}..." }
}

test "a rare bug's rate isn't shown as zero" {
  expect rate_text(Rate { users: 1, sessions: 5_000_000 }) == "<0.01"
  expect rate_text(Rate { users: 0, sessions: 5_000_000 }) == "0.00"
}
