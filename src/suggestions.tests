import random
import ./merges { Merges }
import ./samples { report_on }
import ./signature { Frame, Signature }
import ./stack { Position }

// One report. Each letter in `calls` is a function, except that x is an untranslated frame.
data Sighting { calls: Text, day: Int = 1, is_overflow: Bool = false }

// Both a and A are named a, and have different sources.
fn frame(call: u8) -> Frame {
  if call == 'x' {
    return :untranslated("r1", "x.js", Position { line: 1, column: 1 })
  }

  :translated(Function { name: "{Char(call.lower_ascii())}", source: "{Char(call)}.ts" })
}

fn Sighting.signature(self) -> Signature {
  if @calls.is_empty() { return :no_stack("Error") }
  frames = @calls.bytes.map(frame)
  if @is_overflow { :stack_overflow(frames) } else { :calls(frames) }
}

fn row(group: Str, into: Str) -> Suggestion {
  Suggestion {
    group: Sighting { calls: group }.signature().id(),
    into: Sighting { calls: into }.signature().id(),
  }
}

// This fails if `rows` isn't a valid merges.csv.
fn suggested(sightings: [Sighting], rows: [Suggestion] = []) -> List<Suggestion> {
  lines = rows.map(merge => "\n{merge.group},{merge.into}")
  var groups = Groups(Merges.parse("group,into{lines.join("")}"))
  for sighting in sightings {
    groups.add(sighting.signature(), report_on(sighting.day, "ann"))
  }

  suggest(groups)
}

fn seen(traces: [Str]) -> List<Sighting> { traces.map(calls => Sighting { calls }) }

test "a cut stack that fits two bugs is left alone, until they're merged" {
  expect suggested(seen(["a", "ab", "ac"])).is_empty()
  expect suggested(seen(["a", "ab", "ac"]), [row("ab", "ac")]) == [row("a", "ac")]
}

test "each of a merged group's outlines has to fit, and a member with none makes no difference" {
  sightings = seen(["a", "ab", "c", "xa"])
  expect suggested(sightings, [row("c", "a")]).is_empty()
  expect suggested(sightings, [row("a", "xa")]) == [row("xa", "ab")]
}

test "an outline's owner goes by the earliest report with that outline, and not the group's" {
  sightings = [
    Sighting { calls: "c", day: 1 },
    Sighting { calls: "ab", day: 3 },
    Sighting { calls: "axb", day: 4 },
    Sighting { calls: "axb", day: 2 },
    Sighting { calls: "cd", day: 5 },
  ]
  expect suggested(sightings, [row("c", "ab"), row("cd", "axb")]) == [row("ab", "axb")]
}

// The rest of this file is a slow model of the rule as README.md gives it.
data Outlined { outline: Text, day: Int, group: Text }

fn slow_group(id: Str, rows: [Suggestion]) -> Text {
  merge = rows.first_where(each => each.group == id) else return id
  slow_group(merge.into, rows)
}

fn slow_suggestions(sightings: [Sighting], rows: [Suggestion]) -> List<Suggestion> {
  reports = sightings
    .filter(
      sighting => not sighting.is_overflow
        and sighting.calls != ""
        and not sighting.calls.starts_with("x")
    )
    .map(sighting => Outlined {
      outline: sighting.calls.replace("x", ""),
      day: sighting.day,
      group: slow_group(sighting.signature().id(), rows),
    })

  outlines = reports.map(report => report.outline)
  full =
    outlines.filter(short => not outlines.any(long => long != short and long.starts_with(short)))
  var suggestions = List<Suggestion>()
  for group in Set.of(reports.map(report => report.group)) {
    owners = full
      .filter(
        outline => reports.any(own => own.group == group and outline.starts_with(own.outline))
      )
      .map(outline => slow_owner(outline, reports))
    if owners.all(owner => owner == owners[0]) and owners[0] != group {
      suggestions.push(Suggestion { group, into: owners[0] })
    }
  }

  suggestions.sorted_by(suggestion => suggestion.into + suggestion.group)
}

fn slow_owner(outline: Str, reports: [Outlined]) -> Text {
  reports
    .filter(report => report.outline == outline)
    .map(report => (report.day, report.group))
    .sorted()[0].1
}

fn draw_sighting(edit rng: random.Rng) -> Sighting {
  var calls = ""
  for _ in 0..rng.below(5) { calls.push("aaAbbx"[rng.below(6)]) }
  Sighting { calls, day: 1 + rng.below(3), is_overflow: rng.below(10) == 0 }
}

test "suggestions match the model, any of them can be added, and all of them leave no more" (
  seed: u64,
) {
  var rng = random.new(seed), sightings = List<Sighting>(), rows = List<Suggestion>()
  for _ in 0..rng.below(25) { sightings.push(draw_sighting(edit rng)) }

  // The first and the last of all ids have no reports, and change who wins a tie.
  ids = sightings.map(sighting => sighting.signature().id()) + ["0".repeat(16), "f".repeat(16)]
  for _ in 0..rng.below(10) {
    group = slow_group(ids[rng.below(ids.size)], rows)
    into = ids[rng.below(ids.size)]
    if slow_group(into, rows) != group { rows.push(Suggestion { group, into }) }
  }

  suggestions = suggested(sightings, rows)
  expect suggestions == slow_suggestions(sightings, rows)
  expect suggested(sightings, rows + suggestions).is_empty()

  rows += suggestions.filter(_ => rng.below(2) == 0)
  expect suggested(sightings, rows) == suggestions.filter(suggestion => not rows.has(suggestion))
}
