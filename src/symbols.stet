// One release's table for translating positions in compressed scripts into function names.
import csv
import ./reports { ShortReleaseName }
import ./stack { Location, Position }

// A function as its author wrote it. `source` is the file that it's in.
pub data Function { name: Text, source: Text }

pub Function is Ordered

// The part of a script that a function became, with both ends included.
pub data Span { start: Position, end: Position, function: Function }

fn Span.covers(self, position: Position) -> Bool { @start <= position and position <= @end }

// Spans are in the order that they start, with outer ones first. For each, `parents` has the index
// of the span directly around it.
type Script { spans: List<Span>, parents: List<Size?> }

pub type Table {
  pub readonly release: ShortReleaseName,
  scripts: Map<Text, Script>,
  max_name_size: Size,
}

type Name = Text where not it.is_blank(), "can't be blank"
type Ordinal = Int where it >= 1, "must be 1 or more"

data Row {
  script: Name,
  start_line: Ordinal,
  start_column: Ordinal,
  end_line: Ordinal,
  end_column: Ordinal,
  function: Name,
  source: Name,
} where (start_line, start_column) <= (end_line, end_column), "a function ends before it starts"

Row is csv.Csv

pub data Overlap { script: Text, first: Text, second: Text }

pub Overlap is Shown {
  fn text(self) -> LogLine {
    "in {@script}, {@first} and {@second} overlap, and neither is inside the other"
  }
}

pub data SameScript { script: Text }

pub SameScript is Shown {
  fn text(self) -> LogLine { "{@script} is listed with different queries or fragments" }
}

pub fn Table.empty(release: ShortReleaseName) -> Table {
  Table { release, scripts: Map(), max_name_size: 0 }
}

pub fn Table.parse(release: ShortReleaseName, text: Str) -> Table {
  var spans_by_script = Map<Text, List<Span>>()
  for row in csv.decode<Row>(text, ',') {
    spans_by_script.get_or_insert(row.script, []).push(Span {
      start: Position { line: row.start_line, column: row.start_column },
      end: Position { line: row.end_line, column: row.end_column },
      function: Function { name: row.function, source: row.source },
    })
  }

  var scripts = Map<Text, Script>()
  for (url, spans) in spans_by_script.into_list() {
    // A frame has lost its query, so it couldn't choose between two such scripts.
    name = stack.without_query(url)
    if scripts.has(name) { fail SameScript { script: name } }
    scripts[name] = Script.new(url, spans)
  }

  Table { release, max_name_size: scripts.map((name, _) => name.size).max() else 0, scripts }
}

fn Script.new(name: Str, unsorted: [Span]) -> Script {
  spans = unsorted.sorted_by(span => (span.start, -span.end.line, -span.end.column))
  var parents = List<Size?>(), open = List<Size>()
  for at, span in spans {
    while open.last() is some(last) and spans[last].end < span.start { _ = open.pop() }
    if open.last() is some(parent) and not is_inside(span, spans[parent]) {
      fail Overlap { script: name, first: spans[parent].function.name, second: span.function.name }
    }

    parents.push(open.last())
    open.push(at)
  }

  Script { spans, parents }
}

fn is_inside(inner: Span, outer: Span) -> Bool {
  is_same = inner.start == outer.start and inner.end == outer.end
  outer.covers(inner.start) and outer.covers(inner.end) and not is_same
}

// Whether the table has a row that puts `function` at this location.
pub spec fn Table.lists(self, location: Location, function: Function) -> Bool {
  any name, script in @scripts {
    location.script.ends_with(name) and script.lists(location.position, function)
  }
}

spec fn Script.lists(self, position: Position, function: Function) -> Bool {
  any span in @spans {
    span.function == function and span.start <= position and position <= span.end
  }
}

// Finds the innermost function at a location.
pub fn Table.translate(self, location: Location) -> read Function? {
  // A name is never guessed, as from the nearest function.
  claim if result is some(function) { @lists(location, function) }

  // The table may name a script by its whole URL, or by what follows any slash. The longest wins.
  // Anyone can send a URL, and looking up every ending of a huge one would take minutes.
  var name = location.script
  while name.size > @max_name_size or not @scripts.has(name) {
    invariant location.script.ends_with(name)

    name = try name.cut('/').1
  }

  @scripts[name].function_at(location.position)
}

fn Script.function_at(self, position: Position) -> read Function? {
  claim if result is some(function) { @lists(position, function) }

  var at = try Size.of(@spans.partition_point(span => span.start <= position) - 1)
  while not @spans[at].covers(position) { at = try @parents[at] }
  @spans[at].function
}
