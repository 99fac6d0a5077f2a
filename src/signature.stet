// Reduces a report to what it shares with every other report of the same bug.
import json { Json }
import ./framework { Framework }
import ./group_id { hashed_id }
import ./masking { masked_message }
import ./overflow { is_stack_overflow }
import ./recursion
import ./reports { Report, ShortReleaseName }
import ./stack { Location, Position }
import ./symbols { Function, Table }

// An untranslated frame names its release, since the same position is other code in another one.
pub type Frame =
  | translated(Function)
  | untranslated(release: ShortReleaseName, script: Text, position: Position)

// Reports with equal signatures are in one group. Only merges.csv joins those with different ids.
pub type Signature =
  | calls(List<Frame>)           // innermost first
  | stack_overflow(List<Frame>)  // the functions that call each other, sorted
  | no_stack(message: Text)

Signature is Json

pub fn Signature.of(report: Report, symbols: Table, framework: Framework) -> Signature {
  // Positions are translated only with their own release's table.
  proved require symbols.release == report.release

  // Each frame is a place in this report's stack, under a name that this table gives it, or else
  // marked with the report's release.
  spec locations = stack.parse(report.stack else "", report.message else "")
  claim every frame in result.frames() { frame.is_among(locations, symbols) }

  // If the stack has one of the console's own frames, the trace has one too, and no others.
  claim if any location in locations { not framework.owns(file_at(location, symbols)) } {
    result.frames().size > 0 and every frame in result.frames() { not framework.owns(frame.file()) }
  }

  // None of the console's own frames is lost unless there's recursion, since that would merge bugs.
  // Even then, the trace keeps the function that threw and the outermost caller.
  spec own = locations
    .map(location => translate(location, symbols))
    .filter(frame => not framework.owns(frame.file()))
  claim if not own.is_empty() and not is_stack_overflow(report) {
    result is :calls(trace)
      and trace.first() == own.first()
      and trace.last() == own.last()
      and (trace == own or not recursion.has_no_repeats(own))
  }

  var frames = stack.parse(report.stack else "", report.message else "")
    .map(location => translate(location, symbols))
  prove every at, frame in frames { frame.is_among(locations, symbols) } by {
    prove frame.stands_for(locations[at], symbols)
  }

  if frames.is_empty() { return :no_stack(masked_message(report.message else "")) }

  // If every frame is the framework's, they're all there is to tell this error from others.
  if frames.any(frame => not framework.owns(frame.file())) {
    frames.retain(frame => not framework.owns(frame.file()))
  }

  prove every frame in frames { frame.is_among(locations, symbols) }

  // The stack can run out anywhere in a cycle, and the browser cuts off the other end.
  if is_stack_overflow(report) and recursion.runaway_cycle(frames) is some(cycle) {
    return :stack_overflow(Set.of(cycle).keys().sorted_by(frame => frame.describe()))
  }

  :calls(recursion.collapse(frames))
}

spec fn Signature.frames(self) -> [Frame] {
  match self {
    :calls(frames) | :stack_overflow(frames) => frames
    :no_stack(_) => []
  }
}

spec fn Frame.is_among(self, locations: [Location], symbols: Table) -> Bool {
  opaque
  any location in locations { @stands_for(location, symbols) }
}

spec fn Frame.stands_for(self, location: Location, symbols: Table) -> Bool {
  match self {
    :translated(function) => symbols.lists(location, function)
    :untranslated(release, script, position) =>
      release == symbols.release and script == location.script and position == location.position
  }
}

spec fn file_at(location: Location, symbols: Table) -> Str {
  if symbols.translate(location) is some(function) { function.source } else { location.script }
}

fn translate(location: Location, symbols: Table) -> Frame {
  claim result.stands_for(location, symbols)
  claim result.file() == file_at(location, symbols)

  match symbols.translate(location) {
    some(function) => :translated(function)
    none => :untranslated(symbols.release, location.script, location.position)
  }
}

fn Frame.file(self) -> Str {
  match self {
    :translated(function) => function.source
    :untranslated(_, script, _) => script
  }
}

pub fn Frame.describe(self) -> Text {
  match self {
    :translated(function) => "{function.name} ({function.source})"
    :untranslated(_, script, position) => "{script}:{position.line}:{position.column}"
  }
}

// People record fixes by this id, so it has to stay the same from one version of this program to
// the next. Renaming a case or a field inside a Signature would change it.
pub fn Signature.id(self) -> Text { hashed_id(json.encode(self)) }

// Says in one line where the error happens.
pub fn Signature.summary(self) -> Text {
  match self {
    :calls(frames) => frames[0].describe()
    :stack_overflow(frames) => "stack overflow in {frames[0].describe()}"
    :no_stack(message) => "no stack: {message}"
  }
}

pub fn Signature.trace(self) -> List<Text> {
  match self {
    :calls(frames) | :stack_overflow(frames) => frames.map(frame => frame.describe())
    :no_stack(_) => []
  }
}

// Lists the translated frames, innermost first, which is the end that a cut stack keeps.
pub fn Signature.outline(self) -> List<Function>? {
  :calls(frames) = self else return none
  if frames[0] is not :translated(_) { return none }
  frames.filter_map(frame => if frame is :translated(function) { function } else { none })
}

// Lists the script of each untranslated frame that's from one of these releases.
pub fn Signature.untranslated_scripts(self, releases: Set<Text>) -> List<Text> {
  var scripts = List<Text>()
  :calls(frames) | :stack_overflow(frames) = self else return scripts
  for frame in frames {
    if frame is :untranslated(release, script, _) and releases.has(release) { scripts.push(script) }
  }

  scripts
}
