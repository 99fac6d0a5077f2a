import ./framework

// Makes a table in which each letter is a function, and takes up ten columns: 10 to 19 for the
// first, and so on. A capital is the framework's.
fn table_of(release: Str, letters: Str) -> Table {
  var text = "script,start_line,start_column,end_line,end_column,function,source\n"
  for at, letter in letters.char_list() {
    folder = if letter is 'A'..='Z' { "node_modules" } else { "src" }
    text.add("app.js,1,{at + 1}0,1,{at + 1}9,{letter},{folder}/x.js\n")
  }

  Table.parse(release, text)
}

fn sign(symbols: Table, columns: [Int], message: Str = "Error") -> Signature {
  sign_stack(symbols, columns.map(column => "t@app.js:1:{column}").join("\n"), message)
}

fn chrome_stack(heading: Str, columns: [Int]) -> Text {
  heading + columns.map(column => "\n    at t (app.js:1:{column})").join("")
}

fn sign_stack(symbols: Table, text: Str, message: Str?) -> Signature {
  report = Report {
    time: Moment.epoch(),
    release: symbols.release,
    user: none,
    message,
    stack: text,
  }

  Signature.of(report, symbols, Framework.parse(framework.default_patterns))
}

fn own_frames(letters: Str) -> List<Frame> {
  letters.char_list()
    .map(letter => Frame.translated(Function { name: "{letter}", source: "src/x.js" }))
}

test "one bug has one signature in all its disguises" {
  r1 = table_of("r1", "abcF")
  expected = Signature.calls(own_frames("abc"))
  expect sign(r1, [10, 20, 30]) == expected
  expect sign(r1, [15, 25, 35], "in other words") == expected
  expect sign(r1, [40, 10, 20, 41, 21, 42, 22, 30, 43]) == expected
  expect sign(table_of("r2", "Fcba"), [40, 30, 20]) == expected
}

test "an error that quotes another's stack is the same bug in Chrome" {
  r1 = table_of("r1", "abc")
  message = chrome_stack("Error: save failed: Error: offline", [30])
  expect sign_stack(r1, chrome_stack(message, [10, 20]), message) == sign(r1, [10, 20])
}

table Words          | text: Str {
  plain              | "it failed"
  colon              | ": "
  line_break         | "\n"
  windows_line_break | "\r\n"
  time               | "  at 10:30:00"
  chrome_frame       | "\n    at t (app.js:1:30)"
  firefox_frame      | "t@https://c.example/app.js:1:30"
}

// What comes before the message in `error.message`, `String(error)` and `window.onerror`.
const message_prefixes: List<Text> = ["", "TypeError: ", "Uncaught TypeError: "]

test "no message changes the trace that Chrome puts below it" (words: List<Words>) {
  message = words.map(piece => piece.text).join("")
  text = chrome_stack("TypeError: {message}", [10, 20])
  for prefix in message_prefixes {
    expect sign_stack(table_of("r1", "abc"), text, prefix + message) == :calls(own_frames("ab"))
  }
}

test "a stack that's only Chrome's line for the message has no frames" {
  message = each("no mail for ann@host:10:30", "in t@https://c.example/app.js:1:10")
  expect sign_stack(table_of("r1", "a"), "TypeError: {message}", each(message_prefixes) + message)
    is :no_stack(_)
}

test "a stack that's only a type and any message is the same as no stack" (words: List<Words>) {
  r1 = table_of("r1", "abc")
  message = words.map(piece => piece.text).join("")
  for error_type in ["Error", "TypeError", "ApiError [E_QUOTA]"] {
    for ending in ["", "\n"] {
      expect sign_stack(r1, "{error_type}: {message}{ending}", message) == sign(r1, [], message)
    }
  }
}

test "a message that's a copy of any whole stack takes none of its frames" (words: List<Words>) {
  r1 = table_of("r1", "abc")
  text = chrome_stack("TypeError: " + words.map(piece => piece.text).join(""), [10, 20])
  expect sign_stack(r1, text, text) == sign_stack(r1, text, none)
}

test "frames above a message aren't taken for the error's type" {
  message = chrome_stack("offline", [20])
  text = "{chrome_stack("Error", [10])}\nCaused by: {message}"
  expect sign_stack(table_of("r1", "ab"), text, message) == :calls(own_frames("ab"))
}

test "frames above the stack's first colon are lost if the report's message follows it" {
  r1 = table_of("r1", "ab")
  above = "{chrome_stack("Error", [10])}\nCaused by: offline"
  message = each("offline", "Save failed: offline")
  expect sign_stack(r1, above, message) == :no_stack(message)
  expect sign_stack(r1, chrome_stack(above, [20]), message) == :calls(own_frames("b"))
}

test "a report whose message repeats its own stack keeps its frames" {
  text = each(chrome_stack("Error: offline", [10]), "t@app.js:1:10")
  message = each("", "save failed: ") + text
  expect sign_stack(table_of("r1", "a"), text, message) == :calls(own_frames("a"))
}

test "a message that's just the first lines of its own stack loses those frames" {
  text = chrome_stack("Error: offline", [10, 20])
  message = chrome_stack("Error: offline", [10])
  expect sign_stack(table_of("r1", "ab"), text, message) == :calls(own_frames("b"))
}

test "the same position in two releases isn't taken for the same code" {
  expect sign(table_of("r1", "ab"), [10]) != sign(table_of("r2", "ba"), [10])
  expect sign(Table.empty("r1"), [10]) != sign(Table.empty("r2"), [10])
}

test "a stack that's cut at ten frames only matches if nothing but the framework's was lost" {
  r1 = table_of("r1", "abcF")
  for filler in [20, 40] {
    whole = [10, 20] + List.filled(8, filler) + [30]
    expect sign(r1, whole) == :calls(own_frames("abc"))
    expect sign(r1, whole[..10]) == :calls(own_frames("ab"))
  }

  whole = [10, 20, 30] + List.filled(9, 40)
  expect sign(r1, whole[..10]) == sign(r1, whole)
}

test "errors that are wholly inside the framework stay apart" {
  r1 = table_of("r1", "FG")
  expect sign(r1, [10]) != sign(r1, [20])
  expect sign(r1, [10]) == sign(table_of("r2", "GF"), [20, 21])
}

test "a stack overflow has one signature, wherever the stack ran out or was cut" {
  r1 = table_of("r1", "abcd")
  message =
    each("RangeError: Maximum call stack size exceeded", "InternalError: too much recursion")
  phase = each(0..3)
  var columns = List.filled_by(each(4..10), at => (at + phase) % 3 * 10 + 10)
  if each(false, true) { columns.insert(0, 40) }
  expect sign(r1, columns, message) == :stack_overflow(own_frames("abc"))
}

test "a stack overflow is known by its outermost cycle, even if an inner one is longer" {
  overflow = sign(table_of("r1", "abcde"), [10, 20, 30, 10, 40, 50, 40], "too much recursion")
  expect overflow == :stack_overflow(own_frames("de"))
  expect overflow.summary() == "stack overflow in d (src/x.js)"
}

const chrome_overflow = "RangeError: Maximum call stack size exceeded"

test "a whole stack's overflow isn't blamed on a harmless recursion in its callers" {
  columns = List.filled(5000, 10) + [20, 30, 20]
  expect sign(table_of("r1", "abc"), columns, chrome_overflow) == :stack_overflow(own_frames("a"))
}

test "the call in which the stack ran out isn't in the cycle, even if they share a helper" {
  columns = [20, 30, 10, 20, 10, 20, 10, 20, 10, 20]
  expect sign(table_of("r1", "abc"), columns, chrome_overflow) == :stack_overflow(own_frames("ab"))
}

test "Chrome's stack shows an overflow, even if the report has no message" {
  expect sign_stack(table_of("r1", "ab"), chrome_stack(chrome_overflow, [20, 10, 20]), none)
    == :stack_overflow(own_frames("ab"))
}

type Letter = u8 where 'a' <= it <= 'f'
type FewCalls = List<Letter> where it.size <= 20
type CycleSize = Int where 1 <= it <= 4

test "an overflow is known by the cycle that ran away, whatever it called and whatever called it" (
  last_calls: FewCalls,
  cycle_size: CycleSize,
  callers: FewCalls,
) {
  r1 = table_of("r1", "abcdef")
  cycle = "abcd"[..cycle_size]

  // These are the limits of Chrome, Safari and Firefox, and then raised ones. The last calls can
  // only be told from the cycle if they take up at most a quarter of the stack.
  for limit in [10, 100, 128, 129, 300, 10_000] {
    for phase in 0..cycle_size {
      inner = last_calls.first_items(limit / 4).map(letter => u8(letter))
      whole = concat([inner, cycle.repeat(400)[phase..], callers.map(letter => u8(letter))])
      columns = whole.first_items(limit).map(letter => (Int(letter) - 'a' + 1) * 10)
      text = chrome_stack(chrome_overflow, columns)
      expect sign_stack(r1, text, chrome_overflow) == :stack_overflow(own_frames(cycle))
      expect sign_stack(r1, text, none) == :stack_overflow(own_frames(cycle))
    }
  }
}

test "a cycle that has a shorter one inside it is still found whole" {
  cycle = each("aab", "ababac", "aaaaaab", "abababac")
  size = each(10, 100, 128, 129, 1000)
  for phase in 0..cycle.size {
    columns = List.filled_by(size, at => (Int(cycle[(at + phase) % cycle.size]) - 'a' + 1) * 10)
    expect sign(table_of("r1", "abc"), columns, chrome_overflow)
      == :stack_overflow(own_frames(if cycle.has('c') { "abc" } else { "ab" }))
  }
}

test "in ten frames, a cycle of nine can pass for a shorter one" {
  r1 = table_of("r1", "ab")
  columns = List.filled_by(100, at => if at % 9 == 1 { 20 } else { 10 })
  expect sign(r1, columns[..10], chrome_overflow) == :stack_overflow(own_frames("a"))
  expect sign(r1, columns[1..11], chrome_overflow) == :stack_overflow(own_frames("ab"))
  expect sign(r1, columns, chrome_overflow) == :stack_overflow(own_frames("ab"))
}

test "only a browser's own words make an error a stack overflow" {
  r1 = table_of("r1", "abcd")
  message = each(
    "Error: recursion limit reached in the policy editor",
    "Error: too much data",
    "RangeError: Maximum upload size exceeded",
    "Error: Maximum call duration exceeded",
    "Error: no call stack",
    "RangeError: Invalid array length",
    "",
  )

  // These two bugs share a cycle, and throw in different functions.
  expect sign(r1, [10, 30, 30, 40], message) == :calls(own_frames("acd"))
  expect sign(r1, [20, 30, 30, 40], message) == :calls(own_frames("bcd"))
}

fn overflow_messages() -> List<Text> {
  var messages = List<Text>()
  for uncaught in ["", "Uncaught ", "Uncaught (in promise) "] {
    for error_type in ["", "RangeError: ", "InternalError: "] {
      for words in ["Maximum call stack size exceeded", "too much recursion"] {
        for stop in ["", "."] { messages.push("{uncaught}{error_type}{words}{stop}") }
      }
    }
  }

  messages
}

table Context | text: Str {
  space       | " "
  line_break  | "\r\n"
  stop        | "."
  quote       | `"`
  uncaught    | "Uncaught "
  promise     | "(in promise) "
  range       | "RangeError: "
  internal    | "InternalError: "
  other_type  | "Error: "
  own_words   | "Save failed"
  overflow    | "too much recursion"
}

test "any text around an overflow's words makes an ordinary error, unless it's a browser's" {
  r1 = table_of("r1", "abcd")
  columns = [10, 30, 30, 40]
  overflows = overflow_messages()
  context = each(Context.all).text
  for quoted in overflows {
    for message in [context + quoted, quoted + context, context + quoted + context] {
      expected: Signature = if overflows.has(message.trim()) {
        :stack_overflow(own_frames("c"))
      } else {
        :calls(own_frames("acd"))
      }

      expect sign(r1, columns, message) == expected
      expect sign_stack(r1, chrome_stack(message.replace("\n", ""), columns), none) == expected
    }
  }
}

test "an error that quotes an overflow stays in its own group" (
  before: List<Context>,
  after: List<Context>,
) {
  r1 = table_of("r1", "abcd")
  columns = [10, 30, 30, 40]
  (left, right) =
    (before.map(piece => piece.text).join(""), after.map(piece => piece.text).join(""))
  for quoted in overflow_messages() {
    for message in ["Save failed: {left}{quoted}{right}", "{left}{quoted}{right} in the policy"] {
      expect sign(r1, columns, message) == :calls(own_frames("acd"))
      expect sign_stack(r1, chrome_stack("Error: {message}", columns), message)
        == :calls(own_frames("acd"))
    }
  }
}

test "a stack's first line shows an overflow, even if the message goes on below it" {
  message = "Maximum call stack size exceeded\nwhile saving"
  text = chrome_stack("RangeError: {message}", [10, 30, 30, 40])
  expect sign_stack(table_of("r1", "abcd"), text, message) == :stack_overflow(own_frames("c"))
}

test "a stack overflow with no cycle in sight is grouped by its calls" {
  expect sign(table_of("r1", "ab"), [20, 10], "too much recursion") == :calls(own_frames("ba"))
}

test "with no stack, the message is compared without its words that have a digit" {
  expect sign(Table.empty("r1"), [], "No disk  vol-0a1f after 30s")
    == :no_stack("No disk # after #")
}

// What can stand between the pieces of a message that has no spaces.
table Divider | text: Str {
  quote       | `"`
  accented    | "é"
  chinese     | "桶"
  wide_digit  | "３"
  emoji       | "💥"
}

table Piece | text: Str | is_masked: Bool {
  empty     | ""        | false
  name      | "Denied"  | false
  symbols   | ":[],"    | false
  number    | ":403,"   | true
  resource  | "vol-0a"  | true
}

test "JSON and text outside ASCII keep all but their pieces with a digit" (
  parts: List<(Divider, Piece)>,
) {
  text = parts.map(((divider, piece)) => divider.text + piece.text).join("")
  kept = parts
    .map(((divider, piece)) => divider.text + if piece.is_masked { "#" } else { piece.text })
    .join("")
  for start in [`{"error":`, "失败"] {
    expect sign(Table.empty("r1"), [], "HTTP 500 {start}{text} \"vol-1\"")
      == :no_stack("HTTP # {start}{kept} #")
  }
}

test "ids that people have recorded stay the same" {
  expect Signature.calls(own_frames("a")).id() == "d3d60076d5d83ec6"
  expect sign(Table.empty("r1"), [10]).id() == "ad45dabed5dcb8af"
  expect Signature.stack_overflow(own_frames("a")).id() == "0189f37d5c0e3df9"
  expect Signature.no_stack("Script error.").id() == "07ae23e32cac2c87"
}
