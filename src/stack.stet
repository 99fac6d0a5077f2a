// Reads the text of `error.stack`, as Chrome, Edge, Firefox and Safari write it.

// A place in a compressed script. Browsers count lines and columns from 1.
pub data Position { line: Int, column: Int }

pub Position is Ordered

// `script` is the script's URL, without a query or a fragment.
pub data Location { script: Str, position: Position }

// Lists where each call was, innermost first. It leaves out the message, built-in functions and
// browser extensions, which all depend on the browser and not on the bug.
pub fn parse(stack: Str, message: Str) -> List<Location> {
  lines = (below_message(stack, message) else stack).lines()

  // If the report's message is missing or was reworded, Chrome's is still here. It could pass for a
  // frame of another browser, or for one of Chrome's that isn't indented.
  is_chrome = lines.any(is_chrome_frame)
  start = lines.find_where(line => line.starts_with(" ") and is_chrome_frame(line)) else 0
  lines[start..].filter_map(line => {
    parse_location(try if is_chrome { chrome_location(line) } else { firefox_location(line) })
  })
}

// Chrome begins a stack with "TypeError: MESSAGE", and the message may quote other frames. This
// gives what's below the message, or none if the report's own doesn't show where that is.
fn below_message(stack: Str, message: Str) -> Str? {
  (heading, some(body)) = stack.cut_text(": ") else return none

  // The report's message has its own heading, as in "Uncaught TypeError: MESSAGE". A copy of the
  // whole stack has one too.
  if not body.starts_with(message) {
    return below_unless_copied(body, try message.cut_text(": ").1)
  }

  // The first ": " is further down, as in "Caused by: MESSAGE", so the heading isn't an error's
  // type. Any frames in it are lost, which README.md gives as a limit.
  if heading.has('\n') { return below_unless_copied(body, message) }

  // The stack is "TypeError: ", just the report's message, and then any frames.
  below_lines(body, message)
}

// Gives what follows `quoted`, if `text` begins with it and nothing else is on its last line.
fn below_lines(text: Str, quoted: Str) -> Str? {
  rest = try text.strip_prefix(quoted)
  if rest.cut('\n').0.is_blank() { rest } else { none }
}

// If `quoted` has frames and runs to the stack's end, it's taken for a copy of the stack's own.
fn below_unless_copied(text: Str, quoted: Str) -> Str? {
  rest = try below_lines(text, quoted)
  if rest.is_blank() and quoted.lines().any(is_chrome_frame) { none } else { rest }
}

fn is_chrome_frame(line: Str) -> Bool {
  frame = line.trim().strip_prefix("at ") else return false

  // In "at risk@LOCATION", that's only the start of a function's name.
  frame.ends_with(")") or starts_with_scheme(frame) or url_after_name(frame) is none
}

// Finds the location in "at name (LOCATION)", "at LOCATION" or "at async LOCATION".
fn chrome_location(line: Str) -> Str? {
  frame = try line.trim().strip_prefix("at ")
  call = frame.strip_suffix(")") else return frame.trim_prefix("async ")

  // A name can have a space, but a URL can't.
  call.cut_last_text(" (").1
}

// Finds the location in "name@LOCATION". Safari writes the same, or the location by itself.
fn firefox_location(line: Str) -> Str? {
  frame = line.trim()
  if url_after_name(frame) is some(url) { return url }
  if starts_with_scheme(frame) { frame } else { frame.cut('@').1 }
}

// A name and a URL can each have an @ of their own, so this looks for one before a scheme.
fn url_after_name(frame: Str) -> Str? {
  var rest = try frame.cut('@').1
  while not starts_with_scheme(rest) { rest = try rest.cut('@').1 }
  rest
}

// The colon allows for "blob:https://".
const scheme_bytes = ascii_set_where(c => c is 'a'..='z' | '0'..='9' | '+' | '-' | '.' | ':')

fn starts_with_scheme(text: Str) -> Bool {
  end = text.bytes.skip(0, scheme_bytes)
  text.bytes[..end].ends_with(":") and text.bytes[end..].starts_with("//")
}

// Reads "URL:LINE:COLUMN".
fn parse_location(text: Str) -> Location? {
  (rest, column) = text.cut_last(':')
  (url, line) = rest.cut_last(':')
  position = Position { line: try (try line).to_int(), column: try (try column).to_int() }

  // A space marks code that `eval` ran, whose position isn't a place in any script.
  if url.has(' ') or url == "<anonymous>" or is_extension(url) { return none }
  Location { script: without_query(url), position }
}

// Drops a fragment too.
pub fn without_query(url: Str) -> Str { url.cut('?').0.cut('#').0 }

fn is_extension(url: Str) -> Bool {
  scheme = url.cut(':').0
  scheme.ends_with("-extension") or scheme == "webkit-masked-url"
}
