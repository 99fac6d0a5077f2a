fn places(lines: [Str]) -> List<Text> {
  text = lines.join("\n")
  parse(text, "").map(found => "{found.script} {found.position.line} {found.position.column}")
}

test "each browser's stack gives the same locations" {
  expected: List<Text> = ["https://c.example/app.js 1 20", "https://c.example:8443/lib.js 2 7"]
  chrome = [
    "TypeError: Cannot read properties of undefined (reading 'id')",
    "    at Object.t [as render] (https://c.example/app.js:1:20)",
    "    at Array.map (<anonymous>)",
    "    at async Promise.all (index 0)",
    "    at async https://c.example:8443/lib.js:2:7",
  ]
  firefox = ["t/<@https://c.example/app.js:1:20", "async*@https://c.example:8443/lib.js:2:7", ""]
  safari = [
    "global code@https://c.example/app.js:1:20",
    "map@[native code]",
    "https://c.example:8443/lib.js:2:7",
  ]
  expect places(chrome) == expected
  expect places(firefox) == expected
  expect places(safari) == expected
}

test "a URL loses its query and fragment, and keeps the rest" {
  url = "https://c.example/@ui/(home)/a.js"
  place = "{url}{each("", "?v=1:2", "#top")}:3:4"
  line = each("  at f ({place})", "  at {place}", "f@{place}", place)
  expect places([line]) == ["{url} 3 4"]
}

test "an @ in a function's name isn't taken for the start of its URL" {
  name = each("./node_modules/@ui/grid.js", `["./src/@ui/a.js"]/<`, "@@iterator")
  url = each("https://c.example/a.js", "https://c.example/@ui/a.js")
  line = each("    at {name} ({url}:3:4)", "{name}@{url}:3:4")
  expect places([line]) == ["{url} 3 4"]
}

test "a function that's named after a label or a URL keeps its frame" {
  url = "https://c.example/a.js"
  line = each("    at Save (draft) ({url}:3:4)", "GET https://api.example/disks@{url}:3:4")
  expect places([line]) == ["{url} 3 4"]
}

// All that browsers put around a frame's name and location.
const punctuation: List<Text> = [
  "", "f", " ", "(", ")", "@", ":1", "?", "#", "at ", "async ", "/x://",
]

test "no name changes where a frame is, in any browser" {
  url = each(
    "https://c.example/a.js",
    "https://c.example/@ui/(home)/a.js",
    "blob:https://c.example/1",
  )
  (before, between, after) = each(("    at ", " (", ")"), ("", "@", ""))
  pairs = punctuation.flat_map(first => punctuation.map(second => first + second))
  for name in pairs.flat_map(pair => punctuation.map(third => pair + third)) {
    lines = ["{before}{name}{between}{url}:3:4{after}", "{before}g{between}{url}:5:6{after}"]
    expect places(lines) == ["{url} 3 4", "{url} 5 6"]
  }
}

test "a nameless Safari frame whose URL has an @ before a scheme is read from there" {
  expect places(["https://proxy.example/@https://c.example/a.js:3:4"])
    == ["https://c.example/a.js 3 4"]
}

test "a message that looks like a frame isn't one" {
  expect places(["Error: no mail for ann@host:10:30", "    at f (a.js:1:2)"]) == ["a.js 1 2"]
  expect places(["Error: the job failed", "at 10:30:00", "    at f (a.js:1:2)"]) == ["a.js 1 2"]
}

test "if the report has no message, a stack that Chrome's quotes can't be told from its own" {
  lines = ["Error: save failed: Error: offline", "    at f (a.js:1:2)", "    at g (a.js:3:4)"]
  expect places(lines) == ["a.js 1 2", "a.js 3 4"]
}

test "a colon in a function's name isn't taken for the start of Chrome's message" {
  expect places(["f@a.js:1:2", "GET: disks@a.js:3:4"]) == ["a.js 1 2", "a.js 3 4"]
}

test "Chrome's frames are still read if they've all lost their indentation" {
  expect places(["Error", "at f (a.js:1:2)", "at a.js:3:4"]) == ["a.js 1 2", "a.js 3 4"]
}

test "extensions, evaluated code and broken lines have no location" {
  line = each(
    "    at f (chrome-extension://abc/app.js:1:2)",
    "f@moz-extension://abc/app.js:1:2",
    "f@webkit-masked-url://hidden/:1:2",
    "    at eval (eval at f (https://c.example/a.js:1:2), <anonymous>:1:1)",
    "@https://c.example/a.js line 1 > eval:1:1",
    "    at <anonymous>:1:1",
    "    at f (https://c.example/a.js:1:2",
    "    at f (https://c.example/a.js:1:99999999999999999999)",
    "",
  )
  expect places([line]).is_empty()
}

test "any text gives at most one location for each line" (text: Text, message: Text) {
  expect parse(text, message).size <= text.lines().size
}
