import ./stack

fn table_of(rows: Str) -> Table {
  Table.parse("r1", "script,start_line,start_column,end_line,end_column,function,source\n{rows}")
}

fn Table.name_at(self, script: Str, line: Int, column: Int) -> Text? {
  @translate(Location { script, position: Position { line, column } })?.name
}

test "a function can span lines, and both of its ends belong to it" {
  symbols = table_of("a.js,1,50,3,5,save,a.ts")
  for (line, column) in [(1, 50), (2, 1), (2, 900), (3, 5)] {
    expect symbols.name_at("a.js", line, column) == "save"
  }

  for (line, column) in [(1, 49), (3, 6), (0, 0), (-1, 70)] {
    expect symbols.name_at("a.js", line, column) is none
  }
}

test "of two functions that start together, the one that ends on an earlier line is the inner" {
  symbols = table_of("a.js,1,1,2,9,inner,a.ts\na.js,1,1,3,5,outer,a.ts")
  expect symbols.name_at("a.js", 2, 9) == "inner" and symbols.name_at("a.js", 2, 10) == "outer"
}

test "a script is found by the longest ending of its URL" {
  symbols = table_of("main.js,1,1,1,9,shell,a.ts\ndisks/main.js,1,1,1,9,disks,b.ts")
  expect symbols.name_at("https://c.example/v2/main.js", 1, 5) == "shell"
  expect symbols.name_at("https://c.example/v2/disks/main.js", 1, 5) == "disks"
  expect symbols.name_at("https://c.example/domain.js", 1, 5) is none
}

test "a table can name a script by a URL that has a query" {
  url = "https://c.example/a.js?v=3"
  location = stack.parse("t@{url}:1:5", "")[0]
  expect table_of("{url},1,1,1,9,save,a.ts").translate(location)?.name == "save"
}

test "a stack's URL is found under every name that README.md allows for it" {
  url = each("https://c.example", "http://c.example:8443/@ui/(home)")
    + "/a.js"
    + each("", "?", "?v=1:2", "#top", "?v=3#top", "#top?v=3")
  location = stack.parse(each("t@{url}:1:5", "    at t ({url}:1:5)"), "")[0]
  parts = url.split('/').list()
  for first in 0..parts.size {
    symbols = table_of("{parts[first..].join("/")},1,1,1,9,save,a.ts")
    expect symbols.translate(location)?.name == "save"
  }
}

test "scripts that only a query tells apart are refused, and not mixed up" {
  rows = "load.js?m=a,1,1,1,9,f,a.ts\nload.js?m=b,1,2,1,8,g,b.ts"
  expect table_of(rows) fails SameScript { script: "load.js" }
}

test "rows that can't be right are refused" {
  row = each("a.js,1,9,1,8,f,a.ts", "a.js,1,0,1,8,f,a.ts", "a.js,1,1,1,8,,a.ts")
  expect table_of(row) fails csv.RecordError { line: 2, .. }
}

test "any three spans are refused if they cross, and otherwise give the narrowest" {
  var all = List<(Int, Int)>()
  for start in 1..=5 {
    for end in start..=5 { all.push((start, end)) }
  }

  for a in all {
    for b in all {
      for c in all { check_spans([a, b, c]) }
    }
  }
}

fn check_spans(spans: [(Int, Int)]) {
  rows = spans.map(((start, end)) => "a.js,1,{start},1,{end},f{start}{end},a.ts").join("\n")
  has_crossing = spans.any(a => spans.any(b => a.0 < b.0 <= a.1 < b.1))
  if has_crossing or Set.of(spans).size < spans.size {
    expect table_of(rows) fails Overlap { .. }
    return
  }

  symbols = table_of(rows)
  for column in 0..=6 {
    around = spans.filter(((start, end)) => start <= column <= end)
    narrowest = around.min_by(((start, end)) => end - start).map(((start, end)) => "f{start}{end}")
    expect symbols.name_at("a.js", 1, column) == narrowest
  }
}
