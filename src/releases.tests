fn releases_of(rows: [Str]) -> Releases { Releases.parse("release,released_at\n{rows.join("\n")}") }

test "releases are ordered by time, and not by name or row" {
  releases = releases_of(["1.10,2027-01-02T00:00:00Z", "1.9,2027-01-02T03:00:00+09:00"])
  names = Set.of<Text>(["1.10", "dev", "1.9"])
  expect releases.oldest_first(names).map(release => release.name) == ["1.9", "1.10"]
}

test "a list that leaves the order in doubt is refused" {
  first = "a,2027-01-01T00:00:00Z"
  expect releases_of([first, "a,2027-01-02T00:00:00Z"]) fails Conflict(:listed_twice("a"))
  expect releases_of([first, "b,2027-01-01T01:00:00+01:00"]) fails Conflict(:same_time("a", "b"))
}

test "a release's name can't lead to another folder" {
  expect releases_of(["../a,2027-01-01T00:00:00Z"]) fails csv.RecordError { line: 2, .. }
}
