import ./samples { release, three_releases }

fn fixes_of(rows: Str) -> Fixes {
  Fixes.parse("{empty_file}\n{rows}", three_releases(), Merges())
}

test "a group can be fixed more than once" {
  fixes = fixes_of("0123456789abcdef,r3\n0123456789abcdef,r1")
  expect fixes.of("0123456789abcdef") == [release(3), release(1)]
  expect fixes.of("ffffffffffffffff").is_empty()
}

test "a mistyped fix is refused" {
  expect fixes_of("0123456789abcdef,r4") fails UnlistedRelease { name: "r4" }
  expect fixes_of(each("0123,r1", "0123456789abcdeg,r1")) fails csv.RecordError {
    column: "group",
    ..,
  }
}
