type Digit = Int where 0 <= it <= 7

fn id(number: Int) -> Text { number.zero_pad(16) }

fn merges_of(rows: [(Int, Int)]) -> Merges {
  Merges.parse("{empty_file}\n{rows.map(row => "{id(row.0)},{id(row.1)}").join("\n")}")
}

test "rows chain in any order, and may repeat" {
  merges = merges_of(each([(1, 2), (2, 3), (1, 2)], [(2, 3), (2, 3), (1, 2)]))
  expect [1, 2, 3].all(member => merges.group_of(id(member)) == id(3))
  expect merges.group_of(id(4)) == id(4)
}

test "an id can't be merged into two, even if they end up in one group" {
  expect merges_of([(1, 2), (2, 3), (1, 3)]) fails Conflict.merged_twice("0000000000000001", _, _)
}

test "a loop is named by an id that's in it, and not one that leads to it" {
  expect merges_of([(1, 1)]) fails Conflict.in_loop("0000000000000001")
  expect merges_of([(1, 2), (2, 3), (3, 2)]) fails Conflict.in_loop("0000000000000002")
}

test "a malformed id is refused in either column" {
  bad = each("", "0123", "0123456789ABCDEF", "0123456789abcdef0", " 123456789abcdef")
  expect Merges.parse("{empty_file}\n{bad},{id(1)}") fails csv.RecordError { column: "group", .. }
  expect Merges.parse("{empty_file}\n{id(1)},{bad}") fails csv.RecordError { column: "into", .. }
}

// Gives none if the chain never ends.
fn slow_end(start: Int, rows: [(Int, Int)]) -> Int? {
  var at = start
  for _ in 0..=rows.size { at = rows.first_where(row => row.0 == at)?.1 else return at }
  none
}

test "a file is refused just for a conflict or a loop, and otherwise each chain is followed" (
  drawn: List<(Digit, Digit)>,
) {
  var rows = List<(Int, Int)>()
  for (group, into) in drawn {
    rows.push((group, into))
    if rows.any(row => row.0 == group and row.1 != into) {
      expect merges_of(rows) fails Conflict.merged_twice(_, _, _)
      _ = rows.pop()
    } else if slow_end(group, rows) is none {
      expect merges_of(rows) fails Conflict.in_loop(_)
      _ = rows.pop()
    }
  }

  merges = merges_of(rows)
  for start in 0..=7 {
    expect slow_end(start, rows) is some(end) and merges.group_of(id(start)) == id(end)
  }
}
