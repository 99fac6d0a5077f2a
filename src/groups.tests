import ./samples { january, report_on }

test "a person counts once in each group on each day" {
  a = Signature.no_stack("a")
  b = Signature.no_stack("b")
  var groups = Groups()
  for release in ["r1", "r1", "r2"] { groups.add(a, report_on(5, "ann", release)) }
  groups.add(a, report_on(5, "bob"))
  groups.add(a, report_on(5, none))
  groups.add(a, report_on(6, "ann"))
  groups.add(b, report_on(5, "ann"))

  group = groups.by_id[a.id()]
  expect [4, 5, 6].map(day => group.users_on(january(day))) == [0, 2, 1]
  expect [4, 5, 6].map(day => group.reports_on(january(day))) == [0, 5, 1]
  expect groups.by_id[b.id()].users_on(january(5)) == 1
  expect groups.users_on(january(5)) == 2
}

test "the first report is the earliest, and not the first to be read" {
  a = Signature.no_stack("a")
  var groups = Groups()
  groups.add(a, report_on(6, "ann", "r2", "later"))
  groups.add(a, report_on(5, "ann", "r1", "tied"))
  groups.add(a, report_on(5, "ann", "r1", "earlier"))

  group = groups.by_id[a.id()]
  expect group.first_seen == january(5).start_of_day() and group.first_message == "earlier"
  expect group.releases().keys().sorted() == ["r1", "r2"]
}
