import ./fixes
import ./samples { january, report_on, three_releases }

// Gives the report for January 5. Each message is a group.
fn daily_after(reports: [Report]) -> Daily {
  var groups = Groups()
  for report in reports { groups.add(:no_stack(report.message else ""), report) }
  no_fixes = Fixes.parse(fixes.empty_file, three_releases(), groups.merges)
  sessions = Sessions.parse("date,sessions\n2027-01-04,100\n2027-01-05,100")
  History(january(5), groups, three_releases(), no_fixes, sessions).daily()
}

test "people count for more than reports, which break ties" {
  looping = List.filled(50, report_on(5, "ann", message: "looping"))
  wide = ["ann", "bob"].map(user => report_on(5, user, message: "wide"))
  daily = daily_after([report_on(5, "cy", message: "once")] + looping + wide)
  expect daily.ranking.map(entry => entry.message) == ["wide", "looping", "once"]
  expect (daily.users, daily.reports) == (3, 53)
}

test "a group with no reports that day is listed only if it's fading" {
  gone = ["ann", "bob", "cy"].map(user => report_on(4, user, message: "gone"))
  earlier = gone + [report_on(4, "ann", message: "once")]
  expect daily_after(earlier).ranking.is_empty()

  // Any report at all shows that the day's have begun to arrive.
  daily = daily_after(earlier + [report_on(5, none, each("r1", "unlisted"), "other")])
  expect daily.ranking
    is [Entry { message: "other", .. }, Entry { message: "gone", status: :fading, users: 0, .. }]
}

test "the first release is the oldest, even if a newer one reported first" {
  daily =
    daily_after([report_on(3, "ann", "dev"), report_on(4, "ann", "r3"), report_on(5, "ann", "r2")])
  expect daily.ranking[0].first_release == "r2"
  expect daily_after([report_on(5, "ann", "dev")]).ranking[0].first_release == "dev"
  unlisted = each(["beta", "dev"], ["dev", "beta"]).map(name => report_on(5, "ann", name))
  expect daily_after(unlisted).ranking[0].first_release == "beta"
}
