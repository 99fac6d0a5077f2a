import ./reports { Report }
import ./samples { group_from, january, report_on }

// Takes the users and sessions of each day from January 1, and gives the trend on the last.
// Another group has a report on each day, so that none is lost.
fn trend_after(days: [(Int, Int)]) -> Trend {
  var reports = List<Report>(), groups = Groups(), totals = "date,sessions\n"
  for at, (users, sessions) in days {
    for user in 0..users { reports.push(report_on(at + 1, "u{user}")) }
    groups.add(:no_stack("Other"), report_on(at + 1, none))
    totals.add("{january(at + 1)},{sessions}\n")
  }

  Trend.of(group_from(reports), Calendar.of(january(days.size), Sessions.parse(totals), groups))
}

test "a bug fades when its rate halves" {
  expect trend_after([(10, 1000), (5, 1000)]).is_fading()
  expect trend_after([(10, 1000), (10, 2000)]).is_fading()
  expect not trend_after([(10, 1000), (5, 999)]).is_fading()
}

test "a quiet day isn't fading" {
  expect not trend_after([(50, 1000), (5, 100)]).is_fading()
  expect not trend_after([(10, 1000), (0, 299)]).is_fading()
  expect trend_after([(10, 1000), (0, 300)]).is_fading()
}

test "nothing fades without session totals" {
  expect not trend_after([(10, 1000), (0, 0)]).is_fading()
  expect not trend_after([(10, 0), (0, 1000)]).is_fading()
}

test "the usual rate covers seven days, since the first report, that have a total" {
  expect trend_after(List.filled(10, (1, 10))).usual == Rate { users: 7, sessions: 70 }
  days = [(0, 10), (4, 10), (9, 0), (0, 10), (1, 10)]
  expect trend_after(days).usual == Rate { users: 4, sessions: 20 }
}

test "the worst day is the one with the highest rate, and not the most people" {
  expect trend_after([(40, 1000), (0, 1000), (5, 100), (3, 1000)]).is_fading()
  expect not trend_after([(5, 100), (0, 1000), (40, 1000), (3, 1000)]).is_fading()
}

test "only the usual rate's days can be the worst" {
  rest = [0, 20, 20, 20, 20, 20, 3].map(users => (users, 1000))
  expect not trend_after([(50, 1000)] + rest).is_fading()
  expect trend_after([(50, 1000), (0, 1000)] + rest).is_fading()
  expect trend_after([(50, 0)] + rest).is_fading()
}

test "rates are compared exactly, however close they are" {
  most = 1 << 56
  expect trend_after([(20, most), (2, most), (4, most)]).is_fading()
  expect not trend_after([(20, most), (2, most), (4, most - 1)]).is_fading()
  expect trend_after([(20, most), (1, most), (20, most), (4, most)]).is_fading()
  expect not trend_after([(20, most - 1), (1, most), (20, most), (4, most)]).is_fading()
}

test "the largest totals don't overflow" {
  most = 1 << 56
  expect trend_after(List.filled(7, (3, most)) + [(1, most)]).is_fading()
}
