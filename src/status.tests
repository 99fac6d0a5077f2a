import ./samples { group_from, january, release, report_on }
import ./trend { Rate }

const no_trend = Trend { today: none, today_at_most: none, usual: none, after_worst: [] }

// Gives the status on January 5. Each report is a day and a release's number.
fn status_after(reports: [(Int, Int)], fixes: [Int], trend: Trend = no_trend) -> Status {
  group = group_from(reports.map(((day, number)) => report_on(day, "ann", "r{number}")))
  calendar = Calendar { day: january(5), sessions: none, today: none, week_before: [] }
  Status.of(group, calendar, trend, [1, 2, 3].map(release), fixes.map(release))
}

test "a group is new only on its first day" {
  expect status_after([(5, 1)], []) == :new
  expect status_after([(4, 1), (5, 2)], []) == :ongoing
  expect status_after([(4, 1)], []) == :quiet
}

test "a bug returns in the release that fixed it, or a later one" {
  expect status_after([(1, 1), (5, 1), (5, each(2, 3))], [2]) == :returning
  expect status_after([(5, 2)], [2]) == :returning
}

test "a tab that's still on an old release doesn't bring a bug back" {
  expect status_after([(1, 1), (5, 1)], [2]) == :ongoing
}

test "after a second fix, the releases between the two don't bring it back" {
  expect status_after([(1, 1), (5, 2)], each([2, 3], [3, 2])) == :ongoing
  expect status_after([(1, 1), (5, 3)], [2, 3]) == :returning
}

test "a falling rate doesn't hide a return" {
  falling = Trend {
    today: Rate { users: 1, sessions: 10 },
    today_at_most: Rate { users: 1, sessions: 10 },
    usual: Rate { users: 9, sessions: 10 },
    after_worst: [],
  }

  expect status_after([(1, 1), (5, 1)], [2], falling) == :fading
  expect status_after([(1, 1), (5, 2)], [2], falling) == :returning
}
