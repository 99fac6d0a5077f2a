import ./samples { january, report_on }

// Gives the calendar for January 9. Each list is of days in January.
fn calendar_with(sessions_on: [Int], reports_on: [Int]) -> Calendar {
  var groups = Groups()
  for day in reports_on { groups.add(:no_stack("Error"), report_on(day, none)) }
  rows = sessions_on.map(day => "{january(day)},{day * 100}")
  Calendar.of(january(9), Sessions.parse("date,sessions\n{rows.join("\n")}"), groups)
}

test "a day is on record if it has both sessions and a report" {
  calendar = calendar_with(sessions_on: [1, 2, 3, 5, 9], reports_on: [1, 2, 4, 5])
  expect calendar.week_before == [
    RecordedDay { date: january(5), sessions: 500 },
    RecordedDay { date: january(2), sessions: 200 },
  ]
  expect calendar.today is none and calendar.sessions == 900
}

test "the week is on record only if each of the seven days before is" {
  week: List<Int> = [2, 3, 4, 5, 6, 7, 8]
  expect calendar_with(week, week).has_week_on_record()

  missing = each(2..=8)
  others = [1, 9] + week.filter(day => day != missing)
  expect not calendar_with(others, week + [1, 9]).has_week_on_record()
  expect not calendar_with(week + [1, 9], others).has_week_on_record()
}
