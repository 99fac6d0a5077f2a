// What's promised of a trend, and the lemmas that prove it. The program runs none of this.
part of trend

// Whether a larger share of sessions was hit on one of the seven days before, even if one more
// person had been hit on this one. Fewer sessions, or people signing out, can't make that so.
pub spec fn has_dropped(group: Group, day: Date, sessions: Sessions) -> Bool {
  now = sessions.on(day) else return false
  any days_ago in 1..8 {
    day.plus_days(-days_ago) is some(earlier)
      and sessions.on(earlier) is some(then)
      and (most_people_hit(day, group.added) + 1) * then < group.users_on(earlier) * now
  }
}

// Whether it may have hit 3 people or more, at over twice the rate of some day after its worst one.
pub spec fn has_picked_up(group: Group, day: Date, sessions: Sessions, groups: Groups) -> Bool {
  now = sessions.on(day) else return false
  people = most_people_hit(day, group.added)
  rates = usual_rates(group, days_on_record(day, sessions, groups, 7))
  people >= 3 and any worst in 0..rates.size {
    is_worst(worst, rates) and any later in 0..worst {
      people * rates[later].sessions > 2 * rates[later].users * now
    }
  }
}

// The worst day has the highest rate, and is the latest of any that tie. The latest rate is first.
spec fn is_worst(worst: Int, rates: [Rate]) -> Bool {
  rates.get(worst) is some(highest) and every at, rate in rates {
    if at < worst {
      rate.users * highest.sessions < highest.users * rate.sessions
    } else {
      rate.users * highest.sessions <= highest.users * rate.sessions
    }
  }
}

// The group's rate on each of these days, leaving out any that's before its first report.
spec fn usual_rates(group: Group, days: [RecordedDay]) -> [Rate] {
  claim every rate in result {
    any day in days {
      rate.users == group.users_on(day.date) and rate.sessions == day.sessions
    }
  }

  earliest = days.last() else return []
  later = usual_rates(group, days[..days.size - 1])
  if earliest.date < time.date(group.first_seen) { return later }
  later + [Rate { users: group.users_on(earliest.date), sessions: earliest.sessions }]
}

// A trend only fades if the day has reports, and the bug has dropped and hasn't picked up.
pub proof fn fading_means_dropped(
  group: Group,
  calendar: Calendar,
  sessions: Sessions,
  groups: Groups,
) {
  require calendar.agrees_with(sessions, groups)

  spec day = calendar.day
  claim if Trend.of(group, calendar).is_fading() { groups.were_sent_any(day) }
  claim if Trend.of(group, calendar).is_fading() { has_dropped(group, day, sessions) }
  claim if has_picked_up(group, day, sessions, groups) { not Trend.of(group, calendar).is_fading() }

  no_higher_together(
    usual_rates(group, calendar.week_before),
    group.most_users_on(day) + 1,
    sessions.on(day) else 0,
  )
}

// A trend that fades once the day's reports have lost users would have faded with them.
pub proof fn fades_with_users_too(
  group: Group,
  stripped: Group,
  calendar: Calendar,
  sessions: Sessions,
  groups: Groups,
) {
  require calendar.agrees_with(sessions, groups)
  require has_lost_users(calendar.day, group.added, stripped.added)
  require stripped.first_seen == group.first_seen

  claim if Trend.of(stripped, calendar).is_fading() { Trend.of(group, calendar).is_fading() }

  counts_after_losing_users(calendar.day, group.added, stripped.added)
  same_usual_rates(group, stripped, calendar.week_before)
}

proof fn same_usual_rates(group: Group, twin: Group, days: [RecordedDay]) {
  require twin.first_seen == group.first_seen
  require every day in days { twin.users_on(day.date) == group.users_on(day.date) }

  claim usual_rates(twin, days) == usual_rates(group, days)

  if days.size > 0 { same_usual_rates(group, twin, days[..days.size - 1]) }
}

// The sessions of earlier days with no reports make no difference to a trend.
pub proof fn lost_days_are_ignored(
  group: Group,
  day: Date,
  sessions: Sessions,
  edited: Sessions,
  groups: Groups,
) {
  require every other: Date {
    if other >= day or groups.were_sent_any(other) { edited.on(other) == sessions.on(other) }
  }

  claim Trend.of(group, Calendar.of(day, edited, groups))
    == Trend.of(group, Calendar.of(day, sessions, groups))

  same_without_lost_days(day, sessions, edited, groups, 7)
}

// If no day's rate is above `users` per `sessions`, nor is the rate of all the days together.
proof fn no_higher_together(rates: [Rate], users: Int, sessions: Int) {
  claim if rates.all(rate => rate.users * sessions <= users * rate.sessions) {
    rates.sum(rate => rate.users) * sessions <= users * rates.sum(rate => rate.sessions)
  }

  if rates.size > 0 { no_higher_together(rates[..rates.size - 1], users, sessions) }
}
