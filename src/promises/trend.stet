// What's promised of a trend, and the lemmas that prove it. The program runs none of this.
part of trend

// Whether a larger share of sessions was hit on one of the seven days before, even if one more
// person had been hit on this one. Fewer sessions, or people signing out, can't make that so.
pub spec fn has_dropped(group: Group, day: Date, sessions: Sessions) -> Bool {
  now = sessions.on(day) else return false
  any days_ago in 1..8 {
    day.plus_days(-days_ago) is some(earlier)
      and sessions.on(earlier) is some(then)
      and (most_people_hit(day, group.added) + 1) * then < group.users_on(earlier) * now
  }
}

// Whether it may have hit 3 people or more, at over twice the rate of some day after its worst one.
pub spec fn has_picked_up(group: Group, day: Date, sessions: Sessions, groups: Groups) -> Bool {
  now = sessions.on(day) else return false
  people = most_people_hit(day, group.added)
  rates = usual_rates(group, day, sessions, groups, 7)
  people >= 3 and any worst in 0..rates.size {
    is_worst(worst, rates) and any later in 0..worst {
      people * rates[later].sessions > 2 * rates[later].users * now
    }
  }
}

// The worst day has the highest rate, and is the latest of any that tie. The latest rate is first.
spec fn is_worst(worst: Int, rates: [Rate]) -> Bool {
  rates.get(worst) is some(highest) and every at, rate in rates {
    if at < worst {
      rate.users * highest.sessions < highest.users * rate.sessions
    } else {
      rate.users * highest.sessions <= highest.users * rate.sessions
    }
  }
}

// The rates of the `days` days before `day`, latest first, leaving out any day that's before the
// group's first report, has no sessions, or has no report in any group.
spec fn usual_rates(
  group: Group,
  day: Date,
  sessions: Sessions,
  groups: Groups,
  days: Int,
) -> [Rate] {
  if not (1 <= days <= 7) { return [] }
  later = usual_rates(group, day, sessions, groups, days - 1)
  earliest = day.plus_days(-days) else return later
  total = sessions.on(earliest) else return later
  if earliest < time.date(group.first_seen) or not groups.were_sent_any(earliest) { return later }
  later + [Rate { users: group.users_on(earliest), sessions: total }]
}

spec fn is_rate_on(rate: Rate, group: Group, day: Date, days_ago: Int, sessions: Sessions) -> Bool {
  1 <= days_ago <= 7
    and day.plus_days(-days_ago) is some(earlier)
    and rate.users == group.users_on(earlier)
    and sessions.on(earlier) == rate.sessions
}

// A trend that fades once the day's reports have lost users would have faded with them.
pub proof fn fades_with_users_too(
  group: Group,
  stripped: Group,
  day: Date,
  sessions: Sessions,
  groups: Groups,
) {
  require has_lost_users(day, group.added, stripped.added)
  require stripped.first_seen == group.first_seen

  claim if Trend.of(stripped, day, sessions, groups).is_fading() {
    Trend.of(group, day, sessions, groups).is_fading()
  }

  counts_after_losing_users(day, group.added, stripped.added)
  same_usual_rates(group, stripped, day, sessions, groups, 7)
}

proof fn same_usual_rates(
  group: Group,
  twin: Group,
  day: Date,
  sessions: Sessions,
  groups: Groups,
  days: Int,
) {
  require twin.first_seen == group.first_seen
  require every other: Date {
    other == day or twin.users_on(other) == group.users_on(other)
  }

  claim usual_rates(twin, day, sessions, groups, days)
    == usual_rates(group, day, sessions, groups, days)

  if days > 0 {
    same_usual_rates(group, twin, day, sessions, groups, days - 1)
  }
}

// The sessions of earlier days with no reports make no difference to a trend.
pub proof fn lost_days_are_ignored(
  group: Group,
  day: Date,
  sessions: Sessions,
  edited: Sessions,
  groups: Groups,
) {
  require every other: Date {
    if other >= day or groups.were_sent_any(other) { edited.on(other) == sessions.on(other) }
  }

  claim Trend.of(group, day, edited, groups) == Trend.of(group, day, sessions, groups)

  same_without_lost_days(group, day, sessions, edited, groups, 7)
}

proof fn same_without_lost_days(
  group: Group,
  day: Date,
  sessions: Sessions,
  edited: Sessions,
  groups: Groups,
  days: Int,
) {
  require every other: Date {
    if groups.were_sent_any(other) { edited.on(other) == sessions.on(other) }
  }

  claim usual_rates(group, day, edited, groups, days)
    == usual_rates(group, day, sessions, groups, days)

  if days > 0 {
    same_without_lost_days(group, day, sessions, edited, groups, days - 1)
  }
}

// If no day's rate is above `users` per `sessions`, nor is the rate of all the days together.
proof fn no_higher_together(rates: [Rate], users: Int, sessions: Int) {
  claim if rates.all(rate => rate.users * sessions <= users * rate.sessions) {
    rates.sum(rate => rate.users) * sessions <= users * rates.sum(rate => rate.sessions)
  }

  if rates.size > 0 { no_higher_together(rates[..rates.size - 1], users, sessions) }
}
