// Compares a group's day with the week before it.
import time { Date }
import ./groups { Group, Groups, counts_after_losing_users, has_lost_users, most_people_hit }
import ./sessions { Sessions }

const days_compared = 7

// Below this, a day on which nobody was hit is likely to be chance.
const min_expected_users = 3

// Below this, a rise is likely to be chance.
const min_users_to_pick_up = 3

// Over several days, `users` adds up each day's count, as `sessions` does.
pub data Rate { users: Int, sessions: Int } where users >= 0 and sessions > 0

// A rate is none if there's no session total for it.
pub data Trend {
  today: Rate?,
  today_at_most: Rate?,  // with one more person for each report that has no user
  before: Rate?,
  after_worst: List<Rate>,  // each day in `before` that came after its worst one
}

pub fn Trend.of(group: Group, day: Date, sessions: Sessions, groups: Groups) -> Trend {
  claim if result.is_fading() { has_dropped(group, day, sessions) }
  claim if has_picked_up(group, day, sessions, groups) { not result.is_fading() }

  rates = rates_before(group, day, sessions, groups)
  proof no_higher_together(rates, group.most_users_on(day) + 1, sessions.on(day) else 0)
  Trend {
    today: rate_on(group, day, sessions),
    today_at_most: sessions.on(day)
      .map(total => Rate { users: group.most_users_on(day), sessions: total }),
    before: combined(rates),
    after_worst: after_worst(rates),
  }
}

// A trend that fades once the day's reports have lost users would have faded with them.
pub proof fn fades_with_users_too(
  group: Group,
  stripped: Group,
  day: Date,
  sessions: Sessions,
  groups: Groups,
) {
  require has_lost_users(day, group.added, stripped.added)
  require stripped.first_seen == group.first_seen

  claim if Trend.of(stripped, day, sessions, groups).is_fading() {
    Trend.of(group, day, sessions, groups).is_fading()
  }

  counts_after_losing_users(day, group.added, stripped.added)
  same_usual_rates(group, stripped, day, sessions, groups, 7)
}

proof fn same_usual_rates(
  group: Group,
  twin: Group,
  day: Date,
  sessions: Sessions,
  groups: Groups,
  days: Int,
) {
  require twin.first_seen == group.first_seen
  require every other: Date {
    other == day or twin.users_on(other) == group.users_on(other)
  }

  claim usual_rates(twin, day, sessions, groups, days)
    == usual_rates(group, day, sessions, groups, days)

  if days > 0 {
    same_usual_rates(group, twin, day, sessions, groups, days - 1)
  }
}

// The sessions of earlier days with no reports make no difference to a trend.
pub proof fn lost_days_are_ignored(
  group: Group,
  day: Date,
  sessions: Sessions,
  edited: Sessions,
  groups: Groups,
) {
  require every other: Date {
    if other >= day or groups.were_sent_any(other) { edited.on(other) == sessions.on(other) }
  }

  claim Trend.of(group, day, edited, groups) == Trend.of(group, day, sessions, groups)

  same_without_lost_days(group, day, sessions, edited, groups, 7)
}

proof fn same_without_lost_days(
  group: Group,
  day: Date,
  sessions: Sessions,
  edited: Sessions,
  groups: Groups,
  days: Int,
) {
  require every other: Date {
    if groups.were_sent_any(other) { edited.on(other) == sessions.on(other) }
  }

  claim usual_rates(group, day, edited, groups, days)
    == usual_rates(group, day, sessions, groups, days)

  if days > 0 {
    same_without_lost_days(group, day, sessions, edited, groups, days - 1)
  }
}

// Lists the days that make up the usual rate, latest first.
fn rates_before(group: Group, day: Date, sessions: Sessions, groups: Groups) -> List<Rate> {
  claim result == usual_rates(group, day, sessions, groups, 7)
  claim every rate in result {
    any ago in 1..8 { is_rate_on(rate, group, day, ago, sessions) }
  }

  var rates = List<Rate>()
  for days_ago in 1..=days_compared {
    invariant rates == usual_rates(group, day, sessions, groups, days_ago - 1)
    invariant every rate in rates {
      any ago in 1..8 { is_rate_on(rate, group, day, ago, sessions) }
    }

    earlier = day.plus_days(-days_ago) else continue

    // A day before the bug existed, or whose reports were lost, would make its usual rate look
    // lower than it is.
    if earlier < time.date(group.first_seen) or not groups.has_reports_on(earlier) { continue }
    if rate_on(group, earlier, sessions) is some(rate) {
      prove is_rate_on(rate, group, day, days_ago, sessions)
      rates.push(rate)
    }
  }

  rates
}

// The rates are latest first, so this goes by the latest of any that tie for the worst.
fn after_worst(rates: [Rate]) -> [Rate] {
  worst = rates.find_where(rate => not rates.any(other => other.is_above(rate))) else return []
  rates[..worst]
}

// Whether a larger share of sessions was hit on one of the seven days before, even if one more
// person had been hit on this one. Fewer sessions, or people signing out, can't make that so.
pub spec fn has_dropped(group: Group, day: Date, sessions: Sessions) -> Bool {
  now = sessions.on(day) else return false
  any days_ago in 1..8 {
    day.plus_days(-days_ago) is some(earlier)
      and sessions.on(earlier) is some(then)
      and (most_people_hit(day, group.added) + 1) * then < group.users_on(earlier) * now
  }
}

// Whether it may have hit 3 people or more, at over twice the rate of some day after its worst one.
pub spec fn has_picked_up(group: Group, day: Date, sessions: Sessions, groups: Groups) -> Bool {
  now = sessions.on(day) else return false
  people = most_people_hit(day, group.added)
  rates = usual_rates(group, day, sessions, groups, 7)
  people >= 3 and any worst in 0..rates.size {
    is_worst(worst, rates) and any later in 0..worst {
      people * rates[later].sessions > 2 * rates[later].users * now
    }
  }
}

// The worst day has the highest rate, and is the latest of any that tie. The latest rate is first.
spec fn is_worst(worst: Int, rates: [Rate]) -> Bool {
  rates.get(worst) is some(highest) and every at, rate in rates {
    if at < worst {
      rate.users * highest.sessions < highest.users * rate.sessions
    } else {
      rate.users * highest.sessions <= highest.users * rate.sessions
    }
  }
}

// The rates of the `days` days before `day`, latest first, leaving out any day that's before the
// group's first report, has no sessions, or has no report in any group.
spec fn usual_rates(
  group: Group,
  day: Date,
  sessions: Sessions,
  groups: Groups,
  days: Int,
) -> [Rate] {
  if not (1 <= days <= 7) { return [] }
  later = usual_rates(group, day, sessions, groups, days - 1)
  earliest = day.plus_days(-days) else return later
  total = sessions.on(earliest) else return later
  if earliest < time.date(group.first_seen) or not groups.were_sent_any(earliest) { return later }
  later + [Rate { users: group.users_on(earliest), sessions: total }]
}

spec fn is_rate_on(rate: Rate, group: Group, day: Date, days_ago: Int, sessions: Sessions) -> Bool {
  1 <= days_ago <= 7
    and day.plus_days(-days_ago) is some(earlier)
    and rate.users == group.users_on(earlier)
    and sessions.on(earlier) == rate.sessions
}

// If no day's rate is above `users` per `sessions`, nor is the rate of all the days together.
proof fn no_higher_together(rates: [Rate], users: Int, sessions: Int) {
  claim if rates.all(rate => rate.users * sessions <= users * rate.sessions) {
    rates.sum(rate => rate.users) * sessions <= users * rates.sum(rate => rate.sessions)
  }

  if rates.size > 0 { no_higher_together(rates[..rates.size - 1], users, sessions) }
}

fn rate_on(group: Group, day: Date, sessions: Sessions) -> Rate? {
  Rate { users: group.users_on(day), sessions: try sessions.on(day) }
}

fn combined(rates: [Rate]) -> Rate? {
  if rates.is_empty() { return none }
  Rate { users: rates.sum(rate => rate.users), sessions: rates.sum(rate => rate.sessions) }
}

// Whether the rate has at least halved and hasn't picked up, on a day with enough sessions to tell.
pub fn Trend.is_fading(self) -> Bool {
  // Fewer sessions alone never make a bug fade. Even with one more person hit, to allow for
  // rounding, its rate would be lower than before.
  claim if result {
    @today_at_most is some(now)
      and @before is some(usual)
      and (now.users + 1) * usual.sessions < usual.users * now.sessions
  }

  today = @today_at_most else return false
  before = @before else return false
  if today.users >= min_users_to_pick_up and @after_worst.any(rate => today.is_over_twice(rate)) {
    return false
  }

  // Both counts are multiplied by `before.sessions`, so that nothing is rounded.
  expected = i128(before.users) * today.sessions
  actual = i128(today.users) * before.sessions
  expected >= i128(min_expected_users) * before.sessions and actual * 2 <= expected
}

fn Rate.is_above(self, other: Rate) -> Bool {
  i128(@users) * other.sessions > i128(other.users) * @sessions
}

fn Rate.is_over_twice(self, other: Rate) -> Bool {
  i128(@users) * other.sessions > i128(other.users) * @sessions * 2
}

pub fn Rate.per_thousand(self) -> F64 { F64(@users) * 1000.0 / F64(@sessions) }
