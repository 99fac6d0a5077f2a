// Compares a group's day with the week before it.
part promises/trend

import time { Date }
import ./groups { Group, Groups, counts_after_losing_users, has_lost_users, most_people_hit }
import ./sessions { Sessions }

const days_compared = 7

// Below this, a day on which nobody was hit is likely to be chance.
const min_expected_users = 3

// Below this, a rise is likely to be chance.
const min_users_to_pick_up = 3

// Over several days, `users` adds up each day's count, as `sessions` does.
pub data Rate { users: Int, sessions: Int } where users >= 0 and sessions > 0

// A rate is none if there's no session total for it.
pub data Trend {
  today: Rate?,
  today_at_most: Rate?,  // with one more person for each report that has no user
  before: Rate?,
  after_worst: List<Rate>,  // each day in `before` that came after its worst one
}

// Whether the rate has at least halved and hasn't picked up, on a day with enough sessions to tell.
pub fn Trend.is_fading(self) -> Bool {
  // Fewer sessions alone never make a bug fade. Even with one more person hit, to allow for
  // rounding, its rate would be lower than before.
  claim if result {
    @today_at_most is some(now)
      and @before is some(usual)
      and (now.users + 1) * usual.sessions < usual.users * now.sessions
  }

  today = @today_at_most else return false
  before = @before else return false
  if today.users >= min_users_to_pick_up and @after_worst.any(rate => today.is_over_twice(rate)) {
    return false
  }

  // Both counts are multiplied by `before.sessions`, so that nothing is rounded.
  expected = i128(before.users) * today.sessions
  actual = i128(today.users) * before.sessions
  expected >= i128(min_expected_users) * before.sessions and actual * 2 <= expected
}

pub fn Trend.of(group: Group, day: Date, sessions: Sessions, groups: Groups) -> Trend {
  claim if result.is_fading() { has_dropped(group, day, sessions) }
  claim if has_picked_up(group, day, sessions, groups) { not result.is_fading() }

  rates = rates_before(group, day, sessions, groups)
  proof no_higher_together(rates, group.most_users_on(day) + 1, sessions.on(day) else 0)
  Trend {
    today: rate_on(group, day, sessions),
    today_at_most: sessions.on(day)
      .map(total => Rate { users: group.most_users_on(day), sessions: total }),
    before: combined(rates),
    after_worst: after_worst(rates),
  }
}

// Lists the days that make up the usual rate, latest first.
fn rates_before(group: Group, day: Date, sessions: Sessions, groups: Groups) -> List<Rate> {
  claim result == usual_rates(group, day, sessions, groups, 7)
  claim every rate in result {
    any ago in 1..8 { is_rate_on(rate, group, day, ago, sessions) }
  }

  var rates = List<Rate>()
  for days_ago in 1..=days_compared {
    invariant rates == usual_rates(group, day, sessions, groups, days_ago - 1)
    invariant every rate in rates {
      any ago in 1..8 { is_rate_on(rate, group, day, ago, sessions) }
    }

    earlier = day.plus_days(-days_ago) else continue

    // A day before the bug existed, or whose reports were lost, would make its usual rate look
    // lower than it is.
    if earlier < time.date(group.first_seen) or not groups.has_reports_on(earlier) { continue }
    if rate_on(group, earlier, sessions) is some(rate) {
      prove is_rate_on(rate, group, day, days_ago, sessions)
      rates.push(rate)
    }
  }

  rates
}

// The rates are latest first, so this goes by the latest of any that tie for the worst.
fn after_worst(rates: [Rate]) -> [Rate] {
  worst = rates.find_where(rate => not rates.any(other => other.is_above(rate))) else return []
  rates[..worst]
}

fn rate_on(group: Group, day: Date, sessions: Sessions) -> Rate? {
  Rate { users: group.users_on(day), sessions: try sessions.on(day) }
}

fn combined(rates: [Rate]) -> Rate? {
  if rates.is_empty() { return none }
  Rate { users: rates.sum(rate => rate.users), sessions: rates.sum(rate => rate.sessions) }
}

fn Rate.is_above(self, other: Rate) -> Bool {
  i128(@users) * other.sessions > i128(other.users) * @sessions
}

fn Rate.is_over_twice(self, other: Rate) -> Bool {
  i128(@users) * other.sessions > i128(other.users) * @sessions * 2
}

pub fn Rate.per_thousand(self) -> F64 { F64(@users) * 1000.0 / F64(@sessions) }
