// Compares a group's day with the week before it.
part promises/trend

import time { Date }
import ./calendar { Calendar, RecordedDay, days_on_record, same_without_lost_days }
import ./groups { Group, Groups, counts_after_losing_users, has_lost_users, most_people_hit }
import ./sessions { Sessions }

// Below this, a day on which nobody was hit is likely to be chance.
const min_expected_users = 3

// Below this, a rise is likely to be chance.
const min_users_to_pick_up = 3

// Over several days, `users` adds up each day's count, as `sessions` does.
pub data Rate { users: Int, sessions: Int } where users >= 0 and sessions > 0

// A rate is none if there's no session total for it. Fading goes by `today_at_most`, which is also
// none if no group has a report that day, since they may just not have arrived.
pub data Trend {
  today: Rate?,
  today_at_most: Rate?,  // with one more person for each report that has no user
  usual: Rate?,
  after_worst: List<Rate>,  // each day in `usual` that came after its worst one
}

// Whether the rate has at least halved and hasn't picked up, on a day that's on record and has
// enough sessions to tell.
pub fn Trend.is_fading(self) -> Bool {
  // Fewer sessions alone never make a bug fade. Even with one more person hit, to allow for
  // rounding, its rate would be lower than before.
  claim if result {
    @today_at_most is some(now)
      and @usual is some(usual)
      and (now.users + 1) * usual.sessions < usual.users * now.sessions
  }

  today = @today_at_most else return false
  usual = @usual else return false
  if today.users >= min_users_to_pick_up and @after_worst.any(rate => today.is_over_twice(rate)) {
    return false
  }

  // Both counts are multiplied by `usual.sessions`, so that nothing is rounded.
  expected = i128(usual.users) * today.sessions
  actual = i128(today.users) * usual.sessions
  expected >= i128(min_expected_users) * usual.sessions and actual * 2 <= expected
}

pub fn Trend.of(group: Group, calendar: Calendar) -> Trend {
  day = calendar.day
  rates = daily_rates(group, calendar.week_before)
  Trend {
    today: calendar.sessions.map(sessions => Rate { users: group.users_on(day), sessions }),
    today_at_most: calendar.today.map(today => Rate {
      users: group.most_users_on(day),
      sessions: today.sessions,
    }),
    usual: combined(rates),
    after_worst: after_worst(rates),
  }
}

// Lists the days that make up the usual rate, latest first. A day before the bug existed would make
// that rate look lower than it is.
fn daily_rates(group: Group, week: [RecordedDay]) -> List<Rate> {
  claim result == usual_rates(group, week)

  first_day = time.date(group.first_seen)
  var rates = List<Rate>()
  for day in week {
    if day.date >= first_day {
      rates.push(Rate { users: group.users_on(day.date), sessions: day.sessions })
    }
  }

  rates
}

// The rates are latest first, so this goes by the latest of any that tie for the worst.
fn after_worst(rates: [Rate]) -> [Rate] {
  worst = rates.find_where(rate => not rates.any(other => other.is_above(rate))) else return []
  rates[..worst]
}

fn combined(rates: [Rate]) -> Rate? {
  if rates.is_empty() { return none }
  Rate { users: rates.sum(rate => rate.users), sessions: rates.sum(rate => rate.sessions) }
}

fn Rate.is_above(self, other: Rate) -> Bool {
  i128(@users) * other.sessions > i128(other.users) * @sessions
}

fn Rate.is_over_twice(self, other: Rate) -> Bool {
  i128(@users) * other.sessions > i128(other.users) * @sessions * 2
}

pub fn Rate.per_thousand(self) -> F64 { F64(@users) * 1000.0 / F64(@sessions) }
