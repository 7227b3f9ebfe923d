// How the answer would change if she went in more often, or less.
//
// That depends on where the days fall, so they're added or dropped in one fixed order that keeps
// them spread evenly over the period. The whole plan is then worked out again.
import ./advice { Gist }
import ./adviser { Situation }
import ./schedule { Day, Days, period_of, round_trip }

// `to_add` and `to_drop` are positions in `days`. The first `free_weekdays` of those to add are
// ordinary weekdays at home, and the rest are weekends, holidays and days that she has cleared.
pub type Choices {
  pub readonly days: Days,
  pub readonly to_add: List<Size>,
  pub readonly free_weekdays: Size,
  pub readonly to_drop: List<Size>,
}
  // Every day at home can be added, and every office day dropped, just once.
  claim lists_once(@to_add, @days, day => day.trips == 0)
  claim lists_once(@to_drop, @days, day => day.trips > 0)
  claim @free_weekdays <= @to_add.size

spec fn lists_once(positions: [Size], days: [Day], is_wanted: fn(Day) -> Bool) -> Bool {
  (every position in positions { position < days.size and is_wanted(days[position]) })
    and every position, day in days { positions.count(it => it == position) == Int(is_wanted(day)) }
}

pub fn choices(days: Days) -> Choices {
  claim never panics
  claim result.days == days

  weekdays = spread(days, day => day.trips == 0 and is_ordinary(day))
  others = spread(days, day => day.trips == 0 and not is_ordinary(day))
  to_drop = spread(days, day => day.trips > 0)
  Choices { days, to_add: weekdays + others, free_weekdays: weekdays.size, to_drop }
}

pub fn is_ordinary(day: Day) -> Bool {
  day.reason is :usual_week and not schedule.weekday_of(day.date).is_weekend()
}

// Sorts by the fractions of multiples of the golden ratio, so that the first few are always far
// apart.
fn spread(days: Days, is_wanted: fn(Day) -> Bool) -> List<Size> {
  claim lists_once(result, days, is_wanted)

  var keyed = List<(Int, Size)>()
  for position, day in days {
    invariant every pair in keyed { pair.1 < position and is_wanted(days[pair.1]) }
    invariant every other, it in days {
      keyed.count(pair => pair.1 == other) == Int(other < position and is_wanted(it))
    }

    if is_wanted(day) {
      keyed.push(((keyed.size + 1) * 618_034 % 1_000_000, position))
    }
  }

  keyed.sorted().map(((_, position)) => position)
}

pub spec fn Choices.allows(self, extra_days: Int) -> Bool {
  -@to_drop.size <= extra_days <= @to_add.size
}

// The days that differ with this many more office days, or fewer if it's negative.
pub fn Choices.changed_days(self, extra_days: Int) -> List<(Size, schedule.TripCount)> {
  if extra_days >= 0 {
    return @to_add[..extra_days].map(position => (position, round_trip))
  }

  @to_drop[..-extra_days].map(position => (position, 0))
}

// The period as it would be with this many more office days, or fewer.
pub fn Choices.days_with(self, extra_days: Int) -> Days {
  proved require @allows(extra_days)
  claim never panics
  claim result.size == @days.size
  claim if extra_days == 0 { result == @days }
  claim if extra_days >= 0 {
    result.sum(day => day.trips) == @days.sum(day => day.trips) + 2 * extra_days
  }

  claim every position, day in result {
    day
      == if @to_add[..max(extra_days, 0)].has(position) {
        Day { ..@days[position], trips: 2 }
      } else if @to_drop[..max(-extra_days, 0)].has(position) {
        Day { ..@days[position], trips: 0 }
      } else {
        @days[position]
      }
  }

  var days: List<Day> = @days
  spec chosen = if extra_days >= 0 { @to_add[..extra_days] } else { @to_drop[..-extra_days] }
  for done, (position, trips) in @changed_days(extra_days) {
    invariant days.size == @days.size
    invariant if extra_days >= 0 {
      days.sum(day => day.trips) == @days.sum(day => day.trips) + 2 * done
    }

    invariant every other, day in days {
      day
        == if chosen[..done].has(other) {
          Day { ..@days[other], trips: if extra_days >= 0 { 2 } else { 0 } }
        } else {
          @days[other]
        }
    }

    days[position].trips = trips
  }

  days
}

// What she'd be told with more office days, or fewer.
pub data Outcome {
  extra_days: Int,
  extra_trips: Int,
  gist: Gist,
  given_up: Int,
  singles: Int,
  renewal: Int?,
}

pub fn Choices.outcome(self, extra_days: Int, situation: Situation) -> Outcome {
  proved require @allows(extra_days)
  claim never panics except ["deep recursion"]
  claim terminates

  // It's the answer that the page would give for those days.
  spec changed = @days_with(extra_days)
  claim result.extra_days == extra_days
    and result.extra_trips == changed.sum(day => day.trips) - @days.sum(day => day.trips)
  spec answer = adviser.advise_on(changed, situation)
  claim result.gist == answer.gist() and result.given_up == answer.given_up
  claim result.singles == answer.singles.total and result.renewal == answer.renewal?.plan.total

  // More days are always round trips, and can't change the answer if no pass is on sale.
  claim if extra_days >= 0 { result.extra_trips == 2 * extra_days }
  claim (result.renewal is none) == situation.tariff.sells_no_pass()
  claim if situation.tariff.sells_no_pass() {
    result.gist.verdict == :no_pass
      and result.gist.held_pass == situation.held.kept(situation.tariff, period_of(@days)).pass
  }

  best = adviser.advise_on(@days_with(extra_days), situation)
  Outcome {
    extra_days,
    extra_trips: best.plan.trips.size - @days.sum(day => day.trips),
    gist: best.gist(),
    given_up: best.given_up,
    singles: best.singles.total,
    renewal: best.renewal?.plan.total,
  }
}
