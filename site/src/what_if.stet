// How the answer would change if she went in more often, or less.
//
// That depends on where the days fall, so they're added or dropped in one fixed order that keeps
// them spread evenly over the period. The whole plan is then worked out again.
import ./advice { Verdict }
import ./fares { Tariff }
import ./schedule { Day, round_trip }

// `to_add` and `to_drop` are positions in `days`. The first `free_weekdays` of those to add are
// ordinary weekdays at home, and the rest are weekends, holidays and days that she has cleared.
pub data Choices { days: List<Day>, to_add: List<Size>, free_weekdays: Size, to_drop: List<Size> }

pub fn choices(days: [Day]) -> Choices {
  weekdays = spread(days, day => day.trips == 0 and is_ordinary(day))
  others = spread(days, day => day.trips == 0 and not is_ordinary(day))
  to_drop = spread(days, day => day.trips > 0)
  Choices { days, to_add: weekdays + others, free_weekdays: weekdays.size, to_drop }
}

fn is_ordinary(day: Day) -> Bool {
  day.reason is :usual_week and not schedule.weekday_of(day.date).is_weekend()
}

// Sorts by the fractions of multiples of the golden ratio, so that the first few are always far
// apart.
fn spread(days: [Day], is_wanted: fn(Day) -> Bool) -> List<Size> {
  var keyed = List<(Int, Size)>()
  for position, day in days {
    if is_wanted(day) {
      keyed.push(((keyed.size + 1) * 618_034 % 1_000_000, position))
    }
  }

  keyed.sorted().map(((_, position)) => position)
}

// The days that differ with this many more office days, or fewer if it's negative.
pub fn Choices.changed_days(self, extra_days: Int) -> List<(Size, schedule.TripCount)> {
  if extra_days >= 0 {
    return @to_add[..extra_days].map(position => (position, round_trip))
  }

  @to_drop[..-extra_days].map(position => (position, 0))
}

// The best that she could do with more office days, or fewer.
pub data Outcome {
  extra_days: Int,
  extra_trips: Int,
  verdict: Verdict,
  total: Int,
  singles: Int,
  renewal: Int?,
}

pub fn Choices.outcome(self, extra_days: Int, tariff: Tariff) -> Outcome {
  var days = @days, extra_trips = 0
  for (position, trips) in @changed_days(extra_days) {
    extra_trips += trips - days[position].trips
    days[position].trips = trips
  }

  best = advice.advise(schedule.trips_in(days), tariff)
  Outcome {
    extra_days,
    extra_trips,
    verdict: best.verdict,
    total: best.plan.total,
    singles: best.singles.total,
    renewal: best.renewal?.plan.total,
  }
}

// Which outcome to work out after those that are `done`, if any. They run from no office days to
// every weekday, and then on through the other days for as long as there's something left to find.
pub fn Choices.next_after(self, done: [Outcome]) -> Int? {
  last = done.last() else return -@to_drop.size
  next = last.extra_days + 1
  if next > @to_add.size { return none }
  if next <= @free_weekdays { return next }
  now = done[@to_drop.size]
  has_found_both = change_above(done, now.verdict) is not none and renewal_point(done) is not none
  is_pass_on_sale = now.renewal is not none
  if is_pass_on_sale and not has_found_both { next } else { none }
}

// The smallest increase that calls for other passes than `now` does.
pub fn change_above(outcomes: [Outcome], now: Verdict) -> Outcome? {
  outcomes.first_where(it => it.extra_days > 0 and it.verdict != now)
}

// The smallest decrease that does.
pub fn change_below(outcomes: [Outcome], now: Verdict) -> Outcome? {
  outcomes.last_where(it => it.extra_days < 0 and it.verdict != now)
}

// The smallest increase at which always renewing is the answer. It may be no increase at all.
pub fn renewal_point(outcomes: [Outcome]) -> Outcome? {
  outcomes.first_where(it => it.extra_days >= 0 and it.verdict is :always_renew(_))
}
