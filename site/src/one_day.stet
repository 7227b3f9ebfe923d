// The one extra day that would change the answer by itself. Groups of days aren't tried.
import time { Date }
import ./advice { Gist }
import ./adviser { Situation, advise_on }
import ./schedule { Day, Days, Schedule, period_of, round_trip, trips_in }
import ./what_if

// A day as it is now, and the answer that she'd get by making it a round trip.
pub data ExtraDay { day: Day, gist: Gist }

pub type Finding = no_day | first(ExtraDay)

// The days are gone through once for each turn: one-way days, free weekdays, and then the rest.
const turns = 3

fn turn_of(day: Day) -> Int {
  if day.trips == 1 { 0 } else if what_if.is_ordinary(day) { 1 } else { 2 }
}

fn with_round_trip(days: Days, position: Size) -> Days {
  proved require position < days.size
  claim never panics
  claim result.size == days.size
  claim every other, day in result {
    day == if other == position { Day { ..days[other], trips: 2 } } else { days[other] }
  }

  var changed: List<Day> = days
  changed[position].trips = round_trip
  changed
}

// Having no trips at all has a headline of its own, which any day would change.
spec fn keeps_answer(days: Days, situation: Situation, position: Size) -> Bool {
  if position >= days.size or days[position].trips == 2 { return true }
  if days.all(day => day.trips == 0) { return false }
  if advise_on(days, situation) returns now
      and advise_on(with_round_trip(days, position), situation) returns changed {
    changed.gist().agrees_with(now.gist())
  }
}

// Each day takes a whole search, so they're tried one at a time, and the page can draw between
// them.
pub type Trial { days: Days, situation: Situation, now: Gist, turn: Int = 0, position: Size = 0 }
  claim 0 <= @turn <= turns and @position < @days.size
  claim if advise_on(@days, @situation) returns answer { @now == answer.gist() }
  claim every tried, day in @days {
    if (turn_of(day), tried) < (@turn, @position) { keeps_answer(@days, @situation, tried) }
  }

pub fn Trial.new(days: Days, situation: Situation) -> Trial {
  claim never panics except ["deep recursion"]
  claim result.days == days and result.situation == situation

  Trial { days, situation, now: advise_on(days, situation).gist() }
}

// Moves on by one day, or returns what was found.
pub fn Trial.advance(edit self) -> Finding? {
  claim never panics except ["deep recursion"]
  claim terminates
  claim @days == old @days and @situation == old @situation
  claim if result is none {
    @turn * @days.size + @position == old (@turn * @days.size + @position) + 1
  }

  claim if result is some(:no_day) {
    every position in 0..@days.size { keeps_answer(@days, @situation, position) }
  }

  claim if result is some(:first(extra)) { is_first(extra, @days, @situation, @position) }

  if @turn == turns { return Finding.no_day }
  day = @days[@position]
  if day.trips < round_trip and turn_of(day) == @turn {
    gist = advise_on(with_round_trip(@days, @position), @situation).gist()
    if not gist.agrees_with(@now) or @days.all(it => it.trips == 0) {
      return Finding.first(ExtraDay { day, gist })
    }
  }

  if @position + 1 < @days.size { @position += 1 } else { (@turn, @position) = (@turn + 1, 0) }
  none
}

// The day changes the answer, to just what's promised, and no day that comes before it does.
spec fn is_first(extra: ExtraDay, days: Days, situation: Situation, position: Size) -> Bool {
  days.get(position) == extra.day
    and extra.day.trips < 2
    and advise_on(with_round_trip(days, position), situation) returns _
    and extra.gist == advise_on(with_round_trip(days, position), situation).gist()
    and (days.all(day => day.trips == 0)
      or if advise_on(days, situation) returns now { not extra.gist.agrees_with(now.gist()) })
    and every other, day in days {
      if (turn_of(day), other) < (turn_of(extra.day), position) {
        keeps_answer(days, situation, other)
      }
    }
}

// The harm: she makes that day a round trip on the calendar, and it isn't what was tried.
pub proof fn the_calendar_agrees(
  before: Schedule,
  after: Schedule,
  position: Size,
  situation: Situation,
) {
  spec days = before.days()

  require position < days.size and (after.start, after.months) == (before.start, before.months)
  require every date: Date {
    after.trips_on(date) == if date == days[position].date { 2 } else { before.trips_on(date) }
  }

  spec (tried, made) = (with_round_trip(days, position), after.days())
  claim trips_in(made) == trips_in(tried) and period_of(made) == period_of(tried)
  claim if advise_on(tried, situation) returns promised
      and advise_on(made, situation) returns given {
    promised.gist() == given.gist()
  }

  proof schedule.only_the_period_sets_the_dates(before, after)
  prove every other, day in made {
    day.date == tried[other].date and day.trips == tried[other].trips
  }

  proof schedule.only_dates_and_trips_matter(made, tried)
}
