// When the commuter travels: her usual week, and all that interrupts it.
import time { Date }
import ./fares { Months, Period, rank }
import ./holidays
import ./plan { Trips }

pub table Weekday | label: Str {
  monday          | "Monday"
  tuesday         | "Tuesday"
  wednesday       | "Wednesday"
  thursday        | "Thursday"
  friday          | "Friday"
  saturday        | "Saturday"
  sunday          | "Sunday"
}

pub fn weekday_of(day: Date) -> Weekday { Weekday.all[day.weekday() - 1] }

pub fn Weekday.is_weekend(self) -> Bool { self is :saturday | :sunday }

// These are the years whose national holidays are known, less one for the plan to run into.
pub type Start = Date where 2022 <= it.year <= 2098

pub const round_trip = 2

pub type TripCount = Int where 0 <= it <= round_trip

// In a busy spell she goes in from Monday to Friday, as well as on her usual days.
pub table SpellKind | label: Str {
  time_off          | "Time off"
  busy              | "Busy spell"
}

// Only the example's spells are made up. One that she has added or saved is hers.
pub data Spell { name: Text, kind: SpellKind, first: Date, last: Date, is_made_up: Bool = false }

// `changes` has the days that she has set by hand, which overrule everything else.
pub data Schedule {
  start: Start,
  months: Months = 12,
  office_days: List<Weekday> = [],
  skips_holidays: Bool = true,
  spells: List<Spell> = [],
  changes: Map<Date, TripCount> = Map(),
}

// Why a day has the trips that it has.
pub type Reason =
  | usual_week
  | busy(name: Text)
  | holiday(name: Text)
  | time_off(name: Text)
  | by_hand

pub data Day { key date: Date, trips: TripCount, reason: Reason }

// The days of a period, each following the one before it.
pub type Days = List<Day>
  where 1 <= it.size <= 366
    and it.all(day => fares.can_start_a_ticket(day.date))
    and every position in 0..it.size {
      it[position].date.day_number() == it[0].date.day_number() + position
    }

pub fn period_of(days: Days) -> Period {
  Period { first: days[0].date, last: days[days.size - 1].date }
}

// Which days have trips. A day that she set by hand overrules holidays and time off, and those
// overrule both a busy spell and her usual week.
pub spec fn Schedule.trips_on(self, date: Date) -> Int {
  if @changes.has(date) { return @changes[date] }
  is_away = (@skips_holidays and holidays.name_on(date) is not none) or @is_in(:time_off, date)
  is_expected = (any weekday in @office_days { Int(weekday) + 1 == date.weekday() })
    or (date.weekday() <= 5 and @is_in(:busy, date))
  if is_expected and not is_away { 2 } else { 0 }
}

spec fn Schedule.is_in(self, kind: SpellKind, date: Date) -> Bool {
  any spell in @spells {
    spell.kind == kind and rank(spell.first) <= rank(date) <= rank(spell.last)
  }
}

// The period lasts as long as a ticket for that many months would.
pub spec fn Schedule.spans(self, date: Date) -> Bool {
  rank(@start) <= rank(date) < fares.expiry(@start, @months)
}

// The harms: she's sold tickets for a trip that she won't make, or none for one that she will.
pub proof fn the_trips_are_hers(week: Schedule, date: Date) {
  claim trips_in(week.days()).count(trip => trip == date)
    == if week.spans(date) { week.trips_on(date) } else { 0 }
}

pub fn Schedule.last_day(self) -> Date { fares.last_day_of(@start, @months) }

// Whether any of a spell is within the period.
pub fn Schedule.includes(self, spell: Spell) -> Bool {
  spell.last >= @start and spell.first <= @last_day()
}

pub fn Schedule.days(self) -> Days {
  claim never panics
  claim every date: Date { result.any(day => day.date == date) == @spans(date) }
  claim every day in result { day.trips == @trips_on(day.date) }

  spec last = @last_day()
  prove rank(@start) <= rank(last) < rank(@start) + 12 * 31
  prove last.year <= 2099
  prove time.epoch_day(@start) <= time.epoch_day(last)
  prove time.epoch_day(last) - time.epoch_day(@start) < 366
  prove every date in @start.through(last) { date.year <= 2099 }
  @start.through(@last_day()).map(date => @day(date))
}

pub fn Schedule.day(self, date: Date) -> Day {
  claim result.date == date and result.trips == @trips_on(date)

  if @changes.get(date) is some(trips) {
    Day { date, trips, reason: :by_hand }
  } else {
    @usual_day(date)
  }
}

fn Schedule.usual_day(self, date: Date) -> Day {
  if @skips_holidays and holidays.name_on(date) is some(name) {
    return Day { date, trips: 0, reason: :holiday(name) }
  }

  if @spell_on(date, :time_off) is some(name) {
    return Day { date, trips: 0, reason: :time_off(name) }
  }

  weekday = weekday_of(date)
  if not weekday.is_weekend() and @spell_on(date, :busy) is some(name) {
    return Day { date, trips: round_trip, reason: :busy(name) }
  }

  Day { date, trips: if @office_days.has(weekday) { round_trip } else { 0 }, reason: :usual_week }
}

fn Schedule.spell_on(self, date: Date, kind: SpellKind) -> Text? {
  @spells.first_where(spell => spell.kind == kind and spell.first <= date <= spell.last)?.name
}

// A day that's set to what it would have been anyway follows the usual week again.
pub fn Schedule.set_trips(edit self, date: Date, trips: TripCount) {
  claim @trips_on(date) == trips
  claim every other: Date {
    other == date or @trips_on(other) == (old self).trips_on(other)
  }

  claim identical(self, Schedule { ..old self, changes: @changes })

  if trips == @usual_day(date).trips {
    _ = @changes.swap_remove(date)
  } else {
    @changes[date] = trips
  }
}

// Gives a day these trips, or clears it if it has them already.
pub fn Schedule.toggle(edit self, date: Date, trips: TripCount) {
  claim @trips_on(date) == if (old self).trips_on(date) == trips { 0 } else { trips }
  claim every other: Date {
    other == date or @trips_on(other) == (old self).trips_on(other)
  }

  @set_trips(date, if @day(date).trips == trips { 0 } else { trips })
}

pub fn Schedule.set_office_day(edit self, weekday: Weekday, goes_in: Bool) {
  claim every other: Weekday {
    @office_days.has(other) == if other == weekday { goes_in } else { old @office_days.has(other) }
  }

  @office_days.retain(other => other != weekday)
  if goes_in { @office_days.push(weekday) }
}

// Spells have no ids, since two that are alike can stand in for each other.
pub fn Schedule.remove_spell(edit self, spell: Spell) {
  claim every other: Spell {
    @spells.count(it => it == other)
      == max(old @spells.count(it => it == other) - Int(other == spell), 0)
  }

  if @spells.find(spell) is some(position) { _ = @spells.remove(position) }
}

pub fn Schedule.add_spell(edit self, spell: Spell) {
  claim is_permutation(@spells, old @spells + [spell])

  @spells.push(spell)
  @spells.sort_by(other => other.first)
}

pub fn Schedule.remove_made_up_spells(edit self) {
  claim not @spells.any(spell => spell.is_made_up)

  // The harm: something that she entered goes with them.
  claim @spells == (old @spells).filter(spell => not spell.is_made_up)
  claim identical(self, Schedule { ..old self, spells: @spells })

  @spells.retain(spell => not spell.is_made_up)
}

// Lists each day's date once for each of its trips.
pub fn trips_in(days: Days) -> Trips {
  claim never panics
  claim result.size == days.sum(day => day.trips)
  claim every trip in result { days[0].date <= trip <= days[days.size - 1].date }
  claim every date: Date {
    result.count(trip => trip == date)
      == days.sum(day => if day.date == date { day.trips } else { 0 })
  }

  var trips = List<Date>()
  for day in days { trips.grow_by(day.trips, day.date) }

  trips
}

pub proof fn only_the_period_sets_the_dates(a: Schedule, b: Schedule) {
  require a.start == b.start and a.months == b.months
  claim a.days().size == b.days().size
  claim every position, day in a.days() { day.date == b.days()[position].date }
}

// Why a day has its trips makes no difference to them.
pub proof fn only_dates_and_trips_matter(a: Days, b: Days) {
  require a.size == b.size
  require every position, day in a {
    day.date == b[position].date and day.trips == b[position].trips
  }

  claim trips_in(a) == trips_in(b)

  prove every date: Date {
    trips_in(a).count(trip => trip == date) == trips_in(b).count(trip => trip == date)
  } by {
    prove a.map(day => if day.date == date { day.trips } else { 0 })
      == b.map(day => if day.date == date { day.trips } else { 0 })
  }

  prove is_permutation(trips_in(a), trips_in(b))
  proof permutation_sorted(trips_in(a), trips_in(b), (x, y) => rank(x) < rank(y))
}
