import ./helpers { date }

// In April 2027, the 1st is a Thursday, and so is Shōwa Day, the 29th.
fn april() -> Schedule {
  Schedule { start: date("2027-04-01"), months: 1, office_days: [:monday, :thursday] }
}

fn spell(kind: SpellKind, first: Int, last: Int) -> Spell {
  start = date("2027-04-01")
  Spell { name: kind.name, kind, first: start.with_day(first), last: start.with_day(last) }
}

fn office_dates(schedule: Schedule) -> List<Int> {
  schedule.days().filter(day => day.trips > 0).map(day => Int(day.date.day))
}

test "she goes in on her usual days, but not on a national holiday" {
  expect office_dates(april()) == [1, 5, 8, 12, 15, 19, 22, 26]
  expect office_dates(Schedule { ..april(), skips_holidays: false }).last() == 29
}

test "a busy spell fills the weekdays, and time off overrules it, to the last day of each" {
  spells = [spell(:time_off, 14, 19), spell(:busy, 7, 16)].list()
  expect office_dates(Schedule { ..april(), spells }) == [1, 5, 7, 8, 9, 12, 13, 22, 26]
}

test "a day that's set by hand overrules a holiday, until it's set back" {
  var schedule = april()
  schedule.set_trips(date("2027-04-29"), 1)
  expect schedule.day(date("2027-04-29")).trips == 1
  schedule.set_trips(date("2027-04-29"), 0)
  expect schedule == april()
}

test "a round trip is two trips, and a change outside the period is none" {
  var schedule = Schedule { ..april(), office_days: [] }
  schedule.set_trips(date("2027-04-30"), 2)
  schedule.set_trips(date("2027-04-02"), 1)
  schedule.set_trips(date("2027-05-01"), 2)
  expect trips_in(schedule.days()).map(day => Int(day.day)) == [2, 30, 30]
}

test "a year that starts in the middle of a month ends a day before the same date" {
  days = Schedule { start: date("2027-04-10") }.days()
  expect days.size == 366 and days.last()?.date == date("2028-04-09")
}
