// Japan's national holidays, by the law as it has stood since 2022.
import time { Date }

const monday = 1

pub fn name_on(day: Date) -> Text? {
  claim never panics
  claim terminates

  if named_holiday(day) is some(name) { return name }
  if is_substitute(day) { return "Substitute holiday" }
  if follows_holiday(day, 1) and follows_holiday(day, -1) { return "Citizens’ holiday" }
  none
}

fn follows_holiday(day: Date, days: Int) -> Bool {
  day.plus_days(-days) is some(other) and named_holiday(other) is not none
}

// A holiday that falls on a Sunday is made up for on the next day that isn't one.
fn is_substitute(day: Date) -> Bool {
  days_since_sunday = day.weekday()
  for days_ago in 1..=days_since_sunday {
    if not follows_holiday(day, days_ago) { return false }
  }

  true
}

fn named_holiday(day: Date) -> Text? {
  if day.weekday() == monday and monday_holiday(day.month, day.day.ceil_div(7)) is some(name) {
    return name
  }

  if day.month == 3 and day.day == equinox(day.year, 20_843_100) { return "Vernal Equinox Day" }
  if day.month == 9 and day.day == equinox(day.year, 23_248_800) { return "Autumnal Equinox Day" }
  try fixed_holiday(day.month, day.day)
}

// The usual approximation, which is good until 2099. It counts in millionths of a day from where
// the equinox fell in 1980.
fn equinox(year: time.Year, in_1980: Int) -> Int {
  years = year - 1980
  (in_1980 + 242_194 * years) / 1_000_000 - years / 4
}

table monday_holiday(month: Int, week: Int) -> Str? {
  1  | 2 => "Coming of Age Day"
  7  | 3 => "Marine Day"
  9  | 3 => "Respect for the Aged Day"
  10 | 2 => "Sports Day"
  _  | _ => none
}

table fixed_holiday(month: Int, day: Int) -> Str? {
  1  | 1  => "New Year’s Day"
  2  | 11 => "National Foundation Day"
  2  | 23 => "Emperor’s Birthday"
  4  | 29 => "Shōwa Day"
  5  | 3  => "Constitution Memorial Day"
  5  | 4  => "Greenery Day"
  5  | 5  => "Children’s Day"
  8  | 11 => "Mountain Day"
  11 | 3  => "Culture Day"
  11 | 23 => "Labor Thanksgiving Day"
  _  | _  => none
}
