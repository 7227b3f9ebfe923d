import time { Date }
import ./helpers { date }

fn holidays_in(year: Int) -> Text {
  days = date("{year}-01-01").through(date("{year}-12-31"))
  days.filter(day => name_on(day) is not none).map(day => "{day.month}/{day.day}").join(" ")
}

test "2025 has substitutes in February, May and November" {
  expect holidays_in(2025)
    == "1/1 1/13 2/11 2/23 2/24 3/20 4/29 5/3 5/4 5/5 5/6 7/21 8/11 9/15 9/23 10/13 11/3 11/23 11/24"
}

test "2026 has a substitute on a Wednesday, and a day between two holidays" {
  expect holidays_in(2026)
    == "1/1 1/12 2/11 2/23 3/20 4/29 5/3 5/4 5/5 5/6 7/20 8/11 9/21 9/22 9/23 10/12 11/3 11/23"
  expect name_on(date("2026-05-06")) == "Substitute holiday"
  expect name_on(date("2026-09-22")) == "Citizens’ holiday"
}

test "2027 has its vernal equinox on a Sunday" {
  expect holidays_in(2027)
    == "1/1 1/11 2/11 2/23 3/21 3/22 4/29 5/3 5/4 5/5 7/19 8/11 9/20 9/23 10/11 11/3 11/23"
}

test "the autumnal equinox comes a day early in 2028" {
  expect name_on(date("2028-09-22")) == "Autumnal Equinox Day"
}

// The page's formula only approximates the equinoxes, so here they come from the sun's own motion,
// as in chapter 27 of Meeus's Astronomical Algorithms. Each term is a size, a phase and a speed.
const wobbles = [
  (485.0, 324.96, 1934.136), (203.0, 337.23, 32964.467), (199.0, 342.08, 20.186),
  (182.0, 27.85, 445267.112), (156.0, 73.14, 45036.886), (136.0, 171.52, 22518.443),
  (77.0, 222.54, 65928.934), (74.0, 296.72, 3034.906), (70.0, 243.58, 9037.513),
  (58.0, 119.81, 33718.147), (52.0, 297.17, 150.678), (50.0, 21.02, 2281.226),
]

fn equinox_in_japan(year: Int, month: Int) -> Date {
  millennia = F64(year - 2000) / 1000.0
  mean = if month == 3 {
    2451623.80984 + (365242.37404 + 0.05169 * millennia) * millennia
  } else {
    2451810.21715 + (365242.01767 - 0.11575 * millennia) * millennia
  }

  var julian_day = mean
  for (size, phase, speed) in wobbles {
    degrees = phase + speed * (mean - 2451545.0) / 36525.0
    julian_day += size * (degrees * 3.141592653589793 / 180.0).cos() / 100_000.0
  }

  // Japan is 9 hours ahead, and clocks are about 2 minutes behind the astronomers' time.
  since_1970 = julian_day - 2440587.5 + 9.0 / 24.0 - 2.0 / 1440.0
  date("1970-01-01").plus_days(since_1970.floor().to_int_clamped(0, 99_999)) else panic("too late")
}

// Lists a year's holidays as the Act on National Holidays does, where the page asks about one day.
fn by_the_act(year: Int) -> List<Date> {
  fixed = ["01-01", "02-11", "02-23", "04-29", "05-03", "05-04", "05-05", "08-11", "11-03", "11-23"]
  var named = fixed.map(day => date("{year}-{day}"))
  named.extend([equinox_in_japan(year, 3), equinox_in_japan(year, 9)])
  days = date("{year}-01-01").through(date("{year}-12-31"))
  for (month, nth) in [(1, 2), (7, 3), (9, 3), (10, 2)] {
    named.push(days.filter(day => day.month == month and day.weekday() == 1)[nth - 1])
  }

  var all = Set.of(named)
  for position, day in days {
    if not named.has(day) { continue }
    later = days[position + 1..].filter(it => not named.has(it))
    if day.weekday() == 7 { _ = all.add(later[0]) }
    if named.has(days[position + 2]) { _ = all.add(days[position + 1]) }
  }

  days.filter(day => all.has(day))
}

test "every year that a plan can reach has the holidays that the act and the sun give it" {
  for year in 2022..=2099 {
    days = date("{year}-01-01").through(date("{year}-12-31"))
    expect days.filter(day => name_on(day) is not none) == by_the_act(year)
  }
}
