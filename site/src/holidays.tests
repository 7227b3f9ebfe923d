import ./helpers { date }

fn holidays_in(year: Int) -> Text {
  days = date("{year}-01-01").through(date("{year}-12-31"))
  days.filter(day => name_on(day) is not none).map(day => "{day.month}/{day.day}").join(" ")
}

test "2025 has substitutes in February, May and November" {
  expect holidays_in(2025)
    == "1/1 1/13 2/11 2/23 2/24 3/20 4/29 5/3 5/4 5/5 5/6 7/21 8/11 9/15 9/23 10/13 11/3 11/23 11/24"
}

test "2026 has a substitute on a Wednesday, and a day between two holidays" {
  expect holidays_in(2026)
    == "1/1 1/12 2/11 2/23 3/20 4/29 5/3 5/4 5/5 5/6 7/20 8/11 9/21 9/22 9/23 10/12 11/3 11/23"
  expect name_on(date("2026-05-06")) == "Substitute holiday"
  expect name_on(date("2026-09-22")) == "Citizens’ holiday"
}

test "2027 has its vernal equinox on a Sunday" {
  expect holidays_in(2027)
    == "1/1 1/11 2/11 2/23 3/21 3/22 4/29 5/3 5/4 5/5 7/19 8/11 9/20 9/23 10/11 11/3 11/23"
}

test "the autumnal equinox comes a day early in 2028" {
  expect name_on(date("2028-09-22")) == "Autumnal Equinox Day"
}
