import ./helpers { date }

test "the example starts next month, whichever month that is" {
  month = each(1..=12)
  start = example(Date.of(2027, month, 28) else panic("it's a date")).schedule.start
  expect (start.year * 12 + start.month, start.day) == (2027 * 12 + month + 1, 1)
}

test "a clock that's far out still gets an example" {
  expect example(date(each("1970-01-01", "9999-12-31"))).schedule.start == date("2027-01-01")
}
