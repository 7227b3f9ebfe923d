import ./helpers { date }

test "a ticket ends on the day before the same date, or with a month that has no such date" {
  for (first, months, last) in [
    ("2027-04-15", 1, "2027-05-14"),
    ("2027-04-01", 1, "2027-04-30"),
    ("2027-01-28", 1, "2027-02-27"),
    ("2027-01-29", 1, "2027-02-28"),
    ("2027-01-31", 1, "2027-02-28"),
    ("2028-01-29", 1, "2028-02-28"),
    ("2028-01-30", 1, "2028-02-29"),
    ("2027-02-28", 1, "2027-03-27"),
    ("2027-11-30", 3, "2028-02-29"),
    ("2027-07-01", 6, "2027-12-31"),
    ("2027-10-10", 6, "2028-04-09"),
  ] {
    expect last_day_of(date(first), months) == date(last)
  }
}

test "a renewal starts on the day after the last one" {
  term = each(Term.all)
  for first in date("2027-01-01").through(date("2028-12-31")) {
    expect last_day_of(first, term.months).plus_days(1) == renewal_day(first, term.months)
  }
}

test "a bundle works from its first day to its last, for as many rides as it has" {
  fare = Fare.bundle(Bundle { price: 4800, rides: 11, months: 3 })
  ticket = Ticket { fare, first_day: date("2027-04-15") }
  expect ticket.works_on(date("2027-04-15")) and ticket.works_on(date("2027-07-14"))
  expect not ticket.works_on(date("2027-04-14")) and not ticket.works_on(date("2027-07-15"))
  expect ticket.fare.allows(11) and not ticket.fare.allows(12)
}

test "a single fare is for one trip on one day" {
  ticket = Ticket { fare: :single(480), first_day: date("2027-04-15") }
  expect ticket.works_on(date("2027-04-15")) and not ticket.works_on(date("2027-04-16"))
  expect ticket.fare.allows(1) and not ticket.fare.allows(2)
}

test "a pass that's stretched to the end of a short month is counted as reaching further" {
  spring = Period { first: date("2027-01-01"), last: date("2027-03-31") }
  starts = ["2027-01-28", "2027-01-31", "2027-03-31", "2027-04-01"]
  expect starts.map(from => spring.passes_needed(date(from), :one_month)) == [3, 2, 1, 0]
}
