import ./helpers { date, trips_on }

const tariff = Tariff { single: 480, one_month: 14_400, three_months: 41_040 }

test "singles cost one fare for each trip" {
  plan = singles_only(trips_on(["2027-04-01", "2027-04-01", "2027-04-09"]), tariff)
  expect plan.total == 1440 and plan.paid_with == [0, 1, 2]
}

test "always renewing pays for a month that has no trips" {
  trips = trips_on(["2027-01-31", "2027-02-28", "2027-04-01"])
  plan = always_renewing(trips, tariff, :one_month) else panic("it's on sale")
  starts = plan.tickets.map(ticket => ticket.first_day)
  expect starts == [date("2027-01-31"), date("2027-03-01"), date("2027-04-01")]
  expect plan.total == 43_200 and plan.paid_with == [0, 0, 2]
}

test "a pass isn't renewed for a trip on its last day" {
  trips = trips_on(["2027-04-10", "2027-07-09"])
  expect always_renewing(trips, tariff, :three_months)?.total == 41_040
}

test "nothing is bought for no trips, and a pass that isn't on sale can't be renewed" {
  expect always_renewing([], tariff, :one_month)?.total == 0
  expect always_renewing([], tariff, :six_months) is none
}
