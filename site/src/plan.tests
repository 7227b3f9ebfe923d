import ./fares { Bundle }
import ./helpers { date, held_pass, held_rides, trips_on }

const tariff = Tariff { single: 480, one_month: 14_400, three_months: 41_040 }

test "singles cost one fare for each trip" {
  plan = singles_only(trips_on(["2027-04-01", "2027-04-01", "2027-04-09"]), tariff, Wallet {})
  expect plan.total == 1440 and plan.paid_with == [0, 1, 2]
}

test "always renewing pays for a month that has no trips" {
  trips = trips_on(["2027-01-31", "2027-02-28", "2027-04-01"])
  plan = always_renewing(trips, tariff, Wallet {}, :one_month) else panic("it's on sale")
  starts = plan.tickets.map(ticket => ticket.first_day)
  expect starts == [date("2027-01-31"), date("2027-03-01"), date("2027-04-01")]
  expect plan.total == 43_200 and plan.paid_with == [0, 0, 2]
}

test "a pass isn't renewed for a trip on its last day" {
  trips = trips_on(["2027-04-10", "2027-07-09"])
  expect always_renewing(trips, tariff, Wallet {}, :three_months)?.total == 41_040
}

test "nothing is bought for no trips, and a pass that isn't on sale can't be renewed" {
  expect always_renewing([], tariff, Wallet {}, :one_month)?.total == 0
  expect always_renewing([], tariff, Wallet {}, :six_months) is none
}

const three_rides = Bundle { price: 1200, rides: 3, months: 3 }
const with_bundles = Tariff { ..tariff, bundle: three_rides }

// The pass ends on 30 April, and the two rides expire on 13 May.
const both = Wallet {
  pass: held_pass("2027-04-01", :one_month),
  bundle: held_rides("2027-02-14", three_rides, 2),
}

test "singles are only bought once the held pass and the held rides are of no more use" {
  (last_ride, paid_with) = each(("2027-05-13", [0, 1, 1, 2]), ("2027-05-14", [0, 1, 2, 3]))
  trips = trips_on(["2027-04-30", "2027-05-01", last_ride, last_ride])
  expect singles_only(trips, with_bundles, both).paid_with == paid_with
}

test "renewing starts as the held pass ends, or with a later first trip, and uses no held rides" {
  (first_trip, start) = each(("2027-04-30", "2027-05-01"), ("2027-05-03", "2027-05-03"))
  plan = always_renewing(trips_on([first_trip, "2027-05-06"]), with_bundles, both, :one_month)
    else panic("it's on sale")
  expect plan.bought().map(ticket => ticket.first_day) == [date(start)]
  expect plan.total == 14_400 and not plan.paid_with.has(1)
}

test "nothing is renewed if the held pass leaves no trip" {
  expect always_renewing(trips_on(["2027-04-30"]), with_bundles, both, :one_month)?.total == 0
}
