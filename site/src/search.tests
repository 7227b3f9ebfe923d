import sim { Sim }
import time { Date }
import ./fares { Bundle }
import ./helpers { date, held_pass, held_rides, trips_on }
import ./model

const three_rides = Bundle { price: 210, rides: 3, months: 3 }

test "a bundle is kept through a pass, and finished afterward" {
  tariff = Tariff { single: 100, bundle: three_rides, one_month: 250 }
  busy_month = ["2027-03-01", "2027-03-02", "2027-03-03", "2027-03-30", "2027-03-31"]
  plan = cheapest_with_wallet(
    trips_on(["2027-01-20"].list() + busy_month + ["2027-04-18", "2027-04-19"]),
    tariff,
    Wallet {},
  )
  expect plan.total == 460 and plan.paid_with == [0, 1, 1, 1, 1, 1, 0, 0]
}

test "a bundle's last ride can be taken on its last day, and not a day later" {
  tariff = Tariff { single: 100, bundle: three_rides }
  expect cheapest_with_wallet(
    trips_on(["2027-01-20", "2027-02-01", "2027-04-19"]),
    tariff,
    Wallet {},
  ).total == 210
  expect cheapest_with_wallet(
    trips_on(["2027-01-20", "2027-02-01", "2027-04-20"]),
    tariff,
    Wallet {},
  ).total == 300
}

test "a bundle is bought even if some rides will be lost, when that's cheaper" {
  tariff = Tariff { single: 100, bundle: Bundle { price: 150, rides: 5, months: 1 } }
  trips = trips_on(["2027-01-20", "2027-01-20", "2027-03-01", "2027-03-01"])
  expect cheapest_with_wallet(trips, tariff, Wallet {}).paid_with == [0, 0, 1, 1]
}

test "no trips need no tickets" {
  expect cheapest_with_wallet([], Tariff { single: 100 }, Wallet {}).tickets.is_empty()
}

test "held rides keep through the held pass, and a new pass waits for its end" {
  tariff = Tariff { single: 100, bundle: three_rides, one_month: 150 }
  held = Wallet {
    pass: held_pass("2027-01-10", :one_month),
    bundle: held_rides("2027-01-01", three_rides, 1),
  }

  plan = cheapest_with_wallet(
    trips_on(["2027-02-09", "2027-02-10", "2027-02-11", "2027-03-31"]),
    tariff,
    held,
  )
  expect plan.total == 150 and plan.paid_with == [0, 2, 2, 1]
}

// These gaps often put a trip on either side of a ticket's last day.
const gaps = [0, 0, 1, 1, 2, 14, 27, 28, 29, 30, 31, 59, 88, 91]

// Prices are within a few singles of each other, so that every kind of ticket is sometimes best.
fn small_tariff() -> Tariff {
  bundle = Bundle { price: 8 + Sim.below(25), rides: 2 + Sim.below(3), months: 1 + Sim.below(4) }
  Tariff {
    single: 10,
    bundle: if Sim.below(6) > 0 { bundle } else { none },
    one_month: maybe_price(35),
    three_months: maybe_price(55),
    six_months: maybe_price(70),
  }
}

fn maybe_price(spread: Int) -> fares.Price? {
  if Sim.below(3) > 0 { 8 + Sim.below(spread) } else { none }
}

test "the search agrees with trying every ticket for every trip" (start: u8) {
  set_time_limit(120s)

  var trips = List<Date>(), offset = Int(start)
  for _ in 0..3 + Sim.below(5) {
    offset += gaps[Sim.below(gaps.size)]
    trips.push(date("2027-11-01").plus_days(offset) else panic("too late"))
  }

  tariff = small_tariff()
  expect cheapest_with_wallet(trips, tariff, Wallet {}).total == model.lowest_total(trips, tariff)
}
