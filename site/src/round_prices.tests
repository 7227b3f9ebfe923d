// Two small commutes at round prices, with a ¥100 single, whose answers can be worked out by hand.
import ./commute { Commute, Prices }
import ./helpers { date }
import ./schedule { Schedule, Spell }

// From April to June 2027 she goes in on Tuesdays, and on every weekday from 1 June. With 4 May a
// holiday, that's 4 days in April, 3 in May and 22 in June, or 58 trips.
//
// The cheapest plan is a bundle for 10 trips (¥900), 4 singles (¥400) and a pass for June (¥2,500).
// Singles alone cost ¥5,800. Renewing from 6 April costs ¥7,500, ¥7,000 or ¥13,000.
pub fn spring() -> Commute {
  audit = Spell { name: "Audit", kind: :busy, first: date("2027-06-01"), last: date("2027-06-30") }
  Commute {
    schedule: Schedule {
      start: date("2027-04-01"),
      months: 3,
      office_days: [:tuesday],
      spells: [audit],
    },
    prices: Prices {
      single: 100,
      bundle: 900,
      bundle_rides: 10,
      bundle_months: 2,
      one_month: 2500,
      three_months: 7000,
      six_months: 13_000,
    },
  }
}

// June alone, with its 5 Tuesdays. They cost ¥1,000 as singles, or a pass costs ¥1,500.
pub fn tuesdays_in_june() -> Commute {
  var saved = spring()
  saved.schedule = Schedule { start: date("2027-06-01"), months: 1, office_days: [:tuesday] }
  saved.prices.bundle = none
  saved.prices.one_month = 1500
  saved
}
