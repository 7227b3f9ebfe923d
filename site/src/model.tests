// A slow, plain way to find the lowest total, which shares no code with the search. It tries every
// ticket for every trip, and may hold any number of bundles and passes at once.
import time { Date }
import ./fares { Tariff }

data Held { last_day: Date, rides: Int }

// Walks through the calendar, rather than working the date out as the page does.
pub fn last_day(first: Date, months: Int) -> Date {
  target = first.year_month().plus_months(months) else panic("too late")
  same_date = Date.of(target.year, target.month, first.day) else return target.last_day()
  same_date.plus_days(-1) else panic("too early")
}

pub fn lowest_total(trips: [Date], tariff: Tariff) -> Int { lowest_with([], trips, tariff) }

fn lowest_with(held: List<Held>, trips: [Date], tariff: Tariff) -> Int {
  today = trips.first() else return 0
  later = trips[1..]
  var lowest = tariff.single + lowest_with(held, later, tariff)
  for position, ticket in held {
    if ticket.rides == 0 or ticket.last_day < today { continue }
    var used = held
    used[position].rides -= 1
    lowest = min(lowest, lowest_with(used, later, tariff))
  }

  for (price, rides, months) in on_sale(tariff) {
    bought = Held { last_day: last_day(today, months), rides: rides - 1 }
    lowest = min(lowest, price + lowest_with(held + [bought], later, tariff))
  }

  lowest
}

fn on_sale(tariff: Tariff) -> List<(Int, Int, Int)> {
  var found = List<(Int, Int, Int)>()
  if tariff.bundle is some(bundle) { found.push((bundle.price, bundle.rides, bundle.months)) }
  if tariff.one_month is some(price) { found.push((price, 999, 1)) }
  if tariff.three_months is some(price) { found.push((price, 999, 3)) }
  if tariff.six_months is some(price) { found.push((price, 999, 6)) }
  found
}

// What she pays if she buys just what her reminders name. At the gate she shows a pass if she has
// one, or else the oldest bundle that still works, or else buys a single.
pub fn cost_of_following(reminders: [(Date, Text)], trips: [Date], tariff: Tariff) -> Int {
  var cost = 0, passes = List<(Date, Date)>(), bundles = List<(Date, Held)>()
  for (day, text) in reminders {
    for (price, rides, months) in on_sale(tariff) {
      if rides == 999 and text == "Buy {months}-month pass" {
        passes.push((day, last_day(day, months)))
        cost += price
      } else if text == "Buy {rides}-ride bundle" {
        bundles.push((day, Held { last_day: last_day(day, months), rides }))
        cost += price
      }
    }
  }

  for today in trips {
    if passes.any(((first, last)) => first <= today <= last) { continue }
    usable =
      bundles.find_where(((first, held)) => held.rides > 0 and first <= today <= held.last_day)
    if usable is some(oldest) { bundles[oldest].1.rides -= 1 } else { cost += tariff.single }
  }

  cost
}

// The least that it costs to hold one kind of pass on every day from `first` to `last`.
pub fn cheapest_renewal(first: Date, last: Date, tariff: Tariff) -> Int? {
  var totals = List<Int>()
  for (price, rides, months) in on_sale(tariff) {
    if rides != 999 { continue }
    var total = 0, day = first
    while day <= last {
      total += price
      day = last_day(day, months).plus_days(1) else panic("too late")
    }

    totals.push(total)
  }

  totals.min()
}
