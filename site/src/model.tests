// A slow, plain way to find the lowest total, which shares no code with the search. It tries every
// ticket for every trip, and may hold any number of bundles and passes at once.
import time { Date }
import ./commute { Commute }
import ./fares { Period, Tariff }
import ./holdings { HeldPass, Holdings }

data Held { last_day: Date, rides: Int }

// Walks through the calendar, rather than working the date out as the page does.
pub fn last_day(first: Date, months: Int) -> Date {
  target = first.year_month().plus_months(months) else panic("too late")
  same_date = Date.of(target.year, target.month, first.day) else return target.last_day()
  same_date.plus_days(-1) else panic("too early")
}

pub fn lowest_total(trips: [Date], tariff: Tariff) -> Int { lowest_with([], trips, tariff) }

// The last day of the pass that she holds, if it counts.
fn held_pass_end(held: Holdings, start: Date) -> Date? {
  pass = try held.pass
  end = last_day(pass.first_day, pass.term.months)
  if pass.first_day <= start <= end { end } else { none }
}

fn held_rides(held: Holdings, start: Date, tariff: Tariff) -> List<Held> {
  (some(bundle), some(sold)) = (held.bundle, tariff.bundle) else return []
  end = last_day(bundle.first_day, sold.months)
  if not (bundle.first_day <= start <= end) or bundle.rides_left > sold.rides { return [] }
  [Held { last_day: end, rides: bundle.rides_left }]
}

// The first day of the period on which she would have no pass, if she kept the one that she holds.
pub fn first_open_day(saved: Commute) -> Date {
  end = held_pass_end(saved.held, saved.schedule.start) else return saved.schedule.start
  end.plus_days(1) else panic("too late")
}

// What the railway gives back for the pass on a day, if it takes it then.
fn refund_on(day: Date, pass: HeldPass, tariff: Tariff) -> Int? {
  var refund: Int = (try pass.paid) - 220, months = 1
  while last_day(pass.first_day, months) < day { months += 1 }

  if last_day(pass.first_day, months) != day or months >= pass.term.months { return none }
  while months >= 3 {
    (refund, months) = (refund - try tariff.three_months, months - 3)
  }

  for _ in 0..months { refund -= try tariff.one_month }

  if refund > 0 { refund } else { none }
}

// The first day from today on which the railway would take a pass that counts, if it's before the
// plan starts.
pub fn first_refund_day_before_the_plan(saved: Commute, today: Date) -> Date? {
  (pass, start) = (try saved.held.pass, saved.schedule.start)
  end = try held_pass_end(saved.held, start)
  day = try today.through(end)
    .first_where(it => refund_on(it, pass, saved.prices.tariff()) is not none)
  if day < start { day } else { none }
}

// The lowest total, and the last day on which she has the held pass. It tries to hand that in on
// every day of the period.
pub fn lowest_holding(
  held: Holdings,
  trips: [Date],
  tariff: Tariff,
  period: Period,
) -> (Int, Date?) {
  rides = held_rides(held, period.first, tariff)
  (some(pass), some(end)) = (held.pass, held_pass_end(held, period.first))
    else return (lowest_with(rides, trips, tariff), none)
  var best = (lowest_with(rides, trips.filter(trip => trip > end), tariff), some(end))
  if end > period.last { return best }
  for day in period.first.through(end).reversed() {
    refund = refund_on(day, pass, tariff) else continue
    total = lowest_with(rides, trips.filter(trip => trip > day), tariff) - refund
    if total < best.0 { best = (total, some(day)) }
  }

  best
}

fn lowest_with(held: List<Held>, trips: [Date], tariff: Tariff) -> Int {
  today = trips.first() else return 0
  later = trips[1..]
  var lowest = tariff.single + lowest_with(held, later, tariff)
  for position, ticket in held {
    if ticket.rides == 0 or ticket.last_day < today { continue }
    var used = held
    used[position].rides -= 1
    lowest = min(lowest, lowest_with(used, later, tariff))
  }

  if tariff.bundle is some(bundle) {
    bought = Held { last_day: last_day(today, bundle.months), rides: bundle.rides - 1 }
    lowest = min(lowest, bundle.price + lowest_with(held + [bought], later, tariff))
  }

  for pass in passes_on_sale(tariff) {
    // A pass never runs out of rides, so it has one for each trip that's left.
    bought = Held { last_day: last_day(today, pass.months), rides: later.size }
    lowest = min(lowest, pass.price + lowest_with(held + [bought], later, tariff))
  }

  lowest
}

data Pass { months: Int, price: Int }

fn passes_on_sale(tariff: Tariff) -> List<Pass> {
  var found = List<Pass>()
  if tariff.one_month is some(price) { found.push(Pass { months: 1, price }) }
  if tariff.three_months is some(price) { found.push(Pass { months: 3, price }) }
  if tariff.six_months is some(price) { found.push(Pass { months: 6, price }) }
  found
}

// What she pays if she buys and hands in just what her reminders name. At the gate she shows a pass
// if she has one, or else the oldest bundle that still works, or else buys a single.
pub fn cost_of_following(reminders: [(Date, Text)], trips: [Date], saved: Commute) -> Int {
  tariff = saved.prices.tariff()
  start: Date = saved.schedule.start
  var cost = 0, passes = List<(Date, Date)>()
  var bundles = held_rides(saved.held, start, tariff).map(rides => (start, rides))
  if held_pass_end(saved.held, start) is some(end) { passes.push((start, end)) }
  for (day, text) in reminders {
    if text == "Hand in your pass" {
      pass = saved.held.pass else panic("she has no pass to hand in")
      cost -= refund_on(day, pass, tariff) else panic("the railway won't take it on {day}")
      passes[0].1 = day
    }

    if tariff.bundle is some(bundle) and text == "Buy {bundle.rides}-ride bundle" {
      bundles.push((day, Held { last_day: last_day(day, bundle.months), rides: bundle.rides }))
      cost += bundle.price
    }

    for pass in passes_on_sale(tariff) {
      if text == "Buy {pass.months}-month pass" {
        passes.push((day, last_day(day, pass.months)))
        cost += pass.price
      }
    }
  }

  for today in trips {
    if passes.any(((first, last)) => first <= today <= last) { continue }
    usable =
      bundles.find_where(((first, held)) => held.rides > 0 and first <= today <= held.last_day)
    if usable is some(oldest) { bundles[oldest].1.rides -= 1 } else { cost += tariff.single }
  }

  cost
}

// The least that it costs to hold one kind of pass on every day from `first` to `last`.
pub fn cheapest_renewal(first: Date, last: Date, tariff: Tariff) -> Int? {
  var totals = List<Int>()
  for pass in passes_on_sale(tariff) {
    var total = 0, day = first
    while day <= last {
      total += pass.price
      day = last_day(day, pass.months).plus_days(1) else panic("too late")
    }

    totals.push(total)
  }

  totals.min()
}

// What it costs to keep her pass, and then renew from her first trip to her last.
pub fn cost_of_renewing(trips: [Date], saved: Commute) -> Int? {
  (open_day, tariff) = (first_open_day(saved), saved.prices.tariff())
  if trips.all(trip => trip < open_day) {
    return cheapest_renewal(open_day, open_day, tariff).map(_ => 0)
  }

  first = if open_day > trips[0] { open_day } else { trips[0] }
  cheapest_renewal(first, trips[trips.size - 1], tariff)
}

// The total that she should be told, if the cheapest plan costs `lowest`.
pub fn suggested_total(lowest: Int, trips: [Date], saved: Commute) -> Int {
  renewing = cost_of_renewing(trips, saved) else return lowest
  amount = saved.prices.smallest_saving else return lowest
  is_worth_the_bother = lowest + amount <= renewing
  if is_worth_the_bother or cost_of_following([], trips, saved) < renewing {
    lowest
  } else {
    renewing
  }
}
