// Whole commutes, drawn so that every kind of ticket, and a tie between them, is often best.
import sim { Sim }
import time { Date }
import ./commute { Commute, Prices }
import ./fares { Price, Tariff, Term }
import ./helpers { date }
import ./holdings { HeldBundle, HeldPass, Holdings }
import ./schedule { Schedule, Spell, SpellKind, Weekday }

// Tickets that start late in a month end in odd ways, and the last two reach the limits of a plan.
const starts = ["2027-04-01", "2027-01-27", "2028-01-29", "2027-08-31", "2022-01-01", "2098-12-28"]

pub fn commute(max_months: Int) -> Commute {
  var drawn = Commute { schedule: week(max_months), prices: prices() }
  if Sim.below(2) == 0 {
    drawn.held = holdings(drawn.schedule.start, drawn.prices.tariff())
  }

  drawn
}

// Her amount is blank half of the time.
pub fn commute_with_amount(max_months: Int) -> Commute {
  var drawn = commute(max_months)
  if Sim.below(2) == 0 { drawn.prices.smallest_saving = 100 * (1 + Sim.below(20)) }
  drawn
}

// It starts within days or months of today, and her tickets often don't count.
pub fn commute_near(today: Date) -> Commute {
  start = some_day_near(today)
  office_days = Weekday.all[..Sim.below(3)].list()
  var drawn = Commute {
    schedule: Schedule { start, months: 1 + Sim.below(6), office_days },
    prices: prices(),
  }

  drawn.held = holdings(some_day_near(start), drawn.prices.tariff())
  drawn
}

fn some_day_near(day: Date) -> Date {
  most = [1, 10, 70][Sim.below(3)]
  day.plus_days(Sim.below(2 * most + 1) - most) else panic("too early or too late")
}

fn week(max_months: Int) -> Schedule {
  start = some_day_from(date(starts[Sim.below(starts.size)]), 4)
  months = 1 + Sim.below(max_months)
  var drawn = Schedule { start, months, skips_holidays: Sim.below(4) > 0 }
  for _ in 0..Sim.below(4) { drawn.set_office_day(Weekday.all[Sim.below(7)], true) }

  for _ in 0..Sim.below(5) {
    first = some_day_from(start, months * 31)
    kind = SpellKind.all[Sim.below(2)]
    drawn.add_spell(Spell { name: kind.label, kind, first, last: some_day_from(first, 45) })
  }

  for _ in 0..Sim.below(6) {
    drawn.set_trips(some_day_from(start, months * 31), Sim.below(3))
  }

  drawn
}

fn some_day_from(first: Date, days: Int) -> Date {
  first.plus_days(Sim.below(days)) else panic("too late")
}

// Every price is a whole number of singles, so that ties are common.
fn prices() -> Prices {
  bundle_rides = 2 + Sim.below(11)
  Prices {
    single: 100,
    bundle: price_in_singles(1 + bundle_rides / 2, bundle_rides),
    bundle_rides,
    bundle_months: 1 + Sim.below(4),
    one_month: price_in_singles(2, 30),
    three_months: price_in_singles(10, 80),
    six_months: price_in_singles(20, 150),
  }
}

fn price_in_singles(low: Int, high: Int) -> Price? {
  if Sim.below(5) == 0 { none } else { 100 * (low + Sim.below(high - low + 1)) }
}

// Most of them count on the plan's first day, and the rest only just fail to.
pub fn holdings(start: Date, tariff: Tariff) -> Holdings {
  term = Term.all[Sim.below(3)]

  // With the fee on top of a whole number of singles, handing in often ties with keeping.
  usual: Int = tariff.pass_price(term) else (30 * tariff.single)
  paid = 220 + usual + tariff.single * Sim.below(10)
  pass = HeldPass {
    term,
    first_day: some_day_before(start, term.months * 32),
    paid: if Sim.below(8) > 0 { paid } else { none },
  }

  bundle = HeldBundle {
    first_day: some_day_before(start, (tariff.bundle?.months else 1) * 32),
    rides_left: 1 + Sim.below((tariff.bundle?.rides else 1) + 1),
  }

  Holdings {
    pass: if Sim.below(5) > 0 { pass } else { none },
    bundle: if Sim.below(3) > 0 { bundle } else { none },
  }
}

fn some_day_before(start: Date, days: Int) -> Date {
  start.plus_days(1 - Sim.below(days + 1)) else panic("too early")
}
