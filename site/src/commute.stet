// All that the commuter enters, as it's saved in her browser.
import json { Json }
import time { Date }
import ./fares { Bundle, Months, Price, Rides, Tariff, Term }
import ./holdings { Holdings }
import ./schedule { Schedule, Spell, SpellKind, Start }

// A blank price means that the ticket isn't on sale. A bundle's terms are kept even then.
pub data Prices {
  single: Price,
  bundle: Price?,
  bundle_rides: Rides,
  bundle_months: Months,
  one_month: Price?,
  three_months: Price?,
  six_months: Price?,
  smallest_saving: Price? = none,
}

pub fn Prices.tariff(self) -> Tariff {
  Tariff {
    single: @single,
    bundle: @bundle.map(price => Bundle { price, rides: @bundle_rides, months: @bundle_months }),
    one_month: @one_month,
    three_months: @three_months,
    six_months: @six_months,
    smallest_saving: @smallest_saving,
  }
}

pub fn Prices.set_pass(edit self, term: Term, price: Price?) {
  match term {
    :one_month => @one_month = price
    :three_months => @three_months = price
    :six_months => @six_months = price
  }
}

pub data Commute { schedule: Schedule, prices: Prices, held: Holdings = Holdings {} }
pub Commute is Json

// The first visit shows a year in which passes only pay some of the time. It starts next month.
pub fn example(today: Date) -> Commute {
  claim every spell in result.schedule.spells { spell.is_made_up }
  claim result.held == Holdings {} and result.prices.smallest_saving is none

  next_month = today.with_day(1).plus_months(1) else today
  start = Start.of(next_month) else Date { year: 2027, month: 1, day: 1 }
  var spells: List<Spell> = [
    next_spell(start, "Year-end close", :busy, month: 3, day: 1, days: 31),
    next_spell(start, "Obon", :time_off, month: 8, day: 9, days: 8),
    next_spell(start, "Product launch", :busy, month: 9, day: 6, days: 89),
    next_spell(start, "New Year", :time_off, month: 12, day: 29, days: 6),
  ]

  spells.sort_by(spell => spell.first)
  Commute {
    schedule: Schedule { start, office_days: [:monday, :tuesday, :thursday], spells },
    prices: Prices {
      single: 480,
      bundle: 4800,
      bundle_rides: 11,
      bundle_months: 3,
      one_month: 14_400,
      three_months: 41_040,
      six_months: 77_760,
    },
  }
}

fn next_spell(
  start: Start,
  name: Str,
  kind: SpellKind,
  month: Int = 1,
  day: Int = 1,
  days: Int = 1,
) -> Spell {
  year = if month < start.month { start.year + 1 } else { start.year }
  first = Date.of(year, month, day) else panic("the example has a wrong date")
  Spell { name, kind, first, last: first.plus_days(days - 1) else first, is_made_up: true }
}
