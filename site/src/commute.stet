// All that the commuter enters, as it's saved in her browser.
import json { Json }
import time { Date }
import ./adviser { Situation }
import ./fares { Bundle, Months, Price, Rides, Tariff, Term }
import ./holdings { Holdings }
import ./schedule { Schedule, Spell, SpellKind, Start }

// What a price is for.
pub type Product = single | pass(Term) | bundle

// A blank price means that the ticket isn't on sale. A bundle's terms are kept even then.
// `made_up` has the products whose prices are still the example's, since she hasn't entered them.
pub data Prices {
  single: Price,
  bundle: Price?,
  bundle_rides: Rides,
  bundle_months: Months,
  one_month: Price?,
  three_months: Price?,
  six_months: Price?,
  smallest_saving: Price? = none,
  made_up: Set<Product> = Set(),
}

pub fn Prices.tariff(self) -> Tariff {
  Tariff {
    single: @single,
    bundle: @bundle.map(price => Bundle { price, rides: @bundle_rides, months: @bundle_months }),
    one_month: @one_month,
    three_months: @three_months,
    six_months: @six_months,
  }
}

// The price that plans are made with.
spec fn Prices.charged_for(self, product: Product) -> Price? {
  match product {
    :single => @tariff().single
    :pass(term) => @tariff().pass_price(term)
    :bundle => @tariff().bundle?.price
  }
}

// A price that she enters is hers, even if it's the same. A blank single is refused.
pub fn Prices.enter(edit self, product: Product, price: Price?) {
  claim if product == :single and price is none {
    identical(self, old self)
  } else {
    @charged_for(product) == price and not @made_up.has(product)
  }

  // The harm: entering one price makes another pass for hers.
  claim every other: Product {
    other == product
      or (@charged_for(other) == (old self).charged_for(other)
        and @made_up.has(other) == (old @made_up).has(other))
  }

  match product {
    :single => @single = price else return
    :pass(:one_month) => @one_month = price
    :pass(:three_months) => @three_months = price
    :pass(:six_months) => @six_months = price
    :bundle => @bundle = price
  }

  _ = @made_up.swap_remove(product)
}

pub data Commute { schedule: Schedule, prices: Prices, held: Holdings = Holdings {} }
pub Commute is Json

pub fn Commute.situation(self) -> Situation {
  Situation { tariff: @prices.tariff(), held: @held, smallest_saving: @prices.smallest_saving }
}

// The first visit shows a year in which passes only pay some of the time. It starts next month.
pub fn example(today: Date) -> Commute {
  claim every spell in result.schedule.spells { spell.is_made_up }
  claim every product: Product { result.prices.made_up.has(product) }
  claim result.held == Holdings {} and result.prices.smallest_saving is none

  next_month = today.with_day(1).plus_months(1) else today
  start = Start.of(next_month) else Date { year: 2027, month: 1, day: 1 }
  var spells: List<Spell> = [
    next_spell(start, "Year-end close", :busy, month: 3, day: 1, days: 31),
    next_spell(start, "Obon", :time_off, month: 8, day: 9, days: 8),
    next_spell(start, "Product launch", :busy, month: 9, day: 6, days: 89),
    next_spell(start, "New Year", :time_off, month: 12, day: 29, days: 6),
  ]

  spells.sort_by(spell => spell.first)
  Commute {
    schedule: Schedule { start, office_days: [:monday, :tuesday, :thursday], spells },
    prices: Prices {
      single: 480,
      bundle: 4800,
      bundle_rides: 11,
      bundle_months: 3,
      one_month: 14_400,
      three_months: 41_040,
      six_months: 77_760,
      made_up: Set.of([
        :single, :pass(:one_month), :pass(:three_months), :pass(:six_months), :bundle,
      ]),
    },
  }
}

fn next_spell(
  start: Start,
  name: Str,
  kind: SpellKind,
  month: Int = 1,
  day: Int = 1,
  days: Int = 1,
) -> Spell {
  year = if month < start.month { start.year + 1 } else { start.year }
  first = Date.of(year, month, day) else panic("the example has a wrong date")
  Spell { name, kind, first, last: first.plus_days(days - 1) else first, is_made_up: true }
}
