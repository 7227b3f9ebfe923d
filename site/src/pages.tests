// What the page tests share: a small commute whose answers can be worked out by hand.
import json
import test_tabs { BrowserTab, css, open_blank_tab }
import ./commute { Commute, Prices }
import ./fares { Price, Term }
import ./helpers { date }
import ./holdings { HeldBundle, HeldPass }
import ./schedule { Schedule, Spell, Weekday }

// From April to June 2027 she goes in on Tuesdays, and on every weekday from 1 June. With 4 May a
// holiday, that's 4 days in April, 3 in May and 22 in June, or 58 trips.
//
// The cheapest plan is a bundle for 10 trips (¥900), 4 singles (¥400) and a pass for June (¥2,500).
// Singles alone cost ¥5,800. Renewing from 6 April costs ¥7,500, ¥7,000 or ¥13,000.
pub fn spring() -> Commute {
  june = Spell { name: "Audit", kind: :busy, first: date("2027-06-01"), last: date("2027-06-30") }
  Commute {
    schedule: Schedule {
      start: date("2027-04-01"),
      months: 3,
      office_days: [:tuesday],
      spells: [june],
    },
    prices: Prices {
      single: 100,
      bundle: 900,
      bundle_rides: 10,
      bundle_months: 2,
      one_month: 2500,
      three_months: 7000,
      six_months: 13_000,
    },
  }
}

pub fn open_with(saved: Commute) -> BrowserTab {
  tab = open_blank_tab()
  tab.store(:local, "commute", json.encode(saved))
  tab.visit("/")
  tab
}

pub fn text_of(tab: BrowserTab, selector: Str) -> Text { tab.texts(css(selector)).join(" | ") }

pub fn total(tab: BrowserTab) -> Text { text_of(tab, ".total, .trips") }

pub fn day(text: Str) -> Text { css(".day[data-date='{text}']") }

// June alone, with its 5 Tuesdays. They cost ¥1,000 as singles, or a pass costs ¥1,500.
pub fn june() -> Commute {
  var saved = spring()
  saved.schedule = Schedule { start: date("2027-06-01"), months: 1, office_days: [:tuesday] }
  saved.prices.bundle = none
  saved.prices.one_month = 1500
  saved
}

// A plain week with no spells, at the example's prices, entered as her own.
pub fn plain_week(start: Str, months: Int, office_days: List<Weekday>) -> Commute {
  Commute {
    schedule: Schedule { start: date(start), months, office_days },
    prices: Prices { ..commute.example(date(start)).prices, made_up: Set() },
  }
}

pub fn with_pass(take saved: Commute, term: Term, first_day: Str, paid: Price?) -> Commute {
  saved.held.pass = HeldPass { term, first_day: date(first_day), paid }
  saved
}

// The example's days and spells, for the second half of its year.
pub fn autumn() -> Commute {
  var saved = commute.example(date("2027-03-15"))
  (saved.schedule.start, saved.schedule.months) = (date("2027-10-01"), 6)
  saved
}

// Two days a week don't pay for the 6-month pass that she has had since 1 April.
pub fn underused_pass() -> Commute {
  with_pass(plain_week("2027-05-10", 6, [:tuesday, :thursday]), :six_months, "2027-04-01", 77_760)
}

// Handing her pass in on 30 April ties with keeping it if she paid ¥35,740.
pub fn close_call(paid: Price) -> Commute {
  week = plain_week("2027-04-01", 3, [:monday, :tuesday, :thursday])
  with_pass(week, :three_months, "2027-04-01", paid)
}

// She has a pass for April, and 9 rides that expire on 13 May.
pub fn pass_and_rides() -> Commute {
  week = plain_week("2027-04-01", 2, [:tuesday, :thursday])
  var saved = with_pass(week, :one_month, "2027-04-01", none)
  saved.held.bundle = HeldBundle { first_day: date("2027-02-14"), rides_left: 9 }
  saved
}

// She has a pass for April, and goes in every weekday until the end of October.
pub fn full_time() -> Commute {
  week = plain_week("2027-04-01", 7, Weekday.all[..5].list())
  with_pass(week, :one_month, "2027-04-01", 14_400)
}

pub const amount_field = "Smallest saving worth the bother"

pub fn with_amount(take saved: Commute, amount: Price?) -> Commute {
  saved.prices.smallest_saving = amount
  saved
}

pub fn four_days(start: Str, months: Int) -> Commute {
  plain_week(start, months, Weekday.all[..4].list())
}

// Three passes, a bundle and five singles cost ¥77,040, which is ¥720 less than a 6-month pass.
pub fn small_saving() -> Commute { four_days("2027-05-01", 6) }

// The line about her pass, the headline and the total.
pub fn answer(tab: BrowserTab) -> Text { text_of(tab, ".ticket .held-pass, .ticket h2, .total") }

// What the answer warns her of, apart from made-up spells and how far to plan.
pub fn cautions(tab: BrowserTab) -> Text { text_of(tab, ".ticket .caution") }
