import test_tabs { css, open_tab, wait }
import ./commute
import ./fares
import ./helpers { date }
import ./pages { open_with, spring, text_of, total }
import ./schedule { Schedule, Weekday }

with test_tabs

test "the answer names the passes, the other tickets, the total and the saving" {
  tab = open_with(spring())
  expect text_of(tab, ".period") == "1 Apr – 30 Jun 2027"
  expect text_of(tab, ".pattern") == "Tue + 1 busy spell"
  expect text_of(tab, ".ticket h2") == "Buy one 1-month pass"
  expect text_of(tab, ".reason")
    == "Pay for the rest with 1 ride bundle and 4 singles. That’s ¥3,200 less than always renewing."
  expect total(tab) == "¥3,800 | for 58 trips"
}

test "the first visit shows an example in which passes pay some of the time" {
  tab = open_tab("/")
  expect text_of(tab, ".ticket h2").starts_with("Buy one 3-month pass")
  expect tab.count(css(".example")) == 1
  tab.click("Friday")
  expect tab.count(css(".example")) == 0
}

test "the page fits a small phone, even at the highest prices" {
  var saved = spring()
  saved.prices = commute.Prices {
    ..saved.prices,
    single: 9_999_999,
    bundle: none,
    one_month: none,
    three_months: none,
    six_months: none,
  }

  tab = open_with(if each(true, false) { saved } else { spring() })
  tab.resize(340, 700)
  wait(1s)
  expect not tab.overflows_horizontally(css("html"))
}

test "nothing that someone clicks or types breaks the page" {
  set_time_limit(120s)

  open_with(spring()).run_random_steps(120)
}

// The year from 1 April 2027 has a leap day, and so 732 trips.
fn every_day(bundle: Int, rides: Int) -> commute.Commute {
  var saved = spring()
  saved.schedule = Schedule {
    start: date("2027-04-01"),
    office_days: Weekday.all.list(),
    skips_holidays: false,
  }

  saved.prices.bundle = bundle
  saved.prices.bundle_rides = rides
  saved.prices.bundle_months = 12
  saved
}

test "the longest plan lists every one of its tickets" {
  var saved = every_day(150, 2)
  for term in fares.Term.all { saved.prices.set_pass(term, none) }

  tab = open_with(saved)
  expect total(tab) == "¥54,900 | for 732 trips" and tab.count(css(".shopping .name")) == 366
}

test "the largest bundle is weighed against passes over the longest period" {
  // 7 bundles leave 32 trips, for which a ¥2,500 pass beats an eighth bundle or singles.
  expect total(open_with(every_day(3000, 100))) == "¥23,500 | for 732 trips"
}
