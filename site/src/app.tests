import test_tabs { css, open_tab, wait }
import ./commute
import ./pages { open_with, spring, text_of, total }

with test_tabs

test "the answer names the passes, the other tickets, the total and the saving" {
  tab = open_with(spring())
  expect text_of(tab, ".period") == "1 Apr – 30 Jun 2027"
  expect text_of(tab, ".pattern") == "Tue + 1 busy spell"
  expect text_of(tab, ".ticket h2") == "Buy one 1-month pass"
  expect text_of(tab, ".reason")
    == "Pay for the rest with 1 ride bundle and 4 singles. That’s ¥3,200 less than always renewing."
  expect total(tab) == "¥3,800 | for 58 trips"
}

test "the first visit shows an example in which passes pay some of the time" {
  tab = open_tab("/")
  expect text_of(tab, ".ticket h2").starts_with("Buy one 3-month pass")
  expect tab.count(css(".example")) == 1
  tab.click("Friday")
  expect tab.count(css(".example")) == 0
}

test "the page fits a small phone, even at the highest prices" {
  var saved = spring()
  saved.prices = commute.Prices {
    ..saved.prices,
    single: 9_999_999,
    bundle: none,
    one_month: none,
    three_months: none,
    six_months: none,
  }

  tab = open_with(if each(true, false) { saved } else { spring() })
  tab.resize(340, 700)
  wait(1s)
  expect not tab.overflows_horizontally(css("html"))
}

test "nothing that someone clicks or types breaks the page" {
  set_time_limit(120s)

  open_with(spring()).run_random_steps(120)
}
