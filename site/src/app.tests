import test_tabs { css, open_tab }
import ./pages { open_with, spring, text_of, total }

with test_tabs

test "the answer names the passes, the other tickets, the total and the saving" {
  tab = open_with(spring())
  expect text_of(tab, ".period") == "1 Apr – 30 Jun 2027"
  expect text_of(tab, ".ticket h2") == "Buy one 1-month pass"
  expect text_of(tab, ".reason")
    == "Pay for the rest with 1 ride bundle and 4 singles. That’s ¥3,200 less than always renewing."
  expect total(tab) == "¥3,800 | for 58 trips"
}

test "the first visit shows an example in which passes pay some of the time" {
  tab = open_tab("/")
  expect text_of(tab, ".ticket h2").starts_with("Buy one 3-month pass")
}
