import test_tabs { css }
import ./pages { open_with, text_of, total }
import ./round_prices { spring }

with test_tabs

test "office days can be added and taken away, and are still there after a reload" {
  tab = open_with(spring())
  tab.click("Friday")
  tab.click("Tuesday")
  tab.reload()
  expect tab.texts(css(".weekdays [aria-pressed=true]")) == ["Fri"]

  // The 9 Fridays before June take a bundle and 8 singles.
  expect total(tab) == "¥4,200 | for 62 trips"
}

test "with no office days, the page says what to do" {
  tab = open_with(spring())
  tab.type("For", "2 months")
  tab.click("Tuesday")
  expect text_of(tab, ".ticket h2") == "No trips to pay for" and total(tab) == "¥0 | for 0 trips"
}

test "the period can be moved and shortened" {
  tab = open_with(spring())
  tab.type("Plan from", "2027-06-01")
  tab.type("For", "1 month")
  expect text_of(tab, ".period") == "1 Jun – 30 Jun 2027"
  expect text_of(tab, ".ticket h2") == "Keep renewing a 1-month pass"
  expect total(tab) == "¥2,500 | for 44 trips"
}

test "a start that's blank or out of range is put back" {
  tab = open_with(spring())
  tab.type("Plan from", each("", "0020-04-01", "2099-01-01"))
  tab.focus("For")
  expect tab.value("Plan from") == "2027-04-01" and total(tab) == "¥3,800 | for 58 trips"
}
