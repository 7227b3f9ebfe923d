import test_tabs { BrowserTab }
import ./pages { open_with, spring, text_of, total }

with test_tabs

fn enter(tab: BrowserTab, field: Str, text: Str) {
  tab.type(field, text)
  tab.press("tab")
}

test "each price changes the plan" {
  tab = open_with(spring())
  enter(tab, "Single ride", "95")
  expect total(tab) == "¥3,780 | for 58 trips"
  enter(tab, "Ride bundle", "800")
  expect total(tab) == "¥3,680 | for 58 trips"
  enter(tab, "1-month pass", "2,000")
  expect total(tab) == "¥3,180 | for 58 trips"
  enter(tab, "3-month pass", "3000")
  expect text_of(tab, ".ticket h2, .total") == "Keep renewing a 3-month pass | ¥3,000"
  enter(tab, "6-month pass", "2999")
  expect text_of(tab, ".ticket h2, .total") == "Keep renewing a 6-month pass | ¥2,999"
}

test "a bundle's size and life both count" {
  tab = open_with(spring())
  enter(tab, "Rides in a bundle", "14")
  expect total(tab) == "¥3,400 | for 58 trips"

  // No month before June has more than 8 trips, which are cheaper as singles.
  tab.type("Expires after", "1 month")
  expect total(tab) == "¥3,900 | for 58 trips"
}

test "a blank price takes a ticket off sale" {
  tab = open_with(spring())
  enter(tab, "1-month pass", "")
  expect text_of(tab, ".ticket h2, .total") == "Don’t buy a pass | ¥5,300"
  expect tab.is_visible("Rides in a bundle")
  enter(tab, "Ride bundle", "")
  expect total(tab) == "¥5,800 | for 58 trips" and not tab.is_visible("Rides in a bundle")
  enter(tab, "3-month pass", "")
  enter(tab, "6-month pass", "")
  expect text_of(tab, ".reason") == "Pay with 58 singles."
}

test "a price that isn't a whole number of yen is turned down, and the old one stays" {
  tab = open_with(spring())
  field = each("Single ride", "1-month pass", "Rides in a bundle")
  before = tab.value(field)
  enter(tab, field, each("0", "-5", "12.5", "cheap", "99999999999999999999"))
  expect tab.value(field) == before and total(tab) == "¥3,800 | for 58 trips"
}

test "the single fare can't be left blank" {
  tab = open_with(spring())
  enter(tab, "Single ride", "")
  expect tab.value("Single ride") == "100" and total(tab) == "¥3,800 | for 58 trips"
}

test "each ticket says how many singles it's worth, rounded up" {
  tab = open_with(spring())
  enter(tab, "Ride bundle", "901")
  expect text_of(tab, ".price small")
    == "One way | Breaks even at 25 trips | Breaks even at 70 trips | Breaks even at 130 trips | Breaks even at 10 trips"
}
