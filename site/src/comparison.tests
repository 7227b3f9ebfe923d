import test_tabs { css, role, wait }
import ./pages { open_with, spring, text_of }

with test_tabs

test "each way to pay has its total, from the cheapest to the dearest" {
  tab = open_with(spring())
  expect tab.texts(css(".way")) == [
    "This plan 6 tickets",
    "Singles only 58 tickets",
    "Always renew a 3-month pass 1 ticket, and a pass runs on to 5 Jul 2027",
    "Always renew a 1-month pass 3 tickets, and a pass runs on to 5 Jul 2027",
    "Always renew a 6-month pass 1 ticket, and a pass runs on to 5 Oct 2027",
  ]
  expect text_of(tab, ".way-total") == "¥3,800 | ¥5,800 | ¥7,000 | ¥7,500 | ¥13,000"
  expect text_of(tab, ".way-extra") == "– | +¥2,000 | +¥3,200 | +¥3,700 | +¥9,200"
}

test "the plan's line is drawn to scale" {
  tab = open_with(spring())
  line = css("tr:has(.chosen) .line")
  expect tab.attribute(line, "aria-label")
    == "No pass, 1 Apr – 31 May 2027, 14 trips. 1-month pass, 1 Jun – 30 Jun 2027, 44 trips"
  whole = tab.bounding_box(line)
  pass = tab.bounding_box(css("tr:has(.chosen) .stretch.one_month"))
  expect (pass.width / whole.width * 91.0).round() == 30.0
  expect ((pass.x - whole.x) / whole.width * 91.0).round() == 61.0
}

test "the dates of each way's passes can be read with the keyboard alone" {
  tab = open_with(spring())
  tab.focus("Total")
  for _ in 0..4 { tab.press("tab") }

  wait(1s)
  expect tab.texts(role(:tooltip)) == [
    "No pass, 1 Apr – 5 Apr 2027, 0 trips 1-month pass, 6 Apr – 5 May 2027, 8 trips"
      + " 1-month pass, 6 May – 5 Jun 2027, 14 trips 1-month pass, 6 Jun – 30 Jun 2027, 36 trips",
  ]
}

test "a pass that isn't sold has no row, and with no trips every way is free" {
  var saved = spring()
  saved.prices.three_months = none
  saved.schedule.months = 2
  tab = open_with(saved)
  expect text_of(tab, ".way-total") == "¥1,300 | ¥1,400 | ¥5,000 | ¥13,000"
  tab.click("Tuesday")
  expect text_of(tab, ".way-total") == "¥0 | ¥0 | ¥0 | ¥0"
}

test "the bundle's stop and the months' names are at their own days" {
  var saved = spring()
  saved.prices.bundle_rides = 14
  tab = open_with(saved)
  whole = tab.bounding_box(css("tr:has(.chosen) .line"))
  marks = tab.bounding_boxes(css("tr:has(.chosen) .stop, .scale span"))
  expect marks.map(mark => ((mark.x + 1.5 - whole.x) / whole.width * 91.0).round())
    == [5.0, 0.0, 30.0, 61.0]
  expect text_of(tab, ".scale span") == "Apr | May | Jun"
}
