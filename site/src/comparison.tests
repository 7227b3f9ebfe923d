import test_tabs { css, role, wait }
import ./example_prices { pass_and_rides, underused_pass }
import ./pages { open_with, text_of }
import ./round_prices { spring }

with test_tabs

test "each way to pay has its total, from the cheapest to the dearest" {
  tab = open_with(spring())
  expect tab.texts(css(".way")) == [
    "This plan 6 tickets",
    "Singles only 58 tickets",
    "Always renew a 3-month pass 1 ticket, and a pass runs on to 5 Jul 2027",
    "Always renew a 1-month pass 3 tickets, and a pass runs on to 5 Jul 2027",
    "Always renew a 6-month pass 1 ticket, and a pass runs on to 5 Oct 2027",
  ]
  expect text_of(tab, ".way-total") == "¥3,800 | ¥5,800 | ¥7,000 | ¥7,500 | ¥13,000"
  expect text_of(tab, ".way-extra") == "– | +¥2,000 | +¥3,200 | +¥3,700 | +¥9,200"
}

test "the plan's line is drawn to scale" {
  tab = open_with(spring())
  line = css("tr:has(.chosen) .line")
  expect tab.attribute(line, "aria-label")
    == "No pass, 1 Apr – 31 May 2027, 14 trips. 1-month pass, 1 Jun – 30 Jun 2027, 44 trips"
  whole = tab.bounding_box(line)
  pass = tab.bounding_box(css("tr:has(.chosen) .stretch.one_month"))
  expect (pass.width / whole.width * 91.0).round() == 30.0
  expect ((pass.x - whole.x) / whole.width * 91.0).round() == 61.0
}

test "the dates of each way's passes can be read with the keyboard alone" {
  tab = open_with(spring())
  tab.focus("Total")
  for _ in 0..4 { tab.press("tab") }

  wait(1s)
  expect tab.texts(role(:tooltip)) == [
    "No pass, 1 Apr – 5 Apr 2027, 0 trips 1-month pass, 6 Apr – 5 May 2027, 8 trips"
      + " 1-month pass, 6 May – 5 Jun 2027, 14 trips 1-month pass, 6 Jun – 30 Jun 2027, 36 trips",
  ]
}

test "a pass that isn't sold has no row, and with no trips every way is free" {
  var saved = spring()
  saved.prices.three_months = none
  saved.schedule.months = 2
  tab = open_with(saved)
  expect text_of(tab, ".way-total") == "¥1,300 | ¥1,400 | ¥5,000 | ¥13,000"
  tab.click("Tuesday")
  expect text_of(tab, ".way-total") == "¥0 | ¥0 | ¥0 | ¥0"
}

test "the bundle's stop and the months' names are at their own days" {
  var saved = spring()
  saved.prices.bundle_rides = 14
  tab = open_with(saved)
  whole = tab.bounding_box(css("tr:has(.chosen) .line"))
  marks = tab.bounding_boxes(css("tr:has(.chosen) .stop, .scale span"))
  expect marks.map(mark => ((mark.x + 1.5 - whole.x) / whole.width * 91.0).round())
    == [5.0, 0.0, 30.0, 61.0]
  expect text_of(tab, ".scale span") == "Apr | May | Jun"
}

test "the lines show the held pass, which only the plan hands in" {
  tab = open_with(underused_pass())
  line = css("tr:has(.chosen) .line")
  expect tab.attribute(line, "aria-label")
    == "Held 6-month pass, ¥0, 10 May – 31 May 2027, 12 trips, then hand it in."
      + " No pass, 1 Jun – 9 Nov 2027, 92 trips"
  expect tab.attribute(css("tr:nth-child(3) .line"), "aria-label")
    == "Held 6-month pass, ¥0, 10 May – 30 Sep 2027, 82 trips."
      + " 1-month pass, 1 Oct – 31 Oct 2027, 16 trips. 1-month pass, 1 Nov – 9 Nov 2027, 6 trips"
  expect tab.count(css(".stretch.held")) == 5
  (whole, mark) = (tab.bounding_box(line), tab.bounding_box(css(".line .hand-in")))
  expect ((mark.x + mark.width - whole.x) / whole.width * 184.0).round() == 22.0
}

test "a held bundle is at the start of the line, and isn't counted as a ticket to buy" {
  tab = open_with(pass_and_rides())
  expect tab.attribute(css("tr:has(.chosen) .line"), "aria-label")
    == "Held 11-ride bundle, ¥0, good through 13 May."
      + " Held 1-month pass, ¥0, 1 Apr – 30 Apr 2027, 16 trips. No pass, 1 May – 31 May 2027, 14 trips"
  expect text_of(tab, ".chosen small") == "8 new tickets"
  expect tab.count(css(".stop.bundle:not(.held)")) == 0 and tab.count(css(".stop.held")) == 5
}
