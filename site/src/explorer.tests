import test_tabs { BrowserTab, css, wait }
import ./commute
import ./example_prices { close_call, small_saving, underused_pass }
import ./helpers { with_amount }
import ./pages { open_with, text_of, total }
import ./round_prices { spring, tuesdays_in_june }

with test_tabs

fn readout(tab: BrowserTab) -> Text { text_of(tab, ".verdict, .costs b") }

fn points(tab: BrowserTab, line: Str) -> List<Text> {
  drawn = tab.attribute(css(line), "points") else ""
  drawn.words().list().map(point => "{point}")
}

test "the slider shows the answer and the three costs for each number of days" {
  tab = open_with(tuesdays_in_june())
  wait(1s)
  expect readout(tab) == "As you travel now: Don’t buy a pass | ¥1,000 | ¥1,500 | ¥1,000"
  tab.type("Extra office days", "2")
  expect readout(tab) == "With 4 extra trips: Don’t buy a pass | ¥1,400 | ¥1,500 | ¥1,400"
  tab.click(css(".point"))
  expect readout(tab)
    == "With 6 extra trips: Keep renewing a 1-month pass | ¥1,500 | ¥1,500 | ¥1,600"
  tab.type("Extra office days", "-1")
  expect readout(tab) == "With 2 fewer trips: Don’t buy a pass | ¥800 | ¥1,500 | ¥800"
}

// The chart runs from 0 to 22 office days, and from ¥1,600 at the top to nothing at the bottom.
test "each line of the chart is drawn from its own costs" {
  tab = open_with(tuesdays_in_june())
  wait(1s)
  expect text_of(tab, ".grid") == "¥0 | ¥400 | ¥800 | ¥1,200 | ¥1,600"
  (plan, renewal) = (points(tab, ".plan-line"), points(tab, ".renewal-line"))
  expect (plan[0], plan[5], plan[22]) == ("0.00,100.00", "22.73,37.50", "100.00,6.25")
  expect renewal[5] == "22.73,6.25" and points(tab, ".singles-line")[11] == "50.00,-37.50"
}

test "trying a tipping point on the calendar gives the answer that it promised" {
  tab = open_with(spring())
  wait(1s)

  // With 50 trips before June, five bundles and June's pass cost as much as a 3-month pass.
  expect text_of(tab, ".point:last-child b") == "36 extra trips"
  tab.click(css(each(".point:first-child", ".point:last-child")))
  promised = text_of(tab, ".point[aria-pressed=true] span, .costs li:first-child b")
  tab.click("Try it on the calendar")
  expect text_of(tab, ".ticket h2, .total") == promised
  expect text_of(tab, ".ticket h2") != "Buy one 1-month pass"
  tab.click("Undo")
  expect total(tab) == "¥3,800 | for 58 trips"
}

test "a double click adds the days once, and the slider goes back to now" {
  tab = open_with(tuesdays_in_june())
  wait(1s)
  tab.type("Extra office days", "2")
  tab.double_click("Try it on the calendar")
  wait(1s)
  expect total(tab) == "¥1,400 | for 14 trips" and tab.value("Extra office days") == "0"
}

test "with no pass on sale there's no line for renewing" {
  var saved = tuesdays_in_june()
  saved.prices = commute.Prices {
    ..saved.prices,
    one_month: none,
    three_months: none,
    six_months: none,
  }

  tab = open_with(saved)
  wait(1s)
  expect readout(tab) == "As you travel now: Don’t buy a pass | ¥1,000 | ¥1,000"
  expect points(tab, ".renewal-line").is_empty()
}

test "the dot follows the slider along the plan's line, and Now stays where it is" {
  tab = open_with(tuesdays_in_june())
  wait(1s)
  tab.type("Extra office days", "6")
  (chart, dot) = (tab.bounding_box(css(".chart")), tab.bounding_box(css(".chart .chosen")))
  expect ((dot.x + dot.width / 2.0 - chart.x) / chart.width * 22.0).round() == 11.0
  expect ((dot.y + dot.height / 2.0 - chart.y) / chart.height * 16.0).round() == 1.0
  expect ((tab.bounding_box(css(".now")).x - chart.x) / chart.width * 22.0).round() == 5.0
}

test "each tipping point is the first day on which its answer applies" {
  // At these prices a second 1-month pass pays before always renewing does.
  var saved = spring()
  saved.prices.one_month = 1500
  saved.prices.three_months = 4400
  tab = open_with(saved)
  wait(1s)
  [below, above, renewing] = tab.texts(css(".point span")) else panic("there should be three")
  expect renewing.starts_with("Keep renewing") and not above.starts_with("Keep renewing")
  for (position, answer, step_back) in [
    (1, below, "right"),
    (2, above, "left"),
    (3, renewing, "left"),
  ] {
    tab.click(css(".point:nth-child({position})"))
    expect text_of(tab, ".verdict").ends_with(answer)
    tab.press_in("Extra office days", step_back)
    expect not text_of(tab, ".verdict").ends_with(answer)
    expect position == 3 or text_of(tab, ".verdict").ends_with(": Buy one 1-month pass")
  }
}

test "a tipping point is the first day that changes the line about her pass, and shows it" {
  tab = open_with(underused_pass())
  wait(1s)
  now = "Hand in your pass on 31 May 2027, for ¥48,740 back. Don’t buy a pass"
  expect readout(tab) == "As you travel now: {now} | −¥8,420 | ¥28,800 | ¥10,560"
  tab.click(css(".point:first-child"))
  promised = text_of(tab, ".point[aria-pressed=true] span, .costs li:first-child b")
  expect promised.starts_with(
    "Hand in your pass on 30 Jun 2027, for ¥36,500 back | Don’t buy a pass"
  )
  tab.press_in("Extra office days", "left")
  expect text_of(tab, ".verdict").ends_with(now)
  tab.press_in("Extra office days", "right")
  tab.click("Try it on the calendar")
  expect pages.answer(tab) == promised
}

test "fewer days can tip her into handing the pass in" {
  tab = open_with(close_call(35_740))
  wait(1s)
  expect text_of(tab, ".point:first-child span")
    == "Hand in your pass on 30 Apr 2027, for ¥21,120 back | Don’t buy a pass"
}

// With no trips she gets ¥21,120 back, and with enough she keeps the pass and pays nothing.
test "the chart reaches down to a total below zero" {
  tab = open_with(close_call(35_740))
  wait(1s)
  expect text_of(tab, ".grid") == "−¥22,500 | −¥15,000 | −¥7,500 | ¥0 | ¥7,500"
  plan = points(tab, ".plan-line")
  expect (plan[0], plan[plan.size - 1]) == ("0.00,95.40", "100.00,25.00")
}

test "the slider and the tipping points use her amount, and the line is then not called cheapest" {
  // A ¥1,000 bundle pays for 12 trips, so 14 trips cost ¥1,200, and 16 cost ¥1,400.
  var saved = tuesdays_in_june()
  (saved.prices.bundle, saved.prices.bundle_rides) = (1000, 12)
  tab = open_with(saved)
  wait(1s)
  expect text_of(tab, ".point b, .costs li:first-child") == "8 extra trips | Cheapest plan ¥1,000"

  // With 14 trips the saving is less than her amount too, but singles cost less than the pass.
  tab.type(pages.amount_field, "400")
  wait(1s)
  expect text_of(tab, ".point b, .costs li:first-child") == "6 extra trips | Suggested plan ¥1,000"
  tab.click(css(".point"))
  expect readout(tab)
    == "With 6 extra trips: Keep renewing a 1-month pass | ¥1,500 | ¥1,500 | ¥1,600"
  tab.click("Try it on the calendar")
  expect text_of(tab, ".reason, .total") == "The cheapest plan would save only ¥100. | ¥1,500"
}

test "when her amount has changed the plan, only the line that says so speaks of the cheapest" {
  tab = open_with(with_amount(small_saving(), 721))
  wait(1s)
  expect text_of(tab, ".costs li:first-child") == "Suggested plan ¥77,760"
  rest = tab.screen().replace("The cheapest plan would save only ¥720.", "")
  expect not rest.lower_ascii().contains("cheapest")
}
