import test_tabs { BrowserTab, css, open_blank_tab, open_tab, role, wait }
import time { Date }
import ./commute
import ./drawn
import ./example_prices { pass_and_rides, underused_pass }
import ./fares
import ./helpers { date, with_pass }
import ./model
import ./pages { open_with, text_of, total }
import ./round_prices { spring }
import ./schedule { Schedule, Weekday }
import ./wording { yen }

with test_tabs

test "the answer names the passes, the other tickets, the total and the saving" {
  tab = open_with(spring())
  expect text_of(tab, ".period") == "1 Apr – 30 Jun 2027"
  expect text_of(tab, ".pattern") == "Tue + 1 busy spell"
  expect text_of(tab, ".ticket h2") == "Buy one 1-month pass"
  expect text_of(tab, ".reason")
    == "Pay for the rest with 1 ride bundle and 4 singles. That’s ¥3,200 less than always renewing."
  expect total(tab) == "¥3,800 | for 58 trips"
}

test "someone who only travels at one end of the period isn't told to keep renewing" {
  // Her only trips are in June, so renewing for three months would cost ¥7,000 or more.
  var saved = spring()
  saved.schedule.start = date(each("2027-04-01", "2027-06-01"))
  saved.schedule.office_days = []
  expect text_of(open_with(saved), ".ticket h2, .total") == "Buy one 1-month pass | ¥2,500"
}

test "the first visit shows an example in which passes pay some of the time" {
  tab = open_tab("/")
  expect text_of(tab, ".ticket h2").starts_with("Buy one 3-month pass")
  expect tab.count(css(".example")) == 1
  tab.click("Friday")
  expect tab.count(css(".example")) == 0
}

test "every tooltip belongs to something that the keyboard can reach" {
  tab = open_tab("/")
  reachable = ":is(button, [tabindex='0'])[data-tip]"
  expect tab.count(css(reachable)) > 0
  expect tab.count(css("[data-tip]:not({reachable}, {reachable} *)")) == 0
}

test "the page fits a small phone, even at the highest prices" {
  var saved = spring()
  saved.prices = commute.Prices {
    ..saved.prices,
    single: 9_999_999,
    bundle: none,
    one_month: none,
    three_months: none,
    six_months: none,
  }

  tab = open_with(if each(true, false) { saved } else { spring() })
  tab.resize(340, 700)
  wait(1s)
  expect not tab.overflows_horizontally(css("html"))
}

test "it fits one with the largest refund too, which stays on one line with its sign" {
  tab = open_with(with_pass(underused_pass(), :six_months, "2027-04-01", 9_999_999))
  tab.resize(340, 700)
  wait(1s)
  expect not tab.overflows_horizontally(css("html"))
  heights = tab.bounding_boxes(css(".grid span")).map(label => label.height)
  expect heights.min() == heights.max()
}

test "nothing that someone clicks or types breaks the page" {
  set_time_limit(120s)

  open_with(each(spring(), pass_and_rides())).run_random_steps(120)
}

// The year from 1 April 2027 has a leap day, and so 732 trips.
fn every_day(bundle: Int, rides: Int) -> commute.Commute {
  var saved = spring()
  saved.schedule = Schedule {
    start: date("2027-04-01"),
    office_days: Weekday.all.list(),
    skips_holidays: false,
  }

  saved.prices.bundle = bundle
  saved.prices.bundle_rides = rides
  saved.prices.bundle_months = 12
  saved
}

test "the longest plan lists every one of its tickets" {
  var saved = every_day(150, 2)
  for term in fares.Term.all { saved.prices.enter(:pass(term), none) }

  tab = open_with(saved)
  expect total(tab) == "¥54,900 | for 732 trips" and tab.count(css(".shopping .name")) == 366
}

test "the largest bundle is weighed against passes over the longest period" {
  // 7 bundles leave 32 trips, for which a ¥2,500 pass beats an eighth bundle or singles.
  expect total(open_with(every_day(3000, 100))) == "¥23,500 | for 732 trips"
}

// The notes under each month, such as "6 Buy 14-ride bundle", with their full dates.
fn notes(tab: BrowserTab, start: Date) -> List<(Date, Text)> {
  var found = List<(Date, Text)>()
  for position in 0..tab.count(css(".month")) {
    month = start.plus_months(position) else panic("too late")
    for note in tab.texts(css(".month:nth-child({position + 1}) .notes li")) {
      (day, some(text)) = note.cut(' ') else panic("a note has a day and some words")
      found.push((month.with_day(day.to_int() else panic("{day} isn't a day")), text))
    }
  }

  found
}

fn amount_in(price: Str) -> Int {
  price.replace("−", "-").replace("¥", "").replace(",", "").to_int() else panic("{price} isn't yen")
}

fn expect_the_line_about_her_pass(tab: BrowserTab, saved: commute.Commute, to_do: [(Date, Text)]) {
  last_held = model.first_open_day(saved).plus_days(-1) else panic("too early")
  expected = if to_do.first_where(it => it.1 == "Hand in your pass") is some((day, text)) {
    refund = -model.cost_of_following([(day, text)], [], saved)
    "Hand in your pass on {wording.short_date(day)}, for {yen(refund)} back"
  } else if last_held >= saved.schedule.start {
    "Keep your pass to {wording.short_date(last_held)}"
  } else {
    ""
  }

  expect text_of(tab, ".ticket .held-pass") == expected
}

// No claim covers the views or `state`, so this checks what's drawn against the plain models.
test "for any commute, the total, the headline and the saving agree with the calendar" (
  _seed: u32,
) {
  set_time_limit(120s)

  saved = drawn.commute(7)
  (trips, tariff) = (schedule.trips_in(saved.schedule.days()), saved.prices.tariff())
  tab = open_with(saved)
  to_do = notes(tab, saved.schedule.start)
  cost = model.cost_of_following(to_do, trips, saved)
  expect text_of(tab, ".total") == yen(cost) and tab.count(css(".rides i")) == trips.size
  prices = tab.texts(css(".shopping tbody td:last-child")).map(amount_in)
  expect prices.sum() == cost
  expect_the_line_about_her_pass(tab, saved, to_do)
  if trips.is_empty() { return }

  headline = text_of(tab, ".ticket h2")
  for months in [1, 3, 6] {
    is_bought = to_do.any(((_, text)) => text == "Buy {months}-month pass")
    expect headline.contains("{months}-month pass") == is_bought
  }

  open_day = model.first_open_day(saved)
  first = if open_day > trips[0] { open_day } else { trips[0] }
  renewal = model.cheapest_renewal(first, trips[trips.size - 1], tariff) else return
  without_a_gap = model.cheapest_renewal(open_day, saved.schedule.last_day(), tariff)
  expect headline.starts_with("Keep renewing")
    == (without_a_gap == cost and cost < model.cost_of_following([], trips, saved))
  expect text_of(tab, ".reason")
      .ends_with("That’s {yen(renewal - cost)} less than always renewing.")
    == (renewal > cost)
}

test "with any amount, the calendar and the total follow the rule, and she's told what she gives up" (
  _seed: u32,
) {
  set_time_limit(120s)

  var saved = drawn.commute(5)
  trips = schedule.trips_in(saved.schedule.days())
  tab = open_with(saved)
  lowest = amount_in(text_of(tab, ".total"))
  words = ".running-total, .ticket .held-pass, .ticket h2, .reason, .notes li, .shopping td"
  when_blank = text_of(tab, words)
  saving = (model.cost_of_renewing(trips, saved) else lowest) - lowest
  for amount in [max(saving, 1), saving + 1, fares.max_price] {
    saved.prices.smallest_saving = amount
    tab.type(pages.amount_field, "{amount}")
    cost = model.suggested_total(lowest, trips, saved)
    if cost == lowest {
      expect text_of(tab, words) == when_blank
      continue
    }

    expect text_of(tab, ".running-total, .reason, .total")
      == "This plan {yen(cost)} | The cheapest plan would save only {yen(saving)}. | {yen(cost)}"
    to_do = notes(tab, saved.schedule.start)
    expect model.cost_of_following(to_do, trips, saved) == cost
    expect tab.texts(css(".shopping tbody td:last-child")).map(amount_in).sum() == cost
    expect_the_line_about_her_pass(tab, saved, to_do)
    without_a_gap = model.cheapest_renewal(
      model.first_open_day(saved),
      saved.schedule.last_day(),
      saved.prices.tariff(),
    )
    expect text_of(tab, ".ticket h2").starts_with("Keep renewing")
      == (cost > 0 and without_a_gap == cost)
  }
}

fn shows_tip_of_focus(tab: BrowserTab) -> Bool {
  wait(500ms)
  tip = tab.attribute(css(":focus"), "data-tip") else return true
  tab.texts(role(:tooltip)) == [tip.replace("\n", " ")]
}

test "wherever Tab or an arrow leaves the focus, its tooltip shows until Escape or the wheel" {
  set_time_limit(120s)

  // The window is so short that many of these keys scroll it.
  tab = open_with(spring())
  tab.resize(each(390, 1280), 320)
  tab.focus("Add time off")
  for key in ["shift+tab", "shift+tab"] + List.filled(14, "tab") {
    tab.press(key)
    expect shows_tip_of_focus(tab)
    if tab.count(css(".day:focus")) > 0 { break }
  }

  // These run into both ends of the period, where an arrow has nowhere to go.
  for (key, times) in [("down", 14), ("right", 7), ("up", 14), ("left", 7)] {
    for _ in 0..times {
      tab.press(key)
      expect shows_tip_of_focus(tab)
    }
  }

  expect tab.is_focused(pages.day("2027-04-01"))
  if each(true, false) { tab.press("escape") } else { tab.scroll_by(css(".masthead"), 0.0, 200.0) }
  wait(1s)
  expect tab.count(role(:tooltip)) == 0
}

test "the example in README.md gives the figures that it says, whether or not it has begun" {
  has_begun = each(false, true)
  tab = open_blank_tab()
  if has_begun { wait(24h * 200) }
  tab.visit("/")
  tab.click("Remove made-up spells")
  tab.click("Wednesday")
  tab.type("Plan from", "2027-05-01")
  tab.type("For", "6 months")
  tab.type("Single ride", "480")
  tab.type("1-month pass", "14400")
  tab.type("3-month pass", "41040")
  tab.type("6-month pass", "77760")
  tab.type("Ride bundle", "4800")
  wait(2s)
  expect text_of(tab, ".ticket h2") == "Buy one 3-month pass and two 1-month passes"
  expect total(tab) == "¥77,040 | for 192 trips"
  expect text_of(tab, ".reason")
    == "Pay for the rest with 1 ride bundle and 5 singles. That’s ¥720 less than always renewing."
  expect pages.cautions(tab) == if has_begun { "This plan began on 1 May 2027" } else { "" }
  expect text_of(tab, ".shopping td:not(:nth-child(3))")
    == "3-month pass | 6 May – 5 Aug 2027 | ¥41,040 | 11-ride bundle | 9 Aug – 8 Nov 2027 | ¥4,800"
      + " | 1-month pass | 17 Aug – 16 Sep 2027 | ¥14,400 | 5 singles | 22 Sep – 28 Sep 2027 | ¥2,400"
      + " | 1-month pass | 29 Sep – 28 Oct 2027 | ¥14,400"
  expect text_of(tab, ".next-change")
    == "One more round trip, on Fri 13 Aug 2027, would change this answer"
  tab.click(pages.day("2027-08-13"))
  expect pages.answer(tab) == "Keep renewing a 6-month pass | ¥77,760"
}
