import json
import random
import test_tabs { BoundingBox, BrowserTab, css, open_tab, role, wait }
import ./commute { Commute }
import ./example_prices { close_call, pass_and_rides, plain_week, underused_pass }
import ./helpers { date }
import ./pages { day, open_with, text_of, total }
import ./round_prices { spring, tuesdays_in_june }
import ./schedule { Spell }

with test_tabs

// A bundle of 14 rides covers April and May exactly, so there's only one cheapest plan.
fn exact_spring() -> Commute {
  var saved = spring()
  saved.prices.bundle_rides = 14
  saved
}

test "each day shows its trips, its ticket and what to buy" {
  tab = open_with(exact_spring())
  expect tab.count(css(".day")) == 91
  expect text_of(tab, ".month h3") == "April 2027 | May 2027 | June 2027"
  expect text_of(tab, ".day:has(.rides .bundle)") == "6 | 13 | 20 | 27 | 11 | 18 | 25"
  expect (tab.count(css(".rides .one_month")), tab.count(css(".rides i"))) == (44, 58)
  expect text_of(tab, ".purchase.bundle") == "6" and text_of(tab, ".purchase.one_month") == "1"
  expect tab.count(css(".day.one_month")) == 30
    and text_of(tab, ".pass-starts, .pass-ends") == "1 | 30"
  expect text_of(tab, ".day.away") == "29 | 3 | 4 | 5"
  expect text_of(tab, ".notes li") == "6 Buy 14-ride bundle | 1 Buy 1-month pass"
}

test "a day is in its weekday's column, and says all about itself" {
  tab = open_with(exact_spring())
  expect tab.attribute(day("2027-04-01"), "style") == "grid-column: 4;"
  for label in [
    "Tue 6 Apr 2027. Buy 14-ride bundle, good through 5 Jun. 2 trips by 14-ride bundle.",
    "Tue 4 May 2027. Greenery Day. No trips.",
    "Tue 1 Jun 2027. Audit. Buy 1-month pass, good through 30 Jun. 2 trips by 1-month pass.",
  ] {
    expect tab.is_visible(label)
  }
}

test "a day on which a bundle runs out shows both of its fares" {
  var saved = spring()
  saved.prices.bundle_rides = 13
  tab = open_with(saved)
  expect tab.count(css(".rides .single")) == 1
  expect tab.name_of(css(".day:has(.rides .single):has(.rides .bundle)"))
    == "Tue 25 May 2027. 1 trip by 13-ride bundle and 1 trip by single."
}

test "the calendar says when to leave a gap, and when not to renew at all" {
  var saved = spring()
  saved.schedule.months = 4
  saved.schedule.office_days = []
  saved.schedule.spells.push(Spell {
    name: "Move",
    kind: :busy,
    first: date("2027-04-05"),
    last: date("2027-04-30"),
  })

  expect text_of(open_with(saved), ".notes li")
    == "5 Buy 1-month pass | 5 Leave a gap, and renew on 1 Jun | 1 Buy 1-month pass | 1 Don’t renew"
}

test "a click adds a round trip or takes it away, and a second click puts it back" {
  tab = open_with(spring())
  tab.click(day("2027-05-03"))
  expect total(tab) == "¥4,000 | for 60 trips" and text_of(tab, ".day.by-hand") == "3"
  tab.click(day("2027-05-03"))
  expect total(tab) == "¥3,800 | for 58 trips" and tab.count(css(".day.by-hand")) == 0
  tab.click(day("2027-04-06"))
  expect total(tab) == "¥3,600 | for 56 trips"
}

test "a day can have a one-way trip" {
  tab = open_with(spring())
  tab.click("One-way trip")
  tab.click(day("2027-04-06"))
  expect total(tab) == "¥3,700 | for 57 trips"
  tab.click(day("2027-04-06"))
  expect total(tab) == "¥3,600 | for 56 trips"
}

test "the arrows move from month to month, and stop at the ends of the period" {
  tab = open_with(spring())
  tab.focus(day("2027-04-01"))
  tab.press("left")
  expect tab.is_focused(day("2027-04-01"))
  for key in ["down", "down", "down", "down", "right", "right", "up", "down"] { tab.press(key) }

  tab.press("enter")
  expect tab.is_focused(day("2027-05-01")) and total(tab) == "¥4,000 | for 60 trips"
  expect text_of(tab, ".day[tabindex='0']") == "1"
}

test "Tab still reaches the calendar once the day that had the focus has gone" {
  tab = open_with(spring())
  tab.focus(day("2027-06-15"))
  tab.type("For", "1 month")
  expect tab.attribute(day("2027-04-01"), "tabindex") == "0"
}

test "a year that has two Aprils keeps each one's reminders apart" {
  var saved = spring()
  saved.schedule.start = date("2027-04-15")
  saved.schedule.months = 12
  saved.schedule.office_days = []
  saved.schedule.spells = [
    Spell { name: "Move", kind: :busy, first: date("2027-04-19"), last: date("2027-05-18") },
  ]

  tab = open_with(saved)
  expect text_of(tab, ".month[aria-label='April 2027'] .notes li") == "19 Buy 1-month pass"
  expect tab.count(css(".month[aria-label='April 2028'] .day")) == 14
  expect tab.count(css(".month[aria-label='April 2028'] .notes li")) == 0
}

test "a day's tooltip stays when the arrows move down far enough to scroll the page" {
  set_time_limit(120s)

  tab = open_tab("/")
  tab.resize(390, 600)
  tab.focus(day("2027-04-01"))
  wait(1s)
  top = tab.bounding_box(day("2027-04-01")).y
  for _ in 0..20 {
    tab.press("down")
    wait(100ms)
    expect tab.texts(role(:tooltip)) == [tab.name_of(css(".day:focus"))]
  }

  expect tab.is_focused(day("2027-08-19")) and tab.bounding_box(day("2027-04-01")).y < top - 300.0
}

test "held tickets are shown as held at ¥0, even on their first day, and never as purchases" {
  tab = open_with(pass_and_rides())
  expect tab.name_of(day("2027-04-01"))
    == "Thu 1 Apr 2027. Held 1-month pass, ¥0, good through 30 Apr."
      + " Held 11-ride bundle, ¥0, good through 13 May. 2 trips by held 1-month pass."
  expect tab.name_of(day("2027-05-13")) == "Thu 13 May 2027. 2 trips by held 11-ride bundle."
  expect text_of(tab, ".day:has(.rides .bundle.held)") == "6 | 11 | 13"
  expect (tab.count(css(".day.held")), tab.count(css(".rides .one_month.held"))) == (30, 16)
  expect text_of(tab, ".legend li:has(.held)") == "held 1-month pass, ¥0 | held 11-ride bundle, ¥0"
  expect text_of(tab, ".purchase, .hand-in, .notes li") == "1 Don’t renew"
}

test "the day to hand in is marked, and the pass is good through it" {
  tab = open_with(underused_pass())
  expect text_of(tab, ".day:has(.hand-in), .notes .hand-in") == "31 | 31 Hand in your pass"
  expect tab.name_of(css(".day.pass-ends"))
    == "Mon 31 May 2027. No trips. Hand in your pass, for ¥48,740 back."
  expect tab.count(css(".day.held")) == 22 and tab.count(css(".day.six_months")) == 22
}

fn point_at_number(tab: BrowserTab, date: Str) { tab.hover(css(".day[data-date='{date}'] .date")) }

// Clicks whatever is under the pointer by now, and lets the what-ifs arrive.
fn click_on_the_spot(tab: BrowserTab) {
  tab.pointer_down()
  tab.pointer_up()
  wait(1s)
}

test "on a first visit, a second click on the same spot takes the day back" {
  set_time_limit(120s)

  (width, height) = each((1920, 1080), (1366, 768), (390, 800))
  tab = open_tab("/")
  tab.resize(width, height)
  wait(1s)
  point_at_number(tab, "2027-04-14")
  click_on_the_spot(tab)
  expect text_of(tab, ".day.by-hand") == "14"
  click_on_the_spot(tab)
  expect total(tab) == "¥137,520 | for 352 trips" and text_of(tab, ".day.by-hand") == ""
}

// A round trip on 19 May would make a pass pay.
fn one_day_short_of_a_pass() -> Commute {
  var saved = plain_week("2027-04-01", 12, [:monday, :tuesday, :thursday])
  for added in ["2027-05-12", "2027-05-14"] { saved.schedule.set_trips(date(added), 2) }
  saved
}

test "so it does when the first click changes the answer" {
  set_time_limit(120s)

  tab = open_with(one_day_short_of_a_pass())
  tab.resize(1920, 1080)
  wait(1s)
  expect text_of(tab, ".total") == "¥130,080"
  point_at_number(tab, "2027-05-19")
  click_on_the_spot(tab)
  expect pages.answer(tab) == "Buy one 1-month pass | ¥130,560"
  click_on_the_spot(tab)
  expect text_of(tab, ".total, .day.by-hand") == "¥130,080 | 12 | 14"
}

// A month with one day's trips, which she set by hand. Clearing it shrinks nearly every panel.
fn one_day_in_june() -> Commute {
  var saved = tuesdays_in_june()
  saved.schedule.office_days = []
  saved.schedule.set_trips(date("2027-06-16"), 2)
  saved
}

// Clicks or taps a day, and looks at it at once, and again when the what-ifs have arrived.
fn expect_it_to_stay(tab: BrowserTab, date: Str, is_tap: Bool) {
  tab.hover(day(date))
  before = tab.bounding_box(day(date))
  if is_tap { tab.tap(day(date)) } else { tab.click(day(date)) }
  expect_no_move(tab, date, before)
  wait(1s)
  expect_no_move(tab, date, before)
}

// A page scrolls by whole pixels, but is laid out in parts of one.
fn expect_no_move(tab: BrowserTab, date: Str, before: BoundingBox) {
  now = tab.bounding_box(day(date))
  expect now.x == before.x and (now.y - before.y).abs() < 0.1
}

test "any day that's clicked or tapped stays where it is, in any window and wherever it's scrolled" {
  set_time_limit(120s)

  saved = each(one_day_in_june(), close_call(35_740), spring())
  (width, height) = each((1920, 1080), (1000, 2000), (390, 800))
  tab = open_with(saved)
  tab.resize(width, height)
  wait(1s)
  days = saved.schedule.days()
  var rng = random.new(width + days.size)

  // At either end the page can't always scroll to make up for what has shrunk.
  for wheel in [-9999.0, 9999.0, -300.0] {
    tab.scroll_by(css(".masthead"), 0.0, wheel)
    wait(100ms)
    drawn = "{days[rng.below(days.size)].date}"
    for date in ["2027-06-16", drawn, drawn, "2027-06-16"] {
      expect_it_to_stay(tab, date, width == 390)
    }
  }
}

test "it stays even if it's another tab that changes the page" {
  tab = open_with(tuesdays_in_june())
  tab.resize(each(1920, 390), 1080)
  tab.click(day("2027-06-16"))
  before = tab.bounding_box(day("2027-06-16"))
  for theirs in [underused_pass(), one_day_in_june()] {
    var saved = copy theirs
    saved.schedule.start = date("2027-06-01")
    tab.store(:local, "commute", json.encode(saved))
    wait(1s)
    expect_no_move(tab, "2027-06-16", before)
  }
}

fn gap_above_calendar(tab: BrowserTab) -> Int {
  above = tab.bounding_box(css(".comparison"))
  (tab.bounding_box(css("#calendar")).y - above.y - above.height).to_int_clamped(0, 999)
}

test "the day is let go, and any gap closes, once she scrolls, resizes, types or clicks elsewhere" {
  tab = open_with(one_day_in_june())
  tab.resize(1920, 1080)
  usual_gap = gap_above_calendar(tab)
  tab.click(day("2027-06-16"))
  expect gap_above_calendar(tab) > usual_gap
  match each(0..4) {
    0 => tab.scroll_by(css(".masthead"), 0.0, 50.0)
    1 => tab.resize(1600, 1080)
    2 => tab.press_in("Single ride", "0")
    else => tab.click("One-way trip")
  }

  wait(1s)
  expect gap_above_calendar(tab) == usual_gap
}

test "a form stays under the pointer, though a day was clicked before it" {
  tab = open_with(one_day_in_june())
  tab.resize(1920, 1080)
  tab.click(day("2027-06-16"))
  before = tab.bounding_box("Friday")
  tab.click("Friday")
  wait(1s)
  expect tab.bounding_box("Friday") == before
}

test "the arrows still scroll the page after a click" {
  tab = open_with(spring())
  tab.resize(390, 400)
  tab.click(day("2027-04-07"))
  for _ in 0..10 { tab.press("down") }

  wait(1s)
  expect tab.is_focused(day("2027-06-16")) and 0.0 < tab.bounding_box(day("2027-06-16")).y < 400.0
}
