import json
import test_tabs { BrowserTab, css, open_blank_tab, open_tab, wait }
import ./calendar_app { download_events }
import ./commute { Commute }
import ./drawn
import ./example_prices {
  autumn, close_call, four_days, full_time, plain_week, small_saving, underused_pass,
}
import ./helpers { date, with_amount, with_pass }
import ./holdings { HeldBundle }
import ./model
import ./pages { amount_field, answer, cautions, open_with, text_of, total }
import ./round_prices { tuesdays_in_june }
import ./schedule { Spell }
import ./wording { short_date }

with test_tabs

test "a held pass is kept, and the headline and the comparisons count only what's left to buy" {
  expect answer(open_with(autumn())) == "Buy three 1-month passes | ¥74,880"
  tab = open_with(with_pass(autumn(), :three_months, "2027-09-08", 41_040))
  expect answer(tab) == "Keep your pass to 7 Dec 2027 | Buy one 1-month pass | ¥43,200"
  expect text_of(tab, ".trips") == "for 200 trips" and text_of(tab, ".plan-through") == ""
  expect text_of(tab, ".way b, .way-total")
    == "This plan | ¥43,200 | Singles only | ¥52,800 | Always renew a 1-month pass | ¥57,600"
      + " | Always renew a 6-month pass | ¥77,760 | Always renew a 3-month pass | ¥82,080"
}

test "a pass that's worth more handed in gives a total below zero" {
  tab = open_with(underused_pass())
  hand_in = "Hand in your pass on 31 May 2027, for ¥48,740 back"
  expect answer(tab) == "{hand_in} | Don’t buy a pass | −¥8,420"
  expect text_of(tab, ".running-total, .trips") == "Cheapest −¥8,420 | for 104 trips"
  expect text_of(tab, ".reason")
    == "Pay for the rest with 8 ride bundles and 4 singles. That’s ¥37,220 less than always renewing."
  expect text_of(tab, "tr:nth-child(2) :is(.way, .way-total, .way-extra)")
    == "Singles only 22 new tickets | ¥10,560 | +¥18,980"
  tab.click("Tuesday")
  tab.click("Thursday")
  expect answer(tab) == "{hand_in} | No trips to pay for | −¥48,740"
}

test "the day to hand in follows the plan's first day, the fares and the price paid" {
  var saved = underused_pass()
  expected = match each(0..4) {
    0 => {
      saved.schedule.start = date("2027-05-31")
      "Hand in your pass on 31 May 2027, for ¥48,740 back | −¥4,100"
    }
    1 => {
      saved.schedule.start = date("2027-06-01")
      "Hand in your pass on 30 Jun 2027, for ¥36,500 back | ¥460"
    }
    2 => {
      saved.prices.one_month = none
      "Hand in your pass on 30 Jun 2027, for ¥36,500 back | −¥3,860"
    }
    else => {
      saved = with_pass(saved, :six_months, "2027-04-01", none)
      "Keep your pass to 30 Sep 2027 | ¥9,600"
    }
  }

  expect text_of(open_with(saved), ".ticket .held-pass, .total") == expected
}

test "a pass that outlasts the period is kept, and she's told how far to plan" {
  tab = open_with(underused_pass())
  tab.type("For", "4 months")
  expect text_of(tab, ".ticket .held-pass, .plan-through")
    == "Keep your pass to 30 Sep 2027 | Plan through 30 Sep 2027 to see whether to hand it in"
  expect total(tab) == "¥0 | for 72 trips"
  expect text_of(tab, ".way-total") == "¥0 | ¥0 | ¥0 | ¥0 | ¥0"
}

test "the pass is kept in a tie, and handed in to save one yen" {
  expect answer(open_with(close_call(35_740)))
    == "Keep your pass to 30 Jun 2027 | Don’t buy a pass | ¥0"
  expect answer(open_with(close_call(35_741)))
    == "Hand in your pass on 30 Apr 2027, for ¥21,121 back | Don’t buy a pass | −¥1"
}

test "she's told to keep renewing from the day after her pass ends" {
  tab = open_with(full_time())
  expect answer(tab) == "Keep your pass to 30 Apr 2027 | Keep renewing a 6-month pass | ¥77,760"
}

test "so she is if the renewals start on the 31st, and a short month stretches one of them" {
  // They run from 31 January to 28 February, and then through March.
  var saved = plain_week("2027-01-01", 3, schedule.Weekday.all.list())
  saved.prices.three_months = none
  expect answer(open_with(with_pass(saved, :one_month, "2026-12-31", none)))
    == "Keep your pass to 30 Jan 2027 | Keep renewing a 1-month pass | ¥28,800"
}

test "a new pass after handing in is named, since always renewing would keep the old one" {
  tab = open_with(with_pass(full_time(), :three_months, "2027-04-01", 41_040))
  expect answer(tab)
    == "Hand in your pass on 30 Apr 2027, for ¥26,420 back | Buy one 6-month pass | ¥51,340"
}

test "a saving of ¥720 is worth the bother with the field blank, or at 720" {
  tab = open_with(with_amount(small_saving(), each(none, some(720))))
  expect answer(tab) == "Buy one 3-month pass and two 1-month passes | ¥77,040"
  expect text_of(tab, ".running-total, .trips") == "Cheapest ¥77,040 | for 192 trips"
  expect text_of(tab, ".reason")
    == "Pay for the rest with 1 ride bundle and 5 singles. That’s ¥720 less than always renewing."
}

test "at 721 it isn't, and the whole page shows always renewing" {
  tab = open_with(small_saving())
  tab.type(amount_field, "721")
  expect answer(tab) == "Keep renewing a 6-month pass | ¥77,760"
  expect text_of(tab, ".reason") == "The cheapest plan would save only ¥720."
  expect text_of(tab, ".running-total, .margin, .sum") == "This plan ¥77,760 | In all ¥77,760"
  expect text_of(tab, "tr:has(.chosen) :is(.way b, .way-total)") == "This plan | ¥77,760"
  expect text_of(tab, ".shopping tbody td")
    == "6-month pass | 6 May – 5 Nov 2027 | 192 trips | ¥77,760"
  expect text_of(tab, ".notes li") == "6 Buy 6-month pass"
  expect download_events(tab).map(it => "{it.day} {it.text}") == ["2027-05-06 Buy 6-month pass"]
}

test "the headline still names the pass if starting late saves one" {
  var saved = four_days("2027-04-01", 7)
  saved.schedule.add_spell(Spell {
    name: "Leave",
    kind: :time_off,
    first: date("2027-04-01"),
    last: date("2027-05-09"),
  })

  tab = open_with(saved)
  expect text_of(tab, ".total") == "¥76,080"
  tab.type(amount_field, "3000")
  expect answer(tab) == "Buy one 6-month pass | ¥77,760"
  expect text_of(tab, ".reason") == "The cheapest plan would save only ¥1,680."
  expect text_of(tab, ".shopping tbody td:nth-child(2)") == "10 May – 9 Nov 2027"
}

test "she isn't told to hand her pass in for less than her amount" {
  tab = open_with(with_amount(close_call(35_741), 1))
  expect answer(tab)
    == "Hand in your pass on 30 Apr 2027, for ¥21,121 back | Don’t buy a pass | −¥1"
  tab.type(amount_field, "2")
  expect answer(tab) == "Keep your pass to 30 Jun 2027 | Don’t buy a pass | ¥0"
  expect text_of(tab, ".reason") == "The cheapest plan would save only ¥1."
  expect text_of(tab, ".shopping .name, .notes li") == "Held 3-month pass"
  expect tab.is_disabled("Download reminders")
}

test "with no trips, she's still told of the refund that she gives up" {
  var saved = close_call(35_741)
  saved.schedule.office_days = []
  tab = open_with(with_amount(saved, 21_121))
  expect text_of(tab, ".reason, .total")
    == "Choose your office days, and the cheapest tickets will show up here. | −¥21,121"
  tab.type(amount_field, "21122")
  expect answer(tab) == "Keep your pass to 30 Jun 2027 | No trips to pay for | ¥0"
  expect text_of(tab, ".reason") == "The cheapest plan would save only ¥21,121."
}

test "renewing instead uses none of her held rides" {
  var saved = four_days("2027-04-01", 6)
  saved.held.bundle = HeldBundle { first_day: date("2027-03-10"), rides_left: 6 }
  tab = open_with(saved)
  expect text_of(tab, ".total") == "¥76,080"
  tab.type(amount_field, "3000")
  expect answer(tab) == "Keep renewing a 6-month pass | ¥77,760"
  expect text_of(tab, ".reason") == "The cheapest plan would save only ¥1,680."
  expect text_of(tab, ".shopping tbody tr:first-child td")
    == "Held 11-ride bundle | 10 Mar – 9 Jun 2027 | 0 trips, 6 rides expire | ¥0"
}

test "her amount changes nothing if renewing is cheapest anyway, or no pass is on sale" {
  week = plain_week("2027-04-01", 6, schedule.Weekday.all[..5].list())
  tab = open_with(with_amount(week, 5000))
  expect answer(tab) == "Keep renewing a 6-month pass | ¥77,760"
  expect text_of(tab, ".running-total, .reason")
    == "Cheapest ¥77,760 | No gap in your passes would save you anything."
  for months in [1, 3, 6] { tab.type("{months}-month pass", "") }

  expect answer(tab) == "Don’t buy a pass | ¥107,520"
}

test "nor does it if renewing would cost more than singles alone" {
  tab = open_with(with_amount(tuesdays_in_june(), 3000))
  expect answer(tab) == "Don’t buy a pass | ¥1,000"
  expect text_of(tab, ".running-total, .reason")
    == "Cheapest ¥1,000 | Pay with 10 singles. That’s ¥500 less than always renewing."
}

// In a page test, today is 1 March 2027.
fn two_days_with_pass(start: Str, months: Int, first_day: Str) -> Commute {
  with_pass(plain_week(start, months, [:tuesday, :thursday]), :six_months, first_day, 77_760)
}

const too_late = "The day to hand in has passed. If you still hold the pass, plan from today"

test "she's told that the plan has begun, and that the day to hand in has passed" {
  tab = open_with(two_days_with_pass("2026-10-01", 6, "2026-10-01"))
  expect text_of(tab, ".ticket .held-pass, .total")
    == "Hand in your pass on 31 Oct 2026, for ¥63,140 back | −¥28,100"
  expect cautions(tab) == "This plan began on 1 Oct 2026 | {too_late}"
}

test "today hasn't passed, either as the day to hand in or as the plan's first day" {
  tab = open_with(two_days_with_pass("2027-02-10", 4, "2026-12-02"))
  hand_in = "Hand in your pass on 1 Mar 2027, for ¥36,500 back"
  expect text_of(tab, ".ticket .held-pass, .total") == "{hand_in} | −¥12,500"
  expect cautions(tab) == "This plan began on 10 Feb 2027"
  tab.type("Plan from", "2027-03-01")
  expect text_of(tab, ".ticket .held-pass, .total") == "{hand_in} | −¥7,700" and cautions(tab) == ""
}

test "today is her device's date when the page loads" {
  // It's 18:00 in Tokyo. Seven hours later it's 2 March there, but not in UTC.
  tab = open_blank_tab()
  tab.set_time_zone("Asia/Tokyo")
  tab.store(:local, "commute", json.encode(two_days_with_pass("2027-03-01", 4, "2026-12-02")))
  tab.visit("/")
  wait(7h)
  tab.click("Friday")
  expect cautions(tab) == ""
  tab.reload()
  expect cautions(tab) == "This plan began on 1 Mar 2027 | {too_late}"
}

fn plan_from(day: Str) -> Text { "Plan from {day} to see whether to hand it in that day" }

test "a plan that starts next month points to this month's day to hand in" {
  tab = open_with(two_days_with_pass("2027-04-01", 3, "2026-12-01"))
  expect text_of(tab, ".ticket .held-pass, .total")
    == "Hand in your pass on 30 Apr 2027, for ¥7,700 back | ¥6,700"
  expect cautions(tab) == plan_from("31 Mar 2027")
  tab.type("Plan from", "2027-03-31")
  expect text_of(tab, ".ticket .held-pass, .total")
    == "Hand in your pass on 31 Mar 2027, for ¥22,100 back | −¥980"
  expect cautions(tab) == ""
}

test "it names the first such day, even if that's today" {
  tab = open_with(two_days_with_pass("2027-04-01", 3, "2026-12-02"))
  expect text_of(tab, ".total") == "−¥1,940" and cautions(tab) == plan_from("1 Mar 2027")
  tab.type("Plan from", "2027-05-10")
  expect cautions(tab) == plan_from("1 Mar 2027")
}

test "it names none for a pass that can't be refunded, and keeps the line on how far to plan" {
  saved = two_days_with_pass("2027-04-01", 3, "2026-12-01")
  tab = open_with(with_pass(saved, :six_months, "2026-12-01", none))
  expect text_of(tab, ".total") == "¥8,160" and cautions(tab) == ""
  expect text_of(
    open_with(two_days_with_pass("2027-04-01", 1, "2026-12-01")),
    ".plan-through, .caution",
  ) == "Plan through 31 May 2027 to see whether to hand it in | {plan_from("31 Mar 2027")}"
}

test "the answer says which held ticket isn't counted, and when to plan from to count a new pass" {
  week = plain_week("2027-04-01", 6, schedule.Weekday.all[..5].list())
  tab = open_with(with_pass(week, :six_months, "2027-04-02", 77_760))
  expect answer(tab) == "Keep renewing a 6-month pass | ¥77,760"
  expect cautions(tab)
    == "Your pass isn’t counted. It hasn’t begun by the plan’s first day."
      + " Plan from 2 Apr 2027 to count it."
  tab.type("Plan from", "2027-04-02")
  expect text_of(tab, ".ticket .held-pass, .total") == "Keep your pass to 1 Oct 2027 | ¥0"
  expect cautions(tab) == ""
  tab.click("Add a bundle")
  tab.type("First day", "2026-12-10")
  tab.type("Rides left on 2 Apr 2027", "5")
  tab.click("Save")
  expect text_of(tab, ".total") == "¥0"
  expect cautions(tab) == "Your bundle isn’t counted. It has ended by the plan’s first day."
}

// What should be said of each ticket of hers that the calendar doesn't have, whatever the reason.
fn left_out(tab: BrowserTab, saved: Commute) -> List<Text> {
  in_plan = text_of(tab, ".legend li:has(.held)")
  var lines = List<Text>()
  if saved.held.pass is some(pass) and not in_plan.contains("pass") {
    is_to_come = pass.first_day > saved.schedule.start
    remedy = if is_to_come { " Plan from {short_date(pass.first_day)} to count it." } else { "" }
    lines.push("Your pass isn’t counted. {reason_in_form(tab, "pass")}{remedy}")
  }

  if saved.held.bundle is not none and not in_plan.contains("bundle") {
    lines.push("Your bundle isn’t counted. {reason_in_form(tab, "bundle")}")
  }

  lines
}

fn reason_in_form(tab: BrowserTab, noun: Str) -> Text {
  text_of(tab, "[aria-label='Edit your {noun}'] ~ .not-counted").strip_prefix("Not counted ")
    else panic("the form gives no reason for the {noun}")
}

test "for any commute near today, the answer has just the cautions that it should" (_seed: u32) {
  set_time_limit(120s)

  (today, yesterday) = (date("2027-03-01"), date("2027-02-28"))
  saved = drawn.commute_near(today)
  tab = open_with(saved)
  var expected = left_out(tab, saved)

  // The day to hand in is read from the page, so this holds however the plan was chosen.
  days_gone = saved.schedule.start.through(yesterday)
  pass_line = text_of(tab, ".ticket .held-pass")
  if days_gone.first() is some(day) { expected.push("This plan began on {short_date(day)}") }
  if days_gone.any(day => pass_line.starts_with("Hand in your pass on {short_date(day)}")) {
    expected.push(too_late)
  }

  if model.first_refund_day_before_the_plan(saved, today) is some(day) {
    expected.push(plan_from(short_date(day)))
  }

  expect cautions(tab) == expected.join(" | ")
}

// Every line that warns her, in the page's order.
fn warnings(tab: BrowserTab) -> List<Text> {
  tab.texts(css(".ticket :is(.caution, .plan-through, .made-up span)"))
}

test "the warnings go from her tickets, through the days to plan for, to what's made up" {
  tab = open_tab("/")
  tab.click("Add a pass")
  tab.type("Length", "6 months")
  tab.type("First day", "2026-12-01")
  tab.type("Price paid", "77760")
  tab.click("Save")
  tab.click("Add a bundle")
  tab.type("First day", "2026-01-01")
  tab.type("Rides left on 1 Apr 2027", "3")
  tab.click("Save")
  tab.type("For", "1 month")
  expect text_of(tab, ".ticket .held-pass, .total") == "Keep your pass to 31 May 2027 | ¥0"
  expect warnings(tab) == [
    "Your bundle isn’t counted. It has ended by the plan’s first day.",
    "Plan through 31 May 2027 to see whether to hand it in",
    "Plan from 31 Mar 2027 to see whether to hand it in that day",
    "Uses 5 made-up prices",
    "Includes 4 made-up spells",
  ]
}

test "her pass is warned of before her bundle, and both before the day that the plan began" {
  week = plain_week("2027-02-01", 3, [:tuesday, :thursday])
  var saved = with_pass(week, :one_month, "2027-01-01", 14_400)
  saved.held.bundle = HeldBundle { first_day: date("2027-02-02"), rides_left: 5 }
  tab = open_with(saved)
  expect answer(tab) == "Don’t buy a pass | ¥20,160" and text_of(tab, ".trips") == "for 46 trips"
  expect warnings(tab) == [
    "Your pass isn’t counted. It has ended by the plan’s first day.",
    "Your bundle isn’t counted. It hasn’t begun by the plan’s first day.",
    "This plan began on 1 Feb 2027",
  ]
}
