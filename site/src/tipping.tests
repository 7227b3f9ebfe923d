import test_tabs { css, wait }
import time { Date }
import ./commute { Commute }
import ./drawn
import ./example_prices { autumn, close_call, four_days, plain_week }
import ./helpers { advice_for, date, with_amount, with_pass }
import ./holidays
import ./pages { day, open_with, text_of }
import ./round_prices { spring, tuesdays_in_june }
import ./schedule { Schedule, Spell, Weekday }

with test_tabs

test "the page says how many surprise trips the saving would pay for" {
  expect text_of(open_with(spring()), ".margin")
    == "If you buy the tickets in your plan anyway, it takes at least 32 surprise trips on days without a pass, at ¥100 each, to use up the ¥3,200 that you save over always renewing."
}

test "a bundle's spare rides may pay for surprise trips, so their number is only the least" {
  // Two rides are spare, so in April it would take 38.
  var saved = spring()
  saved.prices.bundle_rides = 16
  expect text_of(open_with(saved), ".margin b") == "at least 36 surprise trips"
}

test "surprise trips can't use up the saving of a plan that has no gap" {
  var saved = tuesdays_in_june()
  saved.schedule.months = 4
  saved.schedule.office_days = [:monday, :tuesday, :wednesday, :thursday, :friday]
  (saved.prices.one_month, saved.prices.three_months) = (2500, 7000)
  tab = open_with(saved)
  expect text_of(tab, ".reason")
    == "You need no other tickets. That’s ¥500 less than always renewing."
  expect tab.count(css(".day.gap")) == 0 and tab.count(css(".margin")) == 0
}

test "the page says how many extra trips would make a pass pay, and follows a change" {
  tab = open_with(tuesdays_in_june())
  wait(1s)
  expect text_of(tab, ".point") == "6 extra trips 3 extra office days Keep renewing a 1-month pass"
  expect text_of(tab, ".next-change") == "6 extra trips, spread evenly, would change this answer"
  tab.click(day("2027-06-02"))
  tab.click(day("2027-06-03"))
  expect tab.count(css(".stale")) == 1
  expect text_of(tab, ".next-change") == "Counting the extra trips that would change this answer…"
  wait(1s)
  expect text_of(tab, ".point") == "2 extra trips 1 extra office day Keep renewing a 1-month pass"
  expect tab.count(css(".stale")) == 0
}

test "someone who should keep renewing is told how many trips she could drop" {
  tab = open_with(tuesdays_in_june())
  tab.click("Friday")
  wait(1s)
  expect tab.texts(css(".point")) == [
    "4 fewer trips 2 fewer office days Don’t buy a pass",
    "Extra office days, spread evenly The answer stays the same",
  ]
  expect tab.count(css(".margin")) == 0
  expect text_of(tab, ".next-change") == "Extra trips, spread evenly, wouldn’t change this answer"
}

test "the tipping point follows a new price" {
  tab = open_with(tuesdays_in_june())
  wait(1s)
  tab.type("1-month pass", "1900")
  wait(1s)
  expect text_of(tab, ".point b") == "10 extra trips"
}

test "one round trip that would change the answer is named, beside the evenly spread figure" {
  tab = open_with(plain_week("2027-05-01", 10, [:monday, :tuesday, :wednesday, :thursday]))
  wait(1s)
  expect text_of(tab, ".total") == "¥127,680"
  expect text_of(tab, ".next-change")
    == "One more round trip, on Fri 7 May 2027, would change this answer"
  expect text_of(tab, ".one-day b, .one-day span")
    == "One more round trip, on Fri 7 May 2027 | Buy one 6-month pass and one 3-month pass | ¥127,920"
  expect tab.texts(css(".point b")).has("68 extra trips")
}

test "a free weekday is named before an earlier weekend or holiday that would also do" {
  tab = open_with(plain_week("2027-04-01", 3, [:tuesday, :wednesday, :thursday, :friday]))
  wait(1s)
  expect text_of(tab, ".ticket h2, .total") == "Buy two 1-month passes | ¥40,320"
  expect text_of(tab, ".one-day b, .one-day span")
    == "One more round trip, on Mon 10 May 2027 | Keep renewing a 3-month pass | ¥41,040"
  for earlier in ["2027-05-01", "2027-05-03"] {
    tab.click(day(earlier))
    expect text_of(tab, ".ticket h2") != "Buy two 1-month passes"
    tab.click("Undo")
  }

  tab.click(day("2027-05-10"))
  expect text_of(tab, ".ticket h2, .total") == "Keep renewing a 3-month pass | ¥41,040"
}

test "if no one day would change the answer, the page says so and counts the evenly spread trips" {
  tab = open_with(plain_week("2027-04-01", 3, [:monday, :tuesday, :thursday]))
  wait(1s)
  expect text_of(tab, ".ticket h2, .total") == "Don’t buy a pass | ¥31,680"
  expect text_of(tab, ".one-day") == "No one extra day would change the answer"
  expect text_of(tab, ".next-change") == "14 extra trips, spread evenly, would change this answer"
}

test "the return on a one-way day is named if it would change the answer" {
  var saved = plain_week("2027-06-01", 1, Weekday.all.list())
  saved.schedule.set_trips(date("2027-06-15"), 1)
  (saved.prices.one_month, saved.prices.bundle) = (28_400, none)
  (saved.prices.three_months, saved.prices.six_months) = (none, none)
  tab = open_with(saved)
  wait(1s)
  expect text_of(tab, ".ticket h2, .total") == "Don’t buy a pass | ¥28,320"
  expect not tab.screen().contains("Any extra trips")
  expect text_of(tab, ".point:last-child b") == "Extra office days, spread evenly"
  expect text_of(tab, ".next-change")
    == "One more trip, on Tue 15 Jun 2027, would change this answer"
  expect text_of(tab, ".one-day b, .one-day span")
    == "One more trip, on Tue 15 Jun 2027 | Keep renewing a 1-month pass | ¥28,400"
}

// The line about her pass, and the headline.
fn answer_of(saved: Commute) -> (Text?, Text) {
  best = advice_for(saved)
  headline: Text = if best.plan.trips.is_empty() {
    "No trips to pay for"
  } else {
    wording.headline(best.verdict)
  }

  (best.held_pass().map(wording.keep_or_hand_in), headline)
}

fn is_weekday_at_home(week: Schedule, on: Date) -> Bool {
  on.weekday() <= 5
    and not week.changes.has(on)
    and not (week.skips_holidays and holidays.name_on(on) is not none)
    and not week.spells.any(spell => spell.kind is :time_off and spell.first <= on <= spell.last)
}

// Sets each day of the period to a round trip by itself, as she would on the calendar.
fn day_to_name(saved: Commute) -> Date? {
  (week, now) = (saved.schedule, answer_of(saved))
  telling = week.start.through(week.last_day()).filter(on => {
    var tried = saved
    tried.schedule.set_trips(on, 2)
    answer_of(tried) != now
  })

  telling.first_where(on => week.day(on).trips == 1)
    else telling.first_where(on => is_weekday_at_home(week, on))
    else telling.first()
}

test "for any commute, the first day that changes the headline is named, and does as promised" (
  _seed: u32,
) {
  set_time_limit(120s)

  saved = drawn.commute_with_amount(3)
  tab = open_with(saved)
  wait(1s)
  named = day_to_name(saved) else {
    expect text_of(tab, ".one-day") == "No one extra day would change the answer"
    expect text_of(tab, ".next-change").contains(", spread evenly, ")
    return
  }

  trip = if saved.schedule.day(named).trips == 1 { "trip" } else { "round trip" }
  extra = "One more {trip}, on {wording.full_date(named)}"
  expect text_of(tab, ".one-day b") == extra
  expect tab.count(css(".rides i")) == 0
    or text_of(tab, ".next-change") == "{extra}, would change this answer"
  promised = text_of(tab, ".one-day span")
  tab.click(day("{named}"))
  expect pages.answer(tab) == promised
}

test "after a change the evenly spread figures come first, and no day is named or ruled out early" {
  // There's only a day to name while she goes in on Fridays.
  var saved = plain_week("2027-04-01", 3, [:tuesday, :wednesday, :thursday])
  saved.schedule.set_office_day(:friday, each(false, true))
  tab = open_with(saved)
  wait(1s)
  before = text_of(tab, ".one-day")
  tab.click("Friday")
  expect text_of(tab, ".one-day, .next-change")
    == "Counting the extra trips that would change this answer… | Trying each extra day by itself…"
  while tab.count(css(".stale")) > 0 { wait(1ms) }

  expect text_of(tab, ".next-change").ends_with(", spread evenly, would change this answer")
  expect text_of(tab, ".one-day") == "Trying each extra day by itself…"
  wait(1s)
  expect before.starts_with("One more") != text_of(tab, ".one-day").starts_with("One more")
}

test "with no trips at all, the first free weekday is named, since any day gives her an answer" {
  tab = open_with(plain_week("2027-05-01", 1, []))
  wait(1s)
  expect text_of(tab, ".ticket h2") == "No trips to pay for"
  expect text_of(tab, ".one-day b, .one-day span")
    == "One more round trip, on Thu 6 May 2027 | Don’t buy a pass | ¥960"
}

test "a day that only changes the line about her pass is named, with that line" {
  tab = open_with(close_call(35_741))
  wait(1s)
  expect text_of(tab, ".next-change")
    == "One more round trip, on Fri 7 May 2027, would change this answer"
  promised = "Keep your pass to 30 Jun 2027 | Don’t buy a pass | ¥0"
  expect text_of(tab, ".one-day span") == promised
  tab.click(day("2027-05-07"))
  expect pages.answer(tab) == promised
}

test "moving only the day to hand in changes the answer, for the one day and the tipping point" {
  var saved = with_pass(four_days("2027-04-01", 3), :three_months, "2027-04-01", 41_040)
  (first, last) = (date("2027-06-01"), date("2027-06-30"))
  saved.schedule.add_spell(Spell { name: "Leave", kind: :time_off, first, last })
  saved.schedule.set_trips(date("2027-05-07"), 2)
  tab = open_with(saved)
  wait(1s)
  expect pages.answer(tab)
    == "Hand in your pass on 30 Apr 2027, for ¥26,420 back | Don’t buy a pass | −¥12,980"
  expect text_of(tab, ".next-change")
    == "One more round trip, on Fri 14 May 2027, would change this answer"
  later = "Hand in your pass on 31 May 2027, for ¥12,020 back | Don’t buy a pass"
  expect text_of(tab, ".one-day span") == "{later} | −¥12,020"
  expect text_of(tab, ".point:first-child :is(b, span)") == "6 extra trips | {later}"
  tab.click(day("2027-05-14"))
  expect pages.answer(tab) == "{later} | −¥12,020"
}

test "the what-ifs follow a change to what she holds" {
  tab = open_with(close_call(35_741))
  wait(1s)
  tab.click("Remove your pass")
  expect tab.count(css(".stale")) == 1
  wait(1s)
  expect text_of(tab, ".one-day, .held-pass") == "No one extra day would change the answer"
}

test "one extra day can take the saving below her amount" {
  var saved = autumn()
  saved.schedule.start = date("2027-09-07")
  tab = open_with(with_amount(saved, 3120))
  wait(1s)
  expect pages.answer(tab) == "Buy one 3-month pass | ¥74,640"
  expect text_of(tab, ".reason").ends_with("That’s ¥3,120 less than always renewing.")
  expect text_of(tab, ".one-day b, .one-day span")
    == "One more round trip, on Wed 8 Dec 2027 | Keep renewing a 6-month pass | ¥77,760"
  tab.type(pages.amount_field, "")
  wait(1s)
  expect text_of(tab, ".one-day") == "No one extra day would change the answer"
}
