import test_tabs { BrowserTab }
import ./calendar_app { download_events }
import ./example_prices { autumn, full_time, pass_and_rides, plain_week, underused_pass }
import ./helpers { date, with_pass }
import ./holdings { HeldBundle }
import ./pages { open_with, text_of }
import ./round_prices { spring, tuesdays_in_june }

with test_tabs

fn cells(tab: BrowserTab) -> Text { text_of(tab, ".shopping tbody td") }

test "each ticket has its dates, its trips and its price, and spare rides are said to expire" {
  var saved = spring()
  saved.prices.bundle_rides = 16
  tab = open_with(saved)
  expect cells(tab)
    == "16-ride bundle | 6 Apr – 5 Jun 2027 | 14 trips, 2 rides expire | ¥900"
      + " | 1-month pass | 1 Jun – 30 Jun 2027 | 44 trips | ¥2,500"
  expect text_of(tab, ".sum") == "In all ¥3,400"
}

test "rides that outlast the period are left over" {
  var saved = tuesdays_in_june()
  saved.prices.bundle = 900
  saved.prices.bundle_rides = 11
  expect cells(open_with(saved))
    == "11-ride bundle | 1 Jun – 31 Jul 2027 | 10 trips, 1 ride left over | ¥900"
}

test "a run of singles is one line" {
  expect cells(open_with(tuesdays_in_june()))
    == "10 singles | 1 Jun – 29 Jun 2027 | 10 trips | ¥1,000"
}

test "a reminder that's still in the plan has the same id in the next download" {
  tab = open_with(spring())
  before = download_events(tab).filter(it => it.day == date("2027-06-01")).map(it => it.id)
  tab.click("Thursday")
  after = download_events(tab).filter(it => it.day == date("2027-06-01")).map(it => it.id)
  expect not before.is_empty() and after == before
}

test "the reminders download as a calendar file, unless there are none" {
  tab = open_with(tuesdays_in_june())
  expect tab.is_disabled("Download reminders")
  tab.click("Friday")
  expect download_events(tab).map(it => "{it.day} {it.text}") == ["2027-06-01 Buy 1-month pass"]
  expect tab.downloads().map(file => file.name) == ["commute-reminders.ics"]
}

test "held tickets are listed at ¥0, with the trips that they pay for" {
  tab = open_with(pass_and_rides())
  expect cells(tab)
    == "Held 1-month pass | 1 Apr – 30 Apr 2027 | 16 trips | ¥0"
      + " | Held 11-ride bundle | 14 Feb – 13 May 2027 | 6 trips, 3 rides expire | ¥0"
      + " | 8 singles | 18 May – 27 May 2027 | 8 trips | ¥3,840"
}

test "the refund has its own line, and is listed even with no trips" {
  tab = open_with(underused_pass())
  refund = "Refund | 31 May 2027 | Hand in your pass | −¥48,740"
  expect cells(tab)
    .starts_with("Held 6-month pass | 1 Apr – 31 May 2027 | 12 trips | ¥0 | {refund}")
  expect text_of(tab, ".sum") == "In all −¥8,420"
  tab.click("Tuesday")
  tab.click("Thursday")
  expect cells(tab) == "Held 6-month pass | 1 Apr – 31 May 2027 | 0 trips | ¥0 | {refund}"
  expect text_of(tab, ".sum") == "In all −¥48,740"
}

test "the refund is listed between what she holds and what she buys, and each reminder has its id" {
  week = plain_week("2027-04-01", 3, [:tuesday])
  var saved = with_pass(week, :three_months, "2027-04-01", 41_040)
  saved.held.bundle = HeldBundle { first_day: date("2027-03-10"), rides_left: 4 }
  tab = open_with(saved)
  expect cells(tab)
    == "Held 3-month pass | 1 Apr – 30 Apr 2027 | 8 trips | ¥0"
      + " | Held 11-ride bundle | 10 Mar – 9 Jun 2027 | 4 trips | ¥0"
      + " | Refund | 30 Apr 2027 | Hand in your pass | −¥26,420"
      + " | 11-ride bundle | 25 May – 24 Aug 2027 | 11 trips | ¥4,800"
      + " | 1 single | 29 Jun 2027 | 1 trip | ¥480"
  expect text_of(tab, ".sum") == "In all −¥21,140"
  expect download_events(tab).map(it => "{it.id} {it.text}") == [
    "20270430-pass-commuter-pass Hand in your pass",
    "20270501-pass-commuter-pass Don’t renew",
    "20270525-bundle-commuter-pass Buy 11-ride bundle",
  ]
}

// Each event's day and words, apart from those about bundles.
fn pass_events(tab: BrowserTab) -> Text {
  events = download_events(tab).filter(it => not it.text.ends_with("bundle"))
  events.map(it => "{it.day} {it.text}").join(" | ")
}

test "she's reminded to hand her pass in, and of the gap after it, but never to buy it" {
  expect pass_events(open_with(underused_pass()))
    == "2027-05-31 Hand in your pass | 2027-06-01 Don’t renew"
  expect pass_events(open_with(pass_and_rides())) == "2027-05-01 Don’t renew"
  expect pass_events(open_with(with_pass(autumn(), :three_months, "2027-09-08", none)))
    .starts_with("2027-12-08 Leave a gap, and renew on ")
}

test "a pass that takes over from the held one has the only reminder" {
  tab = open_with(full_time())
  expect pass_events(tab) == "2027-05-01 Buy 6-month pass"
  expect text_of(tab, ".notes li") == "1 Buy 6-month pass"
}
