import test_tabs { BrowserTab }
import ./pages { june, open_with, spring, text_of }

with test_tabs

fn cells(tab: BrowserTab) -> Text { text_of(tab, ".shopping tbody td") }

test "each ticket has its dates, its trips and its price, and spare rides are said to expire" {
  var saved = spring()
  saved.prices.bundle_rides = 16
  tab = open_with(saved)
  expect cells(tab)
    == "16-ride bundle | 6 Apr – 5 Jun 2027 | 14 trips, 2 rides expire | ¥900"
      + " | 1-month pass | 1 Jun – 30 Jun 2027 | 44 trips | ¥2,500"
  expect text_of(tab, ".sum") == "In all ¥3,400"
}

test "rides that outlast the period are left over" {
  var saved = june()
  saved.prices.bundle = 900
  saved.prices.bundle_rides = 11
  expect cells(open_with(saved))
    == "11-ride bundle | 1 Jun – 31 Jul 2027 | 10 trips, 1 ride left over | ¥900"
}

test "a run of singles is one line" {
  expect cells(open_with(june())) == "10 singles | 1 Jun – 29 Jun 2027 | 10 trips | ¥1,000"
}

test "a reminder that's still in the plan has the same id in the next download" {
  tab = open_with(spring())
  tab.click("Download reminders")
  tab.click("Thursday")
  tab.click("Download reminders")
  [before, after] = tab.downloads()
      .map(file => file.text().lines().filter(line => line.starts_with("UID:20270601")).join(" "))
    else panic("there should be two files")
  expect not before.is_empty() and after == before
}

test "the reminders download as a calendar file, unless there are none" {
  tab = open_with(june())
  expect tab.is_disabled("Download reminders")
  tab.click("Friday")
  tab.click("Download reminders")
  [file] = tab.downloads() else panic("there should be one file")
  expect file.name == "commute-reminders.ics"
  expect file.text().contains("DATE:20270601\r\nSUMMARY:Commute: Buy 1-month pass\r\n")
}
