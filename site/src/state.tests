import json
import test_tabs { BrowserTab, open_blank_tab, open_tab }
import ./commute { Commute }
import ./fares
import ./pages { day, open_with, spring, text_of, total }

with test_tabs

test "changes are undone and redone in order, and the fields follow" {
  tab = open_with(spring())
  expect tab.is_disabled("Undo")
  tab.click(day("2027-04-07"))
  tab.type("Plan from", "2027-06-01")
  tab.click("Undo")
  expect tab.value("Plan from") == "2027-04-01" and total(tab) == "¥4,000 | for 60 trips"
  tab.click("Undo")
  expect total(tab) == "¥3,800 | for 58 trips" and tab.is_disabled("Undo")
  tab.click("Redo")
  expect text_of(tab, ".running-total") == "Cheapest ¥4,000"
}

test "two tabs share one commute, and neither undoes the other's work" {
  first = open_with(spring())
  second = open_tab("/")
  first.click(day("2027-04-07"))
  second.click(day("2027-04-08"))
  expect total(first) == "¥4,200 | for 62 trips" and total(second) == total(first)
  expect first.is_disabled("Undo") and second.is_enabled("Undo")
}

test "Undo spares what another tab saved, even if this one hasn't heard of it yet" {
  tab = open_with(spring())
  tab.click(day("2027-04-07"))
  var theirs = spring()
  theirs.prices.single = 200
  tab.store(:local, "commute", json.encode(theirs), is_heard: false)
  if each(false, true) { tab.click(day("2027-04-08")) }
  tab.click("Undo")
  tab.reload()
  expect tab.value("Single ride") == "200"
}

type Step = click_day | type_digit | type_letter | undo | redo | other_tab_saves(is_heard: Bool)

fn stored(tab: BrowserTab) -> Commute {
  json.try_decode<Commute>(tab.stored(:local, "commute") else "") else panic("it should be saved")
}

// Only the other tab sets the single fare, so it should always be what that tab last saved.
test "nothing that's done in one tab erases what another has saved" (steps: List<Step>) {
  set_time_limit(120s)

  tab = open_with(pages.june())
  var single: fares.Price = 100
  for step in steps[..min(steps.size, 12)] {
    match step {
      :click_day => tab.click(day("2027-06-02"))
      :type_digit => tab.press_in("1-month pass", "1")
      :type_letter => tab.press_in("1-month pass", "x")
      :undo => if tab.is_enabled("Undo") { tab.click("Undo") }
      :redo => if tab.is_enabled("Redo") { tab.click("Redo") }
      :other_tab_saves(is_heard) => {
        single += 1
        var theirs = stored(tab)
        theirs.prices.single = single
        tab.store(:local, "commute", json.encode(theirs), is_heard: is_heard)
      }
    }

    expect stored(tab).prices.single == single
  }
}

test "saved text that can't be read gives way to the example" {
  tab = open_blank_tab()
  tab.store(:local, "commute", "\{\"schedule\": 1}")
  tab.visit("/")
  expect tab.value("Single ride") == "480"
}

const unreadable =
  "Your saved commute couldn’t be read, so this is the example. Your next change replaces it."

test "a saved commute that can't be read is reported until her next change, even after a reload" {
  tab = open_blank_tab()
  tab.store(:local, "commute", "\{\"schedule\": 1}")
  tab.visit("/")
  expect text_of(tab, ".alert:has(+ .ticket)") == unreadable
    and text_of(tab, ".total") == "¥137,520"
  tab.reload()
  expect tab.is_visible(unreadable)
  tab.click("Friday")
  expect not tab.is_visible(unreadable)
  tab.reload()
  expect not tab.is_visible(unreadable)
}

test "the page still works when nothing can be saved" {
  tab = open_with(spring())
  tab.set_storage_full(true)
  tab.click(day("2027-04-07"))
  tab.click(day("2027-04-08"))
  expect total(tab) == "¥4,200 | for 62 trips"
  tab.click("Undo")
  expect total(tab) == "¥4,000 | for 60 trips"
}
