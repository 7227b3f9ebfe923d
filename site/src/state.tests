import json
import test_tabs { open_blank_tab, open_tab }
import ./pages { day, open_with, spring, text_of, total }

with test_tabs

test "changes are undone and redone in order, and the fields follow" {
  tab = open_with(spring())
  expect tab.is_disabled("Undo")
  tab.click(day("2027-04-07"))
  tab.type("Plan from", "2027-06-01")
  tab.click("Undo")
  expect tab.value("Plan from") == "2027-04-01" and total(tab) == "¥4,000 | for 60 trips"
  tab.click("Undo")
  expect total(tab) == "¥3,800 | for 58 trips" and tab.is_disabled("Undo")
  tab.click("Redo")
  expect text_of(tab, ".running-total") == "Cheapest ¥4,000"
}

test "two tabs share one commute, and neither undoes the other's work" {
  first = open_with(spring())
  second = open_tab("/")
  first.click(day("2027-04-07"))
  second.click(day("2027-04-08"))
  expect total(first) == "¥4,200 | for 62 trips" and total(second) == total(first)
  expect first.is_disabled("Undo") and second.is_enabled("Undo")
}

test "Undo spares what another tab saved, even if this one hasn't heard of it yet" {
  tab = open_with(spring())
  tab.click(day("2027-04-07"))
  var theirs = spring()
  theirs.prices.single = 200
  tab.store(:local, "commute", json.encode(theirs), is_heard: false)
  if each(false, true) { tab.click(day("2027-04-08")) }
  tab.click("Undo")
  tab.reload()
  expect tab.value("Single ride") == "200"
}

test "saved text that can't be read gives way to the example" {
  tab = open_blank_tab()
  tab.store(:local, "commute", "\{\"schedule\": 1}")
  tab.visit("/")
  expect tab.value("Single ride") == "480"
}

test "the page still works when nothing can be saved" {
  tab = open_with(spring())
  tab.set_storage_full(true)
  tab.click(day("2027-04-07"))
  tab.click(day("2027-04-08"))
  expect total(tab) == "¥4,200 | for 62 trips"
}
