import json
import test_tabs { BrowserTab, open_blank_tab, open_tab }
import ./commute { Commute }
import ./fares
import ./pages { day, open_with, open_with_text, text_of, total }
import ./round_prices { spring, tuesdays_in_june }

with test_tabs

test "changes are undone and redone in order, and the fields follow" {
  tab = open_with(spring())
  expect tab.is_disabled("Undo")
  tab.click(day("2027-04-07"))
  tab.type("Plan from", "2027-06-01")
  tab.click("Undo")
  expect tab.value("Plan from") == "2027-04-01" and total(tab) == "¥4,000 | for 60 trips"
  tab.click("Undo")
  expect total(tab) == "¥3,800 | for 58 trips" and tab.is_disabled("Undo")
  tab.click("Redo")
  expect text_of(tab, ".running-total") == "Cheapest ¥4,000"
}

test "two tabs share one commute, and neither undoes the other's work" {
  first = open_with(spring())
  second = open_tab("/")
  first.click(day("2027-04-07"))
  second.click(day("2027-04-08"))
  expect total(first) == "¥4,200 | for 62 trips" and total(second) == total(first)
  expect first.is_disabled("Undo") and second.is_enabled("Undo")
}

test "Undo spares what another tab saved, even if this one hasn't heard of it yet" {
  tab = open_with(spring())
  tab.click(day("2027-04-07"))
  var theirs = spring()
  theirs.prices.single = 200
  tab.store(:local, "commute", json.encode(theirs), is_heard: false)
  if each(false, true) { tab.click(day("2027-04-08")) }
  tab.click("Undo")
  tab.reload()
  expect tab.value("Single ride") == "200"
}

type Step = click_day | type_digit | type_letter | undo | redo | other_tab_saves(is_heard: Bool)

fn stored(tab: BrowserTab) -> Commute {
  json.try_decode<Commute>(tab.stored(:local, "commute") else "") else panic("it should be saved")
}

// Only the other tab sets the single fare, so it should always be what that tab last saved.
test "nothing that's done in one tab erases what another has saved" (steps: List<Step>) {
  set_time_limit(120s)

  tab = open_with(tuesdays_in_june())
  var single: fares.Price = 100
  for step in steps[..min(steps.size, 12)] {
    match step {
      :click_day => tab.click(day("2027-06-02"))
      :type_digit => tab.press_in("1-month pass", "1")
      :type_letter => tab.press_in("1-month pass", "x")
      :undo => if tab.is_enabled("Undo") { tab.click("Undo") }
      :redo => if tab.is_enabled("Redo") { tab.click("Redo") }
      :other_tab_saves(is_heard) => {
        single += 1
        var theirs = stored(tab)
        theirs.prices.single = single
        tab.store(:local, "commute", json.encode(theirs), is_heard: is_heard)
      }
    }

    expect stored(tab).prices.single == single
  }
}

test "saved text that can't be read gives way to the example" {
  tab = open_with_text("\{\"schedule\": 1}")
  expect tab.value("Single ride") == "480"
}

const unreadable =
  "Your saved commute couldn’t be read, so this is the example. Your next change replaces it."

test "a saved commute that can't be read is reported until her next change, even after a reload" {
  tab = open_with_text("\{\"schedule\": 1}")
  expect text_of(tab, ".alert:has(+ .ticket)") == unreadable
    and text_of(tab, ".total") == "¥137,520"
  tab.reload()
  expect tab.is_visible(unreadable)
  tab.click("Friday")
  expect not tab.is_visible(unreadable)
  tab.reload()
  expect not tab.is_visible(unreadable)
}

// Nothing at all, a good commute, and then each way in which saved text can go bad.
fn saved_text(kind: Int) -> Text? {
  good = json.encode(tuesdays_in_june())
  match kind {
    0 => none
    1 => good
    2 => ""
    3 => "null"
    4 => good.first_bytes(good.size / 2)
    5 => good.replace("\"single\":100", "\"single\":0")
    6 => good.replace("2027-06-01", "2021-06-01")
    else => good.replace("tuesday", "someday")
  }
}

test "she's told just when the example stands in for something saved, and until she changes it" {
  (kind, is_there_on_opening) = (each(0..8), each(true, false))
  tab = open_blank_tab()
  if is_there_on_opening {
    tab.store(:local, "commute", saved_text(kind))
    tab.visit("/")
  } else {
    // Another tab saves it while this one is open, and bad text leaves her commute on the page.
    tab.store(:local, "commute", json.encode(spring()))
    tab.visit("/")
    tab.store(:local, "commute", saved_text(kind))
  }

  // None of these is a change, so what's saved has to stay as it is.
  tab.press_in("Single ride", "x")
  tab.focus("Plan from")
  tab.click("One-way trip")
  expect tab.stored(:local, "commute") == saved_text(kind)
  is_lost = kind > 1 and is_there_on_opening
  expect tab.is_visible(unreadable) == is_lost
  single = if kind == 0 or is_lost { "480" } else { "100" }
  expect tab.value("Single ride") == single

  // Once she has made one it's no longer the example, even if it couldn't be saved.
  tab.set_storage_full(each(false, true))
  tab.click("Friday")
  expect not tab.is_visible(unreadable) and tab.value("Single ride") == single
}

test "the page still works when nothing can be saved" {
  tab = open_with(spring())
  tab.set_storage_full(true)
  tab.click(day("2027-04-07"))
  tab.click(day("2027-04-08"))
  expect total(tab) == "¥4,200 | for 62 trips"
  tab.click("Undo")
  expect total(tab) == "¥4,000 | for 60 trips"
}
