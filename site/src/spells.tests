import test_tabs { BrowserTab, css, open_tab, role }
import ./pages { day, open_with, spring, text_of, total }

with test_tabs

fn add_time_off(tab: BrowserTab, first: Str, last: Str) {
  tab.click("Add time off")
  tab.type("First day", first)
  tab.type("Last day", last)
  tab.click("Save")
}

test "working on national holidays adds Greenery Day" {
  tab = open_with(spring())
  tab.click("Stay home on national holidays")
  expect total(tab) == "¥4,000 | for 60 trips" and tab.count(css(".day.away")) == 0
}

test "time off takes away its trips, and is listed in date order" {
  tab = open_with(spring())
  add_time_off(tab, "2027-04-06", "2027-04-13")
  expect total(tab) == "¥3,400 | for 54 trips"
  expect text_of(tab, ".spell small") == "6 Apr – 13 Apr 2027 | 1 Jun – 30 Jun 2027"
  expect tab.is_visible("Edit Time off") and tab.count(role(:dialog)) == 0
}

test "a spell leaves the days that were changed by hand, and its dialog says so" {
  (add, changed, trips) =
    each(("Add time off", "2027-04-07", 60), ("Add a busy spell", "2027-04-06", 56))
  tab = open_with(spring())
  tab.click(day(changed))
  tab.click(add)
  expect tab.has_text(role(:dialog), "days that you’ve changed on the calendar")
  tab.type("First day", changed)
  tab.click("Save")
  expect text_of(tab, ".trips") == "for {trips} trips" and tab.count(css(".spell")) == 2
}

test "a busy spell with no last day is one day long" {
  tab = open_with(spring())
  tab.click("Add a busy spell")
  tab.type("Name", " Training ")
  tab.type("First day", "2027-04-07")
  tab.click("Save")
  expect total(tab) == "¥4,000 | for 60 trips" and tab.is_visible("Edit Training")
}

test "a spell with no first day, or that ends before it starts, isn't saved" {
  tab = open_with(spring())
  add_time_off(tab, "", "2027-04-13")
  expect text_of(tab, "dialog .alert") == "Choose the first day."
  tab.type("First day", "2027-04-14")
  tab.click("Save")
  expect text_of(tab, "dialog .alert") == "The last day can’t be before the first."
  tab.click("Cancel")
  expect tab.count(css(".spell")) == 1
  tab.click("Add time off")
  expect tab.value("First day") == ""
}

test "a spell can be edited, and Escape leaves it as it was" {
  tab = open_with(spring())
  tab.click("Edit Audit")
  tab.type("Last day", "2027-06-04")
  tab.press("escape")
  expect total(tab) == "¥3,800 | for 58 trips"
  tab.click("Edit Audit")
  tab.type("Last day", "2027-06-04")
  tab.click("Save")
  expect total(tab) == "¥2,700 | for 30 trips" and tab.count(css(".spell")) == 1
}

test "a stray click beside the dialog loses nothing that's been typed" {
  tab = open_with(spring())
  tab.click(each("Add time off", "Edit Audit"))
  tab.type("Name", "Hokkaido")
  tab.point_at(css("dialog"), -30.0, 30.0)
  tab.pointer_down()
  tab.pointer_up()
  expect tab.count(role(:dialog)) == 1 and tab.value("Name") == "Hokkaido"
}

test "a spell that another tab removes while it's being edited is still saved" {
  tab = open_with(spring())
  tab.click("Edit Audit")
  open_tab("/").click("Remove Audit")
  tab.click("Save")
  expect text_of(tab, ".spell small") == "1 Jun – 30 Jun 2027"
}

test "a removed spell comes back with Undo" {
  tab = open_with(spring())
  tab.click("Remove Audit")
  expect total(tab) == "¥2,200 | for 24 trips"
  tab.click("Undo")
  expect total(tab) == "¥3,800 | for 58 trips"
}

test "a spell that's outside the period says so" {
  tab = open_with(spring())
  tab.type("For", "2 months")
  expect text_of(tab, ".spell small") == "1 Jun – 30 Jun 2027, outside the plan"
}

test "the days that were changed by hand can all be reset" {
  tab = open_with(spring())
  tab.click(day("2027-04-06"))
  tab.click(day("2027-04-07"))
  tab.click("Reset 2 days changed on the calendar")
  expect tab.count(css(".day.by-hand")) == 0
}
