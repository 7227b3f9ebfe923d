import test_tabs { BrowserTab, css, open_tab, role }
import ./example_prices { autumn, pass_and_rides, underused_pass }
import ./helpers { with_pass }
import ./pages { answer, open_with, text_of }
import ./round_prices { spring }

with test_tabs

fn add_pass(tab: BrowserTab, first_day: Str, paid: Str) {
  tab.click("Add a pass")
  tab.type("Length", "3 months")
  tab.type("First day", first_day)
  tab.type("Price paid", paid)
  tab.click("Save")
}

fn add_bundle(tab: BrowserTab, first_day: Str, rides_left: Str) {
  tab.click("Add a bundle")
  tab.type("First day", first_day)
  tab.type("Rides left on 1 Apr 2027", rides_left)
  tab.click("Save")
}

test "a pass is entered, saved and removed, and one Undo takes back each" {
  tab = open_with(autumn())
  add_pass(tab, "2027-09-08", "¥41,040")
  kept = "Keep your pass to 7 Dec 2027 | Buy one 1-month pass | ¥43,200"
  expect answer(tab) == kept and not tab.is_visible("Add a pass")
  tab.click("Undo")
  expect text_of(tab, ".total") == "¥74,880" and tab.is_disabled("Undo")
  tab.click("Redo")
  tab.reload()
  expect answer(tab) == kept
  expect text_of(tab, ".holding") == "3-month pass From 8 Sep 2027, paid ¥41,040"
  tab.click("Remove your pass")
  expect answer(tab) == "Buy three 1-month passes | ¥74,880"
  tab.click("Undo")
  expect answer(tab) == kept
}

test "a pass can be changed, and Escape leaves it as it was" {
  tab = open_with(underused_pass())
  tab.click("Edit your pass")
  expect ["Length", "First day", "Price paid"].map(field => tab.value(field))
    == ["six_months", "2027-04-01", "77,760"]
  tab.type("Price paid", "")
  tab.press("escape")
  expect text_of(tab, ".total") == "−¥8,420"
  tab.click("Edit your pass")
  tab.type("Price paid", "")
  tab.click("Save")
  expect text_of(tab, ".total, .holding small") == "¥9,600 | From 1 Apr 2027, can’t be refunded"
}

test "a bundle is entered, changed, saved and removed" {
  // In spring she would otherwise buy a bundle and 4 singles.
  tab = open_with(spring())
  add_bundle(tab, "2027-03-01", "4")
  expect text_of(tab, ".total, .holding small")
    == "¥3,400 | From 1 Mar 2027, 4 rides left on 1 Apr 2027"
  tab.click("Edit your bundle")
  expect tab.value("Rides left on 1 Apr 2027") == "4"
  tab.type("Rides left on 1 Apr 2027", "1")
  tab.click("Save")
  tab.reload()
  expect text_of(tab, ".total") == "¥3,700"
  tab.click("Remove your bundle")
  expect text_of(tab, ".total") == "¥3,800"
  tab.click("Undo")
  expect text_of(tab, ".total") == "¥3,700"
}

test "a pass that isn't valid on the plan's first day isn't counted, and says why" {
  (start, why, total) =
    each(("2027-12-08", "has ended", "¥67,680"), ("2027-09-07", "hasn’t begun", "¥74,640"))
  tab = open_with(with_pass(autumn(), :three_months, "2027-09-08", 41_040))
  expect tab.count(css(".not-counted")) == 0
  tab.type("Plan from", start)
  expect text_of(tab, ".not-counted") == "Not counted It {why} by the plan’s first day."
  expect text_of(tab, ".ticket .held-pass, .plan-through, .total") == total
}

test "a bundle only counts while one with as many rides is on sale" {
  tab = open_with(pass_and_rides())
  expect text_of(tab, ".total, .not-counted") == "¥3,840"
  expect text_of(tab, "tr:nth-child(2) :is(.way b, .way-total)") == "Singles only | ¥3,840"
  tab.type("Rides in a bundle", "8")
  expect text_of(tab, ".total, .not-counted")
    == "¥6,720 | Not counted It has more rides left than the bundle in “Your fares” holds."
  tab.type("Rides in a bundle", "11")
  expect text_of(tab, ".total, .not-counted") == "¥3,840"
  tab.type("Ride bundle", "")
  expect text_of(tab, ".total, .not-counted")
    == "¥6,720 | Not counted No bundle is on sale in “Your fares”."
}

test "a pass with no first day or a bad price isn't saved" {
  tab = open_with(spring())
  add_pass(tab, "", "")
  expect text_of(tab, "dialog .alert") == "Choose the first day."
  tab.type("First day", "2027-04-01")
  for text in ["0", "-5", "12.5", "cheap", "10000000", "99999999999999999999"] {
    tab.type("Price paid", text)
    tab.click("Save")
    expect text_of(tab, "dialog .alert")
      == "The price paid needs a whole number from 1 to 9,999,999."
  }

  tab.click("Cancel")
  expect tab.count(css(".holding")) == 0 and tab.is_disabled("Undo")
}

test "the price paid is only read when she saves, and a stray click loses none of it" {
  tab = open_tab("/")
  tab.click("Add a pass")
  tab.type("Price paid", "12.5")
  tab.click("Save")
  expect text_of(tab, "dialog .alert") == "Choose the first day."
  tab.type("First day", "2027-04-01")
  expect text_of(tab, "dialog .alert") == ""
  tab.click("Save")
  expect text_of(tab, "dialog .alert, .toast")
    == "The price paid needs a whole number from 1 to 9,999,999."
  tab.point_at(css("dialog"), -30.0, 30.0)
  tab.pointer_down()
  tab.pointer_up()
  expect tab.count(role(:dialog)) == 1 and tab.value("Price paid") == "12.5"
  tab.type("Price paid", "１４，４００円")
  expect text_of(tab, ".total") == "¥137,520"
  tab.press("enter")
  expect tab.count(role(:dialog)) == 0
  expect text_of(tab, ".ticket .held-pass, .total") == "Keep your pass to 30 Apr 2027 | ¥127,440"
}

test "a bundle needs a first day, and from 1 to 100 rides" {
  tab = open_with(spring())
  add_bundle(tab, "", "1")
  expect text_of(tab, "dialog .alert") == "Choose the first day."
  tab.type("First day", "2027-04-01")
  for text in ["", "0", "101", "2.5", "some"] {
    tab.type("Rides left on 1 Apr 2027", text)
    tab.click("Save")
    expect text_of(tab, "dialog .alert") == "The rides left need a whole number from 1 to 100."
  }

  tab.type("Rides left on 1 Apr 2027", "１００")
  tab.click("Save")
  expect tab.count(role(:dialog)) == 0 and tab.count(css(".not-counted")) == 1
}

test "tickets from either end of the calendar are taken, and not counted" {
  (tab, first_day) = (open_with(spring()), each("1000-01-01", "9999-12-31"))
  add_pass(tab, first_day, "7000")
  add_bundle(tab, first_day, "1")
  expect tab.count(css(".not-counted")) == 2 and text_of(tab, ".total") == "¥3,800"
}

test "a year of fewer than four digits is turned down by the date field itself" {
  tab = open_with(spring())
  add_pass(tab, each("0001-01-01", "0027-04-01"), "7000")
  expect tab.count(css("dialog [type=date]:invalid")) == 1 and tab.count(css(".holding")) == 0
}

test "the example holds nothing" {
  expect open_tab("/").count(css(".holding, .held-pass, .alert")) == 0
}

test "a ticket that another tab saves while the dialog is open is kept" {
  (first, second) = (open_with(spring()), open_tab("/"))
  first.click("Add a pass")
  add_bundle(second, "2027-03-01", "4")
  first.type("First day", "2027-04-01")
  first.click("Save")
  expect first.count(css(".holding")) == 2 and second.count(css(".holding")) == 2
}
