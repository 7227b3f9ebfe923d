import test_tabs { BrowserTab, css, open_tab, role }
import ./commute
import ./helpers { date }
import ./pages { day, open_with, text_of, total }
import ./round_prices { spring }

with test_tabs

fn add_time_off(tab: BrowserTab, first: Str, last: Str) {
  tab.click("Add time off")
  tab.type("First day", first)
  tab.type("Last day", last)
  tab.click("Save")
}

test "working on national holidays adds Greenery Day" {
  tab = open_with(spring())
  tab.click("Stay home on national holidays")
  expect total(tab) == "¥4,000 | for 60 trips" and tab.count(css(".day.away")) == 0
}

test "time off takes away its trips, and is listed in date order" {
  tab = open_with(spring())
  add_time_off(tab, "2027-04-06", "2027-04-13")
  expect total(tab) == "¥3,400 | for 54 trips"
  expect text_of(tab, ".spell small") == "6 Apr – 13 Apr 2027 | 1 Jun – 30 Jun 2027"
  expect tab.is_visible("Edit Time off") and tab.count(role(:dialog)) == 0
}

test "a spell leaves the days that were changed by hand, and its dialog says so" {
  (add, changed, trips) =
    each(("Add time off", "2027-04-07", 60), ("Add a busy spell", "2027-04-06", 56))
  tab = open_with(spring())
  tab.click(day(changed))
  tab.click(add)
  expect tab.has_text(role(:dialog), "days that you’ve changed on the calendar")
  tab.type("First day", changed)
  tab.click("Save")
  expect text_of(tab, ".trips") == "for {trips} trips" and tab.count(css(".spell")) == 2
}

test "a busy spell with no last day is one day long" {
  tab = open_with(spring())
  tab.click("Add a busy spell")
  tab.type("Name", " Training ")
  tab.type("First day", "2027-04-07")
  tab.click("Save")
  expect total(tab) == "¥4,000 | for 60 trips" and tab.is_visible("Edit Training")
}

test "a spell with no first day, or that ends before it starts, isn't saved" {
  tab = open_with(spring())
  add_time_off(tab, "", "2027-04-13")
  expect text_of(tab, "dialog .alert") == "Choose the first day."
  tab.type("First day", "2027-04-14")
  tab.click("Save")
  expect text_of(tab, "dialog .alert") == "The last day can’t be before the first."
  tab.click("Cancel")
  expect tab.count(css(".spell")) == 1
  tab.click("Add time off")
  expect tab.value("First day") == ""
}

test "a spell can be edited, and Escape leaves it as it was" {
  tab = open_with(spring())
  tab.click("Edit Audit")
  tab.type("Last day", "2027-06-04")
  tab.press("escape")
  expect total(tab) == "¥3,800 | for 58 trips"
  tab.click("Edit Audit")
  tab.type("Last day", "2027-06-04")
  tab.click("Save")
  expect total(tab) == "¥2,700 | for 30 trips" and tab.count(css(".spell")) == 1
}

test "a stray click beside the dialog loses nothing that's been typed" {
  tab = open_with(spring())
  tab.click(each("Add time off", "Edit Audit"))
  tab.type("Name", "Hokkaido")
  tab.point_at(css("dialog"), -30.0, 30.0)
  tab.pointer_down()
  tab.pointer_up()
  expect tab.count(role(:dialog)) == 1 and tab.value("Name") == "Hokkaido"
}

test "a spell that another tab removes while it's being edited is still saved" {
  tab = open_with(spring())
  tab.click("Edit Audit")
  open_tab("/").click("Remove Audit")
  tab.click("Save")
  expect text_of(tab, ".spell small") == "1 Jun – 30 Jun 2027"
}

test "a removed spell comes back with Undo" {
  tab = open_with(spring())
  tab.click("Remove Audit")
  expect total(tab) == "¥2,200 | for 24 trips"
  tab.click("Undo")
  expect total(tab) == "¥3,800 | for 58 trips"
}

test "a spell that's outside the period says so" {
  tab = open_with(spring())
  tab.type("For", "2 months")
  expect text_of(tab, ".spell small") == "1 Jun – 30 Jun 2027, outside the plan"
}

test "the days that were changed by hand can all be reset" {
  tab = open_with(spring())
  tab.click(day("2027-04-06"))
  tab.click(day("2027-04-07"))
  tab.click("Reset 2 days changed on the calendar")
  expect tab.count(css(".day.by-hand")) == 0
}

fn first_visit_with_her_own_week() -> BrowserTab {
  tab = open_tab("/")
  for weekday in ["Tuesday", "Thursday", "Wednesday", "Friday"] { tab.click(weekday) }

  tab.reload()
  tab
}

test "the answer says that it includes made-up spells, and one step removes them all" {
  tab = first_visit_with_her_own_week()
  expect total(tab) == "¥135,120 | for 346 trips"
  expect text_of(tab, ".ticket .made-up span") == "Includes 4 made-up spells"
  expect text_of(tab, ".spell .badge") == "Made up | Made up | Made up | Made up"
  tab.click("Remove made-up spells")
  expect text_of(tab, ".ticket h2") == "Don’t buy a pass"
    and total(tab) == "¥127,680 | for 292 trips"
  expect tab.count(css(".made-up, .spell")) == 0
  tab.click("Undo")
  expect total(tab) == "¥135,120 | for 346 trips" and tab.is_visible("Includes 4 made-up spells")
  expect tab.count(css(".spell .badge")) == 4 and tab.is_disabled("Undo")
}

test "a made-up spell that she saves from its dialog is hers, and stays" {
  tab = first_visit_with_her_own_week()
  tab.click("Edit Obon")
  tab.type("Last day", "2027-08-20")
  tab.click("Save")
  expect tab.is_visible("Includes 3 made-up spells")
  tab.click("Remove made-up spells")
  expect total(tab) == "¥123,360 | for 282 trips"
  expect tab.is_visible("Edit Obon") and text_of(tab, ".spell small") == "9 Aug – 20 Aug 2027"
}

type Step =
  | add_own_obon
  | save(row: u8)
  | remove(row: u8)
  | remove_made_up(then_undo: Bool)
  | reload

test "whatever she does, just the spells that she hasn't saved are called made up, and removed" (
  steps: List<Step>,
) {
  set_time_limit(120s)

  // A short period is quicker to draw, and a spell that's outside it still has to be counted.
  var example = commute.example(date("2027-03-01"))
  example.schedule.months = 1
  tab = open_with(example)
  var made_up = tab.texts(css(".spell .plain"))
  var hers = List<Text>()
  for step in [Step.reload] + steps[..min(steps.size, 8)] {
    match step {
      :add_own_obon => {
        tab.click("Add time off")
        tab.type("Name", "Obon")
        tab.type("First day", "2027-08-09")
        tab.type("Last day", "2027-08-16")
        tab.click("Save")
        hers.push("Obon 9 Aug – 16 Aug 2027, outside the plan")
      }
      :save(number) | :remove(number) => {
        if made_up.size + hers.size == 0 { continue }
        row = ".spell:nth-child({1 + number % (made_up.size + hers.size)})"
        spell = text_of(tab, "{row} .plain")
        edit owner = if tab.count(css("{row} .badge")) > 0 { made_up } else { hers }
        _ = owner.remove(owner.find(spell) else panic("{spell} has the wrong mark"))
        if step is :save(_) {
          tab.click(css("{row} .plain"))
          tab.click("Save")
          hers.push(spell)
        } else {
          tab.click(css("{row} .icon.ghost"))
        }
      }
      :remove_made_up(then_undo) => {
        if made_up.is_empty() { continue }
        tab.click("Remove made-up spells")
        if then_undo { tab.click("Undo") } else { made_up.clear() }
      }
      :reload => tab.reload()
    }

    expect tab.texts(css(".spell:has(.badge) .plain")).sorted() == made_up.sorted()
    expect tab.texts(css(".spell:not(:has(.badge)) .plain")).sorted() == hers.sorted()
    count = made_up.size.with_noun("made-up spell", "made-up spells")
    expect text_of(tab, ".made-up span") == if made_up.is_empty() { "" } else { "Includes {count}" }
  }
}
