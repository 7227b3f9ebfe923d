import random
import test_tabs { BrowserTab, css, open_tab }
import ./commute
import ./example_prices { small_saving }
import ./helpers { date, with_amount }
import ./pages { amount_field, answer, cautions, open_with, text_of, total }
import ./round_prices { spring, tuesdays_in_june }

with test_tabs

fn enter(tab: BrowserTab, field: Str, text: Str) {
  tab.type(field, text)
  tab.press("tab")
}

test "each price changes the plan" {
  tab = open_with(spring())
  enter(tab, "Single ride", "95")
  expect total(tab) == "¥3,780 | for 58 trips"
  enter(tab, "Ride bundle", "800")
  expect total(tab) == "¥3,680 | for 58 trips"
  enter(tab, "1-month pass", "2,000")
  expect total(tab) == "¥3,180 | for 58 trips"
  enter(tab, "3-month pass", "3000")
  expect text_of(tab, ".ticket h2, .total") == "Keep renewing a 3-month pass | ¥3,000"
  enter(tab, "6-month pass", "2999")
  expect text_of(tab, ".ticket h2, .total") == "Keep renewing a 6-month pass | ¥2,999"
}

test "a bundle's size and life both count" {
  tab = open_with(spring())
  enter(tab, "Rides in a bundle", "14")
  expect total(tab) == "¥3,400 | for 58 trips"

  // No month before June has more than 8 trips, which are cheaper as singles.
  tab.type("Expires after", "1 month")
  expect total(tab) == "¥3,900 | for 58 trips"
}

test "a blank price takes a ticket off sale" {
  tab = open_with(spring())
  enter(tab, "1-month pass", "")
  expect text_of(tab, ".ticket h2, .total") == "Don’t buy a pass | ¥5,300"
  expect tab.is_visible("Rides in a bundle")
  enter(tab, "Ride bundle", "")
  expect total(tab) == "¥5,800 | for 58 trips" and not tab.is_visible("Rides in a bundle")
  enter(tab, "3-month pass", "")
  enter(tab, "6-month pass", "")
  expect text_of(tab, ".reason") == "Pay with 58 singles."
}

test "a price that isn't a whole number of yen is turned down, and the old one stays" {
  tab = open_with(spring())
  field = each("Single ride", "1-month pass", "Rides in a bundle")
  before = tab.value(field)
  for text in ["0", "-5", "12.5", "cheap", "10000000", "99999999999999999999"] {
    enter(tab, field, text)
    expect tab.value(field) == before and total(tab) == "¥3,800 | for 58 trips"
  }

  expect tab.is_disabled("Undo") and text_of(tab, ".toast").contains("{field} needs a whole number")
}

test "the single fare can't be left blank" {
  tab = open_with(spring())
  enter(tab, "Single ride", "")
  expect tab.value("Single ride") == "100" and total(tab) == "¥3,800 | for 58 trips"
}

test "each ticket says how many singles it's worth, rounded up" {
  tab = open_with(spring())
  enter(tab, "Ride bundle", "901")
  expect text_of(tab, ".price small")
    == "One way | Breaks even at 25 trips | Breaks even at 70 trips | Breaks even at 130 trips | Breaks even at 10 trips"
}

test "a bundle that costs more than its rides would never breaks even" {
  tab = open_with(spring())
  enter(tab, "Ride bundle", "1000")
  expect text_of(tab, ".price.bundle small") == "Breaks even at 10 trips"
  enter(tab, "Ride bundle", "1001")
  expect text_of(tab, ".price.bundle small") == "Never breaks even"
}

test "the page follows each key, and one Undo takes back the whole price" {
  tab = open_with(spring())
  tab.type("1-month pass", "2")
  for key in ["0", "0", "0"] { tab.press(key) }

  expect total(tab) == "¥3,300 | for 58 trips"
  tab.press("x")
  expect total(tab) == "¥3,800 | for 58 trips" and tab.count(css("[aria-invalid=true]")) == 1
  tab.press("backspace")
  tab.click("Undo")
  expect tab.value("1-month pass") == "2,500" and tab.is_disabled("Undo")
}

test "a pass that only matches the singles isn't suggested, and the page says that it's a tie" {
  tab = open_with(tuesdays_in_june())
  enter(tab, "1-month pass", "1000")
  expect text_of(tab, ".ticket h2, .reason")
    == "Don’t buy a pass | Pay with 10 singles. Renewing from your first trip to your last would cost the same."
}

test "her amount is undone, redone and saved, and a bad one is turned down" {
  tab = open_with(small_saving())
  tab.type(amount_field, "3")
  for key in ["0", "0", "0", "tab"] { tab.press(key) }

  expect text_of(tab, ".total") == "¥77,760"
  tab.click("Undo")
  expect tab.value(amount_field) == "" and text_of(tab, ".total") == "¥77,040"
  tab.click("Redo")
  tab.reload()
  expect tab.value(amount_field) == "3,000" and text_of(tab, ".total") == "¥77,760"
  enter(tab, amount_field, each("0", "1.5", "10,000,000"))
  expect text_of(tab, ".toast")
    .contains("{amount_field} needs a whole number from 1 to 9,999,999, so it wasn’t changed.")
  expect tab.value(amount_field) == "3,000" and text_of(tab, ".total") == "¥77,760"
}

test "her amount can be as large as a price, and can be cleared" {
  tab = open_with(small_saving())
  enter(tab, amount_field, "9,999,999")
  expect text_of(tab, ".total") == "¥77,760"
  enter(tab, amount_field, "")
  expect text_of(tab, ".total, .toast") == "¥77,040"
}

test "her amount is blank in the example" { expect open_tab("/").value(amount_field) == "" }

const price_fields = ["Single ride", "1-month pass", "3-month pass", "6-month pass", "Ride bundle"]

fn is_marked(tab: BrowserTab, field: Str) -> Bool {
  tab.count(css(".price:has([aria-label='{field}']) .badge", text: "Made up")) > 0
}

fn marked(tab: BrowserTab) -> List<Str> { price_fields.filter(field => is_marked(tab, field)) }

test "the example's bundle is called made up until she blanks it, even after a reload" {
  tab = open_tab("/")
  expect text_of(tab, ".total") == "¥137,520"
  expect marked(tab).size == 5 and cautions(tab) == "Uses 5 made-up prices"
  tab.click("Remove made-up spells")
  for position, price in ["990", "23000", "65550", "124200"] {
    enter(tab, price_fields[position], price)
  }

  if each(false, true) { tab.reload() }
  expect answer(tab) == "Don’t buy a pass | ¥129,600"
  expect marked(tab) == ["Ride bundle"] and cautions(tab) == "Uses 1 made-up price"
  enter(tab, "Ride bundle", "")
  expect answer(tab) == "Keep renewing a 6-month pass | ¥248,400"
  expect marked(tab).is_empty() and cautions(tab) == ""
  tab.click("Undo")
  expect answer(tab) == "Don’t buy a pass | ¥129,600"
  expect marked(tab) == ["Ride bundle"] and cautions(tab) == "Uses 1 made-up price"
}

test "a refused price stays made up, and the same price typed again is hers" {
  tab = open_tab("/")
  enter(tab, "Single ride", "0")
  expect tab.value("Single ride") == "480" and marked(tab).size == 5
  enter(tab, "Single ride", "480")
  expect cautions(tab) == "Uses 4 made-up prices" and text_of(tab, ".total") == "¥137,520"
}

test "a bundle's rides and months don't make its price hers, and outlast a blank price" {
  tab = open_tab("/")
  enter(tab, "Rides in a bundle", "12")
  tab.type("Expires after", "2 months")
  expect text_of(tab, ".total") == "¥131,280" and cautions(tab) == "Uses 5 made-up prices"
  enter(tab, "Ride bundle", "")
  expect text_of(tab, ".total") == "¥145,680" and cautions(tab) == "Uses 4 made-up prices"
  tab.reload()
  enter(tab, "Ride bundle", "4800")
  expect tab.value("Rides in a bundle") == "12" and tab.value("Expires after") == "2"
  expect text_of(tab, ".total") == "¥131,280" and cautions(tab) == "Uses 4 made-up prices"
}

// What each price's field holds, whether she has entered it, and how many other changes she has
// made.
data Entered { texts: List<Text>, is_hers: List<Bool>, other_changes: Int = 0 }

test "whatever she does, just the prices that she hasn't entered are marked and counted" {
  set_time_limit(120s)

  // A short period is quicker to draw.
  var example = commute.example(date("2027-03-01")), rng = random.new(each(0..10))
  example.schedule.months = 1
  tab = open_with(example)
  var now = Entered {
    texts: price_fields.map(field => tab.value(field)),
    is_hers: List.filled(5, false),
  }

  var undoable = List<Entered>(), redoable = List<Entered>()
  for _ in 0..25 {
    (before, position) = (copy now, rng.below(5))
    field = price_fields[position]
    step = rng.below(10)
    match step {
      0..=3 => {
        text = ["", "{1 + rng.below(999)}", before.texts[position]][rng.below(3)]
        enter(tab, field, text)
        if not (text.is_empty() and field == "Single ride") {
          (now.texts[position], now.is_hers[position]) = (text, true)
        }
      }
      // The last two are valid until their last key.
      4 | 5 => enter(tab, field, ["0", "12.5", "10000000"][rng.below(3)])
      6 => {
        now.other_changes += 1
        enter(tab, amount_field, "{now.other_changes}")
      }
      7 => if undoable.pop() is some(earlier) {
        tab.click("Undo")
        redoable.push(replace(edit now, earlier))
      }
      8 => if redoable.pop() is some(later) {
        tab.click("Redo")
        undoable.push(replace(edit now, later))
      }
      else => {
        tab.reload()
        (undoable, redoable) = ([], [])
      }
    }

    if step <= 6 and now != before {
      undoable.push(before)
      redoable.clear()
    }

    for at, name in price_fields {
      expect tab.value(name) == now.texts[at] and is_marked(tab, name) == not now.is_hers[at]
    }

    left = now.is_hers.count(is_hers => not is_hers)
    count = left.with_noun("made-up price", "made-up prices")
    expect cautions(tab) == if left == 0 { "" } else { "Uses {count}" }
  }
}
