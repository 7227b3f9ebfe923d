// A commute as each version of the page saved it, from the oldest on. The texts are written out, so
// that no change to the code can change them. Add one whenever `stet accept` records a new layout.
import test_tabs { css }
import ./pages { amount_field, answer, open_with_text, text_of, total }

with test_tabs

const before_marked_spells = `{"schedule":{"start":"2027-04-01","months":12,`
  + `"office_days":["monday","tuesday","thursday"],"skips_holidays":true,"spells":[`
  + `{"name":"Obon","kind":"time_off","first":"2027-08-09","last":"2027-08-16"},`
  + `{"name":"Product launch","kind":"busy","first":"2027-09-06","last":"2027-12-03"},`
  + `{"name":"New Year","kind":"time_off","first":"2027-12-29","last":"2028-01-03"},`
  + `{"name":"Year-end close","kind":"busy","first":"2028-03-01","last":"2028-03-31"}],`
  + `"changes":{}},"prices":{"single":480,"bundle":4800,"bundle_rides":11,"bundle_months":3,`
  + `"one_month":14400,"three_months":41040,"six_months":77760}}`

test "every spell and price in a commute that was saved before any was marked is hers" {
  tab = open_with_text(before_marked_spells)
  expect total(tab) == "¥137,520 | for 352 trips" and tab.count(css(".spell")) == 4
  expect tab.count(css(".made-up, .spell .badge, .example, .summary .alert")) == 0
  expect tab.count(css(".price .badge, .caution")) == 0
}

const before_held_tickets = `{"schedule":{"start":"2027-04-01","months":3,`
  + `"office_days":["tuesday"],"skips_holidays":true,"spells":[`
  + `{"name":"Audit","kind":"busy","first":"2027-06-01","last":"2027-06-30","is_made_up":false}],`
  + `"changes":{}},"prices":{"single":100,"bundle":900,"bundle_rides":10,"bundle_months":2,`
  + `"one_month":2500,"three_months":7000,"six_months":13000}}`

test "a commute that was saved before she could hold a ticket holds nothing" {
  tab = open_with_text(before_held_tickets)
  expect text_of(tab, ".total") == "¥3,800"
  expect tab.count(css(".holding, .held-pass, .alert")) == 0
}

const before_her_amount = `{"schedule":{"start":"2027-05-01","months":6,`
  + `"office_days":["monday","tuesday","wednesday","thursday"],"skips_holidays":true,"spells":[],`
  + `"changes":{}},"prices":{"single":480,"bundle":4800,"bundle_rides":11,"bundle_months":3,`
  + `"one_month":14400,"three_months":41040,"six_months":77760},"held":{}}`

test "her amount is blank in a commute that was saved before she could enter one" {
  tab = open_with_text(before_her_amount)
  expect tab.value(amount_field) == "" and text_of(tab, ".total") == "¥77,040"
}

const before_marked_prices = `{"schedule":{"start":"2027-04-01","months":3,`
  + `"office_days":["monday","tuesday","thursday"],"skips_holidays":true,"spells":[],`
  + `"changes":{}},"prices":{"single":480,"bundle":4800,"bundle_rides":11,"bundle_months":3,`
  + `"one_month":14400,"three_months":41040,"six_months":77760,"smallest_saving":2},`
  + `"held":{"pass":{"term":"three_months","first_day":"2027-04-01","paid":35741}}}`

test "a commute that was saved before prices were marked keeps her pass and her amount" {
  tab = open_with_text(before_marked_prices)
  expect answer(tab) == "Keep your pass to 30 Jun 2027 | Don’t buy a pass | ¥0"
  expect text_of(tab, ".reason") == "The cheapest plan would save only ¥1."
  expect tab.count(css(".price .badge, .caution")) == 0
}

const latest = `{"schedule":{"start":"2027-05-01","months":6,`
  + `"office_days":["monday","tuesday","wednesday","thursday"],"skips_holidays":true,"spells":[],`
  + `"changes":{}},"prices":{"single":480,"bundle":4800,"bundle_rides":11,"bundle_months":3,`
  + `"one_month":14400,"three_months":41040,"six_months":77760,"smallest_saving":3000,`
  + `"made_up":["bundle"]},"held":{"bundle":{"first_day":"2027-03-10","rides_left":2}}}`

test "a saved commute keeps her amount, its made-up prices and what she holds" {
  tab = open_with_text(latest)
  expect tab.value(amount_field) == "3,000"
  expect text_of(tab, ".price .badge") == "Made up" and text_of(tab, ".bundle .badge") == "Made up"
  expect answer(tab) == "Keep renewing a 6-month pass | ¥77,760"
  expect text_of(tab, ".reason") == "The cheapest plan would save only ¥1,680."
  tab.type(amount_field, "")
  expect answer(tab) == "Buy one 3-month pass and two 1-month passes | ¥76,080"
}
