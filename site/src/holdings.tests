import ./fares { Bundle }
import ./helpers { date }

const tariff = Tariff {
  single: 480,
  bundle: Bundle { price: 4800, rides: 11, months: 3 },
  one_month: 14_400,
  three_months: 41_040,
}

const half_year = HeldPass { term: :six_months, first_day: date("2027-04-01"), paid: 77_760 }

fn period(first: Str, last: Str) -> Period { Period { first: date(first), last: date(last) } }

// Each day on which the pass can be handed in, with its refund.
fn offers(pass: HeldPass, prices: Tariff, during: Period) -> Text {
  [1, 2, 3, 4, 5, 6, 7]
    .filter_map(months => {
      ticket = try (try Holdings { pass }.handed_in(months, prices, during)).pass
      "{ticket.last_day()} {ticket.fare.refund()}"
    })
    .join(", ")
}

test "a pass counts from its first day to its last" {
  objections = ["2027-03-31", "2027-04-01", "2027-09-30", "2027-10-01"].map(
    it => half_year.objection(date(it))
  )
  expect objections == [some(:not_begun), none, none, some(:ended)]
}

test "a bundle counts if it's valid, on sale, and has no more rides than a new one" {
  full = HeldBundle { first_day: date("2027-02-14"), rides_left: 11 }
  last_day = date("2027-05-13")
  expect full.objection(date("2027-02-13"), tariff) == some(:not_begun)
  expect full.objection(full.first_day, tariff) is none and full.objection(last_day, tariff) is none
  expect full.objection(date("2027-05-14"), tariff) == some(:ended)
  expect full.objection(last_day, Tariff { single: 480 }) == some(:not_sold)
  expect HeldBundle { ..full, rides_left: 12 }.objection(last_day, tariff) == some(:too_many_rides)
}

test "three months together are charged at the 3-month price, and the others at the 1-month price" {
  expect offers(half_year, tariff, period("2027-04-01", "2027-09-30"))
    == "2027-04-30 63140, 2027-05-31 48740, 2027-06-30 36500, 2027-07-31 22100, 2027-08-31 7700"
}

test "a day isn't offered if it's past, lacks a price, or would refund nothing" {
  summer = period("2027-05-31", "2027-09-30")
  expect offers(half_year, tariff, period("2027-08-01", "2027-09-30")) == "2027-08-31 7700"
  expect offers(half_year, Tariff { ..tariff, one_month: none }, summer) == "2027-06-30 36500"
  expect offers(half_year, Tariff { ..tariff, three_months: none }, summer) == "2027-05-31 48740"
  expect offers(HeldPass { ..half_year, paid: none }, tariff, summer) == ""
  expect offers(HeldPass { ..half_year, paid: 29_020 }, tariff, summer) == ""
  expect offers(HeldPass { ..half_year, paid: 29_021 }, tariff, summer) == "2027-05-31 1"
}

test "a pass's months are counted from its first day, even where one is too short" {
  pass = HeldPass { term: :three_months, first_day: date("2027-01-31"), paid: 99_000 }
  expect offers(pass, tariff, period("2027-01-31", "2027-04-30"))
    == "2027-02-28 84380, 2027-03-30 69980"
}

test "a pass that outlasts the period is kept, and she's told how far to plan if that matters" {
  held = Holdings { pass: half_year }
  short = period("2027-04-01", each("2027-04-29", "2027-09-29"))
  expect offers(half_year, tariff, short) == ""
  expect held.day_to_plan_through(tariff, short) == date("2027-09-30")
  expect held.day_to_plan_through(Tariff { single: 480 }, short) is none
  expect held.day_to_plan_through(tariff, period("2027-09-01", "2027-09-29")) is none
  expect held.day_to_plan_through(tariff, period("2027-04-01", "2027-09-30")) is none
}

test "the day to plan from is the first with a refund, from today to the eve of the plan" {
  (held, august) = (Holdings { pass: half_year }, period("2027-08-01", "2027-08-31"))
  expect held.day_to_plan_from(tariff, august, date("2027-01-01")) == date("2027-04-30")
  expect held.day_to_plan_from(tariff, august, date("2027-07-31")) == date("2027-07-31")
  expect held.day_to_plan_from(tariff, august, date("2027-08-01")) is none

  // Without a 1-month price, only the third month has a refund. By October the pass doesn't count.
  today = date("2027-04-01")
  expect held.day_to_plan_from(Tariff { ..tariff, one_month: none }, august, today)
    == date("2027-06-30")
  expect held.day_to_plan_from(tariff, period("2027-10-01", "2027-10-31"), today) is none
}

test "a ticket from either end of the calendar just isn't counted" {
  (first_day, spring) = (date(each("0001-01-01", "9999-12-31")), period("2027-04-01", "2027-06-30"))
  pass = HeldPass { ..half_year, first_day }
  held = Holdings { pass, bundle: HeldBundle { first_day, rides_left: 1 } }
  expect held.kept(tariff, spring) == Wallet {} and offers(pass, tariff, spring) == ""
  expect held.day_to_plan_through(tariff, spring) is none
  expect held.day_to_plan_from(tariff, spring, first_day) is none
}
