import ./diary
import ./drawn
import ./fares { Bundle }
import ./helpers { date, trips_on }
import ./model
import ./reminders

const tariff = Tariff { single: 100, one_month: 250, three_months: 700 }
const april = ["2027-04-01", "2027-04-01", "2027-04-30"].list()
const may = ["2027-05-01", "2027-05-01", "2027-05-31"].list()
const june = ["2027-06-01", "2027-06-01", "2027-06-30"].list()
const spring = Period { first: date("2027-04-01"), last: date("2027-06-30") }

test "a quiet month is left as a gap between two passes" {
  advice = advise(trips_on(april + ["2027-05-15"] + june), tariff, spring)
  expect advice.verdict == :passes([:one_month, :one_month])
  expect (advice.plan.total, advice.singles.total, advice.saving()) == (600, 700, some(100))
}

test "the cheapest pass is renewed when every month is busy" {
  advice = advise(trips_on(april + may + june), tariff, spring)
  expect advice.verdict == :always_renew(:three_months)
  expect advice.plan.total == 700 and advice.saving() == 0
}

test "singles win a tie with a pass or a bundle" {
  bundle = Bundle { price: 300, rides: 3, months: 1 }
  advice = advise(trips_on(april), Tariff { single: 100, bundle, one_month: 300 }, spring)
  expect advice.verdict == :no_pass and advice.plan.tickets.size == 3
}

test "always renewing wins a tie with a plan that has gaps" {
  advice =
    advise(trips_on(april + ["2027-05-15"] + june), Tariff { ..tariff, three_months: 600 }, spring)
  expect advice.verdict == :always_renew(:three_months)
}

test "she's told to keep renewing just when a pass on every day of the period is cheapest" (
  _seed: u32,
) {
  saved = drawn.commute(6)
  (week, prices) = (saved.schedule, saved.prices.tariff())
  advice = advise(schedule.trips_in(week.days()), prices, schedule.period_of(week.days()))
  without_a_gap = model.cheapest_renewal(week.start, week.last_day(), prices)
  expect (advice.verdict is :always_renew(_))
    == (without_a_gap == advice.plan.total and advice.plan.total < advice.singles.total)
}

test "there's no saving to report when no pass is on sale" {
  expect advise(trips_on(april), Tariff { single: 100 }, spring).saving() is none
}

test "no trips need no pass" { expect advise([], tariff, spring).verdict == :no_pass }

test "a saving is used up by the trip that reaches it" {
  expect singles_to_reach(960, 480) == 2 and singles_to_reach(961, 480) == 3
}

test "surprise trips are counted just when they could use up the saving, and fewer never do" (
  _seed: u32,
) {
  // Few plans are without a gap unless she goes in every day.
  var saved = drawn.commute(7)
  if each(false, true) { saved.schedule.office_days = schedule.Weekday.all.list() }
  (days, prices) = (saved.schedule.days(), saved.prices.tariff())
  trips = schedule.trips_in(days)
  advice = advise(trips, prices, schedule.period_of(days))
  entries = diary.entries(days, advice.plan)
  to_do =
    reminders.list(advice.plan.tickets, diary.stretches(entries)).map(it => (it.date, it.text))
  renewing = advice.renewal?.plan.total else 0

  // On any day from her first trip to her last, someone who always renews would ride for nothing.
  var can_use_up = false
  for day in days {
    if trips.is_empty() or not (trips[0] <= day.date <= trips[trips.size - 1]) { continue }
    if advice.surprise_trips() is some(fewest) {
      expect cost_with(to_do, trips, day.date, fewest - 1, prices) < renewing
    }

    if cost_with(to_do, trips, day.date, 100, prices) > advice.plan.total { can_use_up = true }
  }

  expect (advice.surprise_trips() is not none) == (can_use_up and advice.plan.total < renewing)
}

fn cost_with(to_do: [(Date, Text)], trips: [Date], day: Date, extra: Int, prices: Tariff) -> Int {
  model.cost_of_following(to_do, (trips + List.filled(extra, day)).sorted(), prices)
}
