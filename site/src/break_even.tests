import time { Date }
import ./commute { Commute }
import ./diary
import ./drawn
import ./helpers { advice_for }
import ./model
import ./reminders
import ./schedule

test "a saving is used up by the trip that reaches it" {
  expect singles_to_reach(960, 480) == 2 and singles_to_reach(961, 480) == 3
}

test "surprise trips are counted just when they could use up the saving, and fewer never do" (
  _seed: u32,
) {
  // Few plans are without a gap unless she goes in every day.
  var saved = drawn.commute(7)
  if each(false, true) { saved.schedule.office_days = schedule.Weekday.all.list() }
  (days, advice) = (saved.schedule.days(), advice_for(saved))
  trips = schedule.trips_in(days)
  entries = diary.entries(days, advice.plan)
  to_do =
    reminders.list(advice.plan.tickets, diary.stretches(entries)).map(it => (it.date, it.text()))
  renewing = advice.renewal?.plan.total else 0

  // On any day from her first trip to her last, someone who always renews would ride for nothing.
  var can_use_up = false
  for day in days {
    if trips.is_empty() or not (trips[0] <= day.date <= trips[trips.size - 1]) { continue }
    if surprise_trips(advice) is some(fewest) {
      expect cost_with(to_do, trips, day.date, fewest - 1, saved) < renewing
    }

    if cost_with(to_do, trips, day.date, 100, saved) > advice.plan.total { can_use_up = true }
  }

  expect (surprise_trips(advice) is not none) == (can_use_up and advice.plan.total < renewing)
}

fn cost_with(to_do: [(Date, Text)], trips: [Date], day: Date, extra: Int, saved: Commute) -> Int {
  model.cost_of_following(to_do, (trips + List.filled(extra, day)).sorted(), saved)
}
