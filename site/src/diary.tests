import ./commute
import ./drawn
import ./helpers { advice_for, date }
import ./schedule { Weekday }

test "the calendar shows each trip and each ticket once" (office_days: List<Weekday>, offset: u8) {
  var saved = commute.example(date("2027-03-15"))
  saved.schedule.office_days = office_days
  saved.schedule.start = date("2027-04-01").plus_days(offset) else panic("too late")
  expect_a_true_calendar(saved)
}

test "it does so for any prices, spells and period" (_seed: u32) {
  expect_a_true_calendar(drawn.commute(12))
}

fn expect_a_true_calendar(saved: commute.Commute) {
  (days, best) = (saved.schedule.days(), advice_for(saved).plan)
  diary = entries(days, best)
  expect diary.all(entry => entry.rides.size == entry.day.trips)
  expect diary.flat_map(entry => entry.bought) == best.bought()

  // No trip is paid for in another way while she holds a pass.
  expect diary.all(entry => entry.rides.all(fare => fare.term() == entry.pass?.fare.term()))
  runs = stretches(diary)
  expect (runs.sum(it => it.days), runs.sum(it => it.trips)) == (days.size, best.trips.size)
  expect months(diary).flat_map(month => month.entries) == diary
}
