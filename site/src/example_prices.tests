// Commutes at the example's prices: a ¥480 single, 11 rides for ¥4,800 that last 3 months, and
// passes at ¥14,400, ¥41,040 and ¥77,760.
import ./commute { Commute, Prices }
import ./fares { Price }
import ./helpers { date, with_pass }
import ./holdings { HeldBundle }
import ./schedule { Schedule, Weekday }

// A plain week with no spells, and the prices entered as her own.
pub fn plain_week(start: Str, months: Int, office_days: List<Weekday>) -> Commute {
  Commute {
    schedule: Schedule { start: date(start), months, office_days },
    prices: Prices { ..commute.example(date(start)).prices, made_up: Set() },
  }
}

pub fn four_days(start: Str, months: Int) -> Commute {
  plain_week(start, months, Weekday.all[..4].list())
}

// The example's days and spells, for the second half of its year.
pub fn autumn() -> Commute {
  var saved = commute.example(date("2027-03-15"))
  (saved.schedule.start, saved.schedule.months) = (date("2027-10-01"), 6)
  saved
}

// Two days a week don't pay for the 6-month pass that she has had since 1 April.
pub fn underused_pass() -> Commute {
  with_pass(plain_week("2027-05-10", 6, [:tuesday, :thursday]), :six_months, "2027-04-01", 77_760)
}

// Handing her pass in on 30 April ties with keeping it if she paid ¥35,740.
pub fn close_call(paid: Price) -> Commute {
  week = plain_week("2027-04-01", 3, [:monday, :tuesday, :thursday])
  with_pass(week, :three_months, "2027-04-01", paid)
}

// She has a pass for April, and 9 rides that expire on 13 May.
pub fn pass_and_rides() -> Commute {
  week = plain_week("2027-04-01", 2, [:tuesday, :thursday])
  var saved = with_pass(week, :one_month, "2027-04-01", none)
  saved.held.bundle = HeldBundle { first_day: date("2027-02-14"), rides_left: 9 }
  saved
}

// She has a pass for April, and goes in every weekday until the end of October.
pub fn full_time() -> Commute {
  week = plain_week("2027-04-01", 7, Weekday.all[..5].list())
  with_pass(week, :one_month, "2027-04-01", 14_400)
}

// Three passes, a bundle and five singles cost ¥77,040, which is ¥720 less than a 6-month pass.
pub fn small_saving() -> Commute { four_days("2027-05-01", 6) }
