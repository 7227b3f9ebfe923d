import ./fares { Tariff }
import ./helpers { date }
import ./schedule { Schedule }

test "dropping a one-way day takes away one trip" {
  var only_one = Schedule { start: date("2027-06-01"), months: 1 }
  only_one.set_trips(date("2027-06-09"), 1)
  situation = Situation { tariff: Tariff { single: 100 } }
  expect choices(only_one.days()).outcome(-1, situation).extra_trips == -1
}

test "extra days are spread over the whole year" {
  year = choices(Schedule { start: date("2027-01-01"), office_days: [:monday] }.days())
  count = each(8, 20, 48, 100)
  for quarter in 0..4 {
    added =
      year.to_add[..count].count(position => (year.days[position].date.month - 1) / 3 == quarter)
    expect (added - count / 4).abs() <= 1 + count / 25
  }
}
