import ./helpers { date }
import ./schedule { Schedule, Spell, Weekday }

// June 2027 has no holidays. It has 22 weekdays, of which 5 are Tuesdays.
fn june(office_days: List<Weekday>) -> Choices {
  choices(Schedule { start: date("2027-06-01"), months: 1, office_days }.days())
}

fn all_outcomes(options: Choices, tariff: Tariff) -> List<Outcome> {
  var done = List<Outcome>()
  while options.next_after(done) is some(extra_days) {
    done.push(options.outcome(extra_days, tariff))
  }

  done
}

test "the answer changes with the first day that makes a pass cheaper than singles" {
  outcomes = all_outcomes(june([:tuesday]), Tariff { single: 100, one_month: 1500 })
  expect outcomes.map(it => it.extra_days) == List.filled_by(23, step => step - 5)
  change = change_above(outcomes, :no_pass) else panic("a pass pays in the end")
  expect (change.extra_trips, change.total, change.singles) == (6, 1500, 1600)
  expect renewal_point(outcomes) == change and change_below(outcomes, :no_pass) is none
}

test "someone who renews now is told how many trips she could drop" {
  outcomes = all_outcomes(june([:tuesday]), Tariff { single: 100, one_month: 500 })
  expect change_below(outcomes, :always_renew(:one_month))?.extra_trips == -6
  expect renewal_point(outcomes)?.extra_trips == 0
}

test "weekends are only added once the weekdays have run out, and only until renewing wins" {
  outcomes = all_outcomes(june([:tuesday]), Tariff { single: 100, one_month: 4700 })
  expect outcomes.last()?.extra_days == 19 and renewal_point(outcomes)?.extra_days == 19
  expect june([:tuesday]).to_add[..17].all(position => position % 7 is not 4 | 5)
}

test "a pass that never pays is tried with a trip on every day" {
  outcomes = all_outcomes(june([]), Tariff { single: 100, one_month: 6000 })
  expect outcomes.size == 31 and change_above(outcomes, :no_pass) is none
}

test "dropping a one-way day takes away one trip" {
  var only_one = Schedule { start: date("2027-06-01"), months: 1 }
  only_one.set_trips(date("2027-06-09"), 1)
  expect choices(only_one.days()).outcome(-1, Tariff { single: 100 }).extra_trips == -1
}

test "extra days are spread over the whole year" {
  year = choices(Schedule { start: date("2027-01-01"), office_days: [:monday] }.days())
  count = each(8, 20, 48, 100)
  for quarter in 0..4 {
    added =
      year.to_add[..count].count(position => (year.days[position].date.month - 1) / 3 == quarter)
    expect (added - count / 4).abs() <= 1 + count / 25
  }
}

test "someone who goes in every weekday is still told when trips in her time off would matter" {
  away = Spell {
    name: "Leave",
    kind: :time_off,
    first: date("2027-05-01"),
    last: date("2027-05-31"),
  }

  office_days = Weekday.all[..5].list()
  options =
    choices(Schedule { start: date("2027-05-01"), months: 2, office_days, spells: [away] }.days())
  outcomes = all_outcomes(options, Tariff { single: 100, one_month: 1500 })
  expect options.free_weekdays == 0 and renewal_point(outcomes)?.extra_days == 0
  expect change_above(outcomes, :always_renew(:one_month))?.verdict == :passes([:one_month])
}
