import ./fares { Tariff }
import ./helpers { date }
import ./schedule { Schedule, Spell, Weekday }

// June 2027 has no holidays. It has 22 weekdays, of which 5 are Tuesdays.
fn days_of_june(office_days: List<Weekday>) -> Days {
  Schedule { start: date("2027-06-01"), months: 1, office_days }.days()
}

fn outlook_for(days: Days, tariff: Tariff) -> Outlook {
  var survey = Survey(days, Situation { tariff })
  loop {
    if survey.advance() is some(found) { return found }
  }
}

test "the answer changes with the first day that makes a pass cheaper than singles" {
  found = outlook_for(days_of_june([:tuesday]), Tariff { single: 100, one_month: 1500 })
  expect found.outcomes.map(it => it.extra_days) == List.filled_by(23, step => step - 5)
  expect found.at(0).gist.verdict == :no_pass
  change = found.change_above() else panic("a pass pays in the end")
  expect (change.extra_trips, change.gist.total, change.singles) == (6, 1500, 1600)
  expect found.renewal_point() == change and found.change_below() is none
}

test "someone who renews now is told how many trips she could drop" {
  found = outlook_for(days_of_june([:tuesday]), Tariff { single: 100, one_month: 500 })
  expect found.at(0).gist.verdict == :always_renew(:one_month)
  expect found.change_below()?.extra_trips == -6
  expect found.renewal_point()?.extra_trips == 0
}

test "weekends are only added once the weekdays have run out, and only until renewing wins" {
  found = outlook_for(days_of_june([:tuesday]), Tariff { single: 100, one_month: 4700 })
  expect found.outcomes.last()?.extra_days == 19 and found.renewal_point()?.extra_days == 19
  expect found.choices.to_add[..17].all(position => position % 7 is not 4 | 5)
}

test "a pass that never pays is tried with a trip on every day" {
  found = outlook_for(days_of_june([]), Tariff { single: 100, one_month: 6000 })
  expect found.at(0).gist.verdict == :no_pass
  expect found.outcomes.size == 31 and found.change_above() is none
}

test "someone who goes in every weekday is still told when trips in her time off would matter" {
  away = Spell {
    name: "Leave",
    kind: :time_off,
    first: date("2027-05-01"),
    last: date("2027-05-31"),
  }

  office_days = Weekday.all[..5].list()
  days = Schedule { start: date("2027-05-01"), months: 2, office_days, spells: [away] }.days()
  found = outlook_for(days, Tariff { single: 100, one_month: 1500 })
  expect found.choices.free_weekdays == 0 and found.at(0).gist.verdict == :passes([:one_month])
  change = found.change_above() else panic("a pass pays in the end")
  expect change.gist.verdict == :always_renew(:one_month) and found.renewal_point() == change

  // Eight days in May cost more than a pass. The 31st is free, as June's pass can start on it.
  expect found.choices.to_add[..change.extra_days].count(position => position < 30) == 8
}
