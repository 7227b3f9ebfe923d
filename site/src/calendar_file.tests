import time { Date }
import ./commute { Commute }
import ./diary
import ./drawn
import ./helpers { advice_for, date }
import ./model
import ./schedule

test "a reminder is an all-day event, with its comma escaped" {
  gap = Reminder { date: date("2027-05-05"), errand: :leave_gap(date("2027-06-01")) }
  now = time.parse("2027-01-09T02:03:04.567Z") else panic("it's a moment")
  expect write([gap], now).split_text("\r\n").list() == [
    "BEGIN:VCALENDAR",
    "VERSION:2.0",
    "PRODID:-//Commuter Pass or Single Fares//EN",
    "BEGIN:VEVENT",
    "UID:20270505-pass-commuter-pass",
    "DTSTAMP:20270109T020304Z",
    "DTSTART;VALUE=DATE:20270505",
    "SUMMARY:Commute: Leave a gap\\, and renew on 1 Jun",
    "END:VEVENT",
    "END:VCALENDAR",
    "",
  ]
}

// Reads back the day and the words of each event in a calendar file.
fn events(file: Str) -> List<(Date, Text)> {
  lines = file.split_text("\r\n").list()
  days = lines.filter_map(line => {
    digits = try line.strip_prefix("DTSTART;VALUE=DATE:")
    date("{digits[..4]}-{digits[4..6]}-{digits[6..]}")
  })

  words = lines.filter_map(line => (try line.strip_prefix("SUMMARY:Commute: ")).replace("\\,", ","))
  List.filled_by(days.size, position => (days[position], words[position]))
}

fn file_for(saved: Commute) -> Text {
  (days, best) = (saved.schedule.days(), advice_for(saved).plan)
  write(reminders.list(best.tickets, diary.stretches(diary.entries(days, best))), Clock.now())
}

test "someone who does just what the calendar file says pays the plan's total" (_seed: u32) {
  saved = drawn.commute(12)
  best = advice_for(saved).plan
  file = file_for(saved)
  expect model.cost_of_following(events(file), best.trips, saved) == best.total

  // A calendar app keeps one event for each id, and RFC 5545 limits a line to 75 bytes.
  ids = file.split_text("\r\n").list().filter(line => line.starts_with("UID:"))
  expect Set.of(ids).size == events(file).size
  expect file.split_text("\r\n").list().all(line => line.size <= 75)
}

test "after importing a changed plan, no day says the same thing twice, or two things about a pass" (
  _seed: u32,
  weekday: schedule.Weekday,
) {
  var saved = drawn.commute(6)
  before = file_for(saved)
  saved.schedule.set_office_day(weekday, not saved.schedule.office_days.has(weekday))
  after = file_for(saved)

  var calendar_app = Map<Text, (Date, Text)>()
  for file in [before, after] {
    ids = file.lines().filter(line => line.starts_with("UID:"))
    for position, event in events(file) { calendar_app[ids[position]] = event }
  }

  for (day, text) in events(after) {
    alike = calendar_app.values()
      .filter(it => it.0 == day and it.1.ends_with("bundle") == text.ends_with("bundle"))
    expect alike == [(day, text)]
  }
}
