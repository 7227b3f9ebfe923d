import ./calendar_app { Event, events_in }
import ./commute { Commute }
import ./diary
import ./drawn
import ./helpers { advice_for, date }
import ./model
import ./schedule

test "a reminder is an all-day event, with its comma escaped" {
  gap = Reminder { date: date("2027-05-05"), errand: :leave_gap(date("2027-06-01")) }
  now = time.parse("2027-01-09T02:03:04.567Z") else panic("it's a moment")
  expect write([gap], now).split_text("\r\n").list() == [
    "BEGIN:VCALENDAR",
    "VERSION:2.0",
    "PRODID:-//Commuter Pass or Single Fares//EN",
    "BEGIN:VEVENT",
    "UID:20270505-pass-commuter-pass",
    "DTSTAMP:20270109T020304Z",
    "DTSTART;VALUE=DATE:20270505",
    "SUMMARY:Commute: Leave a gap\\, and renew on 1 Jun",
    "END:VEVENT",
    "END:VCALENDAR",
    "",
  ]
}

fn file_for(saved: Commute) -> Text {
  (days, best) = (saved.schedule.days(), advice_for(saved).plan)
  write(reminders.list(best.tickets, diary.stretches(diary.entries(days, best))), Clock.now())
}

test "someone who does just what the calendar file says pays the plan's total" (_seed: u32) {
  saved = drawn.commute(12)
  best = advice_for(saved).plan
  file = file_for(saved)
  events = events_in(file)
  expect model.cost_of_following(events.map(it => (it.day, it.text)), best.trips, saved)
    == best.total

  // A calendar app keeps one event for each id, and RFC 5545 limits a line to 75 bytes.
  expect Set.of(events.map(it => it.id)).size == events.size
  expect file.split_text("\r\n").list().all(line => line.size <= 75)
}

test "after importing a changed plan, no day says the same thing twice, or two things about a pass" (
  _seed: u32,
  weekday: schedule.Weekday,
) {
  var saved = drawn.commute(6)
  before = events_in(file_for(saved))
  saved.schedule.set_office_day(weekday, not saved.schedule.office_days.has(weekday))
  after = events_in(file_for(saved))

  var imported = Map<Text, Event>()
  for event in before + after { imported[event.id] = event }

  for event in after {
    is_bundle = event.text.ends_with("bundle")
    alike = imported.values()
      .filter(it => it.day == event.day and it.text.ends_with("bundle") == is_bundle)
    expect alike == [event]
  }
}
