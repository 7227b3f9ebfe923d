import ./helpers { date }

test "a reminder is an all-day event, with its comma escaped" {
  gap = Reminder { date: date("2027-05-05"), text: "Leave a gap, and renew on 1 Jun", fare: none }
  now = time.parse("2027-01-09T02:03:04.567Z") else panic("it's a moment")
  expect calendar_file([gap], now).split_text("\r\n").list() == [
    "BEGIN:VCALENDAR",
    "VERSION:2.0",
    "PRODID:-//Commuter Pass or Single Fares//EN",
    "BEGIN:VEVENT",
    "UID:20270505-0-commuter-pass",
    "DTSTAMP:20270109T020304Z",
    "DTSTART;VALUE=DATE:20270505",
    "SUMMARY:Commute: Leave a gap\\, and renew on 1 Jun",
    "END:VEVENT",
    "END:VCALENDAR",
    "",
  ]
}
