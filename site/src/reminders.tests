import ./fares { Bundle }
import ./helpers { date }

test "a reminder is an all-day event, with its comma escaped" {
  gap = Reminder { date: date("2027-05-05"), text: "Leave a gap, and renew on 1 Jun", fare: none }
  now = time.parse("2027-01-09T02:03:04.567Z") else panic("it's a moment")
  expect calendar_file([gap], now).split_text("\r\n").list() == [
    "BEGIN:VCALENDAR",
    "VERSION:2.0",
    "PRODID:-//Commuter Pass or Single Fares//EN",
    "BEGIN:VEVENT",
    "UID:20270505-0-commuter-pass",
    "DTSTAMP:20270109T020304Z",
    "DTSTART;VALUE=DATE:20270505",
    "SUMMARY:Commute: Leave a gap\\, and renew on 1 Jun",
    "END:VEVENT",
    "END:VCALENDAR",
    "",
  ]
}

test "reminders are in date order, with a gap before what's bought in it" {
  (april, may) = (date("2027-04-01"), date("2027-05-01"))
  tickets = [
    Ticket { fare: :pass(:one_month, 2500), first_day: april },
    Ticket { fare: :bundle(Bundle { price: 900, rides: 10, months: 2 }), first_day: may },
  ]
  runs = [
    Stretch { first: april, last: date("2027-04-30"), days: 30, trips: 40, term: :one_month },
    Stretch { first: may, last: date("2027-05-31"), days: 31, trips: 10, term: none },
  ]
  expect list(tickets, runs).map(it => it.text)
    == ["Buy 1-month pass", "Don’t renew", "Buy 10-ride bundle"]
}
