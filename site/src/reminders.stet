// What she has to do and when: buy a pass or a bundle, or let a pass lapse. Singles need no
// reminder.
import time { Date }
import ./diary { Stretch }
import ./fares { Fare, Ticket }
import ./wording

// `fare` is what to buy, or none at the start of a gap.
pub data Reminder { date: Date, text: Text, fare: Fare? }

pub fn list(tickets: [Ticket], stretches: [Stretch]) -> List<Reminder> {
  var found = List<Reminder>()
  for position, stretch in stretches {
    if position == 0 or stretch.term is not none { continue }
    found.push(Reminder {
      date: stretch.first,
      text: gap_text(stretches.get(position + 1)),
      fare: none,
    })
  }

  for ticket in tickets {
    if ticket.fare is :single(_) { continue }
    text = "Buy {wording.fare_name(ticket.fare)}"
    found.push(Reminder { date: ticket.first_day, text, fare: ticket.fare })
  }

  found.sorted_by(reminder => reminder.date)
}

fn gap_text(next: Stretch?) -> Text {
  pass = next else return "Don’t renew"
  "Leave a gap, and renew on {wording.day_and_month(pass.first)}"
}

// An iCalendar file (RFC 5545) with an all-day event for each reminder.
pub fn calendar_file(reminders: [Reminder], now: Moment) -> Text {
  stamp = time.format(now).replace("-", "").replace(":", "")[..15]
  var lines: List<Text> = [
    "BEGIN:VCALENDAR",
    "VERSION:2.0",
    "PRODID:-//Commuter Pass or Single Fares//EN",
  ]
  for position, reminder in reminders {
    date = "{reminder.date}".replace("-", "")
    lines.extend([
      "BEGIN:VEVENT",
      "UID:{date}-{position}-commuter-pass",
      "DTSTAMP:{stamp}Z",
      "DTSTART;VALUE=DATE:{date}",
      "SUMMARY:Commute: {reminder.text.replace(",", "\\,")}",
      "END:VEVENT",
    ])
  }

  lines.push("END:VCALENDAR")
  "{lines.join("\r\n")}\r\n"
}
