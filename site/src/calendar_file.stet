// The reminders as a file for a calendar app.
import time
import ./reminders { Reminder }

// An iCalendar file (RFC 5545) with an all-day event for each reminder.
pub fn write(reminders: [Reminder], now: Moment) -> Text {
  stamp = time.format(now).replace("-", "").replace(":", "")[..15]
  var lines: List<Text> = [
    "BEGIN:VCALENDAR",
    "VERSION:2.0",
    "PRODID:-//Commuter Pass or Single Fares//EN",
  ]
  for reminder in reminders {
    date = "{reminder.date}".replace("-", "")

    // A day has at most one reminder about a bundle and one about a pass. With these ids, a later
    // download replaces them in her calendar app.
    subject = if reminder.errand is :buy(:bundle(_)) { "bundle" } else { "pass" }
    lines.extend([
      "BEGIN:VEVENT",
      "UID:{date}-{subject}-commuter-pass",
      "DTSTAMP:{stamp}Z",
      "DTSTART;VALUE=DATE:{date}",
      "SUMMARY:Commute: {reminder.text().replace(",", "\\,")}",
      "END:VEVENT",
    ])
  }

  lines.push("END:VCALENDAR")
  "{lines.join("\r\n")}\r\n"
}
