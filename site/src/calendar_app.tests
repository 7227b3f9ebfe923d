// Reads the reminders file back, as a strict calendar app would.
import test_tabs { BrowserTab }
import time { Date }
import ./helpers { date }

pub data Event { id: Text, day: Date, text: Text }

pub fn events_in(file: Str) -> List<Event> {
  file.split_text("BEGIN:VEVENT\r\n").list()[1..].map(read_event)
}

// Downloads the reminders, which should give one more file.
pub fn download_events(tab: BrowserTab) -> List<Event> {
  earlier = tab.downloads().size
  tab.click("Download reminders")
  [file] = tab.downloads()[earlier..] else panic("there should be one new file")
  events_in(file.text())
}

fn read_event(event: Str) -> Event {
  [id, _, start, summary, "END:VEVENT", ..] =
    event.split_text("\r\n").list() else panic("an event should have four lines")
  digits = after("DTSTART;VALUE=DATE:", start)
  text = after("SUMMARY:Commute: ", summary)
  if text.replace("\\,", "").has(',') { panic("a comma isn't escaped in {text}") }
  Event {
    id: after("UID:", id),
    day: date("{digits[..4]}-{digits[4..6]}-{digits[6..]}"),
    text: text.replace("\\,", ","),
  }
}

fn after(prefix: Str, line: Str) -> Text {
  line.strip_prefix(prefix) else panic("{line} should begin with {prefix}")
}
