// The plan, month by month.
import icons { Icon }
import time
import ./calendar_day { CalendarDay }
import ./colors
import ./diary { Month, Stretch }
import ./schedule { Weekday }
import ./state
import ./wording

pub view Calendar() {
  live months = diary.months(state.entries)

  <section class="panel" aria-labelledby="calendar-title">
    <h2 id="calendar-title"><Icon name={icons.calendar_days}/>"What to buy, and when"</h2>
    <Legend/>
    <div class="months">
      for month in @months { <MonthCard month={month}/> }
    </div>
  </section>
}

view Legend() {
  <ul class="legend" aria-label="Legend">
    for fare in state.tariff.fares() key colors.of_fare(fare) {
      <li class={colors.of_fare(fare)}><i class="swatch"></i>{wording.fare_name(fare)}</li>
    }
    <li><i class="swatch away"></i>"holiday or time off"</li>
    <li>"Each dot is a trip."</li>
  </ul>
}

view MonthCard(month: Month) {
  title = "{wording.month_name(month.first)} {month.first.year}"

  <section class="month" aria-label={title}>
    <h3>{title}</h3>
    <div class="days">
      for weekday in Weekday.all {
        <span class="weekday" aria-hidden="true">{weekday.label[..1]}</span>
      }
      for entry in month.entries key entry.day.date { <CalendarDay entry={entry}/> }
    </div>
    <ul class="notes">
      for position, note in notes(month, state.stretches) key position {
        <li class={note.color}><b>{note.date.day}</b>" {note.text}"</li>
      }
    </ul>
  </section>
}

data Note { date: time.Date, text: Text, color: Literal }

// Says what to buy in a month, and when not to renew. Singles are left to their dots.
fn notes(month: Month, stretches: [Stretch]) -> List<Note> {
  var found = List<Note>()
  for entry in month.entries {
    date = entry.day.date
    if stretches.find_where(it => it.first == date and it.term is none) is some(position)
        and position > 0 {
      found.push(Note { date, text: gap_note(stretches, position), color: "gap" })
    }

    for ticket in entry.bought {
      if ticket.fare is :single(_) { continue }
      found.push(Note {
        date,
        text: "Buy {wording.fare_name(ticket.fare)}",
        color: colors.of_fare(ticket.fare),
      })
    }
  }

  found
}

fn gap_note(stretches: [Stretch], gap: Size) -> Text {
  next = stretches.get(gap + 1) else return "Don’t renew"
  "Leave a gap, and renew on {wording.day_and_month(next.first)}"
}
