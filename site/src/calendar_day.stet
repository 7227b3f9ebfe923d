// One day of the calendar.
import time { Date }
import ./colors
import ./diary { Entry }
import ./fares { Fare }
import ./schedule { Day }
import ./wording

pub fn id_of(date: Date) -> HtmlName { "day-{date.day_number()}" }

pub view CalendarDay(entry: Entry, ...button) {
  date = entry.day.date
  description = describe(entry)
  purchase = entry.bought.last_where(ticket => ticket.fare is not :single(_))

  <button
    class="day plain {colors.of_pass(entry.pass?.fare.term())}"
    class.travels={entry.day.trips > 0}
    class.pass-starts={entry.pass?.first_day == date}
    class.pass-ends={entry.pass?.last_day() == date}
    class.held={entry.pass?.fare.is_held() == true}
    class.by-hand={entry.day.reason is :by_hand}
    class.away={entry.day.reason is :holiday(_) | :time_off(_)}
    style.grid-column={date.weekday()}
    data-date="{date}"
    data-tip={description}
    aria-label={description}
    id={id_of(date)}
    ...
  >
    if purchase is some(ticket) {
      <span class="date purchase {colors.of_fare(ticket.fare)}">{date.day}</span>
    } else {
      <span class="date" class.hand-in={entry.is_day_to_hand_in()}>{date.day}</span>
    }
    <span class="rides">
      for position, fare in entry.rides key position {
        <i class={colors.of_fare(fare)} class.held={fare.is_held()}></i>
      }
    </span>
  </button>
}

// As in "Tue 6 Apr 2027. Buy 10-ride bundle. 2 trips by bundle."
fn describe(entry: Entry) -> Text {
  var sentences: List<Text> = [wording.full_date(entry.day.date)]
  if why(entry.day) is some(reason) { sentences.push(reason) }
  for ticket in entry.held { sentences.push(wording.held_ticket(ticket)) }

  for ticket in entry.bought {
    if ticket.fare is :single(_) { continue }
    sentences.push(
      "Buy {wording.fare_name(ticket.fare)}, good through {wording.day_and_month(ticket.last_day())}"
    )
  }

  sentences.push(describe_rides(entry.rides))
  if entry.is_day_to_hand_in() and entry.pass is some(pass) {
    sentences.push("{wording.hand_in}, for {wording.yen(pass.fare.refund())} back")
  }

  "{sentences.join(". ")}."
}

fn why(day: Day) -> Text? {
  match day.reason {
    :usual_week => none
    :by_hand => "Changed by you"
    :busy(name) | :holiday(name) | :time_off(name) => name
  }
}

fn describe_rides(rides: [Fare]) -> Text {
  first = rides.first() else return "No trips"
  if rides.all(fare => fare == first) {
    return "{rides.size.with_noun("trip", "trips")} by {wording.fare_name(first)}"
  }

  wording.joined(rides.map(fare => "1 trip by {wording.fare_name(fare)}"))
}
