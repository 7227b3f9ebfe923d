// The plan, month by month.
import icons { Icon }
import time { Date }
import ./calendar_day { CalendarDay, id_of }
import ./colors
import ./diary { Month }
import ./pin
import ./reminders { Errand }
import ./schedule { TripCount, Weekday, round_trip }
import ./state
import ./tips
import ./wording

// How many trips a click gives to a day.
var brush: TripCount = round_trip

// The Tab key stops at one day only, and the arrows move on from there.
var last_focused: Date? = none

live tab_stop = if @last_focused is some(date) and is_shown(date) {
  date
} else {
  state.schedule.start
}

fn is_shown(date: Date) -> Bool { state.schedule.start <= date <= state.schedule.last_day() }

table days_to_move(key: Str) -> Int? {
  "ArrowLeft"  => -1
  "ArrowRight" => 1
  "ArrowUp"    => -7
  "ArrowDown"  => 7
  else         => none
}

fn move_focus(from: Date, days: Int) {
  if from.plus_days(days) is some(date) and is_shown(date) { Window.focus(id_of(date)) }

  tips.restore()
}

fn toggle(date: Date) {
  trips = @brush
  state.change(it => it.schedule.toggle(date, trips))
}

pub view Calendar() {
  live months = diary.months(state.entries)

  <section id="calendar" class="panel" aria-labelledby="calendar-title">
    <header>
      <h2 id="calendar-title"><Icon name={icons.calendar_days}/>"What to buy, and when"</h2>
      <div class="brush">
        <span id="brush-label">"Click a day to add or remove a"</span>
        <div class="segmented" role="group" aria-labelledby="brush-label">
          <button aria-pressed={@brush == round_trip} on.click={@brush = round_trip}>
            "Round trip"
          </button>
          <button aria-pressed={@brush == 1} on.click={@brush = 1}>"One-way trip"</button>
        </div>
      </div>
    </header>
    <Legend/>
    <div class="months">
      for month in @months { <MonthCard month={month}/> }
    </div>
  </section>
}

view Legend() {
  <ul class="legend" aria-label="Legend">
    for fare in state.tariff.fares() key colors.of_fare(fare) {
      <li class={colors.of_fare(fare)}><i class="swatch"></i>{wording.fare_name(fare)}</li>
    }
    for position, ticket in state.best.plan.wallet.tickets() key position {
      <li class={colors.of_fare(ticket.fare)}>
        <i class="swatch held"></i>
        "{wording.fare_name(ticket.fare)}, {wording.yen(ticket.fare.price())}"
      </li>
    }
    <li><i class="swatch away"></i>"holiday or time off"</li>
    if not state.schedule.changes.is_empty() {
      <li><i class="swatch by-hand"></i>"changed by you"</li>
    }
    <li>"Each dot is a trip."</li>
  </ul>
}

view MonthCard(month: Month) {
  title = "{wording.month_name(month.first)} {month.first.year}"

  <section class="month" aria-label={title}>
    <h3>{title}</h3>
    <div class="days">
      for weekday in Weekday.all {
        <span class="weekday" aria-hidden="true">{weekday.label[..1]}</span>
      }
      for entry in month.entries key entry.day.date {
        date = entry.day.date
        <CalendarDay
          entry={entry}
          tabindex={if date == @tab_stop { 0 } else { -1 }}
          on.focus={@last_focused = date}
          on.click={
            // A key's click has no pointer to stay under.
            if event.click_count > 0 { pin.hold(id_of(date)) }
            toggle(date)
          }
          on.keydown={
            days = days_to_move(event.key) else return
            event.prevent_default()
            move_focus(date, days)
          }
        />
      }
    </div>
    <ul class="notes">
      for position, note in state.to_do key position {
        if note.date.year_month() != month.first.year_month() { continue }
        <li class={look_of(note.errand)}><b>{note.date.day}</b>" {note.text()}"</li>
      }
    </ul>
  </section>
}

fn look_of(errand: Errand) -> Literal {
  match errand {
    :buy(fare) => colors.of_fare(fare)
    :hand_in => "hand-in"
    :leave_gap(_) => "gap"
  }
}
