// The period to plan for, and the days on which she usually goes in.
import icons { Icon }
import time
import widgets/toasts
import ./schedule { Start, Weekday }
import ./state

pub view WeekForm() {
  live schedule = state.schedule

  <section class="panel form" aria-labelledby="week-title">
    <h2 id="week-title"><Icon name={icons.briefcase}/>"Your week"</h2>
    <fieldset class="weekdays">
      <legend>"Usual office days, each a round trip"</legend>
      for weekday in Weekday.all {
        goes_in = @schedule.office_days.has(weekday)
        <button
          aria-label={weekday.label}
          aria-pressed={goes_in}
          on.click={state.change(it => it.schedule.set_office_day(weekday, not goes_in))}
        >
          {weekday.label[..3]}
        </button>
      }
    </fieldset>
    <div class="pair">
      <StartField start={@schedule.start}/>
      <label>
        "For"
        <select value={@schedule.months} on.change={state.change(it => it.schedule.months = value)}>
          for months in 1..=12 {
            <option value={months}>{months.with_noun("month", "months")}</option>
          }
        </select>
      </label>
    </div>
  </section>
}

// A date is typed a piece at a time, and passes through years such as 0020. While it isn't valid,
// the start is what it was before the typing.
view StartField(start: Start) {
  var typed: time.Date? = start
  var has_focus = false

  task follow_saved_date {
    run while not @has_focus
    restart on start

    @typed = start
  }

  fn valid_entry() -> Start? { Start.of(try @typed) }

  fn enter() {
    @has_focus = true
    state.begin_typing()
  }

  fn store() {
    date = valid_entry() else return state.take_back_typing()
    state.change(it => it.schedule.start = date)
  }

  fn leave() {
    if valid_entry() is none {
      toasts.show("Choose a date from 2022 to 2098.", kind: :warning)
    }

    @has_focus = false
    state.end_typing()
  }

  <label>
    "Plan from"
    <input
      type="date"
      min="2022-01-01"
      max="2098-12-31"
      value={edit @typed}
      on.focus={enter()}
      on.change={store()}
      on.blur={leave()}
    />
  </label>
}
