// The period to plan for, and the days on which she usually goes in.
import icons { Icon }
import time
import widgets/toasts
import ./schedule { Start, Weekday }
import ./state

pub view WeekForm() {
  live schedule = state.schedule

  <section class="panel form" aria-labelledby="week-title">
    <h2 id="week-title"><Icon name={icons.briefcase}/>"Your week"</h2>
    <fieldset class="weekdays">
      <legend>"Usual office days, each a round trip"</legend>
      for weekday in Weekday.all {
        goes_in = @schedule.office_days.has(weekday)
        <button
          aria-label={weekday.label}
          aria-pressed={goes_in}
          on.click={state.change(it => it.schedule.set_office_day(weekday, not goes_in))}
        >
          {weekday.label[..3]}
        </button>
      }
    </fieldset>
    <div class="pair">
      <StartField start={@schedule.start}/>
      <label>
        "For"
        <select value={@schedule.months} on.change={state.change(it => it.schedule.months = value)}>
          for months in 1..=12 {
            <option value={months}>{months.with_noun("month", "months")}</option>
          }
        </select>
      </label>
    </div>
    <small class="muted">"If you hold a pass now, plan from the day after it ends."</small>
  </section>
}

// A date is typed a piece at a time, and the page follows each valid date on the way. If the last
// one isn't valid, the date goes back to what it was before the typing began.
view StartField(start: Start) {
  var typed: time.Date? = start
  var before_typing = start

  task follow_saved_date {
    restart on start

    @typed = start
  }

  fn store(date: Start) { state.change(it => it.schedule.start = date) }

  fn valid_entry() -> Start? { Start.of(try @typed) }

  fn finish_typing() {
    if valid_entry() is not none { return }
    @typed = @before_typing
    store(@before_typing)
    toasts.show("Choose a date from 2022 to 2098.", kind: :warning)
  }

  <label>
    "Plan from"
    <input
      type="date"
      min="2022-01-01"
      max="2098-12-31"
      value={edit @typed}
      on.focus={@before_typing = start}
      on.change={if valid_entry() is some(date) { store(date) }}
      on.blur={finish_typing()}
    />
  </label>
}
