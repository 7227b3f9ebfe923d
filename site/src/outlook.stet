// Works out the what-ifs in the background, since each of a few hundred takes a whole search.
import ./state
import ./tipping_points { Outlook, Survey }

// This is the last one that was finished, so it's behind the forms while `is_stale`.
pub var latest: Outlook? = none
pub var is_stale = true

const pause_for_typing = 150ms
const time_between_draws = 12ms

task keep_up {
  restart on state.days, state.tariff

  @is_stale = true
  await sleep(pause_for_typing)
  var survey = Survey(state.days, state.tariff), last_break = Clock.monotonic()
  loop {
    if survey.advance() is some(found) {
      @latest = found
      @is_stale = false
      return
    }

    if Clock.monotonic() - last_break > time_between_draws {
      await sleep(1ms)
      last_break = Clock.monotonic()
    }
  }
}
