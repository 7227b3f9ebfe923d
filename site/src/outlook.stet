// Works out the what-ifs in the background, since each of a few hundred takes a whole search.
import ./one_day { Finding, Trial }
import ./state
import ./tipping_points { Outlook, Survey }

// This is the last one that was finished, so it's behind the forms while `is_stale`.
pub var latest: Outlook? = none
pub var is_stale = true

// This is never behind the forms. It's none until their days have been tried.
pub var finding: Finding? = none

const pause_for_typing = 150ms
const time_between_draws = 12ms

task keep_up {
  restart on state.days, state.situation

  (@is_stale, @finding) = (true, none)
  await sleep(pause_for_typing)
  var survey = Survey(state.days, state.situation)
  @latest = await finish(() => survey.advance())
  @is_stale = false

  // The evenly spread figures are drawn first.
  await sleep(1ms)
  var trial = Trial(state.days, state.situation)
  @finding = await finish(() => trial.advance())
}

// Advances until there's a result, with breaks in which the page can draw.
fn finish<T>(advance: fn() -> T?) -> T {
  var last_break = Clock.monotonic()
  loop {
    if advance() is some(found) { return found }
    if Clock.monotonic() - last_break > time_between_draws {
      await sleep(1ms)
      last_break = Clock.monotonic()
    }
  }
}
