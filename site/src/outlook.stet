// Works out the what-ifs in the background, since each of a few hundred takes a whole search.
import ./state
import ./what_if { Choices, Outcome }

// `outcomes` has one for each number of extra days, in order.
pub data Outlook { choices: Choices, outcomes: List<Outcome> }

pub fn Outlook.at(self, extra_days: Int) -> Outcome {
  @outcomes[extra_days + @choices.to_drop.size]
}

// This is the last one that was finished, so it's behind the forms while `is_stale`.
pub var latest: Outlook? = none
pub var is_stale = true

const pause_for_typing = 150ms
const time_between_draws = 12ms

task keep_up {
  restart on state.days, state.tariff

  @is_stale = true
  await sleep(pause_for_typing)
  choices = what_if.choices(state.days)
  tariff = copy state.tariff
  var outcomes = List<Outcome>(), last_break = Clock.monotonic()
  while choices.next_after(outcomes) is some(extra_days) {
    outcomes.push(choices.outcome(extra_days, tariff))
    if Clock.monotonic() - last_break > time_between_draws {
      await sleep(1ms)
      last_break = Clock.monotonic()
    }
  }

  @latest = Outlook { choices, outcomes }
  @is_stale = false
}
