// How many extra trips would change the answer.
import icons { Icon }
import ./advice { Gist }
import ./break_even
import ./explorer { Explorer }
import ./outlook
import ./state
import ./tipping_points { Outlook }
import ./what_if { Outcome }
import ./wording { yen }

// Where the slider is. It counts from the calendar's own days, so it goes back when they change.
var extra_days = 0

task reset_slider {
  restart on state.days

  @extra_days = 0
}

pub view Tipping() {
  <section class="panel" aria-labelledby="tipping-title" aria-busy={outlook.is_stale}>
    <h2 id="tipping-title"><Icon name={icons.git_fork}/>"What would change the answer?"</h2>
    <OneDay/>
    if outlook.latest is some(found) {
      <div class="outlook" class.stale={outlook.is_stale}>
        <TippingPoints found={found}/>
        <Explorer found={found} extra_days={edit @extra_days}/>
      </div>
    } else {
      <p class="muted">"Working it out…"</p>
    }
    <Margin/>
  </section>
}

view OneDay() {
  <p class="one-day">
    match outlook.finding {
      some(:first(extra)) => {
        <b>{wording.one_more(extra.day)}</b>
        <GistLines gist={extra.gist}/>
        " " <span class="cost">{yen(extra.gist.total)}</span>
      }
      some(:no_day) => "No one extra day would change the answer"
      none => <span class="muted">"Trying each extra day by itself…"</span>
    }
  </p>
}

view Margin() {
  saving = state.best.saving() else return
  fewest = break_even.surprise_trips(state.best) else return
  single = state.prices.single
  count = fewest.with_noun("surprise trip", "surprise trips")

  <p class="margin">
    "If you buy the tickets in your plan anyway, it takes " <b>"at least {count}"</b>
    " on days without a pass, at {yen(single)} each, to use up the {yen(saving)} that you save over always renewing."
  </p>
}

view TippingPoints(found: Outlook) {
  now = found.at(0)
  above = found.change_above()

  <p class="muted">
    "Here office days are added or dropped evenly over the period, and the plan is worked out afresh."
  </p>
  <div class="points">
    if found.change_below() is some(below) { <Point outcome={below}/> }
    if above is some(outcome) {
      <Point outcome={outcome}/>
    } else {
      <div class="point">
        <b>"Extra office days, spread evenly"</b>" "<span>"The answer stays the same"</span>
      </div>
    }
    if found.renewal_point() is some(outcome) and outcome != now and above != outcome {
      <Point outcome={outcome}/>
    }
  </div>
}

view Point(outcome: Outcome) {
  <button
    class="point plain"
    aria-pressed={@extra_days == outcome.extra_days}
    on.click={@extra_days = outcome.extra_days}
  >
    <b>{wording.more_or_fewer(outcome.extra_trips, "trip")}</b>
    " " <small>{wording.more_or_fewer(outcome.extra_days, "office day")}</small>
    <GistLines gist={outcome.gist}/>
  </button>
}

view GistLines(gist: Gist) {
  if gist.held_pass is some(pass) {
    " " <span class="held-pass">{wording.keep_or_hand_in(pass)}</span>
  }
  " " <span>{wording.headline(gist.verdict)}</span>
}
