// A slider for trying more office days or fewer, and then putting them on the calendar.
import widgets/toasts
import ./cost_chart { CostChart }
import ./outlook
import ./state
import ./tipping_points { Outlook }
import ./wording { yen }

pub view Explorer(found: Outlook, edit extra_days: Int) {
  live fewest = found.outcomes[0].extra_days
  live most = @fewest + found.outcomes.size - 1
  live chosen = found.at(@extra_days.clamp(@fewest, @most))
  live amount = if @chosen.extra_days == 0 {
    "As you travel now"
  } else {
    "With {wording.more_or_fewer(@chosen.extra_trips, "trip")}"
  }

  // The legend names the chart's whole line, and not just the point that's chosen.
  live plan_name = if found.outcomes.any(it => it.given_up > 0) {
    "Suggested plan"
  } else {
    "Cheapest plan"
  }

  <div class="explorer">
    <CostChart outcomes={found.outcomes} now={found.at(0)} chosen={@chosen}/>
    <input
      type="range"
      aria-label="Extra office days"
      aria-valuetext={@amount}
      min={@fewest}
      max={@most}
      value={edit @extra_days}
    />
    <div class="ends" aria-hidden="true">
      <span>"← Fewer trips"</span><span>"Extra trips →"</span>
    </div>
    <div class="readout">
      <div>
        <p class="verdict">
          <b>"{@amount}:"</b>
          if @chosen.gist.held_pass is some(pass) { " {wording.keep_or_hand_in(pass)}." }
          " {wording.headline(@chosen.gist.verdict)}"
        </p>
        <ul class="legend costs">
          <li><i class="key plan"></i>"{@plan_name} " <b>{yen(@chosen.gist.total)}</b></li>
          if @chosen.renewal is some(renewal) {
            <li><i class="key renewal"></i>"Always renewing " <b>{yen(renewal)}</b></li>
          }
          <li><i class="key singles"></i>"Singles only " <b>{yen(@chosen.singles)}</b></li>
        </ul>
      </div>
      <button
        disabled={@chosen.extra_days == 0 or outlook.is_stale}
        on.click={put_on_calendar(found, @chosen.extra_days)}
      >
        "Try it on the calendar"
      </button>
    </div>
  </div>
}

fn put_on_calendar(found: Outlook, extra_days: Int) {
  state.change(it => {
    for (position, trips) in found.choices.changed_days(extra_days) {
      it.schedule.set_trips(found.choices.days[position].date, trips)
    }
  })

  toasts.show(
    "The calendar has {wording.more_or_fewer(extra_days, "office day")}. Undo takes that back."
  )
}
