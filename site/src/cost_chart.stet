// What each way to pay would cost, from no office days to a full week.
import ./what_if { Outcome }
import ./wording

// The drawing is 100 by 100, and is stretched to fit. Its words are outside it, so they aren't.
pub view CostChart(outcomes: List<Outcome>, now: Outcome, chosen: Outcome) {
  // A refund can take the plan's total below zero.
  live depth = max(-(outcomes.map(it => it.gist.total).min() else 0), 0)
  live step =
    grid_step(@depth, outcomes.map(it => max(it.gist.total, it.renewal else 0)).max() else 0)
  live scale = Scale {
    first_day: outcomes[0].extra_days,
    days: max(outcomes.size - 1, 1),
    bottom: -@depth.ceil_div(@step) * @step,
    height: @step * grid_lines,
  }

  <div class="chart">
    for line in 0..=grid_lines {
      amount = @scale.bottom + line * @step
      <span class="grid" style.top="{@scale.y(amount)}%">
        <span>{wording.yen(amount)}</span>
      </span>
    }
    <svg
      viewBox="0 0 100 100"
      preserveAspectRatio="none"
      role="img"
      aria-label="Each way’s cost, by the number of trips"
    >
      <polyline class="singles-line" points={@scale.points(outcomes, it => it.singles)}/>
      <polyline class="renewal-line" points={@scale.points(outcomes, it => it.renewal)}/>
      <polyline class="plan-line" points={@scale.points(outcomes, it => it.gist.total)}/>
    </svg>
    <span class="now" style.left="{@scale.x(now)}%"><span>"Now"</span></span>
    <i
      class="chosen"
      style.left="{@scale.x(chosen)}%"
      style.top="{@scale.y(chosen.gist.total)}%"
    ></i>
  </div>
}

const grid_lines = 4

// The smallest round amount whose grid lines reach `depth` below zero, and above `highest`.
fn grid_step(depth: Int, highest: Int) -> Int {
  var power = 1
  loop {
    for multiple in [10, 15, 20, 25, 30, 40, 50, 75] {
      step = multiple * power
      if step * (grid_lines - depth.ceil_div(step)) > highest { return step }
    }

    power *= 10
  }
}

data Scale { first_day: Int, days: Int, bottom: Int, height: Int }

fn Scale.x(self, outcome: Outcome) -> F64 {
  100.0 * F64(outcome.extra_days - @first_day) / F64(@days)
}

fn Scale.y(self, yen: Int) -> F64 { 100.0 - 100.0 * F64(yen - @bottom) / F64(@height) }

fn Scale.points(self, outcomes: [Outcome], cost_of: fn(Outcome) -> Int?) -> Text {
  outcomes.filter_map(it => "{@x(it).to_fixed(2)},{@y(try cost_of(it)).to_fixed(2)}").join(" ")
}
