// The plan beside the habits that it would replace, each drawn as a line through the period.
import fields
import icons { Icon }
import extra/data_table
import ./advice { Advice }
import ./diary
import ./fares { Term }
import ./plan { Plan, Trips }
import ./plan_line { MonthScale, PlanLine }
import ./state
import ./wording { yen }

data Way { name: Text, detail: Text, total: Int, extra: Int, position: Size }
Way is fields.Fields

live plans = named_plans(state.best, state.trips)

// The suggested plan comes first.
fn named_plans(best: Advice, trips: Trips) -> List<(Text, Plan)> {
  var found: List<(Text, Plan)> = [("This plan", best.plan), ("Singles only", best.singles)]
  for term in Term.all {
    renewing =
      plan.always_renewing(trips, best.plan.tariff, best.singles.wallet, term) else continue
    found.push(("Always renew a {wording.pass_name(term)}", renewing))
  }

  found
}

live ways = List.filled_by(@plans.size, position => {
  (name, way) = @plans[position]
  Way {
    name,
    detail: detail(way),
    total: way.total,
    extra: way.total - state.best.plan.total,
    position,
  }
})

// A pass that outlasts the period is counted in full, so the page says when that happens.
fn detail(way: Plan) -> Text {
  noun = if way.wallet.size() == 0 { "ticket" } else { "new ticket" }
  count = way.bought().size.with_noun(noun, "{noun}s")
  last_pass = way.tickets.last_where(ticket => ticket.fare is :pass(_, _)) else return count
  end = last_pass.last_day()
  if end <= state.schedule.last_day() { return count }
  "{count}, and a pass runs on to {wording.short_date(end)}"
}

pub view Comparison() {
  live columns = [
    data_table.column("name", "Way to pay", sortable: false),
    data_table.column(
      "line",
      "Passes and gaps",
      sortable: false,
      cell_class: "line-cell",
      has_data: false,
    ),
    data_table.column("total", "Total", numeric: true),
    data_table.column("extra", "Costs extra", sortable: false, numeric: true),
  ]
  live table = data_table.table(@ways, way => way.name, @columns, default_sort: "total")

  <section class="panel comparison" aria-labelledby="comparison-title">
    <h2 id="comparison-title"><Icon name={icons.scale}/>"Compared with always renewing"</h2>
    <p class="muted">
      if state.best.held_pass() is none {
        "Renewing is counted from your first trip to your last."
      } else {
        "The other ways keep your pass to its end. Renewing is counted from then, or from your first trip if that’s later, to your last."
      }
    </p>
    <data_table.Table table={@table} label="Ways to pay" cards={false} class="two-line-rows">
      view cell(way, field) {
        match field {
          "name" => <span class="way" class.chosen={way.position == 0}>
            <b>{way.name}</b>" "<small>{way.detail}</small>
          </span>
          "line" => if @plans.get(way.position) is some((_, shown)) {
            <PlanLine entries={diary.entries(state.days, shown)}/>
            if way.position == 0 { <MonthScale days={state.days}/> }
          }
          "total" => <b class="way-total">{yen(way.total)}</b>
          else => <span class="way-extra">
            if way.extra == 0 { "–" } else { "+{yen(way.extra)}" }
          </span>
        }
      }
    </data_table.Table>
  </section>
}
