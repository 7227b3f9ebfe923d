// Every ticket in the plan, with how much it's used and what it costs.
import browser
import fields
import icons { Icon }
import time { Date }
import extra/data_table
import ./calendar_file
import ./colors
import ./fares { Fare }
import ./purchases { Line, Purchase }
import ./state
import ./wording { yen }

data Row { position: Size, name: Text, dates: Text, used: Text, cost: Int }
Row is fields.Fields

live lines = purchases.list(state.best.plan)

live rows = List.filled_by(@lines.size, position => {
  line = @lines[position]
  (name, dates, used): (Text, Text, Text) = match line {
    :purchase(purchase) => (
      name_of(purchase),
      wording.date_range(purchase.first_day, purchase.last_day),
      usage(purchase, state.schedule.last_day()),
    )
    :refund(refund) => ("Refund", wording.short_date(refund.day), wording.hand_in)
  }

  Row { position, name, dates, used, cost: line.cost() }
})

// A refund has the color of the pass that it's for.
fn fare_of(line: Line) -> Fare {
  match line {
    :purchase(purchase) => purchase.fare
    :refund(refund) => refund.pass
  }
}

fn name_of(purchase: Purchase) -> Text {
  if purchase.fare is :single(_) { return purchase.count.with_noun("single", "singles") }
  wording.fare_title(purchase.fare)
}

// Spare rides are lost if the bundle ends within the period. Otherwise she may yet use them.
fn usage(purchase: Purchase, period_end: Date) -> Text {
  trips = purchase.trips.with_noun("trip", "trips")
  spare = match purchase.fare {
    :bundle(bundle) => bundle.rides - purchase.trips
    :held_bundle(_, rides_left) => rides_left - purchase.trips
    else => 0
  }

  if spare == 0 { return trips }
  if purchase.last_day > period_end {
    return "{trips}, {spare.with_noun("ride", "rides")} left over"
  }

  "{trips}, {spare.with_noun("ride expires", "rides expire")}"
}

fn download_reminders() {
  text = calendar_file.write(state.to_do, Clock.now())
  Files.download(File([text], "commute-reminders.ics"))
}

pub view ShoppingList() {
  live columns = [
    data_table.column("name", "Ticket", sortable: false),
    data_table.column("dates", "Dates", sortable: false),
    data_table.column("used", "Used for", sortable: false),
    data_table.column("cost", "Price", numeric: true),
  ]

  // No plan has this many lines, so they're all on one page, and all get printed.
  var query = data_table.Query { page_size: 1000 }
  live table =
    data_table.table(@rows, row => "{row.position}", @columns, @query, on.query: @query = value)

  <section class="panel shopping" aria-labelledby="shopping-title">
    <header>
      <h2 id="shopping-title"><Icon name={icons.tickets}/>"Every ticket"</h2>
      <div class="row">
        <button disabled={state.to_do.is_empty()} on.click={download_reminders()}>
          <Icon name={icons.calendar_plus}/>"Download reminders"
        </button>
        <button on.click={Window.print()}><Icon name={icons.printer}/>"Print"</button>
      </div>
    </header>
    <data_table.Table table={@table} label="Tickets to buy" cards={false} class="two-line-rows">
      view cell(row, field) {
        match field {
          "name" => if @lines.get(row.position).map(fare_of) is some(fare) {
            <span class="name {colors.of_fare(fare)}">
              <i class="swatch" class.held={fare.is_held()}></i>{row.name}
            </span>
          }
          "cost" => "{yen(row.cost)}"
          else => "{@table.cell_text(row, field)}"
        }
      }
    </data_table.Table>
    <p class="sum">"In all " <b>{yen(state.best.plan.total)}</b></p>
  </section>
}
