// Every ticket in the plan, with how much it's used and what it costs.
import browser
import fields
import icons { Icon }
import time { Date }
import extra/data_table
import ./colors
import ./purchases { Purchase }
import ./reminders
import ./state
import ./wording { yen }

data Line { position: Size, name: Text, dates: Text, used: Text, cost: Int }
Line is fields.Fields

live bought = purchases.list(state.best.plan)

live lines = List.filled_by(@bought.size, position => {
  purchase = @bought[position]
  Line {
    position,
    name: name(purchase),
    dates: wording.date_range(purchase.first_day, purchase.last_day),
    used: usage(purchase, state.schedule.last_day()),
    cost: purchase.cost(),
  }
})

fn name(purchase: Purchase) -> Text {
  if purchase.refund > 0 { return "Refund" }
  if purchase.fare is :single(_) { return purchase.count.with_noun("single", "singles") }
  wording.fare_title(purchase.fare)
}

// Spare rides are lost if the bundle ends within the period. Otherwise she may yet use them.
fn usage(purchase: Purchase, period_end: Date) -> Text {
  if purchase.refund > 0 { return wording.hand_in }
  trips = purchase.trips.with_noun("trip", "trips")
  spare = match purchase.fare {
    :bundle(bundle) => bundle.rides - purchase.trips
    :held_bundle(_, rides_left) => rides_left - purchase.trips
    else => 0
  }

  if spare == 0 { return trips }
  if purchase.last_day > period_end {
    return "{trips}, {spare.with_noun("ride", "rides")} left over"
  }

  "{trips}, {spare.with_noun("ride expires", "rides expire")}"
}

fn download_reminders() {
  text = reminders.calendar_file(state.to_do, Clock.now())
  Files.download(File([text], "commute-reminders.ics"))
}

pub view ShoppingList() {
  live columns = [
    data_table.column("name", "Ticket", sortable: false),
    data_table.column("dates", "Dates", sortable: false),
    data_table.column("used", "Used for", sortable: false),
    data_table.column("cost", "Price", numeric: true),
  ]

  // No plan has this many lines, so they're all on one page, and all get printed.
  var query = data_table.Query { page_size: 1000 }
  live table =
    data_table.table(@lines, line => "{line.position}", @columns, @query, on.query: @query = value)

  <section class="panel shopping" aria-labelledby="shopping-title">
    <header>
      <h2 id="shopping-title"><Icon name={icons.tickets}/>"Every ticket"</h2>
      <div class="row">
        <button disabled={state.to_do.is_empty()} on.click={download_reminders()}>
          <Icon name={icons.calendar_plus}/>"Download reminders"
        </button>
        <button on.click={Window.print()}><Icon name={icons.printer}/>"Print"</button>
      </div>
    </header>
    <data_table.Table table={@table} label="Tickets to buy" cards={false} class="two-line-rows">
      view cell(line, field) {
        match field {
          "name" => if @bought.get(line.position) is some(purchase) {
            <span class="name {colors.of_fare(purchase.fare)}">
              <i class="swatch" class.held={purchase.fare.is_held()}></i>{line.name}
            </span>
          }
          "cost" => "{yen(line.cost)}"
          else => "{@table.cell_text(line, field)}"
        }
      }
    </data_table.Table>
    <p class="sum">"In all " <b>{yen(state.best.plan.total)}</b></p>
  </section>
}
