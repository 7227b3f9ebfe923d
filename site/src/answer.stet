// The answer at the top of the page, which is drawn as a ticket with a stub.
import ./advice { Advice }
import ./state
import ./wording { yen }

pub view Answer() {
  live best = state.best

  <section class="ticket" aria-label="The answer">
    <div class="face" role="status">
      <p class="period">{wording.date_range(state.schedule.start, state.schedule.last_day())}</p>
      if state.trips.is_empty() {
        <h2>"No trips to pay for"</h2>
        <p class="reason">"Choose your office days, and the cheapest tickets will show up here."</p>
      } else {
        <h2>{wording.headline(@best.verdict)}</h2>
        <p class="reason">{reason(@best)}</p>
      }
    </div>
    <div class="stub">
      <span>"Total"</span>
      <strong class="total">{yen(@best.plan.total)}</strong>
      <span class="trips">"for {state.trips.size.with_noun("trip", "trips")}"</span>
    </div>
  </section>
}

fn reason(best: Advice) -> Text {
  if best.verdict is :always_renew(_) { return "No gap in your passes would save you anything." }
  "{how_to_pay(best)} {comparison(best)}".trim()
}

fn how_to_pay(best: Advice) -> Text {
  bundles = best.plan.tickets.count(ticket => ticket.fare is :bundle(_))
  singles = best.plan.tickets.count(ticket => ticket.fare is :single(_))
  var parts = List<Text>()
  if bundles > 0 { parts.push(bundles.with_noun("ride bundle", "ride bundles")) }
  if singles > 0 { parts.push(singles.with_noun("single", "singles")) }
  if parts.is_empty() { return "You need no other tickets." }
  "Pay {if best.verdict is :no_pass { "" } else { "for the rest " }}with {wording.joined(parts)}."
}

fn comparison(best: Advice) -> Text {
  saving = best.saving() else return ""
  if saving == 0 { return "Always renewing would cost the same." }
  "That’s {yen(saving)} less than always renewing."
}
