// The answer at the top of the page, which is drawn as a ticket with a stub.
import ./advice { Advice }
import ./outlook
import ./schedule { Schedule, Weekday }
import ./state
import ./warnings { Warning }
import ./wording { yen }

pub view Answer() {
  live best = state.best

  if state.is_commute_lost {
    <p class="alert warning" role="alert">
      "Your saved commute couldn’t be read, so this is the example. Your next change replaces it."
    </p>
  }
  <section class="ticket" aria-label="The answer" tabindex="-1">
    <div class="face">
      <p class="basis">
        <span class="period">
          {wording.date_range(state.schedule.start, state.schedule.last_day())}
        </span>
        " " <span class="pattern">{pattern(state.schedule)}</span>
      </p>
      if @best.held_pass() is some(pass) {
        <p class="held-pass" aria-live="polite">{wording.keep_or_hand_in(pass)}</p>
      }
      if state.trips.is_empty() {
        <h2>"No trips to pay for"</h2>
      } else {
        <h2 aria-live="polite">{wording.headline(@best.verdict)}</h2>
      }
      <p class="reason">{reason(@best)}</p>
      if not state.trips.is_empty() {
        <a class="next-change" href="#tipping-title">{next_change()}</a>
      }
      for warning in state.warnings { <WarningLine warning={warning}/> }
    </div>
    <div class="stub">
      if state.is_example { <span class="example">"Example"</span> }
      <span>"Total"</span>
      <strong class="total">{yen(@best.plan.total)}</strong>
      <span class="trips">"for {state.trips.size.with_noun("trip", "trips")}"</span>
    </div>
  </section>
}

view WarningLine(warning: Warning) {
  match warning.kind {
    :plan_through => <p class="plan-through">{warning.text}</p>
    :made_up_spells => <p class="made-up">
      <span>{warning.text}</span>
      " "
      <button class="small" on.click={state.change(it => it.schedule.remove_made_up_spells())}>
        "Remove made-up spells"
      </button>
    </p>
    else => <p class="caution">{warning.text}</p>
  }
}

// The spells are named here because they move the answer from far down the page.
fn pattern(week: Schedule) -> Text {
  days = Weekday.all.filter(day => week.office_days.has(day)).map(day => day.label[..3]).join(", ")
  busy = week.spells.count(spell => spell.kind is :busy and week.includes(spell))
  if busy == 0 { return days }
  "{days}{if days.is_empty() { "" } else { " + " }}{busy.with_noun("busy spell", "busy spells")}"
}

fn next_change() -> Text {
  if outlook.finding is some(:first(extra)) {
    return "{wording.one_more(extra.day)}, would change this answer"
  }

  if not outlook.is_stale and outlook.latest is some(found) {
    change =
      found.change_above() else return "Extra trips, spread evenly, wouldn’t change this answer"

    return "{wording.more_or_fewer(change.extra_trips, "trip")}, spread evenly, would change this answer"
  }

  "Counting the extra trips that would change this answer…"
}

fn reason(best: Advice) -> Text {
  // Even with no trips, she may be giving up a refund.
  if best.given_up > 0 {
    return "The cheapest plan would save only {yen(best.given_up)}."
  }

  if best.plan.trips.is_empty() {
    return "Choose your office days, and the cheapest tickets will show up here."
  }

  if best.verdict is :always_renew(_) { return "No gap in your passes would save you anything." }
  "{how_to_pay(best)} {comparison(best)}".trim()
}

fn how_to_pay(best: Advice) -> Text {
  bundles = best.plan.tickets.count(ticket => ticket.fare is :bundle(_))
  singles = best.plan.tickets.count(ticket => ticket.fare is :single(_))
  var parts = List<Text>()
  if bundles > 0 { parts.push(bundles.with_noun("ride bundle", "ride bundles")) }
  if singles > 0 { parts.push(singles.with_noun("single", "singles")) }
  if parts.is_empty() { return "You need no other tickets." }
  is_all = best.verdict is :no_pass and best.plan.wallet.size() == 0
  "Pay {if is_all { "" } else { "for the rest " }}with {wording.joined(parts)}."
}

fn comparison(best: Advice) -> Text {
  saving = best.saving() else return ""
  if saving == 0 and best.held_pass() is not none { return "Always renewing would cost the same." }
  if saving == 0 {
    return "Renewing from your first trip to your last would cost the same."
  }

  "That’s {yen(saving)} less than always renewing."
}
