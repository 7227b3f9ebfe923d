// The pass and the bundle that she already has.
import icons { Icon }
import ./colors
import ./fares { Ticket }
import ./held_dialogs { BundleDialog, PassDialog }
import ./holdings { HeldBundle, HeldPass, Objection }
import ./state
import ./wording { short_date }

type Editing = pass | bundle

pub view HeldForm() {
  var editing: Editing? = none

  <section class="panel form" aria-labelledby="held-title" tabindex="-1">
    <h2 id="held-title"><Icon name={icons.wallet}/>"Tickets you hold"</h2>
    if state.held.pass is some(pass) {
      <PassRow pass={pass} on.open={@editing = :pass}/>
    }
    if state.held.bundle is some(bundle) {
      <BundleRow bundle={bundle} on.open={@editing = :bundle}/>
    }
    if state.held.pass is none or state.held.bundle is none {
      <div class="add">
        if state.held.pass is none {
          <button aria-label="Add a pass" on.click={@editing = :pass}>
            <Icon name={icons.plus}/>"Pass"
          </button>
        }
        if state.held.bundle is none {
          <button aria-label="Add a bundle" on.click={@editing = :bundle}>
            <Icon name={icons.plus}/>"Bundle"
          </button>
        }
      </div>
    }
    match @editing {
      some(:pass) => <PassDialog original={state.held.pass} on.close={@editing = none}/>
      some(:bundle) => <BundleDialog original={state.held.bundle} on.close={@editing = none}/>
      none => {}
    }
  </section>
}

view PassRow(pass: HeldPass, on.open) {
  paid = if pass.paid is some(price) { "paid {wording.yen(price)}" } else { "can’t be refunded" }

  <HeldRow
    noun="pass"
    name={wording.pass_name(pass.term)}
    color={colors.of_pass(pass.term)}
    detail="From {short_date(pass.first_day)}, {paid}"
    objection={pass.objection(state.schedule.start)}
    on.open={on.open()}
    on.remove={state.change(it => it.held.pass = none)}
  />
}

view BundleRow(bundle: HeldBundle, on.open) {
  rides = bundle.rides_left.with_noun("ride", "rides")

  <HeldRow
    noun="bundle"
    name="Ride bundle"
    color="bundle"
    detail="From {short_date(bundle.first_day)}, {rides} left on {short_date(state.schedule.start)}"
    objection={bundle.objection(state.schedule.start, state.tariff)}
    on.open={on.open()}
    on.remove={state.change(it => it.held.bundle = none)}
  />
}

view HeldRow(
  noun: Str,
  name: Str,
  color: Literal,
  detail: Str,
  objection: Objection?,
  on.open,
  on.remove,
) {
  <div class="holding {color}">
    <button class="plain row-button" aria-label="Edit your {noun}" on.click={on.open()}>
      {name} " " <small>{detail}</small>
    </button>
    <button class="ghost icon small" aria-label="Remove your {noun}" on.click={on.remove()}>
      <Icon name={icons.x}/>
    </button>
    if objection is some(why) {
      <p class="not-counted" role="status">
        <span class="badge warning">"Not counted"</span> " {wording.why_not_counted(why)}"
      </p>
    }
  </div>
}
