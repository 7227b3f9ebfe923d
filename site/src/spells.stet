// All that interrupts the usual week: national holidays, time off and busy spells.
import icons { Icon }
import ./schedule { Spell, SpellKind }
import ./spell_dialog { SpellDialog }
import ./state
import ./wording

type Editing = new(SpellKind) | existing(Spell)

pub view Spells() {
  var editing: Editing? = none
  live changed_days = state.schedule.changes.size

  <section class="panel form" aria-labelledby="spells-title" tabindex="-1">
    <h2 id="spells-title"><Icon name={icons.tree_palm}/>"Holidays and busy spells"</h2>
    <label>
      <input
        type="checkbox"
        checked={state.schedule.skips_holidays}
        on.change={state.change(it => it.schedule.skips_holidays = checked)}
      />
      "Stay home on national holidays"
    </label>
    if state.schedule.spells.is_empty() {
      <p class="muted">"Add the weeks that you’ll be away, or in the office every day."</p>
    }
    <ul class="spells">
      for position, spell in state.schedule.spells key position {
        <SpellRow spell={spell} on.open={@editing = :existing(spell)}/>
      }
    </ul>
    <div class="add">
      <button aria-label="Add time off" on.click={@editing = :new(:time_off)}>
        <Icon name={icons.plus}/>"Time off"
      </button>
      <button aria-label="Add a busy spell" on.click={@editing = :new(:busy)}>
        <Icon name={icons.plus}/>"Busy spell"
      </button>
    </div>
    if @changed_days > 0 {
      <button class="link" on.click={state.change(it => it.schedule.changes.clear())}>
        "Reset {@changed_days.with_noun("day", "days")} changed on the calendar"
      </button>
    }
    match @editing {
      some(:new(kind)) => <SpellDialog kind={kind} original={none} on.close={@editing = none}/>
      some(:existing(spell)) => <SpellDialog
        kind={spell.kind}
        original={spell}
        on.close={@editing = none}
      />
      none => {}
    }
  </section>
}

view SpellRow(spell: Spell, on.open) {
  <li class="spell">
    <button
      class="plain row-button"
      aria-label="Edit {spell.name}"
      data-tip={spell.kind.label}
      on.click={on.open()}
    >
      <span class="kind" class.away={spell.kind is :time_off}>
        <Icon name={if spell.kind is :busy { icons.building_2 } else { icons.tree_palm }}/>
      </span>
      <span>
        {spell.name}
        <small>
          {wording.date_range(spell.first, spell.last)}
          if not state.schedule.includes(spell) { ", outside the plan" }
        </small>
      </span>
    </button>
    if spell.is_made_up { <span class="badge warning">"Made up"</span> }
    <button
      class="ghost icon small"
      aria-label="Remove {spell.name}"
      on.click={state.change(it => it.schedule.remove_spell(spell))}
    >
      <Icon name={icons.x}/>
    </button>
  </li>
}
