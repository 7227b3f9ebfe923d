// The form for one spell of time off or of going in every day.
import time { Date }
import unicode
import ./form_dialog { FormDialog }
import ./schedule { Spell, SpellKind }
import ./state

// `original` is the spell that's being edited, or none for a new one.
pub view SpellDialog(kind: SpellKind, original: Spell?, on.close) {
  var name: Text = original?.name else ""
  var first: Date? = original?.first
  var last: Date? = original?.last
  var problem = ""

  fn save(from: Date) {
    until = @last else from
    if until < from {
      @problem = "The last day can’t be before the first."
      return
    }

    typed = unicode.trim(@name)
    store(
      Spell {
        name: if typed.is_empty() { kind.label } else { typed },
        kind,
        first: from,
        last: until,
        is_made_up: false,
      },
      original,
    )
    on.close()
  }

  <FormDialog
    title={kind.label}
    first_day={@first}
    problem={edit @problem}
    on.save={save(value)}
    on.close={on.close()}
  >
    <p class="muted">{meaning(kind)}</p>
    <label>"Name" <input value={edit @name} maxlength="60" placeholder={kind.label}/></label>
    <div class="pair">
      <label>"First day" <input type="date" value={edit @first}/></label>
      <label>"Last day" <input type="date" value={edit @last}/></label>
    </div>
    <small class="muted">"For just one day, leave the last day blank."</small>
  </FormDialog>
}

table meaning(kind: SpellKind) -> Str {
  :time_off => "You won’t travel, apart from days that you’ve changed on the calendar."
  :busy     => "You’ll go in every Monday to Friday, apart from holidays, time off and days that you’ve changed on the calendar."
}

fn store(spell: Spell, original: Spell?) {
  state.change(it => {
    if original is some(replaced) { it.schedule.remove_spell(replaced) }
    it.schedule.add_spell(spell)
  })
}
