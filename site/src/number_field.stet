// A field for a whole number. The page follows each key, so that nothing moves under the pointer
// when the field is left. While its text isn't valid, the number is what it was before the typing.
import widgets/toasts
import ./state
import ./typed_number

pub data Limits { least: Int, most: Int, may_be_blank: Bool = false }

// `on.enter` only gets a number that's within the limits, or none if the field may be blank.
pub view NumberField(label: Str, number: Int?, limits: Limits, on.enter: Int?, ...input) {
  var typed: Text? = none
  var is_invalid = false

  fn read(text: Text) {
    entry = typed_number.read(text)
    is_in_range = entry is some(amount) and limits.least <= amount <= limits.most
    @typed = text
    @is_invalid = not (is_in_range or (text.is_blank() and limits.may_be_blank))
    if @is_invalid { state.take_back_typing() } else { on.enter(entry) }
  }

  fn leave() {
    if @is_invalid {
      range = "{limits.least.with_commas()} to {limits.most.with_commas()}"
      toasts.show(
        "{label} needs a whole number from {range}, so it wasn’t changed.",
        kind: :warning,
      )
    }

    (@typed, @is_invalid) = (none, false)
    state.end_typing()
  }

  <input
    aria-label={label}
    aria-invalid={@is_invalid}
    inputmode="numeric"
    value={@typed else number?.with_commas() else ""}
    on.focus={state.begin_typing()}
    on.input={read(value)}
    on.blur={leave()}
    ...
  />
}
