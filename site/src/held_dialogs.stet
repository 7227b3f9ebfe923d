// The forms for a pass and for a bundle that she holds. Each Save is one step for Undo.
import time { Date }
import ./fares { Price, RidesLeft, Term, max_price, max_rides }
import ./form_dialog { FormDialog }
import ./holdings { HeldBundle, HeldPass }
import ./state
import ./typed_number
import ./wording
import ./yen_box { YenBox }

fn read_price(typed: Str) -> Price? { Price.of(try typed_number.read(typed)) }

fn read_rides(typed: Str) -> RidesLeft? { RidesLeft.of(try typed_number.read(typed)) }

pub view PassDialog(original: HeldPass?, on.close) {
  var term: Term = original?.term else Term.one_month
  var first: Date? = original?.first_day
  var typed_price: Text = original?.paid?.with_commas() else ""
  var problem = ""

  fn save(first_day: Date) {
    paid = read_price(@typed_price)
    if paid is none and not @typed_price.is_blank() {
      @problem = "The price paid needs a whole number from 1 to {max_price.with_commas()}."
      return
    }

    pass = HeldPass { term: @term, first_day, paid }
    state.change(it => it.held.pass = pass)
    on.close()
  }

  <FormDialog
    title="Your pass"
    first_day={@first}
    problem={edit @problem}
    on.save={save(value)}
    on.close={on.close()}
  >
    <div class="pair">
      <label>"First day" <input type="date" value={edit @first}/></label>
      <label>
        "Length"
        <select value={edit @term}>
          for choice in Term.all {
            <option value={choice.name}>{choice.months.with_noun("month", "months")}</option>
          }
        </select>
      </label>
    </div>
    <label>
      "Price paid"
      <YenBox>
        <input aria-label="Price paid" inputmode="numeric" value={edit @typed_price}/>
      </YenBox>
    </label>
    <small class="muted">"Leave the price blank if the pass can’t be refunded."</small>
  </FormDialog>
}

pub view BundleDialog(original: HeldBundle?, on.close) {
  var first: Date? = original?.first_day
  var typed_rides: Text = original?.rides_left.with_commas() else ""
  var problem = ""

  fn save(first_day: Date) {
    rides_left = read_rides(@typed_rides) else {
      @problem = "The rides left need a whole number from 1 to {max_rides}."
      return
    }

    state.change(it => it.held.bundle = HeldBundle { first_day, rides_left })
    on.close()
  }

  <FormDialog
    title="Your bundle"
    first_day={@first}
    problem={edit @problem}
    on.save={save(value)}
    on.close={on.close()}
  >
    <p class="muted">"It’s taken to be of the kind in “Your fares”."</p>
    <label>"First day" <input type="date" value={edit @first}/></label>
    <label>
      "Rides left on {wording.short_date(state.schedule.start)}"
      <input inputmode="numeric" value={edit @typed_rides}/>
    </label>
  </FormDialog>
}
