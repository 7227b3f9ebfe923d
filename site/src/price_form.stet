// The prices on her route.
import icons { Icon }
import ./advice
import ./fares { Price, Term }
import ./state
import ./wording

pub view PriceForm() {
  live prices = state.prices

  <section class="panel form" aria-labelledby="prices-title">
    <h2 id="prices-title"><Icon name={icons.japanese_yen}/>"Your fares"</h2>
    <label class="price single">
      <span>"Single ride"<small>"One way"</small></span>
      <span class="input">
        <span>"¥"</span>
        <input
          aria-label="Single ride"
          inputmode="numeric"
          value={@prices.single}
          on.change={state.change(it => it.prices.single = value)}
        />
      </span>
    </label>
    for term in Term.all {
      price = state.tariff.pass_price(term)
      <div class={term.name}>
        <OptionalPrice
          label={wording.pass_name(term)}
          price={price}
          on.change={state.change(it => it.prices.set_pass(term, value))}
        />
      </div>
    }
    <div class="bundle">
      <OptionalPrice
        label="Ride bundle"
        price={@prices.bundle}
        on.change={state.change(it => it.prices.bundle = value)}
      />
    </div>
    if @prices.bundle is not none { <BundleTerms/> }
    <small class="muted">"Leave a price blank if your railway doesn’t sell that ticket."</small>
  </section>
}

view OptionalPrice(label: Str, price: Price?, on.change: Price?) {
  <label class="price">
    <span>
      {label}
      if price is some(amount) {
        singles = advice.trips_to_use_up(amount, state.prices.single)
        <small>"Breaks even at {singles.with_noun("trip", "trips")}"</small>
      }
    </span>
    <span class="input">
      <span>"¥"</span>
      <input
        aria-label={label}
        inputmode="numeric"
        placeholder="Not sold"
        value={price}
        on.change={on.change(value)}
      />
    </span>
  </label>
}

view BundleTerms() {
  <div class="pair">
    <label>
      "Rides in a bundle"
      <input
        inputmode="numeric"
        value={state.prices.bundle_rides}
        on.change={state.change(it => it.prices.bundle_rides = value)}
      />
    </label>
    <label>
      "Expires after"
      <select
        value={state.prices.bundle_months}
        on.change={state.change(it => it.prices.bundle_months = value)}
      >
        for months in 1..=12 {
          <option value={months}>{months.with_noun("month", "months")}</option>
        }
      </select>
    </label>
  </div>
}
