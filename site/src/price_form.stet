// The prices on her route.
import icons { Icon }
import ./break_even
import ./colors
import ./commute { Product }
import ./fares { Fare, Price, Term, max_price, max_rides }
import ./number_field { Limits, NumberField }
import ./state
import ./wording
import ./yen_box { YenBox }

pub view PriceForm() {
  <section class="panel form" aria-labelledby="prices-title">
    <h2 id="prices-title"><Icon name={icons.japanese_yen}/>"Your fares"</h2>
    <PriceRow
      label="Single ride"
      color="single"
      product={:single}
      fare={Fare.single(state.prices.single)}
    />
    for term in Term.all {
      <PriceRow
        label={wording.pass_name(term)}
        color={colors.of_pass(term)}
        product={:pass(term)}
        fare={state.tariff.pass_price(term).map(price => Fare.pass(term, price))}
      />
    }
    <PriceRow
      label="Ride bundle"
      color="bundle"
      product={:bundle}
      fare={state.tariff.bundle.map(bundle => Fare.bundle(bundle))}
    />
    if state.prices.bundle is not none { <BundleTerms/> }
    <small class="muted">"Leave a price blank if your railway doesn’t sell that ticket."</small>
    <SmallestSaving/>
  </section>
}

view PriceRow(label: Str, color: Literal, product: Product, fare: Fare?) {
  is_optional = product != :single

  <label class="price {color}">
    <span>
      {label}
      if state.prices.made_up.has(product) { " " <span class="badge warning">"Made up"</span> }
      <small>
        if is_optional { "{break_even_line(fare, state.prices.single)}" } else { "One way" }
      </small>
    </span>
    <YenField
      label={label}
      yen={fare?.price()}
      is_optional={is_optional}
      on.enter={state.change(it => it.prices.enter(product, value))}
    />
  </label>
}

view SmallestSaving() {
  label = "Smallest saving worth the bother"

  <label class="price smallest-saving">
    <span>{label}</span>
    <YenField
      label={label}
      yen={state.prices.smallest_saving}
      on.enter={state.change(it => it.prices.smallest_saving = value)}
    />
  </label>
  <small class="muted">
    "For a smaller saving, always renewing is suggested, unless singles alone would cost less."
  </small>
}

view YenField(label: Str, yen: Int?, is_optional: Bool = true, on.enter: Price?) {
  <YenBox>
    <NumberField
      label={label}
      number={yen}
      limits={Limits { least: 1, most: max_price, may_be_blank: is_optional }}
      on.enter={on.enter(value.map(amount => Price(amount)))}
    />
  </YenBox>
}

fn break_even_line(fare: Fare?, single: Price) -> Text {
  on_sale = fare else return "Not sold"
  trips = break_even.of_fare(on_sale, single) else return "Never breaks even"
  "Breaks even at {trips.with_noun("trip", "trips")}"
}

view BundleTerms() {
  <div class="pair">
    <label>
      "Rides in a bundle"
      <NumberField
        label="Rides in a bundle"
        number={state.prices.bundle_rides}
        limits={Limits { least: 2, most: max_rides }}
        on.enter={if value is some(rides) { state.change(it => it.prices.bundle_rides = rides) }}
      />
    </label>
    <label>
      "Expires after"
      <select
        value={state.prices.bundle_months}
        on.change={state.change(it => it.prices.bundle_months = value)}
      >
        for months in 1..=12 {
          <option value={months}>{months.with_noun("month", "months")}</option>
        }
      </select>
    </label>
  </div>
}
