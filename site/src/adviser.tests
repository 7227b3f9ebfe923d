import sim { Sim }
import ./advice { Verdict }
import ./commute { Commute }
import ./drawn
import ./fares { Bundle }
import ./helpers { advice_for, date, trips_on }
import ./holdings { HeldPass }
import ./model

const tariff = Tariff { single: 100, one_month: 250, three_months: 700 }
const april_trips = ["2027-04-01", "2027-04-01", "2027-04-30"].list()
const may_trips = ["2027-05-01", "2027-05-01", "2027-05-31"].list()
const june_trips = ["2027-06-01", "2027-06-01", "2027-06-30"].list()
const april_to_june = Period { first: date("2027-04-01"), last: date("2027-06-30") }

fn advise_for(dates: [Str], situation: Situation) -> Advice {
  advise(trips_on(dates), april_to_june, situation)
}

test "a quiet month is left as a gap between two passes" {
  advice = advise_for(april_trips + ["2027-05-15"] + june_trips, Situation { tariff })
  expect advice.verdict == :passes([:one_month, :one_month])
  expect (advice.plan.total, advice.singles.total, advice.saving()) == (600, 700, some(100))
}

test "the cheapest pass is renewed when every month is busy" {
  advice = advise_for(april_trips + may_trips + june_trips, Situation { tariff })
  expect advice.verdict == :always_renew(:three_months)
  expect advice.plan.total == 700 and advice.saving() == 0
}

test "singles win a tie with a pass or a bundle" {
  bundle = Bundle { price: 300, rides: 3, months: 1 }
  prices = Tariff { single: 100, bundle, one_month: 300 }
  advice = advise_for(april_trips, Situation { tariff: prices })
  expect advice.verdict == :no_pass and advice.plan.tickets.size == 3
}

test "always renewing wins a tie with a plan that has gaps" {
  prices = Tariff { ..tariff, three_months: 600 }
  advice = advise_for(april_trips + ["2027-05-15"] + june_trips, Situation { tariff: prices })
  expect advice.verdict == :always_renew(:three_months)
}

test "she's told to keep renewing just when a pass on every day of the period is cheapest" (
  _seed: u32,
) {
  saved = drawn.commute(6)
  (week, prices) = (saved.schedule, saved.prices.tariff())
  advice = advice_for(saved)
  without_a_gap = model.cheapest_renewal(model.first_open_day(saved), week.last_day(), prices)
  expect (advice.verdict is :always_renew(_))
    == (without_a_gap == advice.plan.total and advice.plan.total < advice.singles.total)
}

test "there's no saving to report when no pass is on sale" {
  expect advise_for(april_trips, Situation { tariff: Tariff { single: 100 } }).saving() is none
}

test "no trips need no pass" {
  expect advise([], april_to_june, Situation { tariff }).verdict == :no_pass
}

// A pass from 31 May would cover all of June, so these trips stop short of it.
const early_may_trips = ["2027-05-01", "2027-05-01", "2027-05-02"].list()

fn quarter_pass(paid: Price) -> Holdings {
  Holdings { pass: HeldPass { term: :three_months, first_day: date("2027-04-01"), paid } }
}

test "in a tie the pass is kept, or else handed in as late as can be" {
  // May and June each cost a 1-month pass, which is just what a month's refund is.
  (paid, total, last_day) = each((970, 0, "2027-06-30"), (971, -1, "2027-05-31"))
  situation = Situation { tariff, held: quarter_pass(paid) }
  advice = advise_for(april_trips + early_may_trips + june_trips, situation)
  expect advice.plan.total == total and advice.held_pass()?.last_day() == date(last_day)
}

test "after handing in, singles still win a tie, and then passes that follow back to back" {
  // She hands it in on 31 May. June's trips cost ¥300 by single or by bundle.
  trips = trips_on(early_may_trips + ["2027-06-10", "2027-06-10", "2027-06-11"])
  (one_month, first_days) =
    each((300, ["2027-06-10", "2027-06-10", "2027-06-11"].list()), (299, ["2027-06-01"].list()))
  prices = Tariff { single: 100, one_month, bundle: Bundle { price: 300, rides: 3, months: 1 } }
  advice = advise(trips, april_to_june, Situation { tariff: prices, held: quarter_pass(9000) })
  expect advice.plan.bought().map(it => it.first_day) == trips_on(first_days)
  expect advice.verdict is not :always_renew(_)
}

test "with held tickets, the answer agrees with trying every day and every ticket" (_seed: u32) {
  set_time_limit(120s)

  saved = drawn.commute(8)
  (period, prices) = (schedule.period_of(saved.schedule.days()), saved.prices.tariff())
  dates = period.first.through(period.last)
  trips = List.filled_by(Sim.below(7), _ => dates[Sim.below(dates.size)]).sorted()

  // With so few trips, passes only pay if they cost a few singles.
  cheap = Tariff {
    ..prices,
    one_month: prices.one_month.map(_ => 100 * (1 + Sim.below(2))),
    three_months: prices.three_months.map(_ => 100 * (2 + Sim.below(3))),
    six_months: prices.six_months.map(_ => 100 * (3 + Sim.below(3))),
  }

  held = drawn.holdings(period.first, cheap)
  advice = advise(trips, period, Situation { tariff: cheap, held })
  expect (advice.plan.total, advice.held_pass()?.last_day())
    == model.lowest_holding(held, trips, cheap, period)
}

test "entering a ticket that she holds never raises her total" (_seed: u32) {
  saved = drawn.commute(12)
  both = drawn.holdings(saved.schedule.start, saved.prices.tariff())
  [neither, pass, bundle, all] = [
    Holdings {},
    Holdings { pass: both.pass },
    Holdings { bundle: both.bundle },
    both,
  ].map(held => advice_for(Commute { ..saved, held }).plan.total) else panic("there are four")
  expect all <= min(pass, bundle) and max(pass, bundle) <= neither
}

// Two 1-month passes and a single cost ¥600, and singles alone or a 3-month pass cost ¥700.
fn quiet_may(prices: Tariff, amount: Price) -> Advice {
  situation = Situation { tariff: prices, smallest_saving: amount }
  advise_for(april_trips + ["2027-05-15"] + june_trips, situation)
}

test "a saving of exactly her amount is worth the bother, and a smaller one isn't" {
  (amount, verdict, total, given_up) = each(
    (100, Verdict.passes([:one_month, :one_month]), 600, 0),
    (101, Verdict.always_renew(:three_months), 700, 100),
  )
  advice = quiet_may(tariff, amount)
  expect (advice.verdict, advice.plan.total, advice.given_up) == (verdict, total, given_up)
}

test "whatever her amount, she isn't told to renew if that costs more than singles alone" {
  advice = quiet_may(Tariff { ..tariff, three_months: 701 }, fares.max_price)
  expect advice.verdict == :passes([:one_month, :one_month])
  expect (advice.plan.total, advice.given_up) == (600, 0)
}

test "the pass that she's told to renew instead is the cheapest, and the longest in a tie" {
  (six_months, term) = each((700, Term.six_months), (701, Term.three_months))
  advice = quiet_may(Tariff { ..tariff, six_months }, 500)
  expect advice.verdict == :always_renew(term) and advice.given_up == 100
}

test "her amount doesn't undo a tie that singles win, since nothing is saved" {
  prices = Tariff { single: 100, one_month: 300 }
  advice = advise_for(april_trips, Situation { tariff: prices, smallest_saving: 500 })
  expect advice.verdict == :no_pass and advice.given_up == 0
}

test "she keeps her pass if handing it in saves too little, and then has nothing to renew" {
  situation = Situation { tariff, held: quarter_pass(971), smallest_saving: 2 }
  advice = advise_for(april_trips + early_may_trips + june_trips, situation)
  expect (advice.verdict, advice.plan.total, advice.given_up) == (Verdict.no_pass, 0, 1)
  expect advice.held_pass()?.last_day() == date("2027-06-30")
}
