// The suggested plan, and how it compares with the habits that it would replace.
import time { Date }
import ./fares { Fare, Period, Tariff, Term }
import ./plan { Plan, Trips }
import ./schedule { Days }
import ./search
import ./wallet { Wallet }

pub data Renewal { term: Term, plan: Plan }

// A renewal only runs from the first trip to the last. If that takes fewer passes than all of the
// period after the held pass would, it's cheap because of a gap at one end.
pub fn Renewal.fills(self, period: Period) -> Bool {
  @plan.bought().size >= period.passes_needed(@plan.wallet.first_open_day(period.first), @term)
}

// The answer in brief. For `passes`, it has the term of each pass to buy, longest first.
pub type Verdict = no_pass | passes(List<Term>) | always_renew(Term)

// A verdict names just the new passes that a plan has, each as often as it's bought.
pub spec fn Verdict.describes(self, best: Plan) -> Bool {
  match self {
    :no_pass => every ticket in best.tickets { ticket.fare is not :pass(_, _) }
    :passes(terms) => terms.size > 0
      and (every term: Term {
        terms.count(it => it == term) == best.bought().count(it => it.fare.term() == term)
      })
      and every next in 1..terms.size { terms[next - 1].months >= terms[next].months }
    :always_renew(term) => best.renews(term) and best.bought().size > 0
  }
}

// It renews a pass for just these trips, and renewing no other pass would cost less. It's none only
// if no pass is on sale.
pub spec fn is_cheapest_renewal(
  renewal: Renewal?,
  trips: Trips,
  tariff: Tariff,
  wallet: Wallet,
) -> Bool {
  best = renewal else return tariff.sells_no_pass()
  wallet.fits(trips, tariff)
    and best.plan.is_for(trips, tariff, wallet)
    and tariff.pass_price(best.term) is not none
    and best.plan.renews(best.term)
    and best.plan.is_tidy()
    and every term: Term {
      if plan.always_renewing(trips, tariff, wallet, term) returns some(other) {
        best.plan.total <= other.total
      }
    }
}

// `renewal` is the cheapest way to hold a pass all the time, or none if no pass is on sale.
pub data Advice { plan: Plan, verdict: Verdict, singles: Plan, renewal: Renewal? }

pub fn advise(trips: Trips, tariff: Tariff, period: Period) -> Advice {
  advise_with(trips, tariff, period, Wallet {})
}

// If singles or always renewing is as cheap as anything, that's suggested, since it's less bother.
fn advise_with(trips: Trips, tariff: Tariff, period: Period, wallet: Wallet) -> Advice {
  proved require wallet.fits(trips, tariff)

  // There's always an answer. The one recursion is no deeper than the number of trips.
  claim never panics except ["deep recursion"]
  claim terminates
  claim result.plan.is_for(trips, tariff, wallet)
  claim result.plan.is_tidy()

  // No other way of paying for the same trips costs less.
  claim every rival: Plan {
    if rival.makes_do_with(trips, tariff, wallet) { result.plan.total <= rival.total }
  }

  // So, in particular, neither singles alone nor always renewing does.
  claim result.plan.total <= result.singles.total
  claim every term: Term {
    if plan.always_renewing(trips, tariff, wallet, term) returns some(renewing) {
      result.plan.total <= renewing.total
    }
  }

  // What it's compared with is real: the same trips on singles, and on the cheapest pass to renew.
  claim result.singles.is_for(trips, tariff, wallet)
  claim result.singles.total == wallet.trips_left(trips) * tariff.single - wallet.refund()
  claim every ticket in result.singles.tickets {
    ticket.fare.is_held() or ticket.fare is :single(_)
  }

  claim is_cheapest_renewal(result.renewal, trips, tariff, wallet)

  // The headline is true of the plan.
  claim result.verdict.describes(result.plan)
  claim if tariff.sells_no_pass() { result.verdict == :no_pass }

  // Ties go to singles, and then to always renewing.
  spec singles_tie = result.plan.total == result.singles.total
  spec renewal_ties = result.renewal?.plan.total == result.plan.total
  claim if singles_tie { result.plan == result.singles }
  claim if renewal_ties and not singles_tie { result.plan == result.renewal?.plan }

  // She's only told to keep renewing if a gap at either end would save nothing either.
  claim (result.verdict is :always_renew(_))
    == (renewal_ties and not singles_tie and result.renewal?.fills(period) == true)

  singles = plan.singles_only(trips, tariff, wallet)
  renewal = cheapest_renewal(trips, tariff, wallet)
  found = search.cheapest(trips, tariff, wallet)
  if renewal is some(habit)
      and habit.plan.total < singles.total
      and habit.plan.total <= found.total {
    verdict = if habit.fills(period) {
      Verdict.always_renew(habit.term)
    } else {
      verdict_on(habit.plan)
    }

    return Advice { plan: habit.plan, verdict, singles, renewal }
  }

  best = if singles.total <= found.total { singles } else { found }
  Advice { plan: best, verdict: verdict_on(best), singles, renewal }
}

fn cheapest_renewal(trips: Trips, tariff: Tariff, wallet: Wallet) -> Renewal? {
  proved require wallet.fits(trips, tariff)
  claim is_cheapest_renewal(result, trips, tariff, wallet)

  longer = cheaper(
    renewing(trips, tariff, wallet, :six_months),
    renewing(trips, tariff, wallet, :three_months),
  )
  cheaper(longer, renewing(trips, tariff, wallet, :one_month))
}

fn renewing(trips: Trips, tariff: Tariff, wallet: Wallet, term: Term) -> Renewal? {
  proved require wallet.fits(trips, tariff)

  Renewal { term, plan: try plan.always_renewing(trips, tariff, wallet, term) }
}

fn cheaper(first: Renewal?, second: Renewal?) -> Renewal? {
  if first is some(a) and second is some(b) and b.plan.total < a.plan.total { return second }
  if first is none { second } else { first }
}

fn verdict_on(best: Plan) -> Verdict {
  claim result.describes(best) and result is not :always_renew(_)
  claim if best.tariff.sells_no_pass() { result == :no_pass }

  terms = best.bought().filter_map(ticket => ticket.fare.term())
  prove every term: Term {
    terms.count(it => it == term) == best.bought().count(it => it.fare.term() == term)
  }

  if terms.is_empty() { :no_pass } else { :passes(terms.sorted_by(term => -term.months)) }
}

// What the plan saves over always renewing, or none if no pass is on sale.
pub fn Advice.saving(self) -> Int? {
  claim (result is none) == (@renewal is none)
  claim if result is some(saving) { @renewal?.plan.total == @plan.total + saving }

  (try @renewal).plan.total - @plan.total
}

// The harm: she's promised a saving that she wouldn't get, because some pass is cheaper to renew.
pub proof fn the_saving_is_real(trips: Trips, tariff: Tariff, period: Period, term: Term) {
  claim if advise(trips, tariff, period) returns advice
      and plan.always_renewing(trips, tariff, Wallet {}, term) returns some(renewing) {
    advice.saving() is some(saving) and 0 <= saving <= renewing.total - advice.plan.total
  }
}

// The harm: the headline says to keep renewing, above a calendar on which her last pass runs out.
pub proof fn keep_renewing_has_no_lapse(days: Days, tariff: Tariff, day: Date) {
  spec trips = schedule.trips_in(days)

  require trips.size > 0 and trips[0] <= day <= days[days.size - 1].date

  claim if advise(trips, tariff, schedule.period_of(days)) returns advice
      and advice.verdict is :always_renew(_) {
    advice.plan.has_pass_for(day)
  }

  if advise(trips, tariff, schedule.period_of(days)) returns advice
      and advice.verdict is :always_renew(term) {
    plan.renewing_reaches(advice.plan, term, schedule.period_of(days), day)
  }
}

// The fewest trips, each paid for with a single, that would use up a saving or match a price.
pub fn singles_to_reach(amount: Int, single: fares.Price) -> Int {
  claim (result - 1) * single < amount <= result * single

  amount.ceil_div(single)
}

// The fewest unplanned trips that could use up the saving. It may take more, if a bundle has rides
// to spare. It's none if there's no saving, or no gap in which she'd pay and a renewer wouldn't.
pub fn Advice.surprise_trips(self) -> Int? {
  saving = try @saving()
  if saving == 0 or not @plan.has_gap() { return none }
  singles_to_reach(saving, @plan.tariff.single)
}

// The fewest trips on one ticket that would cost as much in singles. It's none if the ticket runs
// out before then.
pub fn break_even(fare: Fare, single: fares.Price) -> Int? {
  claim if result is some(fewest) { fare.allows(fewest) }
  claim every trips: Int {
    if fare.allows(trips) {
      (trips * single >= fare.price()) == (result is some(fewest) and trips >= fewest)
    }
  }

  trips = singles_to_reach(fare.price(), single)
  if fare.allows(trips) { trips } else { none }
}
