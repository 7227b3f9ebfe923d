// Gives the advice: the cheapest plan, weighed against her amount.
import time { Date }
import ./advice { Advice, verdict_on_renewing }
import ./choice { cheapest_advice, is_allowed }
import ./fares { Period, Price, Tariff, Term }
import ./holdings { Holdings }
import ./plan { Plan, Trips }
import ./schedule { Days }

part proofs/adviser

// All that the advice depends on, apart from her days. `smallest_saving` is her amount: the price
// that she puts on the bother of doing anything but renew.
pub data Situation { tariff: Tariff, held: Holdings = Holdings {}, smallest_saving: Price? = none }

// The cheapest plan, or always renewing if the saving isn't worth the bother.
pub fn advise(trips: Trips, period: Period, situation: Situation) -> Advice {
  require trips.is_empty() or period.first <= trips[0]
  spec tariff = situation.tariff
  spec held = situation.held
  spec kept = held.kept(tariff, period)
  claim never panics except ["deep recursion"]
  claim terminates

  // Her amount changes the plan in just this case, and never what it's compared with.
  spec lowest = cheapest_advice(trips, tariff, period, held)
  spec is_not_worth_it = lowest.renewal is some(renewal)
    and situation.smallest_saving is some(smallest)
    and lowest.plan.total < renewal.plan.total < lowest.plan.total + smallest
    and renewal.plan.total <= lowest.singles.total
  claim if is_not_worth_it { result.plan == lowest.renewal?.plan } else { result == lowest }
  claim result.singles == lowest.singles and result.renewal == lowest.renewal
  claim result.given_up == result.plan.total - lowest.plan.total
  claim (result.given_up > 0) == is_not_worth_it

  // The headline then only names the passes if there are none, or a gap at one end saves one.
  claim if is_not_worth_it {
    (result.verdict is :always_renew(_))
      == (result.plan.bought().size > 0 and result.renewal?.fills(period) == true)
  }

  // These hold whatever her amount is.
  claim is_allowed(result.plan, trips, tariff, period, held) and result.plan.is_tidy()
  claim (result.plan.wallet.pass is none) == (kept.pass is none)
  claim result.plan.wallet.bundle == kept.bundle
  claim result.verdict.describes(result.plan)
  claim result.plan.total <= result.singles.total
  claim every term: Term {
    if plan.always_renewing(trips, tariff, kept, term) returns some(renewing) {
      result.plan.total <= renewing.total
    }
  }

  best = cheapest_advice(trips, situation.tariff, period, situation.held)
  (some(habit), some(amount)) = (best.renewal, situation.smallest_saving) else return best

  // Whatever her amount, the suggested plan never costs more than singles alone.
  if habit.plan.total > best.singles.total { return best }

  // Both totals are far from overflowing.
  prove -fares.max_price <= best.plan.total
    and best.singles.total <= plan.max_trips * fares.max_price
  saving = habit.plan.total - best.plan.total
  if saving == 0 or saving >= amount { return best }
  Advice { ..best, plan: habit.plan, verdict: verdict_on_renewing(habit, period), given_up: saving }
}

// The advice for the trips of these days, over the period that they make up.
pub fn advise_on(days: Days, situation: Situation) -> Advice {
  // The what-ifs rely on this being just what `state` would show for those days.
  claim result == advise(schedule.trips_in(days), schedule.period_of(days), situation)

  advise(schedule.trips_in(days), schedule.period_of(days), situation)
}
