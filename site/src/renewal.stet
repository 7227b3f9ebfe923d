// Always renewing, with the length of pass that makes it cheapest.
import ./fares { Period, Tariff, Term }
import ./plan { Plan, Trips }
import ./wallet { Wallet }

pub data Renewal { term: Term, plan: Plan }

// A renewal only runs from the first trip to the last. If that takes fewer passes than all of the
// period after the held pass would, it's cheap because of a gap at one end.
pub fn Renewal.fills(self, period: Period) -> Bool {
  @plan.bought().size >= period.passes_needed(@plan.wallet.first_open_day(period.first), @term)
}

// It renews a pass for just these trips, and renewing no other pass would cost less, nor a longer
// one the same. It's none only if no pass is on sale.
pub spec fn is_cheapest_renewal(
  renewal: Renewal?,
  trips: Trips,
  tariff: Tariff,
  wallet: Wallet,
) -> Bool {
  best = renewal else return tariff.sells_no_pass()
  wallet.fits(trips, tariff)
    and best.plan.is_for(trips, tariff, wallet)
    and tariff.pass_price(best.term) is not none
    and best.plan.renews(best.term)
    and best.plan.is_tidy()
    and every term: Term {
      if plan.always_renewing(trips, tariff, wallet, term) returns some(other) {
        best.plan.total < other.total
          or (best.plan.total == other.total and best.term.months >= term.months)
      }
    }
}

pub fn cheapest_renewal(trips: Trips, tariff: Tariff, wallet: Wallet) -> Renewal? {
  proved require wallet.fits(trips, tariff)
  claim is_cheapest_renewal(result, trips, tariff, wallet)

  longer = cheaper(
    renewing(trips, tariff, wallet, :six_months),
    renewing(trips, tariff, wallet, :three_months),
  )
  cheaper(longer, renewing(trips, tariff, wallet, :one_month))
}

fn renewing(trips: Trips, tariff: Tariff, wallet: Wallet, term: Term) -> Renewal? {
  proved require wallet.fits(trips, tariff)

  Renewal { term, plan: try plan.always_renewing(trips, tariff, wallet, term) }
}

fn cheaper(first: Renewal?, second: Renewal?) -> Renewal? {
  if first is some(a) and second is some(b) and b.plan.total < a.plan.total { return second }
  if first is none { second } else { first }
}
