// Chooses the cheapest plan, whatever her amount: whether to hand the pass in, and who wins a tie.
import ./advice { Advice, verdict_on, verdict_on_renewing }
import ./fares { Period, Tariff, Term }
import ./holdings { Holdings }
import ./plan { Plan, Trips }
import ./renewal { cheapest_renewal, is_cheapest_renewal }
import ./search
import ./wallet { Wallet }

// It pays for the same trips, and does nothing with her tickets that she couldn't.
pub spec fn is_allowed(
  rival: Plan,
  trips: Trips,
  tariff: Tariff,
  period: Period,
  held: Holdings,
) -> Bool {
  rival.trips == trips and rival.tariff == tariff and held.allows(rival.wallet, tariff, period)
}

// It costs less than the rival, or costs the same and holds on to the pass for at least as long.
pub spec fn is_preferred(best: Plan, rival: Plan) -> Bool {
  best.total < rival.total
    or (best.total == rival.total
      and (best.wallet.pass?.fare.months() else 0) >= (rival.wallet.pass?.fare.months() else 0))
}

// If singles or always renewing is as cheap as anything, that's chosen, since it's less bother.
pub fn cheapest_advice(trips: Trips, tariff: Tariff, period: Period, held: Holdings) -> Advice {
  require trips.is_empty() or period.first <= trips[0]
  spec kept = held.kept(tariff, period)

  // There's always an answer. The one recursion is no deeper than the number of trips.
  claim never panics except ["deep recursion"]
  claim terminates
  claim is_allowed(result.plan, trips, tariff, period, held) and result.plan.is_tidy()
  claim (result.plan.wallet.pass is none) == (kept.pass is none)
  claim result.plan.wallet.bundle == kept.bundle and result.given_up == 0

  // No other way of paying for the same trips costs less, or ties and hands the pass in later.
  claim every rival: Plan {
    if is_allowed(rival, trips, tariff, period, held) { is_preferred(result.plan, rival) }
  }

  // So, in particular, neither singles alone nor always renewing does.
  claim result.plan.total <= result.singles.total
  claim every term: Term {
    if plan.always_renewing(trips, tariff, kept, term) returns some(renewing) {
      result.plan.total <= renewing.total
    }
  }

  // What it's compared with is real: the same trips on singles, and on the cheapest pass to renew.
  claim result.singles.is_for(trips, tariff, kept)
  claim result.singles.total == kept.trips_left(trips) * tariff.single
  claim every ticket in result.singles.tickets {
    ticket.fare.is_held() or ticket.fare is :single(_)
  }

  claim is_cheapest_renewal(result.renewal, trips, tariff, kept)

  // The headline is true of the plan.
  claim result.verdict.describes(result.plan)
  claim if tariff.sells_no_pass() { result.verdict == :no_pass and result.plan.wallet == kept }

  // Ties go to singles, and then to always renewing.
  spec singles_tie = result.plan.total == result.singles.total
  spec renewal_ties = result.renewal?.plan.total == result.plan.total
  claim if singles_tie { result.plan == result.singles }
  claim if renewal_ties and not singles_tie { result.plan == result.renewal?.plan }

  // She's only told to keep renewing if a gap at either end would save nothing either.
  claim (result.verdict is :always_renew(_))
    == (renewal_ties and not singles_tie and result.renewal?.fills(period) == true)

  wallet = held.kept(tariff, period)
  singles = plan.singles_only(trips, tariff, wallet)
  renewal = cheapest_renewal(trips, tariff, wallet)
  found = cheapest_kept_or_handed_in(trips, tariff, period, held)
  if renewal is some(habit)
      and habit.plan.total < singles.total
      and habit.plan.total <= found.total {
    proof plan.renewing_only_saves_by_buying(habit.plan, habit.term, trips)
    return Advice {
      plan: habit.plan,
      verdict: verdict_on_renewing(habit, period),
      singles,
      renewal,
    }
  }

  best = if singles.total <= found.total { singles } else { found }
  Advice { plan: best, verdict: verdict_on(best), singles, renewal }
}

// Searches once with the pass kept, and once for each day to hand it in, from the latest.
fn cheapest_kept_or_handed_in(
  trips: Trips,
  tariff: Tariff,
  period: Period,
  held: Holdings,
) -> Plan {
  proved require trips.is_empty() or period.first <= trips[0]
  spec kept = held.kept(tariff, period)
  claim result.trips == trips and result.tariff == tariff and result.is_tidy()
  claim is_hers(result.wallet, tariff, period, held)
  claim every rival: Plan {
    if is_allowed(rival, trips, tariff, period, held) { is_preferred(result, rival) }
  }

  var best = search.cheapest_with_wallet(trips, tariff, held.kept(tariff, period))
  for months in reverse 1..Term.six_months.months {
    invariant best.trips == trips and best.tariff == tariff and best.is_tidy()

    // The best so far keeps the pass, or hands it in on a day that was offered.
    invariant is_hers(best.wallet, tariff, period, held)
    invariant best.wallet == kept or (best.wallet.pass?.fare.months() else 0) >= months
    invariant every rival: Plan {
      if is_allowed(rival, trips, tariff, period, held)
          and (rival.wallet.pass?.fare.hand_in()?.months else months) >= months {
        is_preferred(best, rival)
      }
    }

    wallet = held.handed_in(months, tariff, period) else continue
    found = search.cheapest_with_wallet(trips, tariff, wallet)
    if found.total < best.total { best = least_bother(found, trips) }
  }

  best
}

// It has every ticket that counts, with the pass kept or handed in on a day that's offered.
spec fn is_hers(wallet: Wallet, tariff: Tariff, period: Period, held: Holdings) -> Bool {
  hand_in = wallet.pass?.fare.hand_in() else return wallet == held.kept(tariff, period)
  held.handed_in(hand_in.months, tariff, period) == wallet
}

// Once the pass is handed in, a tie still goes to singles, and then to renewing.
fn least_bother(found: Plan, trips: Trips) -> Plan {
  proved require found.trips == trips and found.is_tidy() and found.wallet.fits(trips, found.tariff)
  claim result.is_for(trips, found.tariff, found.wallet) and result.is_tidy()
  claim result.total == found.total

  singles = plan.singles_only(trips, found.tariff, found.wallet)
  if singles.total == found.total { return singles }
  habit = cheapest_renewal(trips, found.tariff, found.wallet) else return found
  if habit.plan.total == found.total { habit.plan } else { found }
}
