// The suggested plan, and how it compares with the habits that it would replace.
import ./fares { Tariff, Term }
import ./plan { Plan, Trips }
import ./search

pub data Renewal { term: Term, plan: Plan }

// The answer in brief. For `passes`, it has the term of each pass to buy, longest first.
pub type Verdict = no_pass | passes(List<Term>) | always_renew(Term)

// `renewal` is the cheapest way to hold a pass all the time, or none if no pass is on sale.
pub data Advice { plan: Plan, verdict: Verdict, singles: Plan, renewal: Renewal? }

// If singles or always renewing is as cheap as anything, that's suggested, since it's less bother.
pub fn advise(trips: Trips, tariff: Tariff) -> Advice {
  claim result.plan.trips == trips and result.plan.tariff == tariff

  // No other way of paying for the same trips costs less.
  claim every rival: Plan {
    if rival.trips == trips and rival.tariff == tariff { result.plan.total <= rival.total }
  }

  // So, in particular, neither singles alone nor always renewing does.
  claim result.plan.total <= trips.size * tariff.single
  claim every term: Term {
    if plan.always_renewing(trips, tariff, term) returns some(renewing) {
      result.plan.total <= renewing.total
    }
  }

  singles = plan.singles_only(trips, tariff)
  renewal = cheapest_renewal(trips, tariff)
  found = search.cheapest(trips, tariff)
  if renewal is some(habit)
      and habit.plan.total < singles.total
      and habit.plan.total <= found.total {
    return Advice { plan: habit.plan, verdict: :always_renew(habit.term), singles, renewal }
  }

  best = if singles.total <= found.total { singles } else { found }
  Advice { plan: best, verdict: verdict_on(best), singles, renewal }
}

fn cheapest_renewal(trips: Trips, tariff: Tariff) -> Renewal? {
  claim if result is some(best) { best.plan.trips == trips and best.plan.tariff == tariff }
  claim every term: Term {
    if plan.always_renewing(trips, tariff, term) returns some(renewing) {
      result is some(best) and best.plan.total <= renewing.total
    }
  }

  longer = cheaper(renewing(trips, tariff, :six_months), renewing(trips, tariff, :three_months))
  cheaper(longer, renewing(trips, tariff, :one_month))
}

fn renewing(trips: Trips, tariff: Tariff, term: Term) -> Renewal? {
  Renewal { term, plan: try plan.always_renewing(trips, tariff, term) }
}

fn cheaper(first: Renewal?, second: Renewal?) -> Renewal? {
  if first is some(a) and second is some(b) and b.plan.total < a.plan.total { return second }
  if first is none { second } else { first }
}

fn verdict_on(best: Plan) -> Verdict {
  terms = best.tickets.filter_map(ticket => ticket.fare.term())
  if terms.is_empty() { :no_pass } else { :passes(terms.sorted_by(term => -term.months)) }
}

// What the plan saves over always renewing, or none if no pass is on sale.
pub fn Advice.saving(self) -> Int? { (try @renewal).plan.total - @plan.total }

// The fewest trips, each paid for with a single, that would use up a saving or match a price.
pub fn singles_to_reach(amount: Int, single: fares.Price) -> Int {
  claim (result - 1) * single < amount <= result * single

  amount.ceil_div(single)
}
