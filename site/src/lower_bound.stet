// Shows that no plan at all costs less than `least_cost`, even one that starts its tickets on other
// days, or holds several passes and bundles at once. Nothing here runs.
//
// The proof shadows a rival plan trip by trip. Where the rival uses a single or a pass, the shadow
// buys the same that day. Where it uses any of its bundles, the shadow rides on its own one bundle,
// and buys another when that's empty or has expired. The hard part is that the shadow never buys
// more bundles than the rival has, which is shown by counting rides.
//
// The shadow sets out after the held pass. A held bundle counts as one that both of them have
// bought already, and taken some rides from.
import ./fares { Bundle, Fare, rank }
import ./least_cost { least_cost, least_from, singles_make_up, spent_is_worthless }
import ./moves { Problem }
import ./plan { Plan }

part proofs/lower_bound

pub proof fn no_plan_costs_less(problem: Problem, rival: Plan) {
  require is_for(rival, problem)
  claim least_from(problem, problem.start()) <= rival.total + rival.wallet.refund()

  // If none is sold, the rival has no bundles, and any will do here.
  bundle = problem.tariff.bundle else Bundle { price: 1, rides: 2, months: 1 }
  (held, all) = (rival.wallet, rival.tickets.size)
  first = plan.trips_on_held_pass(problem.trips, problem.wallet)
  held_rides_count(rival, bundle, first, all)
  shadow(
    problem,
    rival,
    bundle,
    first,
    Int(held.bundle is not none),
    held.rides_left(),
    held.rides_expiry(),
    0,
  )
  if all > 0 { needs_less(rival, 0, first, 0, all) }
  total_covers(rival, bundle, all)

  // The search starts with at least the rival's rides, unless they've expired.
  (rides, expiry) = (problem.wallet.rides_left(), problem.wallet.rides_expiry())
  singles_make_up(problem, first, rides, expiry, held.rides_left(), held.rides_expiry(), 0)
  spent_is_worthless(problem, first, rides, expiry)
}

spec fn is_for(rival: Plan, problem: Problem) -> Bool {
  rival.makes_do_with(problem.trips, problem.tariff, problem.wallet)
}

// The shadow has bought `bought` bundles before `trip`, and the last has `rides` left until
// `expiry`. The latest of its bundles that ran out of time did so at `lapsed`.
proof fn shadow(
  problem: Problem,
  rival: Plan,
  bundle: Bundle,
  trip: Int,
  bought: Int,
  rides: Int,
  expiry: Int,
  lapsed: Int,
) {
  spec all = rival.tickets.size

  require is_for(rival, problem)
    and (problem.tariff.bundle is none or problem.tariff.bundle == some(bundle))
  require 0 <= trip <= problem.trips.size and rides >= 0
  require every later in trip..problem.trips.size {
    not rival.wallet.has_pass_for(problem.trips[later])
  }

  require trip == problem.trips.size or lapsed <= rank(problem.trips[trip])
  require bought <= bundles_ending_by(rival, expiry, all)
  require bought * bundle.rides - rides <= rides_gone(rival, trip, lapsed, all)

  claim least_cost(problem, trip, rides, expiry) + bought * bundle.price
    <= still_needed(rival, trip, all) + bundles(rival, all) * bundle.price

  decreases problem.trips.size - trip

  if trip < problem.trips.size {
    today = problem.trips[trip]
    ticket = rival.paid_with[trip]
    match rival.tickets[ticket].fare {
      :single(_) => {
        single_is_used_once(rival, trip)
        needs_less(rival, trip, trip + 1, ticket, all)
        rides_stay_gone(rival, trip, trip + 1, lapsed, all)
        shadow(problem, rival, bundle, trip + 1, bought, rides, expiry, lapsed)
      }
      :pass(term, _) => {
        end = problem.end_of_pass(trip, term.months)

        // The shadow's pass lasts at least as long as the rival's.
        prove not is_needed(rival, ticket, end)
        needs_less(rival, trip, end, ticket, all)
        rides_stay_gone(rival, trip, end, lapsed, all)
        shadow(problem, rival, bundle, end, bought, rides, expiry, lapsed)
      }
      :held_pass(_, _) => {
        // This can't happen, since the shadow set out after that pass had ended.
        prove rival.wallet.has_pass_for(today)
      }
      :bundle(_) | :held_bundle(_, _) => {
        needs_less(rival, trip, trip + 1, ticket, all)
        if rides > 0 and rank(today) < expiry {
          a_ride_goes(rival, trip, lapsed, all)
          shadow(problem, rival, bundle, trip + 1, bought, rides - 1, expiry, lapsed)
        } else {
          latest = if rides > 0 { expiry } else { lapsed }
          fresh = fares.expiry(today, bundle.months)
          lapsed_rides_are_gone(rival, bundle, trip, expiry, all)

          // The rival has used or lost as many rides as all of the shadow's bundles held.
          prove bought * bundle.rides <= rides_gone(rival, trip, latest, all)
          a_ride_goes(rival, trip, latest, all)
          gone_rides_had_bundles(problem, rival, bundle, trip, latest, all)

          // Today it takes one more, so it has at least one bundle more than the shadow.
          prove bought < bundles_ending_by(rival, fresh, all)
          shadow(problem, rival, bundle, trip + 1, bought + 1, bundle.rides - 1, fresh, latest)
        }
      }
    }
  }
}
