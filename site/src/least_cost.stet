// The least that the rest of the trips can cost, if every move is tried at every trip. Nothing here
// runs. It's the yardstick that the search is proved to reach.
import ./fares { Term, rank }
import ./moves { Move, Position, Problem }

// She holds `rides` rides, which can be used on the days that rank below `expiry`.
pub spec fn least_cost(problem: Problem, trip: Int, rides: Int, expiry: Int) -> Int {
  decreases problem.trips.size - trip

  if not (0 <= trip < problem.trips.size) { return 0 }
  tariff = problem.tariff
  today = problem.trips[trip]
  single = tariff.single + least_cost(problem, trip + 1, rides, expiry)
  ride = if rides > 0 and rank(today) < expiry {
    least_cost(problem, trip + 1, rides - 1, expiry)
  } else {
    single
  }

  new_bundle = if tariff.bundle is some(bundle) {
    bundle.price
      + least_cost(problem, trip + 1, bundle.rides - 1, fares.expiry(today, bundle.months))
  } else {
    single
  }

  one_month = if tariff.one_month is some(price) {
    price + least_cost(problem, problem.end_of_pass(trip, 1), rides, expiry)
  } else {
    single
  }

  three_months = if tariff.three_months is some(price) {
    price + least_cost(problem, problem.end_of_pass(trip, 3), rides, expiry)
  } else {
    single
  }

  six_months = if tariff.six_months is some(price) {
    price + least_cost(problem, problem.end_of_pass(trip, 6), rides, expiry)
  } else {
    single
  }

  min(min(single, min(ride, new_bundle)), min(one_month, min(three_months, six_months)))
}

pub spec fn least_from(problem: Problem, here: Position) -> Int {
  least_cost(problem, here.trip, here.rides_left, here.expiry)
}

// Having fewer rides, or rides that expire sooner, costs at most a single for each that's missing.
pub proof fn singles_make_up(
  problem: Problem,
  trip: Int,
  rides: Int,
  expiry: Int,
  more: Int,
  later: Int,
  missing: Int,
) {
  require rides >= 0 and missing >= 0 and missing >= more - if expiry >= later { rides } else { 0 }
  claim least_cost(problem, trip, rides, expiry)
    <= least_cost(problem, trip, more, later) + missing * problem.tariff.single
  decreases problem.trips.size - trip

  if 0 <= trip < problem.trips.size {
    singles_make_up(problem, trip + 1, rides, expiry, more, later, missing)
    if rides > 0 and expiry >= later {
      singles_make_up(problem, trip + 1, rides - 1, expiry, more - 1, later, missing)
    }

    if missing > 0 {
      singles_make_up(problem, trip + 1, rides, expiry, more - 1, later, missing - 1)
    }

    singles_make_up(problem, problem.end_of_pass(trip, 1), rides, expiry, more, later, missing)
    singles_make_up(problem, problem.end_of_pass(trip, 3), rides, expiry, more, later, missing)
    singles_make_up(problem, problem.end_of_pass(trip, 6), rides, expiry, more, later, missing)
  }
}

// What's left of a bundle is never worth more than the price of a new one.
pub proof fn a_bundle_makes_up(
  problem: Problem,
  bundle: fares.Bundle,
  trip: Int,
  rides: Int,
  expiry: Int,
  more: Int,
  later: Int,
) {
  require problem.tariff.bundle == some(bundle) and more <= bundle.rides and trip >= 0
  require trip >= problem.trips.size or later <= fares.expiry(problem.trips[trip], bundle.months)
  claim least_cost(problem, trip, rides, expiry)
    <= least_cost(problem, trip, more, later) + bundle.price
  decreases problem.trips.size - trip

  if trip < problem.trips.size {
    fresh = fares.expiry(problem.trips[trip], bundle.months)
    singles_make_up(problem, trip + 1, bundle.rides - 1, fresh, more - 1, later, 0)
    a_bundle_makes_up(problem, bundle, trip + 1, rides, expiry, more, later)
    a_bundle_makes_up(problem, bundle, problem.end_of_pass(trip, 1), rides, expiry, more, later)
    a_bundle_makes_up(problem, bundle, problem.end_of_pass(trip, 3), rides, expiry, more, later)
    a_bundle_makes_up(problem, bundle, problem.end_of_pass(trip, 6), rides, expiry, more, later)
  }
}

// A bundle that's empty or has expired is as good as none.
pub proof fn spent_is_worthless(problem: Problem, trip: Int, rides: Int, expiry: Int) {
  require trip >= 0
  claim if rides == 0 or trip >= problem.trips.size or expiry <= rank(problem.trips[trip]) {
    least_cost(problem, trip, rides, expiry) == least_cost(problem, trip, 0, 0)
  }

  decreases problem.trips.size - trip

  if trip < problem.trips.size {
    spent_is_worthless(problem, trip + 1, rides, expiry)
    spent_is_worthless(problem, problem.end_of_pass(trip, 1), rides, expiry)
    spent_is_worthless(problem, problem.end_of_pass(trip, 3), rides, expiry)
    spent_is_worthless(problem, problem.end_of_pass(trip, 6), rides, expiry)
  }
}

// Making this move leaves the least cost within reach.
pub spec fn is_best(problem: Problem, here: Position, move: Move) -> Bool {
  problem.allows(here, move)
    and move.price() + least_from(problem, problem.after(here, move)) <= least_from(problem, here)
}

pub spec fn is_best_pass(problem: Problem, here: Position, term: Term) -> Bool {
  problem.tariff.pass_price(term) is some(price)
    and is_best(problem, here, :buy(:pass(term, price)))
}

// While a bundle has rides, a single or a new bundle is never better than one of those rides.
pub proof fn some_move_is_best(problem: Problem, here: Position) {
  require problem.is_sound(here) and here.trip < problem.trips.size
  claim is_best_pass(problem, here, :one_month)
    or is_best_pass(problem, here, :three_months)
    or is_best_pass(problem, here, :six_months)
    or if here.rides_left > 0 {
      is_best(problem, here, :use_bundle)
    } else {
      is_best(problem, here, :buy(:single(problem.tariff.single)))
        or (problem.tariff.bundle is some(bundle) and is_best(problem, here, :buy(:bundle(bundle))))
    }

  (trip, rides, expiry) = (here.trip, here.rides_left, here.expiry)
  spent_is_worthless(problem, trip + 1, rides, expiry)
  spent_is_worthless(problem, problem.end_of_pass(trip, 1), rides, expiry)
  spent_is_worthless(problem, problem.end_of_pass(trip, 3), rides, expiry)
  spent_is_worthless(problem, problem.end_of_pass(trip, 6), rides, expiry)
  if problem.tariff.bundle is some(bundle) {
    fresh = fares.expiry(problem.trips[trip], bundle.months)
    spent_is_worthless(problem, trip + 1, bundle.rides - 1, fresh)
    if rides > 0 {
      spent_is_worthless(problem, trip + 1, rides - 1, expiry)
      singles_make_up(problem, trip + 1, rides - 1, expiry, rides, expiry, 1)
      a_bundle_makes_up(problem, bundle, trip + 1, rides - 1, expiry, bundle.rides - 1, fresh)
    }
  }
}
