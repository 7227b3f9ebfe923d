// Finds the cheapest plan that begins with a given wallet.
//
// The search walks through the trips in order, and keeps every way of getting to each one that
// could still turn out best. The cheapest way so far isn't enough, since a dearer one may have
// rides left in a bundle. Those can even outlast a pass that's bought in the meantime.
import ./fares { Tariff, Term }
import ./least_cost { is_best, least_from }
import ./lower_bound
import ./moves { Move, Position, Problem }
import ./plan { Plan, Trips }
import ./route { Route, follow, is_real }
import ./wallet { Wallet }

part proofs/search

pub fn cheapest_with_wallet(trips: Trips, tariff: Tariff, wallet: Wallet) -> Plan {
  proved require wallet.fits(trips, tariff)
  claim result.is_for(trips, tariff, wallet) and result.is_tidy()
  claim every rival: Plan {
    if rival.makes_do_with(trips, tariff, wallet) { result.total <= rival.total }
  }

  problem = Problem(trips, tariff, wallet)
  (plan, _) = follow(cheapest_route(problem), problem)
  prove every rival: Plan {
    if rival.makes_do_with(trips, tariff, wallet) { plan.total <= rival.total }
  } by {
    lower_bound.no_plan_costs_less(problem, rival)
  }

  plan
}

// For each trip, the routes that have paid for all the trips before it.
type Arrivals = List<List<Route>>

fn cheapest_route(problem: Problem) -> Route {
  claim is_real(result, problem) and result.position.trip == problem.trips.size
  claim is_on_track(result, problem)

  var arrivals = List.filled(problem.trips.size + 1, List<Route>())
  start = problem.start()
  arrivals[start.trip].push(Route { position: start, cost: 0, past: :start })
  for trip in start.trip..problem.trips.size {
    invariant is_in_order(arrivals, problem) and has_best_from(arrivals, trip, problem)

    routes = copy arrivals[trip]
    for done, route in routes {
      invariant has_best(routes[done..], problem) or has_best_from(arrivals, trip + 1, problem)

      branch_out(edit arrivals, route, problem)
    }
  }

  finished = arrivals[problem.trips.size]
  finished.min_by(route => route.cost) else panic("singles always reach the end")
}

// Tries each move that could be best. While a bundle has rides, a single or a new bundle can wait.
fn branch_out(edit arrivals: Arrivals, route: Route, problem: Problem) {
  proved require is_in_order(arrivals, problem) and is_real(route, problem)
  proved require route.position.trip < problem.trips.size
  spec next = route.position.trip + 1
  claim is_in_order(arrivals, problem)
  claim if is_on_track(route, problem) or has_best_from(old arrivals, next, problem) {
    has_best_from(arrivals, next, problem)
  }

  proof least_cost.some_move_is_best(problem, route.position)
  (from, tariff) = (Frozen.of(route), problem.tariff)
  if route.position.rides_left > 0 {
    try_move(edit arrivals, from, :use_bundle, problem)
  } else {
    try_move(edit arrivals, from, :buy(:single(tariff.single)), problem)
    if tariff.bundle is some(bundle) {
      try_move(edit arrivals, from, :buy(:bundle(bundle)), problem)
    }
  }

  if tariff.one_month is some(price) {
    try_move(edit arrivals, from, :buy(:pass(:one_month, price)), problem)
  }

  if tariff.three_months is some(price) {
    try_move(edit arrivals, from, :buy(:pass(:three_months, price)), problem)
  }

  if tariff.six_months is some(price) {
    try_move(edit arrivals, from, :buy(:pass(:six_months, price)), problem)
  }
}

fn try_move(edit arrivals: Arrivals, from: Frozen<Route>, move: Move, problem: Problem) {
  proved require is_in_order(arrivals, problem) and is_real(from, problem)
  proved require problem.allows(from.position, move)
  spec next = from.position.trip + 1
  claim is_in_order(arrivals, problem)
  claim if has_best_from(old arrivals, next, problem)
      or (is_on_track(from, problem) and is_best(problem, from.position, move)) {
    has_best_from(arrivals, next, problem)
  }

  position = problem.after(from.position, move)
  route = Route { position, cost: from.cost + move.price(), past: :moved(from, move) }
  keep_if_promising(edit arrivals[position.trip], route, problem)
}

fn keep_if_promising(edit routes: List<Route>, take route: Route, problem: Problem) {
  proved require are_real(routes, route.position.trip, problem) and is_real(route, problem)
  claim are_real(routes, route.position.trip, problem)
  claim if has_best(old routes, problem) or is_on_track(route, problem) {
    has_best(routes, problem)
  }

  prove every other in routes {
    loses_nothing(other, route, problem) and loses_nothing(route, other, problem)
  } by {
    // A route is only dropped for one that can finish as cheaply, whichever of them came first.
    outdoing_is_safe(other, route, problem)
    outdoing_is_safe(route, other, problem)
  }

  if routes.any(other => outdoes(other, route, problem.tariff)) { return }
  routes.retain(other => not outdoes(route, other, problem.tariff))
  routes.push(route)
}

// One route outdoes another to the same trip if it could buy the rides that it lacks, and still
// have cost no more.
fn outdoes(route: Route, other: Route, tariff: Tariff) -> Bool {
  route.cost + catch_up_cost(route.position, other.position, tariff) <= other.cost
}

fn catch_up_cost(mine: Position, theirs: Position, tariff: Tariff) -> Int {
  as_good = if mine.expiry >= theirs.expiry { mine.rides_left } else { 0 }
  singles = max(theirs.rides_left - as_good, 0) * tariff.single
  if tariff.bundle is some(bundle) { min(singles, bundle.price) } else { singles }
}
