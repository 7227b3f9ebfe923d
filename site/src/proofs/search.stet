// The terms in which the search is proved to keep a best route to the end.
part of search

spec fn are_real(routes: [Route], trip: Int, problem: Problem) -> Bool {
  every route in routes { is_real(route, problem) and route.position.trip == trip }
}

spec fn is_in_order(arrivals: Arrivals, problem: Problem) -> Bool {
  arrivals.size == problem.trips.size + 1
    and every trip, routes in arrivals { are_real(routes, trip, problem) }
}

// The route can still be finished for the least cost of all.
spec fn is_on_track(route: Route, problem: Problem) -> Bool {
  route.cost + least_from(problem, route.position) <= least_from(problem, problem.start())
}

spec fn has_best(routes: [Route], problem: Problem) -> Bool {
  any route in routes { is_on_track(route, problem) }
}

spec fn has_best_from(arrivals: Arrivals, trip: Int, problem: Problem) -> Bool {
  any later, routes in arrivals { later >= trip and has_best(routes, problem) }
}

spec fn loses_nothing(kept: Route, dropped: Route, problem: Problem) -> Bool {
  if outdoes(kept, dropped, problem.tariff) and is_on_track(dropped, problem) {
    is_on_track(kept, problem)
  } else {
    true
  }
}

proof fn outdoing_is_safe(kept: Route, dropped: Route, problem: Problem) {
  require is_real(dropped, problem) and kept.position.trip == dropped.position.trip
  claim loses_nothing(kept, dropped, problem)

  (mine, theirs) = (kept.position, dropped.position)
  missing =
    max(theirs.rides_left - if mine.expiry >= theirs.expiry { mine.rides_left } else { 0 }, 0)
  least_cost.singles_make_up(
    problem, mine.trip, mine.rides_left, mine.expiry, theirs.rides_left, theirs.expiry, missing,
  )
  if problem.tariff.bundle is some(bundle) and theirs.rides_left > 0 {
    least_cost.a_bundle_makes_up(
      problem, bundle, mine.trip, mine.rides_left, mine.expiry, theirs.rides_left, theirs.expiry,
    )
  }
}
