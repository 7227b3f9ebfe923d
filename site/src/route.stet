// A run of moves from the start, and the plan that it stands for.
import ./fares { rank }
import ./moves { Move, Position, Problem }
import ./plan { Plan, passes_end_by }

// Routes that began alike share their past, so one is cheap to extend.
pub data Route { position: Position, cost: Int, past: Past }
pub type Past = start | moved(from: Frozen<Route>, move: Move)

// Each of its moves was allowed, and together they give its position and its cost.
pub spec fn is_real(route: Route, problem: Problem) -> Bool {
  claim if result { problem.is_sound(route.position) }
  claim if result { route.position.trip >= problem.start().trip }
  claim if result { 0 <= route.cost <= route.position.trip * fares.max_price }

  :moved(from, move) = route.past else return route.position == problem.start() and route.cost == 0
  is_real(from, problem)
    and problem.allows(from.position, move)
    and route.position == problem.after(from.position, move)
    and route.cost == from.cost + move.price()
}

// Buys the tickets along a route. It also returns the position of the latest bundle among them.
pub fn follow(route: Route, problem: Problem) -> (Plan, Size) {
  proved require is_real(route, problem)
  claim result.0.is_for(problem.trips[..route.position.trip], problem.tariff, problem.wallet)
  claim result.0.total == route.cost - problem.wallet.refund() and result.0.is_tidy()
  claim if problem.trips.get(route.position.trip) is some(next) {
    passes_end_by(result.0.tickets, next)
  }

  claim route.position.rides_left == 0 or has_rides(result.0, result.1, route.position, problem)

  :moved(from, move) = route.past else {
    held_bundle = if problem.wallet.bundle is none { 0 } else { problem.wallet.size() - 1 }
    return (Plan(problem.trips, problem.tariff, problem.wallet), held_bundle)
  }

  var (plan, bundle) = follow(from, problem)
  (first, end) = (from.position.trip, route.position.trip)
  match move {
    :use_bundle => plan.ride(problem.trips[first], bundle)
    :buy(fare) => {
      if fare is :bundle(_) { bundle = plan.tickets.size }
      plan.buy_for(fare, problem.trips[first..end])
    }
  }

  (plan, bundle)
}

// One of a plan's tickets is the bundle that a position speaks of.
pub spec fn has_rides(bought: Plan, ticket: Size, here: Position, problem: Problem) -> Bool {
  ticket < bought.tickets.size
    and here.trip < problem.trips.size
    and bought.tickets[ticket].fare is :bundle(bundle) | :held_bundle(bundle, _)
    and bought.tickets[ticket].fare.allows(plan.uses(bought.paid_with, ticket) + here.rides_left)
    and rank(bought.tickets[ticket].first_day) <= rank(problem.trips[here.trip])
    and fares.expiry(bought.tickets[ticket].first_day, bundle.months) == here.expiry
}
