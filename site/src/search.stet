// Finds the cheapest plan.
//
// The search walks through the trips in order, and keeps every way of getting to each one that
// could still turn out best. The cheapest way so far isn't enough, since a dearer one may have
// rides left in a bundle. Those can even outlast a pass that's bought in the meantime.
import ./fares { Fare, Tariff, rank }
import ./plan { Plan, Trips }

// Where the commuter stands: the next trip to pay for, and what's left of her latest bundle.
data Position { trip: Size, rides_left: Size = 0, expiry: Int = 0 }

type Move = use_bundle | buy(Fare)

// A way of getting to a position. Routes that began alike share their past.
data Route { position: Position, cost: Int, past: Past }
type Past = start | moved(from: Frozen<Route>, move: Move)

pub fn cheapest(trips: Trips, tariff: Tariff) -> Plan {
  claim result.trips == trips and result.tariff == tariff

  (plan, _) = follow(cheapest_route(trips, tariff), trips, tariff)
  plan
}

fn cheapest_route(trips: Trips, tariff: Tariff) -> Route {
  moves = [Move.use_bundle].list() + tariff.fares().map(fare => Move.buy(fare))
  var arrivals = List.filled(trips.size + 1, List<Route>())
  arrivals[0].push(Route { position: Position { trip: 0 }, cost: 0, past: :start })
  for trip in 0..trips.size {
    for route in replace(edit arrivals[trip], []) {
      from = Frozen.of(route)
      for move in moves {
        if not is_sensible(route.position, move) { continue }
        position = after(route.position, move, trips)
        next = Route { position, cost: route.cost + price(move), past: :moved(from, move) }
        keep_if_promising(edit arrivals[position.trip], next, tariff)
      }
    }
  }

  arrivals[trips.size].min_by(route => route.cost) else panic("singles always reach the end")
}

// While a bundle has rides, there's no point in paying for a single or for another bundle.
fn is_sensible(here: Position, move: Move) -> Bool {
  match move {
    :use_bundle => here.rides_left > 0
    :buy(:pass(_, _)) => true
    :buy(_) => here.rides_left == 0
  }
}

fn price(move: Move) -> Int {
  if move is :buy(fare) { fare.price() } else { 0 }
}

// A ticket starts on the day of the trip that it's bought for, since it then lasts longest.
fn after(here: Position, move: Move, trips: Trips) -> Position {
  today = trips[here.trip]
  match move {
    :use_bundle => arrive(here.trip + 1, here.rides_left - 1, here.expiry, trips)
    :buy(:single(_)) => arrive(here.trip + 1, here.rides_left, here.expiry, trips)
    :buy(:bundle(bundle)) =>
      arrive(here.trip + 1, bundle.rides - 1, fares.expiry(today, bundle.months), trips)
    :buy(:pass(term, _)) => {
      expiry = fares.expiry(today, term.months)
      arrive(trips.partition_point(day => rank(day) < expiry), here.rides_left, here.expiry, trips)
    }
  }
}

// A bundle is thrown away as soon as it's empty or has expired.
fn arrive(trip: Size, rides_left: Size, expiry: Int, trips: Trips) -> Position {
  is_usable = rides_left > 0 and trip < trips.size and rank(trips[trip]) < expiry
  if is_usable { Position { trip, rides_left, expiry } } else { Position { trip } }
}

fn keep_if_promising(edit routes: List<Route>, take route: Route, tariff: Tariff) {
  if routes.any(other => outdoes(other, route, tariff)) { return }
  routes.retain(other => not outdoes(route, other, tariff))
  routes.push(route)
}

// One route outdoes another to the same trip if it could buy the rides that it lacks, and still
// have cost no more.
fn outdoes(route: Route, other: Route, tariff: Tariff) -> Bool {
  route.cost + catch_up_cost(route.position, other.position, tariff) <= other.cost
}

fn catch_up_cost(mine: Position, theirs: Position, tariff: Tariff) -> Int {
  as_good = if mine.expiry >= theirs.expiry { mine.rides_left } else { 0 }
  singles = max(theirs.rides_left - as_good, 0) * tariff.single
  if tariff.bundle is some(bundle) { min(singles, bundle.price) } else { singles }
}

// Buys the tickets along a route. It also returns the position of the latest bundle among them.
fn follow(route: Route, trips: Trips, tariff: Tariff) -> (Plan, Size) {
  :moved(from, move) = route.past else return (Plan(tariff), 0)
  var (plan, bundle) = follow(from, trips, tariff)
  ticket = match move {
    :use_bundle => bundle
    :buy(fare) => plan.buy(fare, trips[from.position.trip])
  }

  for day in trips[from.position.trip..route.position.trip] { plan.ride(day, ticket) }

  (plan, if move is :buy(:bundle(_)) { ticket } else { bundle })
}
