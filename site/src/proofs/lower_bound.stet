// Counts of a rival plan's tickets and rides, and how they change from one trip to the next.
part of lower_bound

// Each count is over the rival's first `count` tickets.

spec fn bundle_of(fare: Fare) -> Bundle? {
  if fare is :bundle(bundle) | :held_bundle(bundle, _) { bundle } else { none }
}

// The rides that were taken before the plan began.
spec fn taken(fare: Fare) -> Int {
  if fare is :held_bundle(bundle, rides_left) { max(bundle.rides - rides_left, 0) } else { 0 }
}

spec fn bundles(rival: Plan, count: Int) -> Int {
  if not (0 < count <= rival.tickets.size) { return 0 }
  bundles(rival, count - 1) + Int(bundle_of(rival.tickets[count - 1].fare) is not none)
}

spec fn bundles_ending_by(rival: Plan, expiry: Int, count: Int) -> Int {
  claim result >= 0

  if not (0 < count <= rival.tickets.size) { return 0 }
  ticket = rival.tickets[count - 1]
  ends = bundle_of(ticket.fare) is some(bundle)
    and fares.expiry(ticket.first_day, bundle.months) <= expiry
  bundles_ending_by(rival, expiry, count - 1) + Int(ends)
}

// The bundles' rides that were used before `trip`, or that had expired by `lapsed`.
spec fn rides_gone(rival: Plan, trip: Int, lapsed: Int, count: Int) -> Int {
  claim result >= 0

  if not (0 < count <= rival.tickets.size and 0 <= trip <= rival.trips.size) { return 0 }
  earlier = rides_gone(rival, trip, lapsed, count - 1)
  ticket = rival.tickets[count - 1]
  bundle = bundle_of(ticket.fare) else return earlier
  if fares.expiry(ticket.first_day, bundle.months) <= lapsed { return earlier + bundle.rides }
  earlier + taken(ticket.fare) + used_before(rival, count - 1, trip)
}

spec fn used_before(rival: Plan, ticket: Int, trip: Int) -> Int {
  claim result >= 0

  if not (0 < trip <= rival.trips.size) { return 0 }
  used_before(rival, ticket, trip - 1) + Int(rival.paid_with[trip - 1] == ticket)
}

spec fn is_needed(rival: Plan, ticket: Int, trip: Int) -> Bool {
  any later, used in rival.paid_with { later >= trip and used == ticket }
}

// The price of the singles and passes that are used for `trip` or later.
spec fn still_needed(rival: Plan, trip: Int, count: Int) -> Int {
  claim result >= 0

  if not (0 < count <= rival.tickets.size) { return 0 }
  fare = rival.tickets[count - 1].fare
  price = if bundle_of(fare) is none and is_needed(rival, count - 1, trip) {
    fare.price()
  } else {
    0
  }

  still_needed(rival, trip, count - 1) + price
}

proof fn total_covers(rival: Plan, bundle: Bundle, count: Int) {
  require 0 <= count <= rival.tickets.size
  require rival.tariff.bundle is none or rival.tariff.bundle == some(bundle)

  spec is_one_held = rival.wallet.bundle is not none and count >= rival.wallet.size()
  claim still_needed(rival, 0, count) + (bundles(rival, count) - Int(is_one_held)) * bundle.price
    <= rival.tickets[..count].sum(ticket => ticket.fare.price())

  if count > 0 { total_covers(rival, bundle, count - 1) }
}

// The held bundle is among those that are counted, and so are the rides that it has lost.
proof fn held_rides_count(rival: Plan, bundle: Bundle, trip: Int, count: Int) {
  require 0 <= trip <= rival.trips.size and 0 <= count <= rival.tickets.size
  require rival.wallet.fits(rival.trips, rival.tariff)
  require rival.tariff.bundle is none or rival.tariff.bundle == some(bundle)
  claim if rival.wallet.bundle is not none and count >= rival.wallet.size() {
    bundles_ending_by(rival, rival.wallet.rides_expiry(), count) >= 1
      and rides_gone(rival, trip, 0, count) >= bundle.rides - rival.wallet.rides_left()
  }

  if count > 0 { held_rides_count(rival, bundle, trip, count - 1) }
}

proof fn needs_less(rival: Plan, trip: Int, later: Int, ticket: Int, count: Int) {
  require trip <= later and 0 <= count <= rival.tickets.size and 0 <= ticket < rival.tickets.size

  spec fare = rival.tickets[ticket].fare
  spec is_done = ticket < count
    and bundle_of(fare) is none
    and is_needed(rival, ticket, trip)
    and not is_needed(rival, ticket, later)
  claim still_needed(rival, later, count) + (if is_done { fare.price() } else { 0 })
    <= still_needed(rival, trip, count)

  if count > 0 { needs_less(rival, trip, later, ticket, count - 1) }
}

proof fn uses_only_grow(rival: Plan, ticket: Int, trip: Int, later: Int) {
  require 0 <= trip <= later <= rival.trips.size
  claim used_before(rival, ticket, trip) <= used_before(rival, ticket, later)

  if trip < later { uses_only_grow(rival, ticket, trip, later - 1) }
}

proof fn uses_are_limited(rival: Plan, ticket: Int, trip: Int) {
  require 0 <= trip <= rival.trips.size and 0 <= ticket < rival.tickets.size
  claim if rival.tickets[ticket].fare is :single(_) { used_before(rival, ticket, trip) <= 1 }
  claim if rival.tickets[ticket].fare is :bundle(bundle) {
    used_before(rival, ticket, trip) <= bundle.rides
  }

  claim if rival.tickets[ticket].fare is :held_bundle(_, rides_left) {
    used_before(rival, ticket, trip) <= rides_left
  }

  uses_only_grow(rival, ticket, trip, rival.trips.size)
}

proof fn single_is_used_once(rival: Plan, trip: Int) {
  require 0 <= trip < rival.trips.size

  spec ticket = rival.paid_with[trip]

  require rival.tickets[ticket].fare is :single(_)

  claim not is_needed(rival, ticket, trip + 1)
}

proof fn rides_stay_gone(rival: Plan, trip: Int, later: Int, lapsed: Int, count: Int) {
  require 0 <= trip <= later <= rival.trips.size and 0 <= count <= rival.tickets.size
  claim rides_gone(rival, trip, lapsed, count) <= rides_gone(rival, later, lapsed, count)

  if count > 0 { rides_stay_gone(rival, trip, later, lapsed, count - 1) }
}

proof fn a_ride_goes(rival: Plan, trip: Int, lapsed: Int, count: Int) {
  require 0 <= trip < rival.trips.size and 0 <= count <= rival.tickets.size
  require bundle_of(rival.tickets[rival.paid_with[trip]].fare) is not none
    and lapsed <= rank(rival.trips[trip])
  claim rides_gone(rival, trip + 1, lapsed, count)
    == rides_gone(rival, trip, lapsed, count) + Int(rival.paid_with[trip] < count)

  if count > 0 { a_ride_goes(rival, trip, lapsed, count - 1) }
}

proof fn lapsed_rides_are_gone(rival: Plan, bundle: Bundle, trip: Int, lapsed: Int, count: Int) {
  require rival.wallet.fits(rival.trips, rival.tariff)
  require rival.tariff.bundle == some(bundle)
    and 0 <= trip <= rival.trips.size
    and 0 <= count <= rival.tickets.size
  claim bundles_ending_by(rival, lapsed, count) * bundle.rides
    <= rides_gone(rival, trip, lapsed, count)

  if count > 0 {
    lapsed_rides_are_gone(rival, bundle, trip, lapsed, count - 1)
  }
}

// A ride that has gone by the end of `trip` was in a bundle that ends no later than a new one
// would.
proof fn gone_rides_had_bundles(
  problem: Problem,
  rival: Plan,
  bundle: Bundle,
  trip: Int,
  lapsed: Int,
  count: Int,
) {
  require is_for(rival, problem) and rival.tariff.bundle == some(bundle)
  require 0 <= trip < rival.trips.size
    and 0 <= count <= rival.tickets.size
    and lapsed <= rank(rival.trips[trip])

  spec fresh = fares.expiry(rival.trips[trip], bundle.months)
  claim rides_gone(rival, trip + 1, lapsed, count)
    <= bundles_ending_by(rival, fresh, count) * bundle.rides

  if count > 0 {
    uses_are_limited(rival, count - 1, trip + 1)
    used_means_started(problem, rival, count - 1, trip, trip + 1)
    gone_rides_had_bundles(problem, rival, bundle, trip, lapsed, count - 1)
  }
}

proof fn used_means_started(problem: Problem, rival: Plan, ticket: Int, trip: Int, end: Int) {
  require is_for(rival, problem)
    and 0 <= end <= trip + 1
    and 0 <= trip < rival.trips.size
    and 0 <= ticket < rival.tickets.size
  claim used_before(rival, ticket, end) == 0
    or rank(rival.tickets[ticket].first_day) <= rank(rival.trips[trip])

  if end > 0 { used_means_started(problem, rival, ticket, trip, end - 1) }
}
