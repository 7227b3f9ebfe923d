// A way of paying for some trips. The rules that every plan keeps are claims on its type.
import time { Date }
import ./fares { Fare, Tariff, Term, Ticket, rank }

part proofs/plan

// No commute comes near this, and below it no total can overflow.
pub const max_trips = 1_000_000_000

// The date of each one-way trip, in order. A round trip's date is here twice.
pub type Trips = List<Date>
  where it.is_sorted_by(rank) and it.size <= max_trips and it.all(fares.can_start_a_ticket)

// `paid_with` has the position in `tickets` of the ticket that's used for each trip.
pub type Plan {
  pub readonly tariff: Tariff,
  pub readonly tickets: List<Ticket>,
  pub readonly trips: List<Date>,
  pub readonly paid_with: List<Size>,
  pub readonly total: Int,
}
  // Every trip has exactly one ticket, which has started and hasn't expired.
  claim @paid_with.size == @trips.size
  claim every trip, ticket in @paid_with {
    ticket < @tickets.size and @tickets[ticket].works_on(@trips[trip])
  }
  // No ticket is used for more rides than it has.
  claim every position, ticket in @tickets { ticket.fare.allows(uses(@paid_with, position)) }
  // Every ticket is bought at the railway's price, and counted once.
  claim every ticket in @tickets { @tariff.sells(ticket.fare) }
  claim @total == @tickets.sum(ticket => ticket.fare.price())

// The harm that must never happen, in the calendar's own terms: she reaches the gate with a bundle
// that has run out of time or of rides.
pub proof fn no_ride_is_from_a_spent_bundle(any_plan: Plan, trip: Size) {
  require trip < any_plan.trips.size

  spec day = any_plan.trips[trip]
  spec ticket = any_plan.tickets[any_plan.paid_with[trip]]
  spec bought = ticket.first_day
  spec months_on = (day.year - bought.year) * 12 + day.month - bought.month
  claim if ticket.fare is :bundle(bundle) {
    (0 <= months_on < bundle.months or (months_on == bundle.months and day.day < bought.day))
      and any_plan.paid_with.count(other => other == any_plan.paid_with[trip]) <= bundle.rides
  }
}

// The same for the other tickets. No claim above would notice if `works_on` let them last too long.
pub proof fn no_ride_is_on_a_spent_pass_or_single(any_plan: Plan, trip: Size) {
  require trip < any_plan.trips.size

  spec day = any_plan.trips[trip]
  spec ticket = any_plan.tickets[any_plan.paid_with[trip]]
  spec bought = ticket.first_day
  spec months_on = (day.year - bought.year) * 12 + day.month - bought.month
  claim bought <= day
  claim if ticket.fare is :pass(term, _) {
    months = match term {
      :one_month => 1
      :three_months => 3
      :six_months => 6
    }

    months_on < months or (months_on == months and day.day < bought.day)
  }

  claim if ticket.fare is :single(_) {
    day == bought and any_plan.paid_with.count(other => other == any_plan.paid_with[trip]) <= 1
  }
}

pub spec fn Plan.has_pass_for(self, day: Date) -> Bool {
  any ticket in @tickets { ticket.is_pass_for(day) }
}

// Whether some day from the first trip to the last has no pass.
pub fn Plan.has_gap(self) -> Bool {
  first = @trips.first() else return false
  passes = @tickets.filter(ticket => ticket.fare is :pass(_, _))
  first.through(@trips[@trips.size - 1]).any(day => not passes.any(pass => pass.works_on(day)))
}

// Nothing is bought before the first trip or after the last, where the calendar might not show it,
// and no pass starts until those before it have run out.
pub spec fn Plan.is_tidy(self) -> Bool {
  (every ticket in @tickets {
    @trips.size > 0 and rank(@trips[0]) <= rank(ticket.first_day) <= rank(@trips[@trips.size - 1])
  })
    and every later, ticket in @tickets {
      ticket.fare is not :pass(_, _) or passes_end_by(@tickets[..later], ticket.first_day)
    }
}

pub spec fn passes_end_by(tickets: [Ticket], day: Date) -> Bool {
  every ticket in tickets {
    if ticket.fare is :pass(term, _) { fares.expiry(ticket.first_day, term.months) <= rank(day) }
  }
}

// How many of the trips are made on one ticket.
pub fn uses(paid_with: [Size], ticket: Int) -> Int { paid_with.count(other => other == ticket) }

pub fn Plan.new(tariff: Tariff) -> Plan {
  Plan { tariff, tickets: [], trips: [], paid_with: [], total: 0 }
}

// Returns the new ticket's position.
pub fn Plan.buy(edit self, fare: Fare, first_day: Date) -> Size {
  proved require @tariff.sells(fare) and @total + fare.price() <= Int.max_value()
  claim never panics
  claim uses(@paid_with, result) == 0

  @tickets.push(Ticket { fare, first_day })
  @total += fare.price()
  @tickets.size - 1
}

pub fn Plan.ride(edit self, day: Date, ticket: Size) {
  proved require ticket < @tickets.size and @tickets[ticket].works_on(day)
  proved require @tickets[ticket].fare.allows(uses(@paid_with, ticket) + 1)

  @trips.push(day)
  @paid_with.push(ticket)
}

// Buys a ticket that starts with the first of some trips, and makes all of them on it.
pub fn Plan.buy_for(edit self, fare: Fare, days: [Date]) {
  proved require @tariff.sells(fare) and @total + fare.price() <= Int.max_value()
  proved require days.size > 0
  claim never panics
  spec ticket = Ticket { fare, first_day: days[0] }
  proved require ticket.fare.allows(days.size) and every day in days { ticket.works_on(day) }
  claim @trips == old @trips + days and @tickets == old @tickets + [ticket]
  claim @total == old @total + fare.price() and @tariff == old @tariff
  claim uses(@paid_with, old @tickets.size) == days.size
  claim every other in 0..old @tickets.size {
    uses(@paid_with, other) == uses(old @paid_with, other)
  }

  position = @buy(fare, days[0])
  for done, day in days {
    invariant @trips == old @trips + days[..done] and @tickets == old @tickets + [ticket]
    invariant @total == old @total + fare.price() and @tariff == old @tariff
    invariant uses(@paid_with, position) == done
    invariant every other in 0..position { uses(@paid_with, other) == uses(old @paid_with, other) }

    @ride(day, position)
  }
}

pub fn singles_only(trips: Trips, tariff: Tariff) -> Plan {
  claim never panics
  claim result.trips == trips and result.tariff == tariff
  claim result.total == trips.size * tariff.single
  claim every ticket in result.tickets { ticket.fare is :single(_) }
  claim result.is_tidy()

  var plan = Plan(tariff)
  for done, day in trips {
    invariant plan.trips == trips[..done] and plan.tariff == tariff
    invariant plan.total == done * tariff.single
    invariant every ticket in plan.tickets {
      rank(trips[0]) <= rank(ticket.first_day) <= rank(trips[done - 1])
    }

    ticket = plan.buy(:single(tariff.single), day)
    plan.ride(day, ticket)
  }

  plan
}

// What "always renewing" means: nothing but passes of one term, back to back. The first starts with
// the first trip, and the last is the one that's needed for the last trip.
pub spec fn Plan.renews(self, term: Term) -> Bool {
  if @trips.is_empty() { return @tickets.is_empty() }
  are_back_to_back(@tickets, term)
    and @tickets.first()?.first_day == @trips[0]
    and @tickets[@tickets.size - 1].works_on(@trips[@trips.size - 1])
}

spec fn are_back_to_back(passes: [Ticket], term: Term) -> Bool {
  (every pass in passes { pass.fare.term() == term })
    and every next in 1..passes.size { takes_over(passes[next - 1], passes[next]) }
}

// The days before the next pass starts are just those before this one has run out.
spec fn takes_over(pass: Ticket, next: Ticket) -> Bool {
  every day: Date {
    (rank(day) < rank(next.first_day)) == (rank(day) < rank(pass.first_day) or pass.works_on(day))
  }
}

// The harms: a gap would make renewing look cheaper than it is, and an overlap or a spare pass
// would puff up the saving.
pub proof fn renewing_has_no_gap_or_overlap(habit: Plan, term: Term, day: Date) {
  require habit.renews(term) and habit.trips.size > 0
  require rank(habit.trips[0]) <= rank(day) <= rank(habit.trips[habit.trips.size - 1])
  claim habit.tickets.count(pass => pass.works_on(day)) == 1
  claim every pass in habit.tickets {
    rank(habit.trips[0]) <= rank(pass.first_day) <= rank(habit.trips[habit.trips.size - 1])
  }

  one_pass_at_a_time(habit.tickets, term, day, habit.tickets.size)
}

// Each renewal adds a whole term, so enough of them reach any day.
pub proof fn renewing_reaches(habit: Plan, term: Term, day: Date) {
  require habit.renews(term) and habit.trips.size > 0
  require 0 <= rank(day) - rank(habit.trips[0]) < habit.tickets.size * term.months * 31
  claim habit.has_pass_for(day)

  one_pass_at_a_time(habit.tickets, term, day, habit.tickets.size)

  // The day is before the last pass runs out, so one of them covers it.
  prove rank(day) < fares.expiry(habit.tickets[habit.tickets.size - 1].first_day, term.months)
  prove habit.tickets.count(pass => pass.works_on(day)) == 1
}

// Buys a pass for the first trip, and renews it without a gap until the last trip has been made.
// It's none if that pass isn't on sale.
pub fn always_renewing(trips: Trips, tariff: Tariff, term: Term) -> Plan? {
  claim never panics
  claim terminates
  claim (result is none) == (tariff.pass_price(term) is none)
  claim if result is some(plan) { plan.trips == trips and plan.tariff == tariff }
  claim if result is some(plan) { plan.renews(term) and plan.is_tidy() }
  claim if result is some(plan) and tariff.pass_price(term) is some(price) {
    plan.total == plan.tickets.size * price
  }

  fare = Fare.pass(term, try tariff.pass_price(term))
  var plan = Plan(tariff)
  var first_day = trips.first() else return plan
  var pass = plan.buy(fare, first_day)
  for done, day in trips {
    invariant plan.trips == trips[..done] and plan.tariff == tariff
    invariant pass < plan.tickets.size and plan.tickets[pass] == Ticket { fare, first_day }
    invariant done == trips.size or rank(first_day) <= rank(trips[done])
    invariant are_back_to_back(plan.tickets, term) and plan.tickets[0].first_day == trips[0]
    invariant pass == plan.tickets.size - 1 and plan.total == plan.tickets.size * fare.price()

    // Each pass starts later than the last, so the total can't overflow.
    invariant plan.total <= rank(first_day) * fares.max_price
    invariant done == 0 or plan.tickets[pass].works_on(trips[done - 1])

    while rank(day) >= fares.expiry(first_day, term.months) {
      invariant plan.trips == trips[..done] and plan.tariff == tariff
      invariant pass < plan.tickets.size and plan.tickets[pass] == Ticket { fare, first_day }
      invariant rank(first_day) <= rank(day)
      invariant plan.total <= rank(first_day) * fares.max_price
      decreases rank(day) - rank(first_day)
      invariant are_back_to_back(plan.tickets, term) and plan.tickets[0].first_day == trips[0]
      invariant pass == plan.tickets.size - 1 and plan.total == plan.tickets.size * fare.price()

      first_day = fares.renewal_day(first_day, term.months)
      pass = plan.buy(fare, first_day)
    }

    plan.ride(day, pass)
  }

  proof renewing_is_tidy(plan, term)
  plan
}
