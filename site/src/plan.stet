// A way of paying for some trips. The rules that every plan keeps are claims on its type.
import time { Date }
import ./fares { Fare, Period, Tariff, Term, Ticket, rank }
import ./wallet { Wallet }

part proofs/plan

// No commute comes near this, and below it no total can overflow.
pub const max_trips = 1_000_000_000

// The date of each one-way trip, in order. A round trip's date is here twice.
pub type Trips = List<Date>
  where it.is_sorted_by(rank) and it.size <= max_trips and it.all(fares.can_start_a_ticket)

// `tickets` begins with those in `wallet`, and the rest are to be bought.
// `paid_with` has the position in `tickets` of the ticket that's used for each trip.
pub type Plan {
  pub readonly tariff: Tariff,
  pub readonly wallet: Wallet,
  pub readonly tickets: List<Ticket>,
  pub readonly trips: List<Date>,
  pub readonly paid_with: List<Size>,
  pub readonly total: Int,
}
  // Every trip has exactly one ticket, which has started and hasn't expired.
  claim @paid_with.size == @trips.size
  claim every trip, ticket in @paid_with {
    ticket < @tickets.size and @tickets[ticket].works_on(@trips[trip])
  }
  // No ticket is used for more rides than it has.
  claim every position, ticket in @tickets { ticket.fare.allows(uses(@paid_with, position)) }
  // Its held tickets are just the wallet's, and the pass pays for every trip while it runs.
  claim @wallet.size() <= @tickets.size
  claim if @wallet.pass is some(pass) { @tickets[0] == pass }
  claim if @wallet.bundle is some(bundle) { @tickets[@wallet.size() - 1] == bundle }
  claim every trip, day in @trips {
    if @wallet.has_pass_for(day) { @paid_with[trip] == 0 }
  }
  // Every other ticket is bought at the railway's price, and counted once.
  claim every position, ticket in @tickets {
    position < @wallet.size() or @tariff.sells(ticket.fare)
  }
  claim @total == @tickets.sum(ticket => ticket.fare.price()) - @wallet.refund()

// The harm that must never happen, in the calendar's own terms: she reaches the gate with a bundle
// that has run out of time or of rides.
pub proof fn no_ride_is_from_a_spent_bundle(any_plan: Plan, trip: Size) {
  require trip < any_plan.trips.size

  spec day = any_plan.trips[trip]
  spec ticket = any_plan.tickets[any_plan.paid_with[trip]]
  spec bought = ticket.first_day
  spec months_on = (day.year - bought.year) * 12 + day.month - bought.month
  claim if ticket.fare is :bundle(bundle) {
    (0 <= months_on < bundle.months or (months_on == bundle.months and day.day < bought.day))
      and any_plan.paid_with.count(other => other == any_plan.paid_with[trip]) <= bundle.rides
  }
}

// The same for the other tickets. No claim above would notice if `works_on` let them last too long.
pub proof fn no_ride_is_on_a_spent_pass_or_single(any_plan: Plan, trip: Size) {
  require trip < any_plan.trips.size

  spec day = any_plan.trips[trip]
  spec ticket = any_plan.tickets[any_plan.paid_with[trip]]
  spec bought = ticket.first_day
  spec months_on = (day.year - bought.year) * 12 + day.month - bought.month
  claim bought <= day
  claim if ticket.fare is :pass(term, _) {
    months = match term {
      :one_month => 1
      :three_months => 3
      :six_months => 6
    }

    months_on < months or (months_on == months and day.day < bought.day)
  }

  claim if ticket.fare is :single(_) {
    day == bought and any_plan.paid_with.count(other => other == any_plan.paid_with[trip]) <= 1
  }
}

pub fn Plan.bought(self) -> [Ticket] { @tickets[@wallet.size()..] }

pub spec fn Plan.is_for(self, trips: [Date], tariff: Tariff, wallet: Wallet) -> Bool {
  @trips == trips and @tariff == tariff and @wallet == wallet
}

// It's for the same trips, and begins with no ticket that isn't in the wallet.
pub spec fn Plan.makes_do_with(self, trips: [Date], tariff: Tariff, wallet: Wallet) -> Bool {
  @trips == trips and @tariff == tariff and @wallet.is_within(wallet)
}

pub spec fn Plan.has_pass_for(self, day: Date) -> Bool {
  any ticket in @tickets { ticket.is_pass_for(day) }
}

// Whether some day from the first trip to the last has no pass.
pub fn Plan.has_gap(self) -> Bool {
  first = @trips.first() else return false
  passes = @tickets.filter(ticket => ticket.fare.term() is not none)
  first.through(@trips[@trips.size - 1]).any(day => not passes.any(pass => pass.works_on(day)))
}

// Nothing is bought before the first trip or after the last, where the calendar might not show it,
// and no new pass starts until those before it have run out, or been handed in.
pub spec fn Plan.is_tidy(self) -> Bool {
  (every ticket in @tickets {
    ticket.fare.is_held()
      or (@trips.size > 0
        and rank(@trips[0]) <= rank(ticket.first_day) <= rank(@trips[@trips.size - 1]))
  })
    and every later, ticket in @tickets {
      ticket.fare is not :pass(_, _) or passes_end_by(@tickets[..later], ticket.first_day)
    }
}

pub spec fn passes_end_by(tickets: [Ticket], day: Date) -> Bool {
  every ticket in tickets {
    if ticket.fare.term() is not none and ticket.fare.months() is some(months) {
      fares.expiry(ticket.first_day, months) <= rank(day)
    }
  }
}

// How many of the trips are made on one ticket.
pub fn uses(paid_with: [Size], ticket: Int) -> Int { paid_with.count(other => other == ticket) }

// Every plan begins with the trips that the held pass pays for, and with nothing bought.
pub fn Plan.new(trips: Trips, tariff: Tariff, wallet: Wallet) -> Plan {
  proved require wallet.fits(trips, tariff)
  claim never panics
  claim result.is_for(trips[..trips_on_held_pass(trips, wallet)], tariff, wallet)
  claim result.tickets.size == wallet.size() and result.total == -wallet.refund()
  claim wallet.bundle is none or uses(result.paid_with, wallet.size() - 1) == 0

  covered = trips_on_held_pass(trips, wallet)
  Plan {
    tariff,
    wallet,
    tickets: wallet.tickets(),
    trips: trips[..covered],
    paid_with: List.filled(covered, Size(0)),
    total: -wallet.refund(),
  }
}

pub fn trips_on_held_pass(trips: Trips, wallet: Wallet) -> Size {
  proved require if wallet.pass is some(pass) and trips.size > 0 {
    rank(pass.first_day) <= rank(trips[0])
  }

  claim never panics
  claim terminates
  claim result <= trips.size
  claim every trip, day in trips { (trip < result) == wallet.has_pass_for(day) }

  trips.partition_point(day => wallet.has_pass_for(day))
}

// Returns the new ticket's position.
pub fn Plan.buy(edit self, fare: Fare, first_day: Date) -> Size {
  proved require @tariff.sells(fare) and @total + fare.price() <= Int.max_value()
  claim never panics
  claim uses(@paid_with, result) == 0

  @tickets.push(Ticket { fare, first_day })
  @total += fare.price()
  @tickets.size - 1
}

pub fn Plan.ride(edit self, day: Date, ticket: Size) {
  proved require ticket < @tickets.size and @tickets[ticket].works_on(day)
  proved require @tickets[ticket].fare.allows(uses(@paid_with, ticket) + 1)
  proved require not @wallet.has_pass_for(day)

  @trips.push(day)
  @paid_with.push(ticket)
}

// Buys a ticket that starts with the first of some trips, and makes all of them on it.
pub fn Plan.buy_for(edit self, fare: Fare, days: [Date]) {
  proved require @tariff.sells(fare) and @total + fare.price() <= Int.max_value()
  proved require days.size > 0 and every day in days { not @wallet.has_pass_for(day) }
  claim never panics
  spec ticket = Ticket { fare, first_day: days[0] }
  proved require ticket.fare.allows(days.size) and every day in days { ticket.works_on(day) }
  claim @trips == old @trips + days and @tickets == old @tickets + [ticket]
  claim @total == old @total + fare.price() and @tariff == old @tariff and @wallet == old @wallet
  claim uses(@paid_with, old @tickets.size) == days.size
  claim every other in 0..old @tickets.size {
    uses(@paid_with, other) == uses(old @paid_with, other)
  }

  position = @buy(fare, days[0])
  for done, day in days {
    invariant @trips == old @trips + days[..done] and @tickets == old @tickets + [ticket]
    invariant @total == old @total + fare.price() and @tariff == old @tariff
    invariant @wallet == old @wallet and uses(@paid_with, position) == done
    invariant every other in 0..position { uses(@paid_with, other) == uses(old @paid_with, other) }

    @ride(day, position)
  }
}

// Buys nothing but singles, and those only once the held rides are used up or have expired.
pub fn singles_only(trips: Trips, tariff: Tariff, wallet: Wallet) -> Plan {
  proved require wallet.fits(trips, tariff)
  claim never panics
  claim result.is_for(trips, tariff, wallet) and result.is_tidy()
  claim result.total == wallet.trips_left(trips) * tariff.single - wallet.refund()
  claim every ticket in result.tickets { ticket.fare.is_held() or ticket.fare is :single(_) }

  var plan = Plan(trips, tariff, wallet), rides_left = wallet.rides_left()
  for trip in plan.trips.size..trips.size {
    invariant plan.is_for(trips[..trip], tariff, wallet)
    invariant plan.total == wallet.trips_left(trips[..trip]) * tariff.single - wallet.refund()
    invariant rides_left == wallet.rides_left() - wallet.rides_used(trips[..trip])
    invariant wallet.bundle is none
      or uses(plan.paid_with, wallet.size() - 1) + rides_left == wallet.rides_left()
    invariant every ticket in plan.tickets {
      ticket.fare.is_held()
        or (ticket.fare is :single(_)
          and trip > 0
          and rank(trips[0]) <= rank(ticket.first_day) <= rank(trips[trip - 1]))
    }

    day = trips[trip]
    if rides_left > 0 and wallet.has_bundle_for(day) {
      plan.ride(day, wallet.size() - 1)
      rides_left -= 1
    } else {
      ticket = plan.buy(:single(tariff.single), day)
      plan.ride(day, ticket)
    }
  }

  plan
}

// What "always renewing" means: nothing but passes of one term, back to back, and no held rides.
// The first starts with the first trip or as the held pass ends, whichever is later. The last is
// the one that's needed for the last trip.
pub spec fn Plan.renews(self, term: Term) -> Bool {
  passes = @bought()
  if @wallet.bundle is not none and uses(@paid_with, @wallet.size() - 1) > 0 { return false }
  if @trips.is_empty() or @wallet.has_pass_for(@trips[@trips.size - 1]) { return passes.is_empty() }
  are_back_to_back(passes, term)
    and passes.first()?.first_day == @wallet.first_open_day(@trips[0])
    and passes[passes.size - 1].works_on(@trips[@trips.size - 1])
}

spec fn are_back_to_back(passes: [Ticket], term: Term) -> Bool {
  (every pass in passes { pass.fare is :pass(its_term, _) and its_term == term })
    and every next in 1..passes.size { takes_over(passes[next - 1], passes[next]) }
}

// The days before the next pass starts are just those before this one has run out.
spec fn takes_over(pass: Ticket, next: Ticket) -> Bool {
  every day: Date {
    (rank(day) < rank(next.first_day)) == (rank(day) < rank(pass.first_day) or pass.works_on(day))
  }
}

// The harms: a gap would make renewing look cheaper than it is, and an overlap or a spare pass
// would puff up the saving.
pub proof fn renewing_has_no_gap_or_overlap(habit: Plan, term: Term, day: Date) {
  require habit.renews(term) and habit.trips.size > 0
  require habit.wallet.fits(habit.trips, habit.tariff)
  require rank(habit.trips[0]) <= rank(day) <= rank(habit.trips[habit.trips.size - 1])
  claim habit.bought().count(pass => pass.works_on(day)) + Int(habit.wallet.has_pass_for(day)) == 1
  claim every pass in habit.bought() {
    rank(habit.trips[0]) <= rank(pass.first_day) <= rank(habit.trips[habit.trips.size - 1])
  }

  if habit.bought().size > 0 {
    one_pass_at_a_time(habit.bought(), term, day, habit.bought().size)
  }
}

// If the held pass leaves no trip to pay for, singles cost nothing either.
pub proof fn renewing_only_saves_by_buying(habit: Plan, term: Term, trips: Trips) {
  require habit.renews(term) and habit.trips == trips and habit.wallet.fits(trips, habit.tariff)
  require habit.total < habit.wallet.trips_left(trips) * habit.tariff.single - habit.wallet.refund()
  claim habit.bought().size > 0
}

// As many renewals as a period needs reach all of its days.
pub proof fn renewing_reaches(habit: Plan, term: Term, period: Period, day: Date) {
  require habit.renews(term) and habit.bought().size > 0
  require rank(period.first) <= rank(habit.trips[0]) <= rank(day) <= rank(period.last)
  require habit.wallet.fits([period.first], habit.tariff)
  require habit.bought().size
    >= fares.renewals(habit.wallet.first_open_day(period.first), period.last, term)
  claim habit.has_pass_for(day)

  passes = habit.bought()
  one_pass_at_a_time(passes, term, day, passes.size)
  enough_passes_reach(passes, term, habit.wallet.first_open_day(period.first), period.last, 0)

  // The day is before the last pass runs out, so one of them covers it.
  prove rank(day) < fares.expiry(passes[passes.size - 1].first_day, term.months)
  prove habit.wallet.has_pass_for(day) or passes.count(pass => pass.works_on(day)) == 1
}

// Buys a pass for the first trip, or as the held one ends, and renews it without a gap until the
// last trip has been made. It's none if that pass isn't on sale.
pub fn always_renewing(trips: Trips, tariff: Tariff, wallet: Wallet, term: Term) -> Plan? {
  require wallet.fits(trips, tariff)
  claim never panics
  claim terminates
  claim (result is none) == (tariff.pass_price(term) is none)
  claim if result is some(plan) { plan.is_for(trips, tariff, wallet) }
  claim if result is some(plan) { plan.renews(term) and plan.is_tidy() }
  claim if result is some(plan) and tariff.pass_price(term) is some(price) {
    plan.total == plan.bought().size * price - wallet.refund()
  }

  fare = Fare.pass(term, try tariff.pass_price(term))
  var plan = Plan(trips, tariff, wallet)
  covered = plan.trips.size
  if covered == trips.size { return plan }
  var first_day = wallet.first_open_day(trips[0])
  var pass = plan.buy(fare, first_day)
  for trip in covered..trips.size {
    invariant plan.is_for(trips[..trip], tariff, wallet) and is_renewing(plan, fare, first_day)
    invariant pass == plan.tickets.size - 1
    invariant plan.bought()[0].first_day == wallet.first_open_day(trips[0])
    invariant trip == trips.size or rank(first_day) <= rank(trips[trip])
    invariant trip == covered or plan.tickets[pass].works_on(trips[trip - 1])

    day = trips[trip]
    while rank(day) >= fares.expiry(first_day, term.months) {
      invariant plan.is_for(trips[..trip], tariff, wallet) and is_renewing(plan, fare, first_day)
      invariant pass == plan.tickets.size - 1
      invariant plan.bought()[0].first_day == wallet.first_open_day(trips[0])
      invariant rank(first_day) <= rank(day)
      decreases rank(day) - rank(first_day)

      first_day = fares.renewal_day(first_day, term.months)
      pass = plan.buy(fare, first_day)
    }

    plan.ride(day, pass)
  }

  proof renewing_is_tidy(plan, term)
  plan
}
