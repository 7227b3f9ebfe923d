// The induction behind the claims about always renewing.
part of plan

// So far the plan has only renewed one pass, and the latest starts on `first_day`.
spec fn is_renewing(habit: Plan, fare: Fare, first_day: Date) -> Bool {
  passes = habit.bought()
  :pass(term, price) = fare else return false
  passes.last() == Ticket { fare, first_day }
    and are_back_to_back(passes, term)
    and (habit.wallet.bundle is none or uses(habit.paid_with, habit.wallet.size() - 1) == 0)
    and habit.total == passes.size * price - habit.wallet.refund()
    // Each pass starts later than the last, so the total can't overflow.
    and habit.total <= rank(first_day) * fares.max_price
}

// Of the first `count` passes, one works on any day from the first's start to the last's end.
proof fn one_pass_at_a_time(passes: [Ticket], term: Term, day: Date, count: Int) {
  require are_back_to_back(passes, term) and 0 < count <= passes.size

  spec (first, last) = (passes[0].first_day, passes[count - 1].first_day)
  claim every pass in passes[..count] { rank(first) <= rank(pass.first_day) <= rank(last) }
  claim passes[..count].count(pass => pass.works_on(day))
    == Int(rank(first) <= rank(day) < fares.expiry(last, term.months))

  if count > 1 { one_pass_at_a_time(passes, term, day, count - 1) }
}

// Passes that start no earlier than `first`, and are as many as it needs, reach `last`.
proof fn enough_passes_reach(passes: [Ticket], term: Term, first: Date, last: Date, from: Int) {
  require are_back_to_back(passes, term) and 0 <= from < passes.size
  require fares.can_start_a_ticket(last) and rank(first) <= rank(passes[from].first_day)
  require fares.renewals(first, last, term) <= passes.size - from
  claim rank(last) < fares.expiry(passes[passes.size - 1].first_day, term.months)
  decreases passes.size - from

  one_pass_at_a_time(passes, term, last, passes.size)
  if rank(first) <= rank(last) and from + 1 < passes.size {
    enough_passes_reach(passes, term, fares.renewal_day(first, term.months), last, from + 1)
  }
}

proof fn renewing_is_tidy(habit: Plan, term: Term) {
  require habit.renews(term) and habit.bought().size > 0
  require habit.wallet.fits(habit.trips, habit.tariff)
  claim habit.is_tidy()

  passes = habit.bought()
  one_pass_at_a_time(passes, term, habit.trips[0], passes.size)
  prove every later in 1..passes.size { passes_end_by(passes[..later], passes[later].first_day) }
}
