// The induction behind the claims about always renewing.
part of plan

// Of the first `count` passes, one works on any day from the first's start to the last's end.
proof fn one_pass_at_a_time(passes: [Ticket], term: Term, day: Date, count: Int) {
  require are_back_to_back(passes, term) and 0 < count <= passes.size

  spec (first, last) = (passes[0].first_day, passes[count - 1].first_day)
  claim every pass in passes[..count] { rank(first) <= rank(pass.first_day) <= rank(last) }
  claim passes[..count].count(pass => pass.works_on(day))
    == Int(rank(first) <= rank(day) < fares.expiry(last, term.months))
  claim rank(last) >= rank(first) + (count - 1) * term.months * 31

  if count > 1 { one_pass_at_a_time(passes, term, day, count - 1) }
}

proof fn renewing_is_tidy(habit: Plan, term: Term) {
  require habit.renews(term) and habit.trips.size > 0
  claim habit.is_tidy()

  passes = habit.tickets
  one_pass_at_a_time(passes, term, habit.trips[0], passes.size)
  prove every later in 1..passes.size { passes_end_by(passes[..later], passes[later].first_day) }
}
