// The harms that the advice must never do her, whatever its rules are.
part of adviser

// The harm: she's promised a saving that she wouldn't get, because some pass is cheaper to renew.
pub proof fn the_saving_is_real(trips: Trips, period: Period, situation: Situation, term: Term) {
  require trips.is_empty() or period.first <= trips[0]

  spec (tariff, held) = (situation.tariff, situation.held)
  claim if advise(trips, period, situation) returns advice
      and plan.always_renewing(trips, tariff, held.kept(tariff, period), term) returns some(
        renewing
      ) {
    advice.saving() is some(saving) and 0 <= saving <= renewing.total - advice.plan.total
  }
}

// The harms: some plan would save more than she's told, none would save that much, or it's as much
// as her amount. If she's told of no saving, the page calls her plan the cheapest.
pub proof fn she_gives_up_just_what_she_is_told(
  trips: Trips,
  period: Period,
  situation: Situation,
) {
  require trips.is_empty() or period.first <= trips[0]

  spec (tariff, held) = (situation.tariff, situation.held)
  claim if advise(trips, period, situation) returns advice {
    (every rival: Plan {
      if is_allowed(rival, trips, tariff, period, held) {
        advice.plan.total - rival.total <= advice.given_up
      }
    })
      and (any rival: Plan {
        is_allowed(rival, trips, tariff, period, held)
          and advice.plan.total - rival.total == advice.given_up
      })
      and if situation.smallest_saving is some(amount) {
        0 <= advice.given_up < amount
      } else {
        advice.given_up == 0
      }
  }
}

// The harm: she's worse off for having entered a ticket. With an amount she may be, but by less.
pub proof fn a_held_ticket_only_raises_the_total_by_less_than_her_amount(
  trips: Trips,
  period: Period,
  situation: Situation,
  fewer: Holdings,
) {
  require trips.is_empty() or period.first <= trips[0]
  require fewer.pass is none or fewer.pass == situation.held.pass
  require fewer.bundle is none or fewer.bundle == situation.held.bundle
  claim if advise(trips, period, Situation { ..situation, held: fewer }) returns before
      and advise(trips, period, situation) returns after {
    after.plan.total <= before.plan.total
      or (situation.smallest_saving is some(amount)
        and after.plan.total < before.plan.total + amount)
  }

  if advise(trips, period, Situation { ..situation, held: fewer }) returns before {
    prove is_allowed(before.plan, trips, situation.tariff, period, situation.held)
  }
}

// The harm: the plan leaves out a ticket of hers, and there's no reason to give her.
pub proof fn a_ticket_is_left_out_just_when_there_is_an_objection(
  trips: Trips,
  period: Period,
  situation: Situation,
) {
  require trips.is_empty() or period.first <= trips[0]

  spec (tariff, held) = (situation.tariff, situation.held)
  claim if advise(trips, period, situation) returns advice and held.pass is some(pass) {
    (advice.plan.wallet.pass is none) == (pass.objection(period.first) is not none)
  }

  claim if advise(trips, period, situation) returns advice and held.bundle is some(bundle) {
    (advice.plan.wallet.bundle is none) == (bundle.objection(period.first, tariff) is not none)
  }
}

// The harm, in the calendar's own terms and by what she entered: she reaches the gate with a held
// ticket that has expired, is empty, or is back with the railway.
pub proof fn no_ride_is_on_a_spent_held_ticket(
  best: Plan,
  period: Period,
  held: Holdings,
  trip: Size,
) {
  require held.allows(best.wallet, best.tariff, period) and trip < best.trips.size

  spec day = best.trips[trip]
  spec ticket = best.tickets[best.paid_with[trip]]
  claim if ticket.fare is :held_pass(_, _) {
    held.pass is some(pass) and is_within_months(day, pass.first_day, pass.term.months)
  }

  // The line above the headline names that last day, and the refund is for no fewer months.
  claim if ticket.fare is :held_pass(_, _) and best.wallet.pass is some(named) {
    day <= named.last_day()
      and if named.fare.hand_in() is some(hand_in) {
        is_within_months(day, named.first_day, hand_in.months)
      }
  }

  claim if ticket.fare is :held_bundle(_, _) {
    held.bundle is some(bundle)
      and best.tariff.bundle is some(sold)
      and is_within_months(day, bundle.first_day, sold.months)
      and best.paid_with.count(other => other == best.paid_with[trip]) <= bundle.rides_left
  }
}

spec fn is_within_months(day: Date, first_day: Date, months: Int) -> Bool {
  months_on = (day.year - first_day.year) * 12 + day.month - first_day.month
  first_day <= day and (months_on < months or (months_on == months and day.day < first_day.day))
}

// The harm: the headline says to keep renewing, above a calendar on which her last pass runs out.
pub proof fn keep_renewing_has_no_lapse(days: Days, situation: Situation, day: Date) {
  spec trips = schedule.trips_in(days)

  require trips.size > 0 and trips[0] <= day <= days[days.size - 1].date

  claim if advise_on(days, situation) returns advice and advice.verdict is :always_renew(_) {
    advice.plan.has_pass_for(day)
  }

  if advise_on(days, situation) returns advice and advice.verdict is :always_renew(term) {
    plan.renewing_reaches(advice.plan, term, schedule.period_of(days), day)
  }
}
