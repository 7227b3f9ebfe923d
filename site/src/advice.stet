// The suggested plan, and how it compares with the habits that it would replace.
import time { Date }
import ./fares { Fare, Period, Price, Tariff, Term, Ticket }
import ./holdings { Holdings }
import ./plan { Plan, Trips }
import ./schedule { Days }
import ./search
import ./wallet { Wallet }

pub data Renewal { term: Term, plan: Plan }

// A renewal only runs from the first trip to the last. If that takes fewer passes than all of the
// period after the held pass would, it's cheap because of a gap at one end.
pub fn Renewal.fills(self, period: Period) -> Bool {
  @plan.bought().size >= period.passes_needed(@plan.wallet.first_open_day(period.first), @term)
}

fn Renewal.verdict(self, period: Period) -> Verdict {
  if @plan.bought().size > 0 and @fills(period) { :always_renew(@term) } else { verdict_on(@plan) }
}

// The answer in brief. For `passes`, it has the term of each pass to buy, longest first.
pub type Verdict = no_pass | passes(List<Term>) | always_renew(Term)

// A verdict names just the new passes that a plan has, each as often as it's bought.
pub spec fn Verdict.describes(self, best: Plan) -> Bool {
  match self {
    :no_pass => every ticket in best.tickets { ticket.fare is not :pass(_, _) }
    :passes(terms) => terms.size > 0
      and (every term: Term {
        terms.count(it => it == term) == best.bought().count(it => it.fare.term() == term)
      })
      and every next in 1..terms.size { terms[next - 1].months >= terms[next].months }
    :always_renew(term) => best.renews(term) and best.bought().size > 0
  }
}

// It renews a pass for just these trips, and renewing no other pass would cost less, nor a longer
// one the same. It's none only if no pass is on sale.
pub spec fn is_cheapest_renewal(
  renewal: Renewal?,
  trips: Trips,
  tariff: Tariff,
  wallet: Wallet,
) -> Bool {
  best = renewal else return tariff.sells_no_pass()
  wallet.fits(trips, tariff)
    and best.plan.is_for(trips, tariff, wallet)
    and tariff.pass_price(best.term) is not none
    and best.plan.renews(best.term)
    and best.plan.is_tidy()
    and every term: Term {
      if plan.always_renewing(trips, tariff, wallet, term) returns some(other) {
        best.plan.total < other.total
          or (best.plan.total == other.total and best.term.months >= term.months)
      }
    }
}

// `renewal` is the cheapest way to hold a pass all the time, or none if no pass is on sale. It
// keeps the held pass, and so does `singles`. `given_up` is what the cheapest plan would save over
// `plan`.
pub data Advice {
  plan: Plan,
  verdict: Verdict,
  singles: Plan,
  renewal: Renewal?,
  given_up: Int = 0,
}

// The held pass as the plan has it, kept or handed in. It's none if no pass counts.
pub fn Advice.held_pass(self) -> Ticket? { @plan.wallet.pass }

// The answer without its plan: the line about her pass, the headline and the total.
pub data Gist { held_pass: Ticket?, verdict: Verdict, total: Int }

pub fn Advice.gist(self) -> Gist {
  claim result.held_pass == @held_pass() and result.verdict == @verdict
  claim result.total == @plan.total

  Gist { held_pass: @held_pass(), verdict: @verdict, total: @plan.total }
}

// "The answer changes" with the line about her pass or with the headline, and not with the total.
pub fn Gist.agrees_with(self, other: Gist) -> Bool {
  @held_pass == other.held_pass and @verdict == other.verdict
}

// It pays for the same trips, and does nothing with her tickets that she couldn't.
pub spec fn is_allowed(
  rival: Plan,
  trips: Trips,
  tariff: Tariff,
  period: Period,
  held: Holdings,
) -> Bool {
  rival.trips == trips and rival.tariff == tariff and held.allows(rival.wallet, tariff, period)
}

// It costs less than the rival, or costs the same and holds on to the pass for at least as long.
pub spec fn is_preferred(best: Plan, rival: Plan) -> Bool {
  best.total < rival.total
    or (best.total == rival.total
      and (best.wallet.pass?.fare.months() else 0) >= (rival.wallet.pass?.fare.months() else 0))
}

// All that the advice depends on, apart from her days. `smallest_saving` is her amount: the price
// that she puts on the bother of doing anything but renew.
pub data Situation { tariff: Tariff, held: Holdings = Holdings {}, smallest_saving: Price? = none }

// The cheapest plan, or always renewing if the saving isn't worth the bother.
pub fn advise(trips: Trips, period: Period, situation: Situation) -> Advice {
  require trips.is_empty() or period.first <= trips[0]
  spec tariff = situation.tariff
  spec held = situation.held
  spec kept = held.kept(tariff, period)
  claim never panics except ["deep recursion"]
  claim terminates

  // Her amount changes the plan in just this case, and never what it's compared with.
  spec lowest = cheapest(trips, tariff, period, held)
  spec is_not_worth_it = lowest.renewal is some(renewal)
    and situation.smallest_saving is some(smallest)
    and lowest.plan.total < renewal.plan.total < lowest.plan.total + smallest
    and renewal.plan.total <= lowest.singles.total
  claim if is_not_worth_it { result.plan == lowest.renewal?.plan } else { result == lowest }
  claim result.singles == lowest.singles and result.renewal == lowest.renewal
  claim result.given_up == result.plan.total - lowest.plan.total
  claim (result.given_up > 0) == is_not_worth_it

  // The headline then only names the passes if there are none, or a gap at one end saves one.
  claim if is_not_worth_it {
    (result.verdict is :always_renew(_))
      == (result.plan.bought().size > 0 and result.renewal?.fills(period) == true)
  }

  // These hold whatever her amount is.
  claim is_allowed(result.plan, trips, tariff, period, held) and result.plan.is_tidy()
  claim (result.plan.wallet.pass is none) == (kept.pass is none)
  claim result.plan.wallet.bundle == kept.bundle
  claim result.verdict.describes(result.plan)
  claim result.plan.total <= result.singles.total
  claim every term: Term {
    if plan.always_renewing(trips, tariff, kept, term) returns some(renewing) {
      result.plan.total <= renewing.total
    }
  }

  best = cheapest(trips, situation.tariff, period, situation.held)
  (some(habit), some(amount)) = (best.renewal, situation.smallest_saving) else return best

  // Whatever her amount, the suggested plan never costs more than singles alone.
  if habit.plan.total > best.singles.total { return best }

  // Both totals are far from overflowing.
  prove -fares.max_price <= best.plan.total
    and best.singles.total <= plan.max_trips * fares.max_price
  saving = habit.plan.total - best.plan.total
  if saving == 0 or saving >= amount { return best }
  Advice { ..best, plan: habit.plan, verdict: habit.verdict(period), given_up: saving }
}

// The advice for the trips of these days, over the period that they make up.
pub fn advise_on(days: Days, situation: Situation) -> Advice {
  claim result == advise(schedule.trips_in(days), schedule.period_of(days), situation)

  advise(schedule.trips_in(days), schedule.period_of(days), situation)
}

// If singles or always renewing is as cheap as anything, that's chosen, since it's less bother.
fn cheapest(trips: Trips, tariff: Tariff, period: Period, held: Holdings) -> Advice {
  require trips.is_empty() or period.first <= trips[0]
  spec kept = held.kept(tariff, period)

  // There's always an answer. The one recursion is no deeper than the number of trips.
  claim never panics except ["deep recursion"]
  claim terminates
  claim is_allowed(result.plan, trips, tariff, period, held) and result.plan.is_tidy()
  claim (result.plan.wallet.pass is none) == (kept.pass is none)
  claim result.plan.wallet.bundle == kept.bundle and result.given_up == 0

  // No other way of paying for the same trips costs less, or ties and hands the pass in later.
  claim every rival: Plan {
    if is_allowed(rival, trips, tariff, period, held) { is_preferred(result.plan, rival) }
  }

  // So, in particular, neither singles alone nor always renewing does.
  claim result.plan.total <= result.singles.total
  claim every term: Term {
    if plan.always_renewing(trips, tariff, kept, term) returns some(renewing) {
      result.plan.total <= renewing.total
    }
  }

  // What it's compared with is real: the same trips on singles, and on the cheapest pass to renew.
  claim result.singles.is_for(trips, tariff, kept)
  claim result.singles.total == kept.trips_left(trips) * tariff.single
  claim every ticket in result.singles.tickets {
    ticket.fare.is_held() or ticket.fare is :single(_)
  }

  claim is_cheapest_renewal(result.renewal, trips, tariff, kept)

  // The headline is true of the plan.
  claim result.verdict.describes(result.plan)
  claim if tariff.sells_no_pass() { result.verdict == :no_pass and result.plan.wallet == kept }

  // Ties go to singles, and then to always renewing.
  spec singles_tie = result.plan.total == result.singles.total
  spec renewal_ties = result.renewal?.plan.total == result.plan.total
  claim if singles_tie { result.plan == result.singles }
  claim if renewal_ties and not singles_tie { result.plan == result.renewal?.plan }

  // She's only told to keep renewing if a gap at either end would save nothing either.
  claim (result.verdict is :always_renew(_))
    == (renewal_ties and not singles_tie and result.renewal?.fills(period) == true)

  wallet = held.kept(tariff, period)
  singles = plan.singles_only(trips, tariff, wallet)
  renewal = cheapest_renewal(trips, tariff, wallet)
  found = cheapest_of_all(trips, tariff, period, held)
  if renewal is some(habit)
      and habit.plan.total < singles.total
      and habit.plan.total <= found.total {
    proof plan.renewing_only_saves_by_buying(habit.plan, habit.term, trips)
    return Advice { plan: habit.plan, verdict: habit.verdict(period), singles, renewal }
  }

  best = if singles.total <= found.total { singles } else { found }
  Advice { plan: best, verdict: verdict_on(best), singles, renewal }
}

// Searches once with the pass kept, and once for each day to hand it in, from the latest.
fn cheapest_of_all(trips: Trips, tariff: Tariff, period: Period, held: Holdings) -> Plan {
  proved require trips.is_empty() or period.first <= trips[0]
  spec kept = held.kept(tariff, period)
  claim result.trips == trips and result.tariff == tariff and result.is_tidy()
  claim is_hers(result.wallet, tariff, period, held)
  claim every rival: Plan {
    if is_allowed(rival, trips, tariff, period, held) { is_preferred(result, rival) }
  }

  var best = search.cheapest(trips, tariff, held.kept(tariff, period))
  for months in reverse 1..Term.six_months.months {
    invariant best.trips == trips and best.tariff == tariff and best.is_tidy()

    // The best so far keeps the pass, or hands it in on a day that was offered.
    invariant is_hers(best.wallet, tariff, period, held)
    invariant best.wallet == kept or (best.wallet.pass?.fare.months() else 0) >= months
    invariant every rival: Plan {
      if is_allowed(rival, trips, tariff, period, held)
          and (rival.wallet.pass?.fare.hand_in()?.months else months) >= months {
        is_preferred(best, rival)
      }
    }

    wallet = held.handed_in(months, tariff, period) else continue
    found = search.cheapest(trips, tariff, wallet)
    if found.total < best.total { best = least_bother(found, trips) }
  }

  best
}

// It has every ticket that counts, with the pass kept or handed in on a day that's offered.
spec fn is_hers(wallet: Wallet, tariff: Tariff, period: Period, held: Holdings) -> Bool {
  hand_in = wallet.pass?.fare.hand_in() else return wallet == held.kept(tariff, period)
  held.handed_in(hand_in.months, tariff, period) == wallet
}

// Once the pass is handed in, a tie still goes to singles, and then to renewing.
fn least_bother(found: Plan, trips: Trips) -> Plan {
  proved require found.trips == trips and found.is_tidy() and found.wallet.fits(trips, found.tariff)
  claim result.is_for(trips, found.tariff, found.wallet) and result.is_tidy()
  claim result.total == found.total

  singles = plan.singles_only(trips, found.tariff, found.wallet)
  if singles.total == found.total { return singles }
  habit = cheapest_renewal(trips, found.tariff, found.wallet) else return found
  if habit.plan.total == found.total { habit.plan } else { found }
}

fn cheapest_renewal(trips: Trips, tariff: Tariff, wallet: Wallet) -> Renewal? {
  proved require wallet.fits(trips, tariff)
  claim is_cheapest_renewal(result, trips, tariff, wallet)

  longer = cheaper(
    renewing(trips, tariff, wallet, :six_months),
    renewing(trips, tariff, wallet, :three_months),
  )
  cheaper(longer, renewing(trips, tariff, wallet, :one_month))
}

fn renewing(trips: Trips, tariff: Tariff, wallet: Wallet, term: Term) -> Renewal? {
  proved require wallet.fits(trips, tariff)

  Renewal { term, plan: try plan.always_renewing(trips, tariff, wallet, term) }
}

fn cheaper(first: Renewal?, second: Renewal?) -> Renewal? {
  if first is some(a) and second is some(b) and b.plan.total < a.plan.total { return second }
  if first is none { second } else { first }
}

fn verdict_on(best: Plan) -> Verdict {
  claim result.describes(best) and result is not :always_renew(_)
  claim if best.tariff.sells_no_pass() { result == :no_pass }

  terms = best.bought().filter_map(ticket => ticket.fare.term())
  prove every term: Term {
    terms.count(it => it == term) == best.bought().count(it => it.fare.term() == term)
  }

  if terms.is_empty() { :no_pass } else { :passes(terms.sorted_by(term => -term.months)) }
}

// What the plan saves over always renewing, or none if no pass is on sale.
pub fn Advice.saving(self) -> Int? {
  claim (result is none) == (@renewal is none)
  claim if result is some(saving) { @renewal?.plan.total == @plan.total + saving }

  (try @renewal).plan.total - @plan.total
}

// The harm: she's promised a saving that she wouldn't get, because some pass is cheaper to renew.
pub proof fn the_saving_is_real(trips: Trips, period: Period, situation: Situation, term: Term) {
  require trips.is_empty() or period.first <= trips[0]

  spec (tariff, held) = (situation.tariff, situation.held)
  claim if advise(trips, period, situation) returns advice
      and plan.always_renewing(trips, tariff, held.kept(tariff, period), term) returns some(
        renewing
      ) {
    advice.saving() is some(saving) and 0 <= saving <= renewing.total - advice.plan.total
  }
}

// The harms: some plan would save more than she's told, none would save that much, or it's as much
// as her amount. If she's told of no saving, the page calls her plan the cheapest.
pub proof fn she_gives_up_just_what_she_is_told(
  trips: Trips,
  period: Period,
  situation: Situation,
) {
  require trips.is_empty() or period.first <= trips[0]

  spec (tariff, held) = (situation.tariff, situation.held)
  claim if advise(trips, period, situation) returns advice {
    (every rival: Plan {
      if is_allowed(rival, trips, tariff, period, held) {
        advice.plan.total - rival.total <= advice.given_up
      }
    })
      and (any rival: Plan {
        is_allowed(rival, trips, tariff, period, held)
          and advice.plan.total - rival.total == advice.given_up
      })
      and if situation.smallest_saving is some(amount) {
        0 <= advice.given_up < amount
      } else {
        advice.given_up == 0
      }
  }
}

// The harm: she's worse off for having entered a ticket. With an amount she may be, but by less.
pub proof fn a_held_ticket_only_raises_the_total_by_less_than_her_amount(
  trips: Trips,
  period: Period,
  situation: Situation,
  fewer: Holdings,
) {
  require trips.is_empty() or period.first <= trips[0]

  spec (tariff, held) = (situation.tariff, situation.held)

  require fewer.pass is none or fewer.pass == held.pass
  require fewer.bundle is none or fewer.bundle == held.bundle

  claim if advise(trips, period, Situation { ..situation, held: fewer }) returns before
      and advise(trips, period, situation) returns after {
    after.plan.total <= before.plan.total
      or (situation.smallest_saving is some(amount)
        and after.plan.total < before.plan.total + amount)
  }

  if advise(trips, period, Situation { ..situation, held: fewer }) returns before {
    prove is_allowed(before.plan, trips, tariff, period, held)
  }
}

// The harm: the plan leaves out a ticket of hers, and there's no reason to give her.
pub proof fn a_ticket_is_left_out_just_when_there_is_an_objection(
  trips: Trips,
  period: Period,
  situation: Situation,
) {
  require trips.is_empty() or period.first <= trips[0]

  spec (tariff, held) = (situation.tariff, situation.held)
  claim if advise(trips, period, situation) returns advice and held.pass is some(pass) {
    (advice.plan.wallet.pass is none) == (pass.objection(period.first) is not none)
  }

  claim if advise(trips, period, situation) returns advice and held.bundle is some(bundle) {
    (advice.plan.wallet.bundle is none) == (bundle.objection(period.first, tariff) is not none)
  }
}

// The harm, in the calendar's own terms and by what she entered: she reaches the gate with a held
// ticket that has expired, is empty, or is back with the railway.
pub proof fn no_ride_is_on_a_spent_held_ticket(
  best: Plan,
  period: Period,
  held: Holdings,
  trip: Size,
) {
  require held.allows(best.wallet, best.tariff, period) and trip < best.trips.size

  spec day = best.trips[trip]
  spec ticket = best.tickets[best.paid_with[trip]]
  claim if ticket.fare is :held_pass(_, _) {
    held.pass is some(pass) and is_within_months(day, pass.first_day, pass.term.months)
  }

  // The line above the headline names that last day, and the refund is for no fewer months.
  claim if ticket.fare is :held_pass(_, _) and best.wallet.pass is some(named) {
    day <= named.last_day()
      and if named.fare.hand_in() is some(hand_in) {
        is_within_months(day, named.first_day, hand_in.months)
      }
  }

  claim if ticket.fare is :held_bundle(_, _) {
    held.bundle is some(bundle)
      and best.tariff.bundle is some(sold)
      and is_within_months(day, bundle.first_day, sold.months)
      and best.paid_with.count(other => other == best.paid_with[trip]) <= bundle.rides_left
  }
}

spec fn is_within_months(day: Date, first_day: Date, months: Int) -> Bool {
  months_on = (day.year - first_day.year) * 12 + day.month - first_day.month
  first_day <= day and (months_on < months or (months_on == months and day.day < first_day.day))
}

// The harm: the headline says to keep renewing, above a calendar on which her last pass runs out.
pub proof fn keep_renewing_has_no_lapse(days: Days, situation: Situation, day: Date) {
  spec trips = schedule.trips_in(days)

  require trips.size > 0 and trips[0] <= day <= days[days.size - 1].date

  claim if advise_on(days, situation) returns advice and advice.verdict is :always_renew(_) {
    advice.plan.has_pass_for(day)
  }

  if advise_on(days, situation) returns advice and advice.verdict is :always_renew(term) {
    plan.renewing_reaches(advice.plan, term, schedule.period_of(days), day)
  }
}

// The fewest trips, each paid for with a single, that would use up a saving or match a price.
pub fn singles_to_reach(amount: Int, single: Price) -> Int {
  claim (result - 1) * single < amount <= result * single

  amount.ceil_div(single)
}

// The fewest unplanned trips that could use up the saving. It may take more, if a bundle has rides
// to spare. It's none if there's no saving, or no gap in which she'd pay and a renewer wouldn't.
pub fn Advice.surprise_trips(self) -> Int? {
  saving = try @saving()
  if saving == 0 or not @plan.has_gap() { return none }
  singles_to_reach(saving, @plan.tariff.single)
}

// The fewest trips on one ticket that would cost as much in singles. It's none if the ticket runs
// out before then.
pub fn break_even(fare: Fare, single: Price) -> Int? {
  claim if result is some(fewest) { fare.allows(fewest) }
  claim every trips: Int {
    if fare.allows(trips) {
      (trips * single >= fare.price()) == (result is some(fewest) and trips >= fewest)
    }
  }

  trips = singles_to_reach(fare.price(), single)
  if fare.allows(trips) { trips } else { none }
}
