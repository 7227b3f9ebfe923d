// What she's told: the suggested plan, its headline, and the habits that it would replace.
import ./fares { Period, Term, Ticket }
import ./plan { Plan }
import ./renewal { Renewal }

// The answer in brief. For `passes`, it has the term of each pass to buy, longest first.
pub type Verdict = no_pass | passes(List<Term>) | always_renew(Term)

// A verdict names just the new passes that a plan has, each as often as it's bought.
pub spec fn Verdict.describes(self, best: Plan) -> Bool {
  match self {
    :no_pass => every ticket in best.tickets { ticket.fare is not :pass(_, _) }
    :passes(terms) => terms.size > 0
      and (every term: Term {
        terms.count(it => it == term) == best.bought().count(it => it.fare.term() == term)
      })
      and every next in 1..terms.size { terms[next - 1].months >= terms[next].months }
    :always_renew(term) => best.renews(term) and best.bought().size > 0
  }
}

pub fn verdict_on(best: Plan) -> Verdict {
  claim result.describes(best) and result is not :always_renew(_)
  claim if best.tariff.sells_no_pass() { result == :no_pass }

  terms = best.bought().filter_map(ticket => ticket.fare.term())
  prove every term: Term {
    terms.count(it => it == term) == best.bought().count(it => it.fare.term() == term)
  }

  if terms.is_empty() { :no_pass } else { :passes(terms.sorted_by(term => -term.months)) }
}

// A renewal's passes are only named if there are none, or a gap at one end saves one.
pub fn verdict_on_renewing(habit: Renewal, period: Period) -> Verdict {
  if habit.plan.bought().size > 0 and habit.fills(period) { return :always_renew(habit.term) }
  verdict_on(habit.plan)
}

// `renewal` is the cheapest way to hold a pass all the time, or none if no pass is on sale. It
// keeps the held pass, and so does `singles`. `given_up` is what the cheapest plan would save over
// `plan`.
pub data Advice {
  plan: Plan,
  verdict: Verdict,
  singles: Plan,
  renewal: Renewal?,
  given_up: Int = 0,
}

// The held pass as the plan has it, kept or handed in. It's none if no pass counts.
pub fn Advice.held_pass(self) -> Ticket? { @plan.wallet.pass }

// The answer without its plan: the line about her pass, the headline and the total.
pub data Gist { held_pass: Ticket?, verdict: Verdict, total: Int }

pub fn Advice.gist(self) -> Gist {
  claim result.held_pass == @held_pass() and result.verdict == @verdict
  claim result.total == @plan.total

  Gist { held_pass: @held_pass(), verdict: @verdict, total: @plan.total }
}

// "The answer changes" with the line about her pass or with the headline, and not with the total.
pub fn Gist.agrees_with(self, other: Gist) -> Bool {
  @held_pass == other.held_pass and @verdict == other.verdict
}

// What the plan saves over always renewing, or none if no pass is on sale.
pub fn Advice.saving(self) -> Int? {
  claim (result is none) == (@renewal is none)
  claim if result is some(saving) { @renewal?.plan.total == @plan.total + saving }

  (try @renewal).plan.total - @plan.total
}
