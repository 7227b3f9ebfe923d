// All that the answer can warn her of. No warning changes a plan or a total.
import time { Date }
import ./commute { Commute }
import ./fares { Period }
import ./holdings
import ./wallet { Wallet }
import ./wording { short_date, why_not_counted }

// The answer gives them in this order.
pub type Kind =
  | pass_not_counted
  | bundle_not_counted
  | plan_through
  | plan_from
  | plan_began
  | hand_in_passed
  | made_up_prices
  | made_up_spells

pub data Warning { key kind: Kind, text: Text }

// `wallet` has her tickets as the suggested plan uses them.
pub fn list(saved: Commute, period: Period, wallet: Wallet, today: Date) -> List<Warning> {
  Kind.all.filter_map(kind => Warning {
    kind,
    text: try text_for(kind, saved, period, wallet, today),
  })
}

// It's none if there's nothing of this kind to warn her of.
fn text_for(kind: Kind, saved: Commute, period: Period, wallet: Wallet, today: Date) -> Text? {
  (held, tariff) = (saved.held, saved.prices.tariff())
  match kind {
    :pass_not_counted => {
      pass = try held.pass
      why = try pass.objection(period.first)
      text = "Your pass isn’t counted. {why_not_counted(why)}"
      if why is not :not_begun { return text }
      "{text} Plan from {short_date(pass.first_day)} to count it."
    }
    :bundle_not_counted => {
      why = try held.bundle?.objection(period.first, tariff)
      "Your bundle isn’t counted. {why_not_counted(why)}"
    }
    :plan_through => {
      day = try held.day_to_plan_through(tariff, period)
      "Plan through {short_date(day)} to see whether to hand it in"
    }
    :plan_from => {
      day = try held.day_to_plan_from(tariff, period, today)
      "Plan from {short_date(day)} to see whether to hand it in that day"
    }
    :plan_began => {
      if period.first >= today { return none }
      "This plan began on {short_date(period.first)}"
    }
    :hand_in_passed => {
      if not holdings.has_day_to_hand_in_passed(wallet, today) { return none }
      "The day to hand in has passed. If you still hold the pass, plan from today"
    }
    :made_up_prices => "Uses {try made_up(saved.prices.made_up.size, "price")}"
    :made_up_spells =>
      "Includes {try made_up(saved.schedule.spells.count(spell => spell.is_made_up), "spell")}"
  }
}

fn made_up(count: Int, noun: Str) -> Text? {
  if count == 0 { none } else { count.with_noun("made-up {noun}", "made-up {noun}s") }
}
