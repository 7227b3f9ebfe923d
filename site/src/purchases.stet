// A plan as a shopping list.
import time { Date }
import ./fares { Fare, Price, Ticket }
import ./plan { Plan }

// One pass or bundle, held or new, or a run of singles with nothing else bought between them.
pub data Purchase { fare: Fare, count: Int, first_day: Date, last_day: Date, trips: Int }

// What she gets back for the held pass, on the day that she hands it in.
pub data Refund { pass: Fare, day: Date, amount: Price }

pub type Line = purchase(Purchase) | refund(Refund)

pub fn Line.cost(self) -> Int {
  match self {
    :purchase(purchase) => purchase.count * purchase.fare.price()
    :refund(refund) => -refund.amount
  }
}

spec fn Line.spent(self) -> Int {
  if self is :purchase(it) { it.count * it.fare.price() } else { 0 }
}

spec fn Line.refunded(self) -> Int {
  if self is :refund(refund) { refund.amount } else { 0 }
}

// The purchases in the plan's order, with any refund after the tickets that she holds.
pub fn list(best: Plan) -> List<Line> {
  // The lines add up to the plan's total, to the yen.
  claim result.sum(line => line.spent() - line.refunded()) == best.total

  // The refund has a line to itself, on the day to hand in.
  claim result.sum(line => line.refunded()) == best.wallet.refund()
  claim every line in result {
    if line is :refund(refund) { refund.day == best.wallet.pass?.last_day() }
  }

  // Each pass and bundle has a line of its own, with its own dates and trips.
  claim result.sum(line => if line is :purchase(it) { it.count } else { 0 }) == best.tickets.size
  claim every position, ticket in best.tickets {
    ticket.fare is :single(_)
      or result.any(line => line is :purchase(it) and is_purchase_of(it, best, position))
  }

  var lines = purchases_in(best).map(purchase => Line.purchase(purchase))
  if best.wallet.pass is some(pass) and pass.fare.hand_in() is some(hand_in) {
    refund = Refund { pass: pass.fare, day: pass.last_day(), amount: hand_in.refund }
    lines.insert(best.wallet.size(), :refund(refund))
  }

  lines
}

spec fn is_purchase_of(purchase: Purchase, best: Plan, position: Size) -> Bool {
  position < best.tickets.size
    and Ticket { fare: purchase.fare, first_day: purchase.first_day } == best.tickets[position]
    and purchase.count == 1
    and purchase.trips == plan.uses(best.paid_with, position)
    and best.tickets[position].works_on(purchase.last_day)
    and every day: Date {
      day <= purchase.last_day or not best.tickets[position].works_on(day)
    }
}

fn purchases_in(best: Plan) -> List<Purchase> {
  claim result.sum(it => it.count * it.fare.price()) == best.total + best.wallet.refund()
  claim result.sum(it => it.count) == best.tickets.size
  claim every position, ticket in best.tickets {
    ticket.fare is :single(_) or result.any(it => is_purchase_of(it, best, position))
  }

  var found = List<Purchase>()
  for position, ticket in best.tickets {
    invariant found.sum(it => it.count * it.fare.price())
      == best.tickets[..position].sum(it => it.fare.price())
    invariant found.sum(it => it.count) == position
    invariant every earlier, listed in best.tickets[..position] {
      listed.fare is :single(_) or found.any(it => is_purchase_of(it, best, earlier))
    }

    (fare, last_day, trips) = (ticket.fare, ticket.last_day(), plan.uses(best.paid_with, position))
    if fare is :single(_) and found.last() is some(run) and run.fare == fare {
      found[found.size - 1] = Purchase {
        ..run,
        count: run.count + 1,
        last_day,
        trips: run.trips + trips,
      }
    } else {
      found.push(Purchase { fare, count: 1, first_day: ticket.first_day, last_day, trips })
    }
  }

  found
}
