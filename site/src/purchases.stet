// A plan as a shopping list.
import time { Date }
import ./fares { Fare, Ticket }
import ./plan { Plan }

// One pass or bundle, held or new, or a run of singles with nothing else bought between them. A
// pass that's handed in has a second line for its refund, which counts no ticket.
pub data Purchase {
  fare: Fare,
  count: Int,
  first_day: Date,
  last_day: Date,
  trips: Int,
  refund: Int = 0,
}

pub fn Purchase.cost(self) -> Int { @count * @fare.price() - @refund }

spec fn is_line_for(line: Purchase, best: Plan, position: Size) -> Bool {
  position < best.tickets.size
    and Ticket { fare: line.fare, first_day: line.first_day } == best.tickets[position]
    and line.count == 1
    and line.refund == 0
    and line.trips == plan.uses(best.paid_with, position)
    and best.tickets[position].works_on(line.last_day)
    and every day: Date {
      day <= line.last_day or not best.tickets[position].works_on(day)
    }
}

pub fn list(best: Plan) -> List<Purchase> {
  // The lines add up to the plan's total, to the yen.
  claim result.sum(line => line.count * line.fare.price() - line.refund) == best.total

  // The refund has a line to itself, on the day to hand in.
  claim result.sum(line => line.refund) == best.wallet.refund()
  claim every line in result {
    line.refund == 0 or (line.count == 0 and line.first_day == best.wallet.pass?.last_day())
  }

  // Each pass and bundle has a line of its own, with its own dates and trips.
  claim result.sum(line => line.count) == best.tickets.size
  claim every position, ticket in best.tickets {
    ticket.fare is :single(_) or result.any(line => is_line_for(line, best, position))
  }

  var lines = List<Purchase>()
  for position, ticket in best.tickets {
    invariant lines.sum(line => line.count * line.fare.price())
      == best.tickets[..position].sum(it => it.fare.price())
    invariant lines.sum(line => line.count) == position
    invariant every line in lines { line.refund == 0 }
    invariant every earlier, it in best.tickets[..position] {
      it.fare is :single(_) or lines.any(line => is_line_for(line, best, earlier))
    }

    (fare, last_day, trips) = (ticket.fare, ticket.last_day(), plan.uses(best.paid_with, position))
    if fare is :single(_) and lines.last() is some(run) and run.fare == fare {
      lines[lines.size - 1] = Purchase {
        ..run,
        count: run.count + 1,
        last_day,
        trips: run.trips + trips,
      }
    } else {
      lines.push(Purchase { fare, count: 1, first_day: ticket.first_day, last_day, trips })
    }
  }

  if best.wallet.pass is some(pass) and pass.fare.hand_in() is some(hand_in) {
    day = pass.last_day()
    refund = Purchase {
      fare: pass.fare,
      count: 0,
      first_day: day,
      last_day: day,
      trips: 0,
      refund: hand_in.refund,
    }

    lines.insert(best.wallet.size(), refund)
  }

  lines
}
