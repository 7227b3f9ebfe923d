// A plan as a shopping list.
import time { Date }
import ./fares { Fare }
import ./plan { Plan }

// One pass, one bundle, or a run of singles with nothing else bought between them.
pub data Purchase { fare: Fare, count: Int, first_day: Date, last_day: Date, trips: Int }

pub fn Purchase.cost(self) -> Int { @count * @fare.price() }

pub fn list(best: Plan) -> List<Purchase> {
  // The lines add up to the plan's total, to the yen.
  claim result.sum(line => line.count * line.fare.price()) == best.total

  var lines = List<Purchase>()
  for position, ticket in best.tickets {
    invariant lines.sum(line => line.count * line.fare.price())
      == best.tickets[..position].sum(it => it.fare.price())

    (fare, last_day, trips) = (ticket.fare, ticket.last_day(), plan.uses(best.paid_with, position))
    if fare is :single(_) and lines.last() is some(run) and run.fare == fare {
      lines[lines.size - 1] = Purchase {
        ..run,
        count: run.count + 1,
        last_day,
        trips: run.trips + trips,
      }
    } else {
      lines.push(Purchase { fare, count: 1, first_day: ticket.first_day, last_day, trips })
    }
  }

  lines
}
