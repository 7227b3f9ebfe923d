// How many trips on singles it takes to match a ticket's price, or to use up the plan's saving.
import ./advice { Advice }
import ./fares { Fare, Price }

// The fewest trips, each paid for with a single, that would use up a saving or match a price.
fn singles_to_reach(amount: Int, single: Price) -> Int {
  claim (result - 1) * single < amount <= result * single

  amount.ceil_div(single)
}

// The fewest unplanned trips that could use up the saving. It may take more, if a bundle has rides
// to spare. It's none if there's no saving, or no gap in which she'd pay and a renewer wouldn't.
pub fn surprise_trips(best: Advice) -> Int? {
  saving = try best.saving()
  if saving == 0 or not best.plan.has_gap() { return none }
  singles_to_reach(saving, best.plan.tariff.single)
}

// The fewest trips on one ticket that would cost as much in singles. It's none if the ticket runs
// out before then.
pub fn of_fare(fare: Fare, single: Price) -> Int? {
  claim if result is some(fewest) { fare.allows(fewest) }
  claim every trips: Int {
    if fare.allows(trips) {
      (trips * single >= fare.price()) == (result is some(fewest) and trips >= fewest)
    }
  }

  trips = singles_to_reach(fare.price(), single)
  if fare.allows(trips) { trips } else { none }
}
