// Shorthands for the values that any test may need.
import time { Date }
import ./advice { Advice }
import ./adviser
import ./commute { Commute }
import ./fares { Bundle, Price, RidesLeft, Term, Ticket }
import ./holdings { HeldPass }
import ./plan { Trips }

pub fn date(text: Str) -> Date { Date.parse(text) else panic("{text} isn't a date") }

pub fn trips_on(days: [Str]) -> Trips { days.map(day => date(day)) }

pub fn held_pass(first_day: Str, term: Term) -> Ticket {
  Ticket { fare: :held_pass(term, none), first_day: date(first_day) }
}

pub fn held_rides(first_day: Str, bundle: Bundle, rides_left: RidesLeft) -> Ticket {
  Ticket { fare: :held_bundle(bundle, rides_left), first_day: date(first_day) }
}

pub fn with_pass(take saved: Commute, term: Term, first_day: Str, paid: Price?) -> Commute {
  saved.held.pass = HeldPass { term, first_day: date(first_day), paid }
  saved
}

pub fn with_amount(take saved: Commute, amount: Price?) -> Commute {
  saved.prices.smallest_saving = amount
  saved
}

pub fn advice_for(saved: Commute) -> Advice {
  adviser.advise_on(saved.schedule.days(), saved.situation())
}
