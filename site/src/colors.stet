import ./fares { Fare, Term }

// The class that gives an element the color of a kind of ticket, as `--fare`.
pub fn of_fare(fare: Fare) -> Literal {
  match fare {
    :single(_) => "single"
    :bundle(_) | :held_bundle(_, _) => "bundle"
    :pass(term, _) | :held_pass(term, _) => of_pass(term)
  }
}

pub table of_pass(term: Term?) -> Literal {
  some(:one_month)    => "one_month"
  some(:three_months) => "three_months"
  some(:six_months)   => "six_months"
  none                => "gap"
}
