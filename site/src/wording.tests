import ./helpers { date }

test "a range of dates gives the year twice only if it changes" {
  expect date_range(date("2027-04-05"), date("2027-05-04")) == "5 Apr – 4 May 2027"
  expect date_range(date("2027-12-29"), date("2028-01-03")) == "29 Dec 2027 – 3 Jan 2028"
  expect date_range(date("2027-04-05"), date("2027-04-05")) == "5 Apr 2027"
}

test "the headline counts the passes of each length" {
  expect headline(:passes([:six_months, :three_months, :one_month, :one_month]))
    == "Buy one 6-month pass, one 3-month pass and two 1-month passes"
  expect headline(:passes(List.filled(12, Term.one_month))) == "Buy twelve 1-month passes"
}
