import ./fares { Bundle }
import ./helpers { date }

test "reminders are in date order, with a gap before what's bought in it" {
  (april, may) = (date("2027-04-01"), date("2027-05-01"))
  tickets = [
    Ticket { fare: :pass(:one_month, 2500), first_day: april },
    Ticket { fare: :bundle(Bundle { price: 900, rides: 10, months: 2 }), first_day: may },
  ]
  runs = [
    Stretch { first: april, last: date("2027-04-30"), days: 30, trips: 40, term: :one_month },
    Stretch { first: may, last: date("2027-05-31"), days: 31, trips: 10, term: none },
  ]
  expect list(tickets, runs).map(it => it.text())
    == ["Buy 1-month pass", "Don’t renew", "Buy 10-ride bundle"]
}
