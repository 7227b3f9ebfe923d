// A plan laid out over the days of the period, for the calendar and the lists to draw.
import time { Date }
import ./fares { Fare, Term, Ticket }
import ./plan { Plan }
import ./schedule { Day }

// `rides` has the fare that covers each of the day's trips. `pass` is the one that she holds that
// day, whether or not she travels.
pub data Entry { day: Day, bought: List<Ticket>, rides: List<Fare>, pass: Ticket? }

pub fn entries(days: [Day], best: Plan) -> List<Entry> {
  var rides = Map<Date, List<Fare>>()
  for trip, date in best.trips {
    rides.get_or_insert(date, []).push(best.tickets[best.paid_with[trip]].fare)
  }

  bought = best.tickets.group_by(ticket => ticket.first_day)
  passes = best.tickets.filter(ticket => ticket.fare is :pass(_, _))
  days.map(day => Entry {
    day,
    bought: bought.get(day.date) else [],
    rides: rides.get(day.date) else [],
    pass: passes.first_where(pass => pass.works_on(day.date)),
  })
}

// A run of days on one pass, or a gap if `term` is none. It's cut off at the end of the period.
pub data Stretch { key first: Date, last: Date, days: Int, trips: Int, term: Term? }

pub fn stretches(diary: [Entry]) -> List<Stretch> {
  var found = List<Stretch>()
  for position, entry in diary {
    date = entry.day.date
    if position == 0 or entry.pass != diary[position - 1].pass {
      found.push(Stretch {
        first: date,
        last: date,
        days: 0,
        trips: 0,
        term: entry.pass?.fare.term(),
      })
    }

    edit stretch = found[found.size - 1]
    stretch.last = date
    stretch.days += 1
    stretch.trips += entry.rides.size
  }

  found
}

pub data Month { key first: Date, entries: List<Entry> }

pub fn months(diary: [Entry]) -> List<Month> {
  by_month = diary.group_by(entry => entry.day.date.with_day(1))
  by_month.map((first, days) => Month { first, entries: days })
}
