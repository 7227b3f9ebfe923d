// A plan laid out over the days of the period, for the calendar and the lists to draw.
import time { Date }
import ./fares { Fare, Term, Ticket }
import ./plan { Plan }
import ./schedule { Day, Days }

// `rides` has the fare that covers each of the day's trips. `pass` is the one that she holds that
// day, whether or not she travels. Only the first day has `held`, the tickets that she begins with.
pub data Entry {
  day: Day,
  held: List<Ticket>,
  bought: List<Ticket>,
  rides: List<Fare>,
  pass: Ticket?,
}

pub fn Entry.is_day_to_hand_in(self) -> Bool { @pass?.is_handed_in_on(@day.date) == true }

// An entry for each day of a period, in order.
pub type Diary = List<Entry>
  where 1 <= it.size <= 366 and every position in 0..it.size {
    it[position].day.date.day_number() == it[0].day.date.day_number() + position
  }

// An entry has just what the plan says of its day.
pub spec fn Entry.is_true_to(self, best: Plan) -> Bool {
  date = @day.date
  @bought == best.bought().filter(ticket => ticket.first_day == date)
    and @rides == fares_on(best, date, best.trips.size)
    and if @pass is some(pass) {
      best.tickets.has(pass) and pass.is_pass_for(date)
    } else {
      not best.has_pass_for(date)
    }
}

// The fares that pay for one day's trips, among the plan's first `count` trips.
spec fn fares_on(best: Plan, date: Date, count: Int) -> [Fare] {
  claim if 0 <= count <= best.trips.size {
    result.size == best.trips[..count].count(trip => trip == date)
  }

  if not (0 < count <= best.trips.size) { return [] }
  earlier = fares_on(best, date, count - 1)
  if best.trips[count - 1] != date { return earlier }
  earlier + [best.tickets[best.paid_with[count - 1]].fare]
}

// The harm: a ticket that she needs is on no day of the calendar.
pub proof fn every_ticket_is_shown(days: Days, best: Plan, ticket: Ticket) {
  require best.trips == schedule.trips_in(days) and best.is_tidy() and best.tickets.has(ticket)

  spec diary = entries(days, best)
  claim if ticket.fare.is_held() {
    diary[0].held.has(ticket)
  } else {
    any entry in diary {
      entry.day.date == ticket.first_day and entry.bought.has(ticket)
    }
  }

  if not ticket.fare.is_held() {
    spec position = position_of(ticket.first_day, diary)
    prove 0 <= position < days.size and diary[position].day.date == ticket.first_day
    prove diary[position].is_true_to(best)
  }
}

pub fn entries(days: Days, best: Plan) -> Diary {
  claim never panics
  claim result.size == days.size
  claim every position, entry in result { entry.day == days[position] and entry.is_true_to(best) }
  claim every position, entry in result {
    entry.held == if position == 0 { best.wallet.tickets() } else { [] }
  }

  // The harm: she's told to buy a ticket that she has already.
  claim every entry in result {
    every ticket in entry.bought { not ticket.fare.is_held() }
  }

  claim every entry in result {
    entry.rides.size == best.trips.count(trip => trip == entry.day.date)
  }

  var rides = Map<Date, List<Fare>>()
  for trip, date in best.trips {
    invariant every other: Date { (rides.get(other) else []) == fares_on(best, other, trip) }

    rides.get_or_insert(date, []).push(best.tickets[best.paid_with[trip]].fare)
  }

  bought = best.bought().group_by(ticket => ticket.first_day)
  passes = best.tickets.filter(ticket => ticket.fare.term() is not none)
  days.map(day => Entry {
    day,
    held: if day.date == days[0].date { best.wallet.tickets() } else { [] },
    bought: bought.get(day.date) else [],
    rides: rides.get(day.date) else [],
    pass: passes.first_where(pass => pass.works_on(day.date)),
  })
}

// A run of days on one pass, or a gap if `term` is none. It's cut off at the end of the period.
pub data Stretch { key first: Date, last: Date, days: Int, trips: Int, term: Term? }

pub spec fn position_of(date: Date, diary: [Entry]) -> Int {
  date.day_number() - (diary.first()?.day.date.day_number() else 0)
}

// All of a stretch's days have the same pass, or none, and the day before it had another.
pub spec fn Stretch.is_true_to(self, diary: [Entry]) -> Bool {
  (from, to) = (position_of(@first, diary), position_of(@last, diary) + 1)
  0 <= from < to <= diary.size
    and (every position in from..to { diary[position].pass == diary[from].pass })
    and (from == 0 or diary[from - 1].pass != diary[from].pass)
    and @term == diary[from].pass?.fare.term()
    and @days == to - from
    and @trips == diary[from..to].sum(entry => entry.rides.size)
}

// Each of the diary's first `count` days is in one stretch.
pub spec fn share_out(runs: [Stretch], diary: [Entry], count: Int) -> Bool {
  if runs.is_empty() { return count == 0 }
  position_of(runs[0].first, diary) == 0
    and position_of(runs[runs.size - 1].last, diary) == count - 1
    and every next in 1..runs.size {
      runs[next].first.day_number() == runs[next - 1].last.day_number() + 1
    }
}

// The harm: the page shows a gap on a day for which she has paid for a pass, or the other way
// round.
pub proof fn gaps_are_just_the_days_without_a_pass(days: Days, best: Plan, date: Date) {
  spec diary = entries(days, best)
  claim every stretch in stretches(diary) {
    if stretch.first <= date <= stretch.last { (stretch.term is none) != best.has_pass_for(date) }
  }

  spec position = position_of(date, diary)
  prove if 0 <= position < diary.size {
    diary[position].day.date == date and diary[position].is_true_to(best)
  }
}

pub fn stretches(diary: Diary) -> List<Stretch> {
  claim never panics
  claim every stretch in result { stretch.is_true_to(diary) }
  claim share_out(result, diary, diary.size)

  var found = List<Stretch>()
  for position, entry in diary {
    invariant every stretch in found { stretch.is_true_to(diary) }
    invariant share_out(found, diary, position)

    // No list has more than 2^48 items, so the count of trips can't overflow.
    invariant every stretch in found { stretch.trips <= position * (1 << 48) }

    date = entry.day.date
    if position == 0 or entry.pass != diary[position - 1].pass {
      found.push(Stretch {
        first: date,
        last: date,
        days: 0,
        trips: 0,
        term: entry.pass?.fare.term(),
      })
    }

    edit stretch = found[found.size - 1]
    stretch.last = date
    stretch.days += 1
    stretch.trips += entry.rides.size
  }

  found
}

pub data Month { key first: Date, entries: List<Entry> }

pub fn months(diary: [Entry]) -> List<Month> {
  claim every month in result {
    month.entries == diary.filter(entry => entry.day.date.with_day(1) == month.first)
  }

  claim every entry in diary {
    result.count(month => month.first == entry.day.date.with_day(1)) == 1
  }

  by_month = diary.group_by(entry => entry.day.date.with_day(1))
  by_month.map((first, days) => Month { first, entries: days })
}
