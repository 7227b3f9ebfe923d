// What the railway sells, and how long each ticket lasts.
import time { Date }

pub const max_price = 9_999_999
pub const max_rides = 100

// Money is always a whole number of yen.
pub type Price = Int where 1 <= it <= max_price
pub type Rides = Int where 2 <= it <= max_rides
pub type RidesLeft = Int where 1 <= it <= max_rides
pub type Months = Int where 1 <= it <= 12

pub table Term | months: Months {
  one_month    | 1
  three_months | 3
  six_months   | 6
}

// Several rides that are paid for at once, and are lost if they aren't used in time.
pub data Bundle { price: Price, rides: Rides, months: Months }

// A pass is given back at the end of this many of its months.
pub data HandIn { months: Months, refund: Price }

// The held fares are those of tickets that she had before the plan began. They're never on sale.
pub type Fare =
  | single(price: Price)
  | bundle(Bundle)
  | pass(term: Term, price: Price)
  | held_bundle(bundle: Bundle, rides_left: RidesLeft)
  | held_pass(term: Term, hand_in: HandIn?)

pub fn Fare.price(self) -> Int {
  match self {
    :single(price) | :pass(_, price) => price
    :bundle(bundle) => bundle.price
    :held_bundle(_, _) | :held_pass(_, _) => 0
  }
}

pub fn Fare.is_held(self) -> Bool { self is :held_bundle(_, _) | :held_pass(_, _) }

pub fn Fare.term(self) -> Term? {
  match self {
    :pass(term, _) | :held_pass(term, _) => term
    else => none
  }
}

pub fn Fare.hand_in(self) -> HandIn? {
  if self is :held_pass(_, hand_in) { hand_in } else { none }
}

pub fn Fare.refund(self) -> Int { @hand_in()?.refund else 0 }

// How long one ticket works for. A single only works on its own day.
pub fn Fare.months(self) -> Months? {
  match self {
    :single(_) => none
    :bundle(bundle) | :held_bundle(bundle, _) => bundle.months
    :pass(term, _) | :held_pass(term, none) => term.months
    :held_pass(_, some(hand_in)) => hand_in.months
  }
}

// Whether one ticket is good for this many trips.
pub fn Fare.allows(self, trips: Int) -> Bool {
  match self {
    :single(_) => trips <= 1
    :bundle(bundle) => trips <= bundle.rides
    :held_bundle(_, rides_left) => trips <= rides_left
    :pass(_, _) | :held_pass(_, _) => true
  }
}

// The prices on one route. Anything but a single fare may not be on sale.
pub data Tariff {
  single: Price,
  bundle: Bundle? = none,
  one_month: Price? = none,
  three_months: Price? = none,
  six_months: Price? = none,
}

pub fn Tariff.pass_price(self, term: Term) -> Price? {
  match term {
    :one_month => @one_month
    :three_months => @three_months
    :six_months => @six_months
  }
}

pub fn Tariff.sells(self, fare: Fare) -> Bool {
  match fare {
    :single(price) => price == @single
    :bundle(bundle) => @bundle == some(bundle)
    :pass(term, price) => @pass_price(term) == some(price)
    :held_bundle(_, _) | :held_pass(_, _) => false
  }
}

pub spec fn Tariff.sells_no_pass(self) -> Bool {
  @one_month is none and @three_months is none and @six_months is none
}

pub fn Tariff.fares(self) -> List<Fare> {
  claim every fare: Fare { result.has(fare) == @sells(fare) }

  var fares: List<Fare> = [:single(@single)]
  if @bundle is some(bundle) { fares.push(:bundle(bundle)) }
  if @one_month is some(price) { fares.push(:pass(:one_month, price)) }
  if @three_months is some(price) { fares.push(:pass(:three_months, price)) }
  if @six_months is some(price) { fares.push(:pass(:six_months, price)) }
  fares
}

// A date's place in a calendar whose months all have 31 days. Later dates have higher ranks, and
// adding 31 gives the same day of the next month, even where that month is too short to have it.
pub fn rank(day: Date) -> Int { (day.year * 12 + day.month) * 31 + day.day }

// Dates end with the year 9999, and a ticket can last for a year.
pub fn can_start_a_ticket(day: Date) -> Bool { day.year < 9999 }

// The lowest rank on which a ticket that lasts for some months no longer works.
pub fn expiry(first_day: Date, months: Months) -> Int { rank(first_day) + months * 31 }

// Japanese tickets follow article 143 of the Civil Code. One that starts on 15 April ends on 14
// May, and one that starts on 31 January ends with February.
pub fn last_day_of(first_day: Date, months: Months) -> Date {
  require can_start_a_ticket(first_day)
  claim never panics
  claim every day: Date {
    (rank(day) <= rank(result)) == (rank(day) < expiry(first_day, months))
  }

  if first_day.day == 1 { return months_after(first_day, months - 1).with_day(31) }
  months_after(first_day, months).with_day(first_day.day - 1)
}

// The day on which the next ticket has to start, if there's to be neither a gap nor an overlap.
pub fn renewal_day(first_day: Date, months: Months) -> Date {
  require can_start_a_ticket(first_day)
  claim never panics
  claim every day: Date {
    (rank(day) < rank(result)) == (rank(day) < expiry(first_day, months))
  }

  same_day = months_after(first_day, months)
  if same_day.day == first_day.day { same_day } else { months_after(same_day, 1).with_day(1) }
}

// The days that a plan is for, including any before its first trip or after its last.
pub data Period { first: Date, last: Date }
  where can_start_a_ticket(first) and can_start_a_ticket(last)

// How many passes it takes to hold one on every day from `first` to `last`. They're counted one by
// one, since a pass that starts late in a month can shift all those after it.
pub spec fn renewals(first: Date, last: Date, term: Term) -> Int {
  claim result >= 0
  decreases max(rank(last) - rank(first) + 1, 0)

  if rank(first) > rank(last) or not can_start_a_ticket(first) { return 0 }
  1 + renewals(renewal_day(first, term.months), last, term)
}

pub fn Period.passes_needed(self, from: Date, term: Term) -> Int {
  claim never panics
  claim terminates
  claim result == renewals(from, @last, term)

  var count = 0, day = from
  while rank(day) <= rank(@last) {
    invariant count + renewals(day, @last, term) == renewals(from, @last, term)
    invariant count <= rank(day) - rank(from)
    decreases rank(@last) - rank(day)

    day = renewal_day(day, term.months)
    count += 1
  }

  count
}

inline fn months_after(day: Date, months: Int) -> Date {
  day.plus_months(months) else panic("the date is beyond the year 9999")
}

pub data Ticket { fare: Fare, first_day: Date }

pub fn Ticket.works_on(self, day: Date) -> Bool {
  months = @fare.months() else return day == @first_day
  rank(@first_day) <= rank(day) < expiry(@first_day, months)
}

pub spec fn Ticket.is_pass_for(self, day: Date) -> Bool {
  @fare.term() is not none and @works_on(day)
}

// The last day that the page shows for a ticket is the last on which a plan can use it.
pub fn Ticket.last_day(self) -> Date {
  claim every day: Date {
    @works_on(day) == (rank(@first_day) <= rank(day) <= rank(result))
  }

  last_day_of(@first_day, @fare.months() else return @first_day)
}

pub fn Ticket.is_handed_in_on(self, day: Date) -> Bool {
  @fare.hand_in() is not none and @last_day() == day
}

// The harm: she's sold a new ticket while her old one would still work. The claims on a plan only
// say that no ticket lasts too long, and "cheapest" takes `works_on` on trust.
pub proof fn a_ticket_lasts_its_whole_term(ticket: Ticket, day: Date) {
  require ticket.first_day <= day

  spec bought = ticket.first_day
  spec months_on = (day.year - bought.year) * 12 + day.month - bought.month
  spec months = match ticket.fare {
    :single(_) => 0
    :bundle(bundle) | :held_bundle(bundle, _) => bundle.months
    :pass(:one_month, _) | :held_pass(:one_month, none) => 1
    :pass(:three_months, _) | :held_pass(:three_months, none) => 3
    :pass(:six_months, _) | :held_pass(:six_months, none) => 6
    :held_pass(_, some(hand_in)) => hand_in.months
  }

  claim if day == bought or months_on < months or (months_on == months and day.day < bought.day) {
    ticket.works_on(day)
  }
}

// Nor is she sold one while her old one has rides left.
pub proof fn a_ticket_has_all_its_rides(fare: Fare, trips: Int) {
  claim if fare is :bundle(bundle) and trips <= bundle.rides { fare.allows(trips) }
  claim if fare is :held_bundle(_, rides_left) and trips <= rides_left { fare.allows(trips) }
  claim if fare is :pass(_, _) | :held_pass(_, _) or trips <= 1 { fare.allows(trips) }
}

// Ranks put dates in the calendar's order, so a claim about ranks is a claim about dates.
pub proof fn ranks_are_in_order(a: Date, b: Date) {
  claim (rank(a) < rank(b)) == ((a.year, a.month, a.day) < (b.year, b.month, b.day))
  claim (rank(a) == rank(b)) == (a == b)
}
