// The tickets that she already holds: whether they count, and what her pass would fetch.
import time { Date }
import ./fares { HandIn, Months, Period, Price, RidesLeft, Tariff, Term, Ticket, rank }
import ./wallet { PassInHand, Wallet }

pub const refund_fee = 220

// If `paid` is none, the pass can't be refunded.
pub data HeldPass { term: Term, first_day: Date, paid: Price? }

// It's of the kind that's on sale, and has `rides_left` on the plan's first day.
pub data HeldBundle { first_day: Date, rides_left: RidesLeft }

pub data Holdings { pass: HeldPass? = none, bundle: HeldBundle? = none }

// Why a ticket isn't counted.
pub type Objection = not_begun | ended | not_sold | too_many_rides

pub fn HeldPass.objection(self, start: Date) -> Objection? {
  claim (result is none) == @kept().works_on(start)

  objection_to_dates(@first_day, @term.months, start)
}

pub fn HeldBundle.objection(self, start: Date, tariff: Tariff) -> Objection? {
  claim (result is none)
    == (tariff.bundle is some(sold)
      and @rides_left <= sold.rides
      and Ticket { fare: :bundle(sold), first_day: @first_day }.works_on(start))

  sold = tariff.bundle else return Objection.not_sold
  if objection_to_dates(@first_day, sold.months, start) is some(objection) { return objection }
  if @rides_left > sold.rides { Objection.too_many_rides } else { none }
}

fn objection_to_dates(first_day: Date, months: Months, start: Date) -> Objection? {
  if rank(start) < rank(first_day) { return Objection.not_begun }
  if rank(start) >= fares.expiry(first_day, months) { Objection.ended } else { none }
}

pub fn HeldPass.kept(self) -> Ticket {
  Ticket { fare: :held_pass(@term, none), first_day: @first_day }
}

// The tickets that count, with the pass kept to its end.
pub fn Holdings.kept(self, tariff: Tariff, period: Period) -> Wallet {
  claim never panics
  claim result.pass
    == if @pass is some(pass) and pass.kept().works_on(period.first) {
      some(pass.kept())
    } else {
      none
    }

  claim (result.bundle is not none)
    == (@bundle is some(bundle) and bundle.objection(period.first, tariff) is none)
  claim if result.bundle is some(ticket) and @bundle is some(bundle) {
    ticket.first_day == bundle.first_day and result.rides_left() == bundle.rides_left
  }

  var counted = Wallet {}
  if @pass is some(pass) and pass.objection(period.first) is none { counted.pass = pass.kept() }
  if @bundle is some(bundle)
      and tariff.bundle is some(sold)
      and bundle.objection(period.first, tariff) is none {
    counted.bundle = Ticket {
      fare: :held_bundle(sold, bundle.rides_left),
      first_day: bundle.first_day,
    }
  }

  counted
}

// The refund rule, month by month. A pass that needs a blank price is worth nothing.
pub spec fn HeldPass.worth_after(self, months: Int, tariff: Tariff) -> Int {
  paid = @paid else return 0
  used = match (months, tariff.one_month, tariff.three_months) {
    (1, some(one), _) => one
    (2, some(one), _) => one + one
    (3, _, some(three)) => three
    (4, some(one), some(three)) => three + one
    (5, some(one), some(three)) => three + one + one
    else => return 0
  }

  paid - 220 - used
}

// The pass counts, and this month isn't its last, isn't over yet, and leaves something to refund.
pub spec fn HeldPass.is_offered(self, months: Months, tariff: Tariff, period: Period) -> Bool {
  months < @term.months
    and rank(@first_day) <= rank(period.first) < fares.expiry(@first_day, months)
    and @worth_after(months, tariff) > 0
}

pub spec fn HeldPass.ends_in(self, period: Period) -> Bool {
  every day: Date { day <= period.last or not @kept().works_on(day) }
}

// A plan may begin with any of the tickets that count, and keep the pass or hand it in.
pub spec fn Holdings.allows(self, wallet: Wallet, tariff: Tariff, period: Period) -> Bool {
  wallet.is_within(@kept(tariff, period))
    or (wallet.pass?.fare.hand_in() is some(hand_in)
      and @handed_in(hand_in.months, tariff, period) is some(offered)
      and wallet.is_within(offered))
}

// What she gets back after some of its months. It's none if a price that's needed is blank, or
// nothing would be left.
pub fn HeldPass.refund(self, months: Months, tariff: Tariff) -> Price? {
  // The harm: she's promised more than she paid, less the fee and something for each month.
  claim if result is some(refund) { @paid is some(paid) and refund < paid - 220 }

  var left: Int = (try @paid) - refund_fee
  if months >= 3 { left -= months / 3 * (try tariff.three_months) }
  if months % 3 > 0 { left -= months % 3 * (try tariff.one_month) }
  Price.of(left)
}

// The pass as it would be if it were handed in after some of its months, or none if that day isn't
// offered.
fn HeldPass.offer(self, months: Months, tariff: Tariff, period: Period) -> PassInHand? {
  if months >= @term.months { return none }
  hand_in = HandIn { months, refund: try @refund(months, tariff) }
  ticket = Ticket { fare: :held_pass(@term, hand_in), first_day: @first_day }
  if ticket.works_on(period.first) { ticket } else { none }
}

fn HeldPass.outlasts(self, period: Period) -> Bool {
  fares.last_day_of(@first_day, @term.months) > period.last
}

// The tickets that count, with the pass handed in after some of its months. It's none if it can't
// be.
pub fn Holdings.handed_in(self, months: Months, tariff: Tariff, period: Period) -> Wallet? {
  claim never panics
  claim (result is not none)
    == (@pass is some(pass) and pass.is_offered(months, tariff, period) and pass.ends_in(period))
  claim if result is some(wallet) and @pass is some(pass) {
    wallet.bundle == @kept(tariff, period).bundle
      and wallet.pass is some(ticket)
      and ticket.first_day == pass.first_day
      and ticket.fare.term() == pass.term
      and ticket.fare.hand_in()?.months == months
      and ticket.fare.refund() == pass.worth_after(months, tariff)
  }

  pass = try @pass
  offer = try pass.offer(months, tariff, period)
  if pass.outlasts(period) { none } else { Wallet { ..@kept(tariff, period), pass: offer } }
}

// The pass's last day, if all that stops her from handing it in is that the period ends sooner.
pub fn Holdings.day_to_plan_through(self, tariff: Tariff, period: Period) -> Date? {
  claim never panics
  claim (result is not none)
    == (@pass is some(pass)
      and not pass.ends_in(period)
      and any months in 1..=12 { pass.is_offered(months, tariff, period) })
  claim if result is some(last) and @pass is some(pass) { last == pass.kept().last_day() }

  pass = try @pass
  for months in 1..pass.term.months {
    if pass.offer(months, tariff, period) is not none and pass.outlasts(period) {
      return pass.kept().last_day()
    }
  }

  none
}

// The pass counts, and the refund rule would offer this day too, if the plan started on it.
spec fn Holdings.has_earlier_offer_on(self, day: Date, tariff: Tariff, period: Period) -> Bool {
  @pass is some(pass)
    and pass.kept().works_on(period.first)
    and day < period.first
    and any months in 1..=12 {
      pass.is_offered(months, tariff, Period { ..period, first: day })
        and fares.last_day_of(pass.first_day, months) == day
    }
}

// The first day to hand the pass in that's still to come, if the plan starts too late to weigh it.
pub fn Holdings.day_to_plan_from(self, tariff: Tariff, period: Period, today: Date) -> Date? {
  claim never panics
  claim if result is some(day) { today <= day and @has_earlier_offer_on(day, tariff, period) }

  // The harm: a refund that she could still get goes by before the day that she's told of, if any.
  claim every day: Date {
    if today <= day and @has_earlier_offer_on(day, tariff, period) {
      result is some(named) and named <= day
    }
  }

  pass = try @pass
  if pass.objection(period.first) is not none { return none }
  for months in 1..pass.term.months {
    day = fares.last_day_of(pass.first_day, months)
    if today <= day < period.first and pass.refund(months, tariff) is not none { return day }
  }

  none
}

// Whether a plan that begins with this wallet hands the pass in on a day before today.
pub fn has_day_to_hand_in_passed(wallet: Wallet, today: Date) -> Bool {
  claim never panics
  claim result == any day: Date { day < today and wallet.pass?.is_handed_in_on(day) == true }

  wallet.pass is some(pass) and pass.fare.hand_in() is not none and pass.last_day() < today
}
