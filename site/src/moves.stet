// Paying for the trips in order, one move at a time.
import ./fares { Fare, Months, Tariff, rank }
import ./plan { Trips }
import ./wallet { Wallet }

pub type Problem {
  pub readonly trips: Trips,
  pub readonly tariff: Tariff,
  pub readonly wallet: Wallet,
}
  claim @wallet.fits(@trips, @tariff)

pub fn Problem.new(trips: Trips, tariff: Tariff, wallet: Wallet) -> Problem {
  proved require wallet.fits(trips, tariff)

  Problem { trips, tariff, wallet }
}

// Where the commuter stands: the next trip to pay for, and what's left of her latest bundle.
pub data Position { trip: Size, rides_left: Size = 0, expiry: Int = 0 }

pub type Move = use_bundle | buy(Fare)

pub fn Move.price(self) -> Int {
  if self is :buy(fare) { fare.price() } else { 0 }
}

// Any rides that a position has are from a real bundle, and are still good for its next trip.
pub spec fn Problem.is_sound(self, here: Position) -> Bool {
  if here.rides_left == 0 { return here.trip <= @trips.size }
  here.trip < @trips.size
    and @tariff.bundle is some(bundle)
    and here.rides_left <= bundle.rides
    and rank(@trips[here.trip]) < here.expiry <= fares.expiry(@trips[here.trip], bundle.months)
}

pub spec fn Problem.allows(self, here: Position, move: Move) -> Bool {
  here.trip < @trips.size and match move {
    :use_bundle => here.rides_left > 0
    :buy(fare) => @tariff.sells(fare)
  }
}

// The held pass leaves nothing to decide, so she starts at the first trip after it.
pub fn Problem.start(self) -> Position {
  claim never panics
  claim terminates
  claim @is_sound(result)

  @arrive(plan.trips_on_held_pass(@trips, @wallet), @wallet.rides_left(), @wallet.rides_expiry())
}

// A ticket starts on the day of the trip that it's bought for, since it then lasts longest.
pub fn Problem.after(self, here: Position, move: Move) -> Position {
  proved require @allows(here, move)
  claim never panics
  claim terminates
  claim here.trip < result.trip <= @trips.size
  claim if @is_sound(here) { @is_sound(result) }

  next = here.trip + 1
  match move {
    :use_bundle => @arrive(next, here.rides_left - 1, here.expiry)
    :buy(:single(_)) => @arrive(next, here.rides_left, here.expiry)
    :buy(:bundle(bundle)) =>
      @arrive(next, bundle.rides - 1, fares.expiry(@trips[here.trip], bundle.months))
    :buy(:pass(term, _)) =>
      @arrive(@end_of_pass(here.trip, term.months), here.rides_left, here.expiry)
    :buy(:held_bundle(_, _) | :held_pass(_, _)) => panic("a held ticket isn't on sale")
  }
}

// The first trip that's too late for a pass that was bought for `trip`.
pub fn Problem.end_of_pass(self, trip: Size, months: Months) -> Size {
  proved require trip < @trips.size
  claim never panics
  claim terminates
  claim trip < result <= @trips.size
  claim every other, day in @trips {
    (other < result) == (rank(day) < fares.expiry(@trips[trip], months))
  }

  expiry = fares.expiry(@trips[trip], months)
  @trips.partition_point(day => rank(day) < expiry)
}

// A bundle is thrown away as soon as it's empty or has expired.
fn Problem.arrive(self, trip: Size, rides_left: Size, expiry: Int) -> Position {
  is_usable = rides_left > 0 and trip < @trips.size and rank(@trips[trip]) < expiry
  if is_usable { Position { trip, rides_left, expiry } } else { Position { trip } }
}
