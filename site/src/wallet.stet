// The tickets that a plan begins with. Its pass says whether it's kept or handed in.
import time { Date }
import ./fares { Tariff, Ticket, can_start_a_ticket, rank }

pub type PassInHand = Ticket where it.fare is :held_pass(_, _) and can_start_a_ticket(it.first_day)

pub type BundleInHand = Ticket
  where it.fare is :held_bundle(_, _) and can_start_a_ticket(it.first_day)

pub data Wallet { pass: PassInHand? = none, bundle: BundleInHand? = none }

pub fn Wallet.size(self) -> Size { Int(@pass is not none) + Int(@bundle is not none) }

pub fn Wallet.tickets(self) -> List<Ticket> {
  var held = List<Ticket>()
  if @pass is some(pass) { held.push(pass) }
  if @bundle is some(bundle) { held.push(bundle) }
  held
}

pub fn Wallet.refund(self) -> Int { @pass?.fare.refund() else 0 }

pub fn Wallet.has_pass_for(self, day: Date) -> Bool { @pass is some(pass) and pass.works_on(day) }

pub fn Wallet.has_bundle_for(self, day: Date) -> Bool {
  @bundle is some(bundle) and bundle.works_on(day)
}

pub fn Wallet.rides_left(self) -> Size {
  if @bundle?.fare is some(:held_bundle(_, rides_left)) { rides_left } else { 0 }
}

// The lowest rank on which the bundle no longer works.
pub fn Wallet.rides_expiry(self) -> Int {
  bundle = @bundle else return 0
  fares.expiry(bundle.first_day, bundle.fare.months() else panic("a bundle lasts for months"))
}

// The first day, from this one on, that the pass doesn't cover.
pub fn Wallet.first_open_day(self, from: Date) -> Date {
  if @pass is some(pass) and pass.works_on(from) and pass.fare.months() is some(months) {
    return fares.renewal_day(pass.first_day, months)
  }

  from
}

// Its tickets have begun by the first trip, and its bundle is what's left of one that's on sale.
pub fn Wallet.fits(self, trips: [Date], tariff: Tariff) -> Bool {
  if trips.first() is some(day) {
    if @pass is some(pass) and rank(day) < rank(pass.first_day) { return false }
    if @bundle is some(bundle) and rank(day) < rank(bundle.first_day) { return false }
  }

  some(:held_bundle(kind, rides_left)) = @bundle?.fare else return true
  tariff.bundle == some(kind) and rides_left <= kind.rides
}

// It's the other wallet, or that with a ticket or two left out.
pub spec fn Wallet.is_within(self, other: Wallet) -> Bool {
  (@pass is none or @pass == other.pass) and (@bundle is none or @bundle == other.bundle)
}

// How many of the trips are left to pay for, once the pass and as many rides as possible are used.
pub spec fn Wallet.trips_left(self, trips: [Date]) -> Int {
  trips.count(day => not @has_pass_for(day)) - @rides_used(trips)
}

pub spec fn Wallet.rides_used(self, trips: [Date]) -> Int {
  min(@rides_left(), trips.count(day => not @has_pass_for(day) and @has_bundle_for(day)))
}
