// The tickets that a plan begins with. Its pass says whether it's kept or handed in.
import ./fares { Ticket, can_start_a_ticket }

pub type PassInHand = Ticket where it.fare is :held_pass(_, _) and can_start_a_ticket(it.first_day)

pub type BundleInHand = Ticket
  where it.fare is :held_bundle(_, _) and can_start_a_ticket(it.first_day)

pub data Wallet { pass: PassInHand? = none, bundle: BundleInHand? = none }
