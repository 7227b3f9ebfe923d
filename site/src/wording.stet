// How amounts, dates and tickets are written.
import time { Date }
import ./advice { Verdict }
import ./fares { Fare, Term, Ticket }
import ./holdings { Objection }
import ./schedule { Day }

pub fn yen(amount: Int) -> Text {
  "{if amount < 0 { "−" } else { "" }}¥{amount.abs().with_commas()}"
}

pub fn month_name(day: Date) -> Str { time.month_names[day.month - 1] }

// As in "5 Apr".
pub fn day_and_month(day: Date) -> Text { "{day.day} {month_name(day)[..3]}" }

// As in "5 Apr 2027".
pub fn short_date(day: Date) -> Text { "{day_and_month(day)} {day.year}" }

// As in "Mon 5 Apr 2027".
pub fn full_date(day: Date) -> Text { "{schedule.weekday_of(day).label[..3]} {short_date(day)}" }

// As in "5 Apr – 4 May 2027". The year is only given twice if it changes.
pub fn date_range(first: Date, last: Date) -> Text {
  end = short_date(last)
  if first == last { return end }
  if first.year == last.year { return "{day_and_month(first)} – {end}" }
  "{short_date(first)} – {end}"
}

pub fn pass_name(term: Term) -> Text { "{term.months}-month pass" }

pub fn fare_name(fare: Fare) -> Text {
  match fare {
    :single(_) => "single"
    :bundle(bundle) => "{bundle.rides}-ride bundle"
    :pass(term, _) => pass_name(term)
    :held_bundle(bundle, _) => "held {bundle.rides}-ride bundle"
    :held_pass(term, _) => "held {pass_name(term)}"
  }
}

// A fare's name at the start of a line.
pub fn fare_title(fare: Fare) -> Text {
  name = fare_name(fare)
  "{name[..1].upper_ascii()}{name[1..]}"
}

// As in "Held 3-month pass, ¥0, good through 7 Dec".
pub fn held_ticket(ticket: Ticket) -> Text {
  "{fare_title(ticket.fare)}, {yen(ticket.fare.price())}, good through {day_and_month(ticket.last_day())}"
}

pub const hand_in = "Hand in your pass"

// The line above the headline.
pub fn keep_or_hand_in(held_pass: Ticket) -> Text {
  last_day = short_date(held_pass.last_day())
  refund = held_pass.fare.hand_in()?.refund else return "Keep your pass to {last_day}"
  "{hand_in} on {last_day}, for {yen(refund)} back"
}

pub table why_not_counted(objection: Objection) -> Str {
  :not_begun      => "It hasn’t begun by the plan’s first day."
  :ended          => "It has ended by the plan’s first day."
  :not_sold       => "No bundle is on sale in “Your fares”."
  :too_many_rides => "It has more rides left than the bundle in “Your fares” holds."
}

pub fn headline(verdict: Verdict) -> Text {
  match verdict {
    :no_pass => "Don’t buy a pass"
    :passes(terms) => "Buy {passes(terms)}"
    :always_renew(term) => "Keep renewing a {pass_name(term)}"
  }
}

// As in "one 3-month pass and two 1-month passes".
fn passes(terms: [Term]) -> Text {
  var parts = List<Text>()
  for term in Term.all.reversed() {
    count = terms.count(other => other == term)
    if count == 0 { continue }
    parts.push("{small_numbers[count]} {pass_name(term)}{if count > 1 { "es" } else { "" }}")
  }

  joined(parts)
}

// No plan is longer than a year, so none has more passes than this.
const small_numbers = [
  "no", "one", "two", "three", "four", "five", "six", "seven", "eight", "nine", "ten", "eleven",
  "twelve",
]

// As in "a, b and c".
pub fn joined(parts: [Text]) -> Text {
  last = parts.last() else return ""
  if parts.size == 1 { last } else { "{parts[..parts.size - 1].join(", ")} and {last}" }
}

// As in "1 extra trip" or "4 fewer trips".
pub fn more_or_fewer(change: Int, noun: Str) -> Text {
  words = "{if change < 0 { "fewer" } else { "extra" }} {noun}"
  change.abs().with_noun(words, "{words}s")
}

// What it takes to make a day a round trip, as in "One more trip, on Mon 5 Apr 2027".
pub fn one_more(day: Day) -> Text {
  "One more {if day.trips == 0 { "round trip" } else { "trip" }}, on {full_date(day.date)}"
}
