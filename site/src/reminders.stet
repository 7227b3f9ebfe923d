// What she has to do and when: buy a pass or a bundle, let a pass lapse, or hand hers in. Singles
// need no reminder.
import time { Date }
import ./diary { Diary, Stretch }
import ./fares { Fare, Ticket }
import ./plan { Plan }
import ./schedule { Days }
import ./wording

part proofs/reminders

// A gap lasts until the day to renew on, or else to the end of the period.
pub type Errand = buy(Fare) | hand_in | leave_gap(renew_on: Date?)

pub data Reminder { date: Date, errand: Errand }

pub fn Reminder.text(self) -> Text {
  match @errand {
    :buy(fare) => "Buy {wording.fare_name(fare)}"
    :hand_in => wording.hand_in
    :leave_gap(some(day)) => "Leave a gap, and renew on {wording.day_and_month(day)}"
    :leave_gap(none) => "Don’t renew"
  }
}

// The harms: she renews out of habit, or lets a pass lapse that she needs. She's told to stop on
// just the days that have no pass and follow a day that has one.
pub proof fn each_lapse_has_one_reminder(days: Days, best: Plan, position: Size) {
  require position < days.size

  spec date = days[position].date
  spec entries = diary.entries(days, best)
  spec lapses =
    position > 0 and best.has_pass_for(days[position - 1].date) and not best.has_pass_for(date)
  claim list(best.tickets, diary.stretches(entries))
      .count(it => it.errand is :leave_gap(_) and it.date == date)
    == Int(lapses)

  spec runs = diary.stretches(entries)
  prove entries[position].is_true_to(best) and diary.position_of(date, entries) == position
  count_gaps(entries, runs, position, runs.size)
}

// A gap's reminder names the first day on which she needs a pass again, or says that there's none.
pub proof fn a_gap_ends_when_it_says(days: Days, best: Plan, reminder: Reminder, next_pass: Size) {
  spec entries = diary.entries(days, best)
  spec runs = diary.stretches(entries)

  require list(best.tickets, runs).has(reminder) and reminder.errand is :leave_gap(_)
  require next_pass <= days.size
  require next_pass == days.size
    or (reminder.date <= days[next_pass].date and best.has_pass_for(days[next_pass].date))
  require every day in days[..next_pass] {
    day.date < reminder.date or not best.has_pass_for(day.date)
  }

  claim reminder.text()
    == if days.get(next_pass) is some(day) {
      "Leave a gap, and renew on {wording.day_and_month(day.date)}"
    } else {
      "Don’t renew"
    }

  prove every position, gap in runs {
    if gap.term is none and gap.first == reminder.date {
      runs.get(position + 1)?.first == days.get(next_pass)?.date
    }
  } by {
    spec from = diary.position_of(gap.first, entries)
    spec to = diary.position_of(gap.last, entries) + 1
    prove gap.is_true_to(entries)
    prove entries[from].is_true_to(best) and entries[from].pass is none
    prove next_pass == days.size or entries[next_pass].is_true_to(best)

    // No day of the gap has a pass, and the stretch after it starts with a day that does.
    prove to <= next_pass
    prove if position + 1 < runs.size {
      runs[position + 1].is_true_to(entries)
        and diary.position_of(runs[position + 1].first, entries) == to
    }

    prove if to < days.size {
      entries[to].is_true_to(best) and entries[to].pass is not none
    }

    prove to == next_pass
  }
}

pub fn list(tickets: [Ticket], stretches: [Stretch]) -> List<Reminder> {
  require tickets.all(it => not it.fare.is_held() or fares.can_start_a_ticket(it.first_day))
  claim never panics
  claim every next in 1..result.size { result[next - 1].date <= result[next].date }

  // Each new pass and bundle gets one reminder, on its first day, and she's told to buy no other.
  claim every ticket: Ticket {
    result.count(it => it.errand == :buy(ticket.fare) and it.date == ticket.first_day)
      == if ticket.fare.is_held() or ticket.fare is :single(_) {
        0
      } else {
        tickets.count(it => it == ticket)
      }
  }

  claim every reminder in result {
    (if reminder.errand is :buy(fare) { reminder.text() == "Buy {wording.fare_name(fare)}" })
      and if reminder.errand is :hand_in { reminder.text() == "Hand in your pass" }
  }

  // A held ticket only gets one if it's to be handed in, and then on its last day.
  claim every date: Date {
    result.count(it => it.errand is :hand_in and it.date == date)
      == tickets.count(it => it.is_handed_in_on(date))
  }

  // So does each gap, unless the period begins with it.
  claim every date: Date {
    result.count(it => it.errand is :leave_gap(_) and it.date == date)
      == stretches[min(1, stretches.size)..].count(it => it.term is none and it.first == date)
  }

  claim every reminder in result {
    reminder.errand is not :leave_gap(_) or any position, gap in stretches {
      gap.term is none
        and gap.first == reminder.date
        and reminder.errand == :leave_gap(stretches.get(position + 1)?.first)
    }
  }

  var found = List<Reminder>()
  for position, stretch in stretches {
    invariant every reminder in found { reminder.errand is :leave_gap(_) }

    if position == 0 or stretch.term is not none { continue }
    renew_on = stretches.get(position + 1)?.first
    found.push(Reminder { date: stretch.first, errand: :leave_gap(renew_on) })
  }

  spec gaps = found
  for ticket in tickets {
    invariant every date: Date {
      found.count(it => it.errand is :leave_gap(_) and it.date == date)
        == gaps.count(it => it.errand is :leave_gap(_) and it.date == date)
    }

    if ticket.fare.hand_in() is not none {
      found.push(Reminder { date: ticket.last_day(), errand: :hand_in })
    } else if ticket.fare is :bundle(_) | :pass(_, _) {
      found.push(Reminder { date: ticket.first_day, errand: :buy(ticket.fare) })
    }
  }

  found.sorted_by(reminder => reminder.date)
}
