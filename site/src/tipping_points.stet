// The smallest changes to her days that would change the answer.
import ./adviser { Situation }
import ./schedule { Days }
import ./what_if { Choices, Outcome }

// The outcomes that have been worked out so far. Each takes a whole search, so they come one at a
// time, and the page can draw between them.
pub type Survey { choices: Choices, situation: Situation, outcomes: List<Outcome> }
  claim are_worked_out(@outcomes, @choices, @situation)

// A survey that has gone far enough to find every tipping point.
pub type Outlook {
  pub readonly choices: Choices,
  pub readonly situation: Situation,
  pub readonly outcomes: List<Outcome>,
}
  claim are_worked_out(@outcomes, @choices, @situation)
  claim @outcomes.size > @choices.to_drop.size + @choices.free_weekdays
  claim @outcomes.size == @choices.to_drop.size + 1 + @choices.to_add.size
    or is_settled(@outcomes, @outcomes[@choices.to_drop.size])

// They start with no office days at all, and each has one more than the last.
spec fn are_worked_out(outcomes: [Outcome], choices: Choices, situation: Situation) -> Bool {
  outcomes.size <= choices.to_drop.size + 1 + choices.to_add.size
    and every position, it in outcomes {
      it.extra_days == position - choices.to_drop.size and is_real(it, choices, situation)
    }
}

pub spec fn is_real(outcome: Outcome, choices: Choices, situation: Situation) -> Bool {
  choices.allows(outcome.extra_days)
    and choices.outcome(outcome.extra_days, situation) returns _
    and outcome == choices.outcome(outcome.extra_days, situation)
}

pub fn Survey.new(days: Days, situation: Situation) -> Survey {
  claim never panics
  claim result.choices.days == days and result.situation == situation

  Survey { choices: what_if.choices(days), situation, outcomes: [] }
}

// Works out one more outcome, or returns the outlook if no more are needed. They run to every
// weekday, and then on through the other days for as long as there's something left to find.
pub fn Survey.advance(edit self) -> Outlook? {
  claim never panics except ["deep recursion"]
  claim terminates
  claim @choices == old @choices and @situation == old @situation
  claim if result is some(found) {
    found.choices == @choices and found.situation == @situation
  } else {
    @outcomes.size == old @outcomes.size + 1
  }

  next = @outcomes.size - @choices.to_drop.size
  if next > @choices.to_add.size
      or (next > @choices.free_weekdays
        and is_settled(@outcomes, @outcomes[@choices.to_drop.size])) {
    return Outlook { choices: @choices, situation: @situation, outcomes: @outcomes }
  }

  @outcomes.push(@choices.outcome(next, @situation))
  none
}

// More outcomes would show nothing new, since no pass is on sale or both increases have been found.
fn is_settled(outcomes: [Outcome], now: Outcome) -> Bool {
  now.renewal is none
    or (outcomes.any(it => it.extra_days > 0 and not it.gist.agrees_with(now.gist))
      and outcomes.any(it => it.extra_days >= 0 and it.gist.verdict is :always_renew(_)))
}

pub fn Outlook.at(self, extra_days: Int) -> Outcome {
  require 0 <= extra_days + @choices.to_drop.size < @outcomes.size
  claim result.extra_days == extra_days and is_real(result, @choices, @situation)

  @outcomes[extra_days + @choices.to_drop.size]
}

// The smallest increase that changes the answer. If it's none, even a trip on every day wouldn't.
pub fn Outlook.change_above(self) -> Outcome? {
  claim never panics
  claim if result is some(change) {
    is_real(change, @choices, @situation)
      and change.extra_days > 0
      and not change.gist.agrees_with(@at(0).gist)
  }

  claim every tried in 1..=@choices.to_add.size {
    (result is some(change) and tried >= change.extra_days)
      or if @choices.outcome(tried, @situation) returns other {
        other.gist.agrees_with(@at(0).gist)
      }
  }

  proof none_is_skipped(self)
  now = @at(0)
  @outcomes.first_where(it => it.extra_days > 0 and not it.gist.agrees_with(now.gist))
}

// The smallest decrease that does.
pub fn Outlook.change_below(self) -> Outcome? {
  claim never panics
  claim if result is some(change) {
    is_real(change, @choices, @situation)
      and change.extra_days < 0
      and not change.gist.agrees_with(@at(0).gist)
  }

  claim every tried in -@choices.to_drop.size..0 {
    (result is some(change) and tried <= change.extra_days)
      or if @choices.outcome(tried, @situation) returns other {
        other.gist.agrees_with(@at(0).gist)
      }
  }

  proof none_is_skipped(self)
  now = @at(0)
  @outcomes.last_where(it => it.extra_days < 0 and not it.gist.agrees_with(now.gist))
}

// The smallest increase at which always renewing is the answer. It may be no increase at all.
pub fn Outlook.renewal_point(self) -> Outcome? {
  claim never panics
  claim if result is some(point) {
    is_real(point, @choices, @situation)
      and point.extra_days >= 0
      and point.gist.verdict is :always_renew(_)
  }

  claim every tried in 0..=@choices.to_add.size {
    (result is some(point) and tried >= point.extra_days)
      or if @choices.outcome(tried, @situation) returns other {
        other.gist.verdict is not :always_renew(_)
      }
  }

  proof none_is_skipped(self)
  @outcomes.first_where(it => it.extra_days >= 0 and it.gist.verdict is :always_renew(_))
}

// Each number of days that the survey reached has its outcome in the list.
proof fn none_is_skipped(found: Outlook) {
  spec before = found.choices.to_drop.size
  claim every tried in -before..found.outcomes.size - before {
    if found.choices.outcome(tried, found.situation) returns other {
      other == found.outcomes[tried + before] and other.extra_days == tried
    }
  }
}
