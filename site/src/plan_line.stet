// A plan drawn like a railway line. A pass is a solid stretch, and each other ticket is a stop.
import ./colors
import ./diary { Diary, Stretch }
import ./fares { Fare }
import ./schedule { Day }
import ./wording

pub view PlanLine(entries: Diary) {
  live stretches = diary.stretches(entries)
  live held_rides = entries[0].held.filter(ticket => ticket.fare is :held_bundle(_, _))
  live descriptions =
    @held_rides.map(wording.held_ticket) + @stretches.map(stretch => describe(stretch, entries))

  // The mouse can ask about one stretch, and the keyboard gets them all at once.
  <div
    class="line"
    role="img"
    tabindex="0"
    aria-label={@descriptions.join(". ")}
    data-tip={@descriptions.join("\n")}
  >
    for stretch in @stretches {
      <span
        class="stretch {colors.of_pass(stretch.term)}"
        class.held={held_pass(stretch, entries) is not none}
        style.flex-grow={stretch.days}
        data-tip={describe(stretch, entries)}
      ></span>
    }
    if not @held_rides.is_empty() { <i class="stop bundle held"></i> }
    if entries.find_where(entry => entry.is_day_to_hand_in()) is some(position) {
      <i class="stop hand-in" style.left="{percent(position + 1, entries.size)}%"></i>
    }
    for position, entry in entries key position {
      ticket = entry.bought.last_where(it => it.fare is not :pass(_, _)) else continue
      <i
        class="stop {colors.of_fare(ticket.fare)}"
        style.left="{percent(position, entries.size)}%"
      ></i>
    }
  </div>
}

// A held pass only counts if it covers the first day, so its stretch is the first.
fn held_pass(stretch: Stretch, entries: Diary) -> Fare? {
  fare = (try entries[0].pass).fare
  if fare.is_held() and stretch.first == entries[0].day.date { fare } else { none }
}

fn describe(stretch: Stretch, entries: Diary) -> Text {
  use =
    "{wording.date_range(stretch.first, stretch.last)}, {stretch.trips.with_noun("trip", "trips")}"
  if held_pass(stretch, entries) is some(fare) {
    ending = if fare.hand_in() is none { "" } else { ", then hand it in" }
    return "{wording.fare_title(fare)}, {wording.yen(fare.price())}, {use}{ending}"
  }

  name = if stretch.term is some(term) { wording.pass_name(term) } else { "No pass" }
  "{name}, {use}"
}

pub view MonthScale(days: List<Day>) {
  <div class="scale" aria-hidden="true">
    for position, day in days key position {
      // A name that's too near the end would stick out.
      if day.date.day != 1 or percent(position, days.size) > 94.0 { continue }
      <span style.left="{percent(position, days.size)}%">{wording.month_name(day.date)[..3]}</span>
    }
  </div>
}

fn percent(part: Int, whole: Int) -> F64 { 100.0 * F64(part) / F64(whole) }
