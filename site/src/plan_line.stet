// A plan drawn like a railway line. A pass is a solid stretch, and each other ticket is a stop.
import ./colors
import ./diary { Diary, Stretch }
import ./schedule { Day }
import ./wording

pub view PlanLine(entries: Diary) {
  live stretches = diary.stretches(entries)
  live descriptions = @stretches.map(describe)

  // The mouse can ask about one stretch, and the keyboard gets them all at once.
  <div
    class="line"
    role="img"
    tabindex="0"
    aria-label={@descriptions.join(". ")}
    data-tip={@descriptions.join("\n")}
  >
    for stretch in @stretches {
      <span
        class="stretch {colors.of_pass(stretch.term)}"
        style.flex-grow={stretch.days}
        data-tip={describe(stretch)}
      ></span>
    }
    for position, entry in entries key position {
      ticket = entry.bought.last_where(it => it.fare is not :pass(_, _)) else continue
      <i
        class="stop {colors.of_fare(ticket.fare)}"
        style.left="{percent(position, entries.size)}%"
      ></i>
    }
  </div>
}

fn describe(stretch: Stretch) -> Text {
  name = if stretch.term is some(term) { wording.pass_name(term) } else { "No pass" }
  "{name}, {wording.date_range(stretch.first, stretch.last)}, {stretch.trips.with_noun("trip", "trips")}"
}

pub view MonthScale(days: List<Day>) {
  <div class="scale" aria-hidden="true">
    for position, day in days key position {
      // A name that's too near the end would stick out.
      if day.date.day != 1 or percent(position, days.size) > 94.0 { continue }
      <span style.left="{percent(position, days.size)}%">{wording.month_name(day.date)[..3]}</span>
    }
  </div>
}

fn percent(part: Int, whole: Int) -> F64 { 100.0 * F64(part) / F64(whole) }
